// Why a Reader gives just the stored uses.
part of usage

spec fn Reader.early_for(self, key: TallyKey) -> Totals? {
  (try @early_by_shape.get(key.0)).get((key.1, key.2, key.3))
}

// Whether it has gained the calls of just the rows of `State.unmatched` that were read.
spec fn Reader.has_gained(
  self,
  before: Reader,
  state: State,
  is_read: fn(TallyKey) -> Bool,
) -> Bool {
  identical(@scope, before.scope)
    and (every key: TallyKey {
      (@early_for(key) is not none)
        == (before.early_for(key) is not none or any early: TallyKey {
          is_read(early)
            and belongs_under(state, early, key)
            and state.unmatched.row(early) is not none
        })
    })
    and every key: TallyKey, day: Day {
      @has_early_day(key, day)
        == (before.has_early_day(key, day) or any early: TallyKey {
          is_read(early)
            and belongs_under(state, early, key)
            and has_day(state.unmatched, early, day)
        })
    }
}

spec fn Reader.has_early_day(self, key: TallyKey, day: Day) -> Bool {
  @early_for(key) is some(totals) and totals.days.has(day)
}

proof fn walks_are_done(reader: Reader, state: State, scope: Scope, walks: [Text?]) {
  require every app: Text {
    scope.has(app) == any walk in walks { reaches(walk, app) }
  }

  require reader.has_gained(Reader.empty(scope), state, early => any walk in walks {
    reaches(walk, early.0)
  })

  claim reader.is_for(state)
}

proof fn walk_is_done(before: Reader, after: Reader, state: State, app: Text?, read: [TotalsRow]) {
  require read.size <= 1 << 32,
    are_rows(read, state.unmatched, tally => tally.totals(), early => reaches(app, early.0))
  require identical(before.with_rows(state, read), some(after))
  require after.has_added(before, state, read)
  claim after.comes_of_walk(before, state, app)
  claim after.has_gained(before, state, early => reaches(app, early.0))
}

proof fn one_more_row(
  start: Reader,
  before: Reader,
  after: Reader,
  state: State,
  read: [TotalsRow],
  row: TotalsRow,
) {
  require before.has_added(start, state, read),
    after.has_added_row(before, state.shape_for(row.0.1), row.0, row.1)
  claim after.has_added(start, state, read + [row])
}

spec fn Reader.has_added(self, before: Reader, state: State, read: [TotalsRow]) -> Bool {
  opaque
  identical(@scope, before.scope)
    and (every key: TallyKey {
      (@early_for(key) is not none)
        == (before.early_for(key) is not none
          or any row in read { belongs_under(state, row.0, key) })
    })
    and every key: TallyKey, day: Day {
      @has_early_day(key, day)
        == (before.has_early_day(key, day)
          or any row in read { belongs_under(state, row.0, key) and row.1.days.has(day) })
    }
}

spec fn Reader.has_added_row(
  self,
  before: Reader,
  shape: Text?,
  early: TallyKey,
  totals: Totals,
) -> Bool {
  opaque
  identical(@scope, before.scope)
    and (every key: TallyKey {
      (@early_for(key) is not none)
        == (before.early_for(key) is not none or is_key_for(key, shape, early))
    })
    and every key: TallyKey, day: Day {
      @has_early_day(key, day)
        == (before.has_early_day(key, day)
          or (is_key_for(key, shape, early) and totals.days.has(day)))
    }
}

spec fn is_sum(sum: Totals?, one: Totals?, other: Totals?) -> Bool {
  sum is some(both) and every day: Day {
    both.days.has(day)
      == ((one is some(a) and a.days.has(day)) or (other is some(b) and b.days.has(day)))
  }
}

spec fn is_merged(use: Use, stored: [TotalsRow], early: TotalsByKey) -> Bool {
  every day: Day {
    use.totals.days.has(day)
      == ((early.get(use.key()) is some(totals) and totals.days.has(day))
        or any row in stored { row.0 == use.key() and row.1.days.has(day) })
  }
}

pub proof fn uses_are_as_stored(
  uses: [Frozen<Use>],
  state: State,
  scope: Scope,
  parts: [Part],
  today: DayNumber,
) {
  require are_uses(uses, state, scope, parts)
  claim every use in uses {
    is_around(use.key(), scope, parts)
      and use.outlook.is_in_use(today) == is_still_used(state, use.key(), today)
  }

  claim every key: TallyKey {
    if is_around(key, scope, parts) and is_still_used(state, key, today) {
      any use in uses { use.key() == key }
    }
  }

  prove every use in uses {
    use.outlook.says(:is_in_use, today)
      == days_say(stored_days(state, use.key()), :is_in_use, today)
  } by {
    answers_ignore_order(use.totals.days.members(), stored_days(state, use.key()))
  }
}
