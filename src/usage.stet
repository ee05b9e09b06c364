// Reads the stored totals for a report. An *early* call is one that matched no template when it
// came. Those are matched again here, so a template has them from the moment that it's added.
part proofs/reading, proofs/same_reading

import time { DayNumber }
import ./days { Day, DaySet, days_where, last_day }
import ./matcher { Matcher }
import ./outlook { Outlook, Question, answers_ignore_order, days_say }
import ./retirement { Part }
import ./rows { Scope, TotalsRow, are_rows, is_around, reaches }
import ./state { State }
import ./tally { TallyKey, Totals, has_day }

// One customer's use of one field through one app. `shape` is its template's.
pub type Use {
  pub readonly shape: Text,
  pub readonly app: Text,
  pub readonly customer: Text,
  pub readonly field: Text,
  pub readonly totals: Totals,
  pub readonly outlook: Outlook,
}
  // The outlook is that of its days.
  claim every question: Question, today: DayNumber {
    @outlook.says(question, today) == days_say(@totals.days.members(), question, today)
  }

fn Use.of(take key: TallyKey, take totals: Totals) -> Frozen<Use> {
  claim result.key() == key and identical(result.totals, totals)

  (shape, app, customer, field) = take key
  outlook = Outlook.of(totals.days)
  Frozen.of(Use { shape, app, customer, field, totals, outlook })
}

pub spec fn Use.key(self) -> TallyKey { (@shape, @app, @customer, @field) }

// Whether calls with this key are stored, under their template or under a path that matches it now.
pub spec fn is_stored(state: State, key: TallyKey) -> Bool {
  state.usage.row(key) is not none or any early: TallyKey {
    belongs_under(state, early, key) and state.unmatched.row(early) is not none
  }
}

pub spec fn was_used_on(state: State, key: TallyKey, day: Day) -> Bool {
  has_day(state.usage, key, day) or any early: TallyKey {
    belongs_under(state, early, key) and has_day(state.unmatched, early, day)
  }
}

spec fn stored_days(state: State, key: TallyKey) -> [Day] {
  opaque

  claim every day: Day { result.has(day) == was_used_on(state, key, day) }

  days_where(day => was_used_on(state, key, day), last_day)
}

// Whether the days that are stored for this key make it active or expected.
pub spec fn is_still_used(state: State, key: TallyKey, today: DayNumber) -> Bool {
  opaque
  is_stored(state, key) and days_say(stored_days(state, key), :is_in_use, today)
}

// The days on which this key's customer used its field, through any app.
pub spec fn customer_days(state: State, key: TallyKey) -> [Day] {
  opaque

  claim every day: Day { result.has(day) == customer_used_on(state, key, day) }

  days_where(day => customer_used_on(state, key, day), last_day)
}

pub spec fn customer_used_on(state: State, key: TallyKey, day: Day) -> Bool {
  any app: Text { was_used_on(state, (key.0, app, key.2, key.3), day) }
}

// Whether this key's customer still uses its field, through its app or through all apps together.
pub spec fn customer_still_uses(state: State, key: TallyKey, today: DayNumber) -> Bool {
  is_still_used(state, key, today) or days_say(customer_days(state, key), :is_in_use, today)
}

// `early` is a key of `State.unmatched`.
spec fn belongs_under(state: State, early: TallyKey, key: TallyKey) -> Bool {
  is_key_for(key, state.shape_for(early.1), early)
}

spec fn is_key_for(key: TallyKey, shape: Text?, early: TallyKey) -> Bool {
  shape == key.0 and early.0 == key.1 and early.2 == key.2 and early.3 == key.3
}

// `uses` has each stored use of an app in the scope that's in or around these parts, with just the
// days that are stored for it, and has no other.
pub spec fn are_uses(uses: [Frozen<Use>], state: State, scope: Scope, parts: [Part]) -> Bool {
  opaque
  (every key: TallyKey {
    (any use in uses { use.key() == key })
      == (is_stored(state, key) and is_around(key, scope, parts))
  })
    and uses.all_distinct(use => use.key())
    and every use in uses {
      every day: Day {
        use.totals.days.has(day) == was_used_on(state, use.key(), day)
      }
    }
}

// The two have the same templates, and the same calls by the scope's apps.
pub spec fn have_same_calls(a: State, b: State, scope: Scope) -> Bool {
  identical(a.templates.entries(), b.templates.entries())
    and (every key: TallyKey {
      if scope.has(key.1) { a.usage.row(key) == b.usage.row(key) }
    })
    and every key: TallyKey {
      if scope.has(key.0) { a.unmatched.row(key) == b.unmatched.row(key) }
    }
}

type TotalsByKey = Map<TallyKey, Totals>

// One template's early calls, by app, customer and field.
type EarlyTotals = Map<(Text, Text, Text), Totals>

pub type Reader {
  pub readonly scope: Scope,
  early_by_shape: Map<Text, EarlyTotals>,
  pub readonly unmatched: Map<Text, Int>,  // the calls to each path that still has no template
}

// Whether it was made from this State.
pub spec fn Reader.is_for(self, state: State) -> Bool {
  opaque
  @has_gained(Reader.empty(@scope), state, early => @scope.has(early.0))
}

fn Reader.empty(scope: Scope) -> Reader {
  Reader { scope, early_by_shape: Map(), unmatched: Map() }
}

pub fn Reader.new(state: State, scope: Scope) -> Reader {
  claim identical(result.scope, scope) and result.is_for(state)
  claim result.comes_of_walks(state, scope, scope.walks())

  matcher = state.matcher()
  walks = scope.walks()
  var reader = Reader.empty(scope)
  for done, app in walks {
    invariant reader.has_gained(Reader.empty(scope), state, early => any walk in walks[..done] {
      reaches(walk, early.0)
    })

    invariant reader.comes_of_walks(state, scope, walks[..done])

    reader.add_walk(state, matcher, app)
  }

  proof walks_are_done(reader, state, scope, walks)
  reader
}

fn Reader.add_walk(edit self, state: State, matcher: Matcher, app: Text?) {
  proved require identical(matcher.known, state.templates.entries().map(row => row.1))
  claim @has_gained(old self, state, early => reaches(app, early.0))
  claim @comes_of_walk(old self, state, app)

  // A path's rows are next to each other, so it's matched once.
  var last_path: Text? = none, shape: Text? = none
  walk = if app is some(name) { state.unmatched.all().under(name) } else { state.unmatched.all() }
  spec var read = List<TotalsRow>()
  for row in walk {
    invariant read.size + _rest.rows_allowed() <= 1 << 32
    invariant identical((old self).with_rows(state, read), some(self))
    invariant are_rows(
      read,
      state.unmatched,
      tally => tally.totals(),
      early => reaches(app, early.0) and not _rest.rows_left().has(early),
    )
    invariant every seen in read {
      every early: TallyKey {
        if _rest.rows_left().has(early) { seen.0 < early }
      }
    }

    invariant if last_path is some(path) { shape == state.shape_for(path) }

    key = row.key()
    if last_path != key.1 { (last_path, shape) = (copy key.1, matcher.shape_for(key.1)) }

    totals = row.value().totals()
    spec before = self
    spec added = (key, totals)
    @add(shape, key, totals)
    proof one_more_row(old self, before, self, state, read, added)
    spec read = read + [added]
  }

  proof walk_is_done(old self, self, state, app, read)
}

// Adds a row of `State.unmatched`. `shape` is that of the template which its path matches now.
fn Reader.add(edit self, shape: Text?, take early: TallyKey, take totals: Totals) {
  claim @has_added_row(old self, shape, early, totals)

  (app, path, customer, field) = take early
  if shape is some(found) {
    edit sums = @early_by_shape.get_or_insert(found, EarlyTotals())
    key = (app, customer, field)
    if edit sums.get(key) is some(sum) { sum.add(totals) } else { sums[key] = totals }
  } else if field == "" {
    @unmatched.get_or_insert(path, 0) += totals.calls
  }
}

// The uses of these parts, of what's nested under them, and of what they're nested under, with its
// possible items. They're Frozen so that reports can filter and group them without copying.
pub fn Reader.uses_around(self, state: State, parts: [Part]) -> List<Frozen<Use>> {
  proved require @is_for(state)
  claim are_uses(result, state, @scope, parts)

  stored = rows.totals_around(state.usage, @scope, parts)
  early = @early_around(parts)
  uses = merged(stored, early)
  prove every key: TallyKey {
    (any use in uses { use.key() == key })
      == (is_stored(state, key) and is_around(key, @scope, parts))
  }

  prove every use in uses {
    is_around(use.key(), @scope, parts)
      and is_sum(use.totals, state.usage.row(use.key())?.totals(), @early_for(use.key()))
  }

  uses
}

fn Reader.early_around(self, parts: [Part]) -> TotalsByKey {
  claim every key: TallyKey {
    identical(
      result.get(key),
      if is_around(key, :every_app, parts) { @early_for(key) } else { none },
    )
  }

  var found = TotalsByKey()
  by_shape = parts.group_by(part => copy part.shape)
  for shape, own in by_shape {
    invariant every key: TallyKey {
      identical(
        found.get(key),
        if is_around(key, :every_app, parts) and not _rest.has(key.0) {
          @early_for(key)
        } else {
          none
        },
      )
    }

    early = @early_by_shape.get(shape) else continue
    spec before = found
    for (app, customer, field), totals in early {
      invariant every key: TallyKey {
        identical(
          found.get(key),
          if key.0 == shape
              and not _rest.has((key.1, key.2, key.3))
              and is_around(key, :every_app, parts) {
            @early_for(key)
          } else {
            before.get(key)
          },
        )
      }

      if own.any(part => part.concerns(shape, field)) {
        found[(shape, app, customer, field)] = totals
      }
    }
  }

  found
}

// One use for each key that either has.
fn merged(take stored: List<TotalsRow>, take early: TotalsByKey) -> List<Frozen<Use>> {
  proved require stored.all_distinct(row => row.0)
  claim result.all_distinct(use => use.key())
  claim every key: TallyKey {
    (any use in result { use.key() == key })
      == (early.has(key) or any row in stored { row.0 == key })
  }

  claim every use in result { is_merged(use, stored, early) }

  spec (all_stored, all_early) = (stored, early)
  var left = early, found = List<Frozen<Use>>()
  for done, (key, totals) in take stored {
    invariant every other: TallyKey {
      identical(
        left.get(other),
        if any row in all_stored[..done] { row.0 == other } { none } else { all_early.get(other) },
      )
    }

    invariant every use in found { is_merged(use, all_stored, all_early) }

    var sum = totals
    if left.swap_remove(key) is some(earlier) { sum.add(earlier) }
    found.push(Use.of(key, sum))
  }

  found.append(into_uses(left))
  found
}

fn into_uses(take by_key: TotalsByKey) -> List<Frozen<Use>> {
  claim result.size == by_key.size and every at, entry in by_key.entry_list() {
    result[at].key() == entry.key and identical(result[at].totals, entry.value)
  }

  var found = List<Frozen<Use>>()
  for key, totals in take by_key { found.push(Use.of(key, totals)) }
  found
}

pub fn days_together(uses: [Frozen<Use>]) -> DaySet {
  require not uses.is_empty()
  claim every day: Day {
    result.has(day) == any use in uses { use.totals.days.has(day) }
  }

  var together = copy uses[0].totals.days
  for use in uses { together.add_all(use.totals.days) }
  together
}
