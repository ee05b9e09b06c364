// Why a readiness follows from the stored calls and sign-offs.
part of readiness

spec fn has_use_since(uses: [Frozen<Use>], app: Text, since: Day) -> Bool {
  any use in uses {
    use.app == app and use.outlook.last_used is some(last) and last >= since
  }
}

// The uses tell whether each of the scope's apps has called a target since any day.
pub spec fn has_calls_of(
  retired: [Frozen<Use>],
  state: State,
  scope: Scope,
  targets: [Target],
) -> Bool {
  opaque
  every app: Text, since: Day {
    if scope.has(app) {
      has_use_since(retired, app, since) == has_called(state, app, targets, since)
    }
  }
}

proof fn have_last_days(uses: [Frozen<Use>]) {
  claim every use in uses { is_latest(use.outlook.last_used, use.totals.days.members()) } by {
    last_used_is_latest(use.outlook, use.totals.days.members())
  }
}

pub proof fn calls_are_read(
  uses: [Frozen<Use>],
  state: State,
  scope: Scope,
  parts: [Part],
  targets: [Target],
) {
  require are_uses(uses, state, scope, parts), every target in targets { parts.has(target.part) }

  spec retired = broken_by(targets, uses)
  claim has_calls_of(retired, state, scope, targets)
  claim retired.all_distinct(use => use.key())

  have_last_days(uses)
  prove every key: TallyKey, day: Day {
    if scope.has(key.1) and is_retired(targets, key) and was_used_on(state, key, day) {
      any use in retired {
        use.key() == key and use.outlook.last_used is some(last) and last >= day
      }
    }
  } by {
    prove is_around(key, scope, parts)
    prove any use in uses { use.key() == key }
  }

  prove every use in retired {
    is_retired(targets, use.key())
      and if use.outlook.last_used is some(last) {
        any day: Day { day == last and was_used_on(state, use.key(), day) }
      }
  }
}

// An app is never cleared for a field that it didn't sign for, or has called since.
proof fn cleared_has_given_up(
  sign_offs: [SignOffRow],
  state: State,
  scope: Scope,
  name: Text,
  targets: [Target],
  today: DayNumber,
) {
  require are_as_stored(sign_offs, state, scope, name, targets, today)
  claim every key: TallyKey {
    if is_retired(targets, key) and clears(sign_offs, key.1) { is_given_up(state, name, key) }
  }
}

// With one app, a field's days are those of one use.
proof fn one_app_has_no_pool(own: [Frozen<Use>], today: DayNumber) {
  require own.all_distinct(use => use.key())
  require every use in own { use.app == own[0].app and use.customer == own[0].customer }
  claim every use in own {
    if ends_pool(use, own, today) { use.outlook.is_in_use(today) }
  } by {
    spec rest = days_through(pool(own, use.shape, use.field), use.outlook.last_used else 0)
    last_used_is_latest(use.outlook, use.totals.days.members())
    answers_ignore_order(rest, use.totals.days.members())
  }
}

spec fn of_field(uses: [Frozen<Use>], shape: Str, field: Str) -> [Frozen<Use>] {
  uses.filter(use => use.shape == shape and use.field == field)
}

proof fn other_fields_are_apart(use: Use, own: [Frozen<Use>], today: DayNumber) {
  spec same = of_field(own, use.shape, use.field)
  claim ends_pool(use, same, today) == ends_pool(use, own, today)

  if use.outlook.last_used is some(last) {
    answers_ignore_order(
      days_through(pool(same, use.shape, use.field), last),
      days_through(pool(own, use.shape, use.field), last),
    )
  }
}

// `same` are uses of one field, and `rest` is the outlook of all their days up to `last`.
proof fn rest_tells(
  same: [Frozen<Use>],
  together: DaySet,
  last: DayNumber,
  rest: Outlook,
  today: DayNumber,
) {
  require every use in same { use.shape == same[0].shape and use.field == same[0].field }
  require every day: Day {
    together.has(day) == any use in same { use.totals.days.has(day) }
  }

  require rest.is_in_use(today)
    == days_say(days_through(together.members(), last), :is_in_use, today)
  claim every use in same {
    if use.outlook.last_used == last { ends_pool(use, same, today) == rest.is_in_use(today) }
  } by {
    answers_ignore_order(
      days_through(pool(same, use.shape, use.field), last),
      days_through(together.members(), last),
    )
  }
}

proof fn is_assessed(
  shown: Readiness,
  customers: List<Text>,
  retired: [Frozen<Use>],
  today: DayNumber,
) {
  require are_outstanding(customers, shown.sign_offs, retired, today),
    customers.size == shown.outstanding_customer_count
  claim shown.counts_customers(retired, today)
}

proof fn none_is_hidden(
  customers: [Text],
  sign_offs: [SignOffRow],
  retired: [Frozen<Use>],
  today: DayNumber,
) {
  require are_outstanding(customers, sign_offs, retired, today)
  claim every use in retired {
    if use.outlook.is_in_use(today) and not clears(sign_offs, use.app) {
      customers.has(use.customer)
    }
  }
}
