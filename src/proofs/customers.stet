// Why the customers of a Reader's uses are just those that the stored days give, and why no app
// is left out.
part of impact

proof fn customers_are_as_stored(
  uses: [Frozen<Use>],
  state: State,
  targets: [Target],
  today: DayNumber,
) {
  require are_uses(uses, state, :every_app, targets.map(target => target.part))

  spec broken = broken_by(targets, uses)
  claim every key: TallyKey {
    if is_retired(targets, key) and customer_still_uses(state, key, today) {
      is_customer_in_use(key.2, broken, today)
    }
  }

  claim every customer: Text {
    if is_customer_in_use(customer, broken, today) {
      any key: TallyKey {
        key.2 == customer and is_retired(targets, key) and customer_still_uses(state, key, today)
      }
    }
  }

  usage.uses_are_as_stored(uses, state, :every_app, targets.map(target => target.part), today)
  prove every key: TallyKey {
    if is_retired(targets, key) and days_say(customer_days(state, key), :is_in_use, today) {
      is_customer_in_use(key.2, broken, today)
    }
  } by {
    pool_is_as_stored(uses, state, targets, key)
    habit_counts(broken, key, today)
  }

  prove every use in broken {
    if days_say(pool(for_customer(use.customer, broken), use.shape, use.field), :is_in_use, today) {
      customer_still_uses(state, use.key(), today)
    }
  } by {
    pool_is_as_stored(uses, state, targets, use.key())
  }

  prove every customer: Text {
    if is_customer_in_use(customer, broken, today) {
      any use in broken {
        use.customer == customer and customer_still_uses(state, use.key(), today)
      }
    }
  } by {
    cases audience.across_apps_say(customer, broken, :is_in_use, today)
  }
}

proof fn pool_is_as_stored(uses: [Frozen<Use>], state: State, targets: [Target], key: TallyKey) {
  require are_uses(uses, state, :every_app, targets.map(target => target.part)),
    is_retired(targets, key)

  spec broken = broken_by(targets, uses)
  spec pooled = pool(for_customer(key.2, broken), key.0, key.3)
  claim broken.all_distinct(use => use.key())
  claim every today: DayNumber {
    days_say(pooled, :is_in_use, today) == days_say(customer_days(state, key), :is_in_use, today)
  }

  prove every app: Text, day: Day {
    if was_used_on(state, (key.0, app, key.2, key.3), day) { pooled.has(day) }
  } by {
    prove is_around((key.0, app, key.2, key.3), :every_app, targets.map(target => target.part))
    prove any use in uses { use.key() == (key.0, app, key.2, key.3) }
  }

  prove every day: Day { pooled.has(day) == customer_days(state, key).has(day) }
  answers_ignore_order(pooled, customer_days(state, key))
}

// A customer with one app has no pool, since its days for a field are then those of one use.
proof fn habit_counts(uses: [Frozen<Use>], key: TallyKey, today: DayNumber) {
  spec pooled = pool(for_customer(key.2, uses), key.0, key.3)

  require uses.all_distinct(use => use.key()), days_say(pooled, :is_in_use, today)

  claim is_customer_in_use(key.2, uses, today)

  prove any day: Day { pooled.has(day) }
  if audience.has_several_apps(key.2, uses) { return }
  prove every use in uses {
    if use.shape == key.0 and use.customer == key.2 and use.field == key.3 {
      use.outlook.is_in_use(today)
    }
  } by {
    answers_ignore_order(pooled, use.totals.days.members())
  }
}

proof fn no_app_is_left_out(
  predicted: Impact,
  targets: [Target],
  uses: [Frozen<Use>],
  today: DayNumber,
) {
  require predicted.is_right_for(targets, uses, today)
  claim every use in uses {
    if use.outlook.is_in_use(today) and would_break(targets, use) {
      any row in predicted.apps { row.app == use.app }
    }
  }

  prove every use in uses {
    if use.outlook.is_in_use(today) and would_break(targets, use) {
      predicted.apps.map(row => row.app).has(use.app)
    }
  }
}
