// Who is behind some uses, and who of them still counts. The usage tree, a retirement's impact and
// a partner's progress all take their apps and customers from here.
import time { DayNumber }
import ./days { DaySet }
import ./outlook { Outlook }
import ./usage { Use }

// `apps` and `customers` are those whose use is active or expected, and `lapsed_apps` have
// abandoned it. Each is sorted.
pub data Audience {
  outlook: Outlook,
  apps: List<Text>,
  lapsed_apps: List<Text>,
  customers: List<Text>,
}

pub fn Audience.of(uses: [Frozen<Use>], today: DayNumber) -> Audience {
  // Nothing that's still in use is left out, and a habit in any part keeps the whole in use.
  claim every use in uses {
    if use.outlook.is_in_use(today) { result.apps.has(use.app) and result.outlook.is_in_use(today) }
  }

  claim result.customers == customers_in(uses, today)

  var outlook = pooled_outlook(uses), apps = List<Text>(), lapsed_apps = List<Text>()
  by_app = outlooks_by_app(uses, today)
  for app, app_outlook in by_app {
    invariant every name, seen in by_app {
      if not _rest.has(name) and seen.is_in_use(today) {
        apps.has(name) and outlook.is_in_use(today)
      }
    }

    outlook = outlook.combined_with(app_outlook)
    if app_outlook.is_in_use(today) { apps.push(app) } else { lapsed_apps.push(app) }
  }

  Audience {
    outlook,
    apps: apps.sorted(),
    lapsed_apps: lapsed_apps.sorted(),
    customers: customers_in(uses, today),
  }
}

// The customers who have a use that's active or expected.
pub fn customers_in(uses: [Frozen<Use>], today: DayNumber) -> List<Text> {
  claim every customer: Text {
    result.has(customer)
      == any use in uses { use.customer == customer and use.outlook.is_in_use(today) }
  }

  // Each counts once.
  claim every i in 0..result.size {
    every j in 0..i { result[i] != result[j] }
  }

  var customers = Set<Text>()
  for done, use in uses {
    invariant every customer: Text {
      customers.has(customer)
        == any seen in uses[..done] { seen.customer == customer and seen.outlook.is_in_use(today) }
    }

    if use.outlook.is_in_use(today) { customers.add(use.customer) }
  }

  customers.keys().sorted()
}

fn outlooks_by_app(uses: [Frozen<Use>], today: DayNumber) -> Map<Text, Outlook> {
  claim every use in uses {
    if use.outlook.is_in_use(today) {
      result.get(use.app) is some(found) and found.is_in_use(today)
    }
  }

  var by_app = Map<Text, Outlook>()
  for app, own in uses.group_by(use => copy use.app) { by_app[app] = pooled_outlook(own) }
  for use in uses {
    by_app[use.app] = use.outlook.combined_with(by_app.get(use.app) else Outlook {})
  }

  by_app
}

// A habit may show only in several customers' or apps' days together, as when an app files a
// return for a different customer each quarter.
fn pooled_outlook(uses: [Frozen<Use>]) -> Outlook {
  var by_field = Map<(Str, Str), DaySet>(), outlook = Outlook {}
  for use in uses {
    by_field
      .get_or_insert_by((use.shape, use.field), () => copy use.tally.days)
      .add_all(use.tally.days)
  }

  for _, days in by_field { outlook = outlook.combined_with(Outlook.of(days)) }
  outlook
}
