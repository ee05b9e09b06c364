// Who is behind some uses, and who of them still counts. The usage tree, a retirement's impact and
// a partner's progress all take their apps and customers from here.
part proofs/across_apps

import time { DayNumber }
import ./days { Day, DaySet }
import ./outlook {
  Outlook, Question, Status, answers_ignore_order, days_say, is_quarterly_job,
  quarterly_job_is_awaited, status_from,
}
import ./usage { Use }

// `apps` and `customers` are those whose use is active or expected, and `lapsed_apps` have
// abandoned it. Each is sorted.
pub data Audience {
  outlook: Outlook,
  apps: List<Text>,
  lapsed_apps: List<Text>,
  customers: List<Text>,
}

// The days on which any of these uses was of this field.
pub spec fn pool(uses: [Frozen<Use>], shape: Str, field: Str) -> [Day] {
  opaque

  claim every day: Day {
    result.has(day) == any use in uses {
      use.shape == shape and use.field == field and use.totals.days.has(day)
    }
  }

  uses
    .filter(use => use.shape == shape and use.field == field)
    .flat_map(use => use.totals.days.members())
}

pub spec fn through_app(app: Str, uses: [Frozen<Use>]) -> [Frozen<Use>] {
  uses.filter(use => use.app == app)
}

pub spec fn for_customer(customer: Str, uses: [Frozen<Use>]) -> [Frozen<Use>] {
  uses.filter(use => use.customer == customer)
}

// Habits are sought in each field's days together, in each app's, in each customer's through one
// app, and in each customer's through all of its apps.
pub spec fn pools_say(uses: [Frozen<Use>], question: Question, today: DayNumber) -> Bool {
  opaque
  any use in uses { days_say(pool(uses, use.shape, use.field), question, today) }
}

pub spec fn app_says(app: Str, uses: [Frozen<Use>], question: Question, today: DayNumber) -> Bool {
  pools_say(through_app(app, uses), question, today)
    or any use in uses { use.app == app and use.outlook.says(question, today) }
}

// What a customer's days say when those of its apps are put together, if it has used several.
pub spec fn across_apps_say(
  customer: Str,
  uses: [Frozen<Use>],
  question: Question,
  today: DayNumber,
) -> Bool {
  opaque

  claim if result {
    any use in uses { use.customer == customer }
  }

  has_several_apps(customer, uses) and pools_say(for_customer(customer, uses), question, today)
}

pub spec fn has_several_apps(customer: Str, uses: [Frozen<Use>]) -> Bool {
  any one in uses {
    any other in uses {
      one.customer == customer and other.customer == customer and one.app != other.app
    }
  }
}

pub spec fn uses_say(uses: [Frozen<Use>], question: Question, today: DayNumber) -> Bool {
  pools_say(uses, question, today) or any use in uses {
    app_says(use.app, uses, question, today) or across_apps_say(use.customer, uses, question, today)
  }
}

pub spec fn status_of(uses: [Frozen<Use>], today: DayNumber) -> Status {
  opaque
  status_from(question => uses_say(uses, question, today))
}

pub spec fn is_app_in_use(app: Str, uses: [Frozen<Use>], today: DayNumber) -> Bool {
  app_says(app, uses, :is_in_use, today)
}

pub spec fn is_customer_in_use(customer: Str, uses: [Frozen<Use>], today: DayNumber) -> Bool {
  opaque
  across_apps_say(customer, uses, :is_in_use, today)
    or any use in uses { use.customer == customer and use.outlook.is_in_use(today) }
}

// `apps` has each app that still uses these, once, and no other.
pub spec fn are_apps_in_use(apps: [Text], uses: [Frozen<Use>], today: DayNumber) -> Bool {
  apps.all_distinct(app => app)
    and every app: Text { apps.has(app) == is_app_in_use(app, uses, today) }
}

pub spec fn are_lapsed_apps(apps: [Text], uses: [Frozen<Use>], today: DayNumber) -> Bool {
  apps.all_distinct(app => app) and every app: Text {
    apps.has(app) == ((any use in uses { use.app == app }) and not is_app_in_use(app, uses, today))
  }
}

// How many different customers still use these.
pub spec fn customer_count_of(uses: [Frozen<Use>], today: DayNumber) -> Int {
  opaque
  SpecSet.of(uses.map(use => use.customer).filter(name => is_customer_in_use(name, uses, today)))
    .size()
}

pub fn Audience.of(uses: [Frozen<Use>], today: DayNumber) -> Audience {
  claim result.customers.all_distinct(name => name)
  claim every name: Text {
    result.customers.has(name) == is_customer_in_use(name, uses, today)
  }

  claim result.customers.size == customer_count_of(uses, today)
  claim are_apps_in_use(result.apps, uses, today)
  claim are_lapsed_apps(result.lapsed_apps, uses, today)
  claim result.outlook.status(today) == status_of(uses, today)

  var outlook = pooled_outlook(uses), apps = List<Text>(), lapsed_apps = List<Text>()
  by_app = outlooks_by_app(uses, today)
  for app, app_outlook in by_app {
    invariant apps.all_distinct(name => name) and lapsed_apps.all_distinct(name => name)
    invariant every name: Text {
      apps.has(name)
        == (not _rest.has(name) and by_app.get(name) is some(seen) and seen.is_in_use(today))
    }

    invariant every name: Text {
      lapsed_apps.has(name)
        == (not _rest.has(name) and by_app.get(name) is some(seen) and not seen.is_in_use(today))
    }

    invariant every question: Question {
      outlook.says(question, today)
        == (pools_say(uses, question, today)
          or any name, seen in by_app { not _rest.has(name) and seen.says(question, today) })
    }

    outlook = outlook.combined_with(app_outlook)
    if app_outlook.is_in_use(today) { apps.push(app) } else { lapsed_apps.push(app) }
  }

  // A habit that a customer took from one app to another is neither app's.
  across_apps = outlooks_across_apps(uses)
  carried = all_together(across_apps)
  proof all_is_said(uses, across_apps, carried, today)
  Audience {
    outlook: outlook.combined_with(carried),
    apps: apps.sorted(),
    lapsed_apps: lapsed_apps.sorted(),
    customers: customers_in(uses, across_apps, today),
  }
}

// A quarterly job keeps its field from being called abandoned, and its app and its customer in the
// report, whether it shows in one customer's days, in one app's, or only in everyone's together.
pub proof fn quarterly_job_counts(
  uses: [Frozen<Use>],
  use: Frozen<Use>,
  runs: (Day, Day, Day),
  today: DayNumber,
) {
  require any other in uses { identical(other, use) }
  require today <= runs.2 + 134

  spec by_customer = is_quarterly_job(use.totals.days.members(), runs)
  spec by_app = is_quarterly_job(pool(through_app(use.app, uses), use.shape, use.field), runs)
  spec by_anyone = is_quarterly_job(pool(uses, use.shape, use.field), runs)
  claim if Audience.of(uses, today) returns audience {
    (if by_customer { audience.customers.has(use.customer) })
      and (if by_customer or by_app { audience.apps.has(use.app) })
      and (if by_customer or by_app or by_anyone {
        audience.outlook.status(today) is :active | :expected
      })
  }

  quarterly_job_is_awaited(use.totals.days.members(), runs, today)
  quarterly_job_is_awaited(pool(through_app(use.app, uses), use.shape, use.field), runs, today)
  quarterly_job_is_awaited(pool(uses, use.shape, use.field), runs, today)
}

// A check on the definitions above: they never leave out a use that's active or expected.
pub proof fn each_use_counts(uses: [Frozen<Use>], today: DayNumber) {
  claim every use in uses {
    if use.outlook.is_in_use(today) {
      is_app_in_use(use.app, uses, today)
        and is_customer_in_use(use.customer, uses, today)
        and status_of(uses, today) is :active | :expected
    }
  }
}

// An app's status among its own uses agrees with whether it's listed.
pub proof fn app_status_agrees(app: Str, uses: [Frozen<Use>], today: DayNumber) {
  claim (status_of(through_app(app, uses), today) is :active | :expected)
    == is_app_in_use(app, uses, today)

  spec own = through_app(app, uses)
  prove identical(through_app(app, own), own)
  prove if uses_say(own, :is_recent, today) { uses_say(own, :is_in_use, today) }
}

// The customers whose use is active or expected, through one app or through several together.
fn customers_in(
  uses: [Frozen<Use>],
  across_apps: Map<Text, Outlook>,
  today: DayNumber,
) -> List<Text> {
  proved require are_across_apps(across_apps, uses)
  claim every name: Text { result.has(name) == is_customer_in_use(name, uses, today) }

  // Each counts once.
  claim every i in 0..result.size {
    every j in 0..i { result[i] != result[j] }
  }

  claim result.size == customer_count_of(uses, today)

  var customers = Set<Text>()
  for done, use in uses {
    invariant every customer: Text {
      customers.has(customer)
        == any seen in uses[..done] { seen.customer == customer and seen.outlook.is_in_use(today) }
    }

    if use.outlook.is_in_use(today) { customers.add(use.customer) }
  }

  for customer, outlook in across_apps {
    invariant every name: Text {
      customers.has(name)
        == ((not _rest.has(name) and across_apps.get(name) is some(seen) and seen.is_in_use(today))
          or any use in uses { use.customer == name and use.outlook.is_in_use(today) })
    }

    if outlook.is_in_use(today) { customers.add(customer) }
  }

  prove every name: Text { customers.has(name) == is_customer_in_use(name, uses, today) }
  sorted = customers.keys().sorted()
  proof same_count(
    sorted,
    uses.map(use => use.customer).filter(name => is_customer_in_use(name, uses, today)),
  )
  sorted
}

// The outlook for each customer who has used several apps, with the days of all of them together.
fn outlooks_across_apps(uses: [Frozen<Use>]) -> Map<Text, Outlook> {
  claim are_across_apps(result, uses)

  movers = customers_of_several_apps(uses)
  groups = uses.filter(use => movers.has(use.customer)).group_by(use => copy use.customer)
  var by_customer = Map<Text, Outlook>()
  prove every name: Text { groups.has(name) == has_several_apps(name, uses) }
  prove every name, own in groups { identical(own, for_customer(name, uses)) } by {
    keeps_customer(name, movers, uses)
  }

  for customer, own in groups {
    invariant every name: Text {
      by_customer.has(name) == (groups.has(name) and not _rest.has(name))
    }

    invariant every name, found in by_customer {
      every question: Question, today: DayNumber {
        found.says(question, today) == pools_say(for_customer(name, uses), question, today)
      }
    }

    by_customer[customer] = pooled_outlook(own)
  }

  by_customer
}

fn all_together(outlooks: Map<Text, Outlook>) -> Outlook {
  claim every question: Question, today: DayNumber {
    result.says(question, today) == any _, seen in outlooks { seen.says(question, today) }
  }

  var together = Outlook {}
  for _, outlook in outlooks {
    invariant every question: Question, today: DayNumber {
      together.says(question, today)
        == any name, seen in outlooks { not _rest.has(name) and seen.says(question, today) }
    }

    together = together.combined_with(outlook)
  }

  together
}

fn customers_of_several_apps(uses: [Frozen<Use>]) -> Set<Str> {
  claim every customer: Text { result.has(customer) == has_several_apps(customer, uses) }

  var first_apps = Map<Str, Str>(), found = Set<Str>()
  for done, use in uses {
    invariant every name in found { has_several_apps(name, uses) }
    invariant every name, app in first_apps {
      any seen in uses { seen.customer == name and seen.app == app }
    }

    invariant every seen in uses[..done] {
      first_apps.get(seen.customer) is some(app) and (app == seen.app or found.has(seen.customer))
    }

    if first_apps.get_or_insert(use.customer, use.app) != use.app { found.add(use.customer) }
  }

  found
}

spec fn are_across_apps(by_customer: Map<Text, Outlook>, uses: [Frozen<Use>]) -> Bool {
  every customer: Text, question: Question, today: DayNumber {
    (by_customer.get(customer) is some(found) and found.says(question, today))
      == across_apps_say(customer, uses, question, today)
  }
}

fn outlooks_by_app(uses: [Frozen<Use>], today: DayNumber) -> Map<Text, Outlook> {
  claim every app: Text {
    result.has(app) == any use in uses { use.app == app }
  }

  claim every app: Text, question: Question {
    (result.get(app) is some(found) and found.says(question, today))
      == app_says(app, uses, question, today)
  }

  var by_app = Map<Text, Outlook>()
  groups = uses.group_by(use => copy use.app)
  for app, own in groups {
    invariant every name: Text {
      by_app.has(name) == (groups.has(name) and not _rest.has(name))
    }

    invariant every name, found in by_app {
      every question: Question {
        found.says(question, today) == pools_say(through_app(name, uses), question, today)
      }
    }

    by_app[app] = pooled_outlook(own)
  }

  for done, use in uses {
    invariant every name: Text { by_app.has(name) == groups.has(name) }
    invariant every name: Text, question: Question {
      (by_app.get(name) is some(found) and found.says(question, today))
        == (pools_say(through_app(name, uses), question, today)
          or any seen in uses[..done] { seen.app == name and seen.outlook.says(question, today) })
    }

    by_app[use.app] = use.outlook.combined_with(by_app.get(use.app) else Outlook {})
  }

  by_app
}

// A habit may show only in several customers' or apps' days together, as when an app files a
// return for a different customer each quarter.
pub fn pooled_outlook(uses: [Frozen<Use>]) -> Outlook {
  claim every question: Question, today: DayNumber {
    result.says(question, today) == pools_say(uses, question, today)
  }

  by_field = days_by_field(uses)
  var outlook = Outlook {}
  for (shape, field), days in by_field {
    invariant every question: Question, today: DayNumber {
      outlook.says(question, today) == any use in uses {
        not _rest.has((use.shape, use.field))
          and days_say(pool(uses, use.shape, use.field), question, today)
      }
    }

    proof answers_ignore_order(days.members(), pool(uses, shape, field))
    outlook = outlook.combined_with(Outlook.of(days))
  }

  outlook
}

fn days_by_field(uses: [Frozen<Use>]) -> Map<(Str, Str), DaySet> {
  claim has_days_of(result, uses)

  var by_field = Map<(Str, Str), DaySet>()
  for done, use in uses {
    invariant has_days_of(by_field, uses[..done])

    by_field
      .get_or_insert_by((use.shape, use.field), () => copy use.totals.days)
      .add_all(use.totals.days)
  }

  by_field
}

spec fn has_days_of(by_field: Map<(Str, Str), DaySet>, uses: [Frozen<Use>]) -> Bool {
  (every use in uses { by_field.has((use.shape, use.field)) })
    and every (shape, field), days in by_field {
      (any use in uses { use.shape == shape and use.field == field }) and every day: Day {
        days.has(day) == any use in uses {
          use.shape == shape and use.field == field and use.totals.days.has(day)
        }
      }
    }
}
