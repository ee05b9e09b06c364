import ./calls
import ./examples { day, target, uses_in }

fn impact_of(retired: [Str], lines: [Str]) -> Impact {
  Impact.of(retired.map(part => target(part)), uses_in(lines), day("2026-06-01"))
}

test "a customer who is affected through several apps and fields counts once" {
  impact = impact_of(
    ["/old x", "/old y", "/old x"],
    [
      "a ann /old 2026-05-01 x y",
      "b ann /old 2026-05-01 y",
      "b bo /old 2026-05-01 x",
      "c cy /old 2026-05-01 z",
    ],
  )

  expect impact.customer_count == 2 and impact.customers == ["ann", "bo"]
  expect impact.apps.map(row => "{row.app} {row.customer_count}") == ["a 1", "b 2"]
  expect impact.targets.map(row => row.customer_count) == [2, 1, 2]
}

test "a retirement includes what's nested, but not what's spelled alike or above it" {
  lines: List<Str> = [
    "deep ann /old 2026-05-01 contact.address.city",
    "alike bo /old 2026-05-01 contact.address2",
    "above cy /old 2026-05-01 contact",
    "bare di /old 2026-05-01",
  ]

  impact = impact_of(["/old contact.address"], lines)
  expect impact.customers == ["ann"] and impact.apps_using_parents == ["above"]
  expect impact_of(["/old"], lines).customer_count == 4
  expect impact_of(["/new"], lines).targets[0].standing.value.status == :never_used
}

test "a quiet app is affected if a habit awaits it, and otherwise is listed as lapsed" {
  impact = impact_of(
    ["/old x"],
    ["yearly ann /old 2025-01-31 x", "yearly ann /old 2026-01-31 x", "once bo /old 2026-01-31 x"],
  )

  expect impact.apps.map(row => "{row.app} {row.standing.value.status}") == ["yearly expected"]
  expect impact.lapsed_apps.map(row => copy row.app) == ["once"] and impact.customers == ["ann"]
}

// The rest of this file compares the whole way from calls to an impact with a plain model, which
// keeps every call and tries every chain of days.

type Who = one | two
type Route = bill | summary
type Quarter = Int where 0 <= it <= 8

table Field | text: Str {
  parent    | "a"
  child     | "a.b"
  deep      | "a.b.c"
  alike     | "a.bc"
}

data Run { app: Who, customer: Who, route: Route, field: Field, quarters: List<Quarter> }
data PlainCall { app: Who, customer: Who, route: Route, field: Field, day: Int }

const first_day = 20_000

fn is_within(inner: Field, outer: Field) -> Bool {
  inner == outer or outer == :parent or (outer == :child and inner == :deep)
}

// Calls are a whole number of quarters apart, so no habit is monthly.
fn is_alive(days: [Int], today: Int) -> Bool {
  days.any(last => {
    is_quarterly = days.has(last - 91) and days.has(last - 182)
    is_yearly = days.has(last - 364) and [91, 182, 273].any(back => not days.has(last - back))
    today <= last + 100
      or (is_quarterly and today <= months_after(last, 3) + 21)
      or (is_yearly and today <= months_after(last, 12) + 45)
  })
}

fn months_after(start: Int, months: Int) -> Int {
  (time.Date.from_day_number(start).plus_months(months) else panic("that's a date")).day_number()
}

// Whether these calls keep alive any field that's retired.
fn is_affected(made: [PlainCall], retired: [(Route, Field)], today: Int) -> Bool {
  retired.any(((route, outer)) => Field.all.any(field => {
    within = made.filter(call => call.route == route and is_within(call.field, field))
    is_within(field, outer) and is_alive(within.map(call => call.day), today)
  }))
}

fn template_of(route: Route) -> Str {
  if route is :bill { `/bills/{id}` } else { "/bills/summary" }
}

test "an impact agrees with a plain model" (
  early: List<Run>,
  late: List<Run>,
  retired: List<(Route, Field)>,
  days_on: u8,
) {
  var state = State {}, made = List<PlainCall>()
  add_runs(edit state, edit made, early)
  for route in Route.all { examples.add_template(edit state, template_of(route)) }
  add_runs(edit state, edit made, late)

  today = first_day + 8 * 91 + 2 * Int(days_on)
  targets = retired.map(((route, field)) => {
    template = state.find_template(template_of(route)) else panic("it was added")
    Target {
      part: Part { template: template.text, shape: template.shape(), field: field.text },
      replacement: none,
    }
  })

  impact = predict(state, Reader(state, :every_app), targets, today)

  is_pair_affected = Who.all.map(app => Who.all.map(customer => {
    is_affected(made.filter(call => call.app == app and call.customer == customer), retired, today)
  }))

  customers = Who.all.filter(customer => is_pair_affected.any(row => row[Int(customer)]))
  apps = Who.all.filter(app => {
    is_pair_affected[Int(app)].has(true)
      or is_affected(made.filter(call => call.app == app), retired, today)
  })

  expect impact.customers == customers.map(customer => Text(customer.name))
  expect impact.apps.map(row => copy row.app) == apps.map(app => Text(app.name))
}

fn add_runs(edit state: State, edit made: List<PlainCall>, runs: [Run]) {
  for Run { app, customer, route, field, quarters } in runs {
    for quarter in quarters {
      on = first_day + quarter * 91
      path = if route is :bill { "/bills/{quarter}" } else { "/bills/summary" }
      sent = calls.Call {
        app: app.name,
        customer: customer.name,
        path,
        day: on,
        fields: [field.text],
      }

      _ = calls.record(edit state, [sent])
      made.push(PlainCall { app, customer, route, field, day: on })
    }
  }
}
