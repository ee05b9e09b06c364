import ./examples { impact_of }
import ./model { Field, Route, Run, Who }

test "a customer who is affected through several apps and fields counts once" {
  impact = impact_of(
    ["/old x", "/old y", "/old x"],
    [
      "a ann /old 2026-05-01 x y",
      "b ann /old 2026-05-01 y",
      "b bo /old 2026-05-01 x",
      "c cy /old 2026-05-01 z",
    ],
  )

  expect impact.customer_count == 2 and impact.customers == ["ann", "bo"]
  expect impact.apps.map(row => "{row.app} {row.customer_count}") == ["a 1", "b 2"]
  expect impact.targets.map(row => row.customer_count) == [2, 1, 2]
}

test "a retirement includes what's nested, but not what's spelled alike or above it" {
  lines: List<Str> = [
    "deep ann /old 2026-05-01 contact.address.city",
    "alike bo /old 2026-05-01 contact.address2",
    "above cy /old 2026-05-01 contact",
    "bare di /old 2026-05-01",
  ]

  impact = impact_of(["/old contact.address"], lines)
  expect impact.customers == ["ann"] and impact.warnings.value.apps_using_parents == ["above"]
  expect impact_of(["/old"], lines).customer_count == 4
  expect impact_of(["/new"], lines).targets[0].standing.value.status == :never_used
}

test "a quiet app is affected if a habit awaits it, and otherwise is listed as lapsed" {
  impact = impact_of(
    ["/old x"],
    ["yearly ann /old 2025-01-31 x", "yearly ann /old 2026-01-31 x", "once bo /old 2026-01-31 x"],
  )

  expect impact.apps.map(row => "{row.app} {row.standing.value.status}") == ["yearly expected"]
  expect impact.lapsed_apps.map(row => copy row.app) == ["once"] and impact.customers == ["ann"]
}

test "an impact agrees with a plain model" (
  early: List<Run>,
  late: List<Run>,
  retired: List<(Route, Field)>,
  days_on: u8,
) {
  set_time_limit(5m)
  (state, made) = model.play(early, late)
  today = model.day_after(days_on)
  targets =
    retired.map(((route, field)) => Target { part: model.part(route, field), replacement: none })
  impact = examples.predict(state, targets, today)

  customers = Who.all.filter(customer => model.is_customer_affected(made, customer, retired, today))
  apps = Who.all.filter(app => model.is_app_affected(made, app, retired, today))
  expect impact.customers == customers.map(customer => Text(customer.name))
  expect impact.apps.map(row => copy row.app) == apps.map(app => Text(app.name))

  for row in impact.apps + impact.lapsed_apps {
    own = made.filter(call => call.app.name == row.app)
    expect row.standing.value == model.standing_of(own, retired, today)
    expect row.customer_count == model.customer_count(own, retired, today)
  }

  for at, row in impact.targets {
    expect row.standing.value == model.standing_of(made, [retired[at]], today)
    expect row.customer_count == model.customer_count(made, [retired[at]], today)
  }
}
