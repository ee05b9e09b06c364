import ./days { date_of }
import ./examples { add_calls, as_old_data, day, state_with, target }
import ./model { Field, NamingRun, Route, Run, Who }

fn impact_of(retired: [Str], lines: [Str]) -> Impact { impact_in(state_with(lines), retired) }

fn impact_in(state: State, retired: [Str]) -> Impact {
  examples.predict(state, retired.map(part => target(part)), day("2026-06-01"))
}

test "a customer who is affected through several apps and fields counts once" {
  impact = impact_of(
    ["/old x", "/old y", "/old x"],
    [
      "a ann /old 2026-05-01 x y",
      "b ann /old 2026-05-01 y",
      "b bo /old 2026-05-01 x",
      "c cy /old 2026-05-01 z",
    ],
  )

  expect impact.customer_count == 2 and impact.customers == ["ann", "bo"]
  expect impact.apps.map(row => "{row.app} {row.customer_count}") == ["a 1", "b 2"]
  expect impact.targets.map(row => row.customer_count) == [2, 1, 2]
}

test "a retirement includes what's nested, but not what's spelled alike or above it" {
  lines: List<Str> = [
    "deep ann /old 2026-05-01 contact.address.city",
    "alike bo /old 2026-05-01 contact.address2",
    "above cy /old 2026-05-01 contact",
    "bare di /old 2026-05-01",
  ]

  impact = impact_of(["/old contact.address"], lines)
  expect impact.customers == ["ann"] and impact.warnings.value.apps_using_parents == ["above"]
  expect impact_of(["/old"], lines).customer_count == 4
  expect impact_of(["/new"], lines).targets[0].standing.value.status == :never_used
}

test "an app is flagged only while it names whole a field that has a retired part" {
  lines: List<Str> = [
    "whole ann /old 2026-05-01 contact",
    "lapsed ann /old 2026-01-01 contact",
    "sibling ann /old 2026-05-01 contact contact.name",
    "other ann /old 2026-05-01 contacts",
  ]

  expect impact_of(["/old contact.address.city"], lines).warnings.value.apps_using_parents
    == ["whole"]
  expect impact_of(["/old contact"], lines).warnings.value.apps_using_parents.is_empty()
}

// Calls by the app a that name these fields each week, from one date until another.
fn weekly(fields: Str, from: Str, until: Str) -> List<Text> {
  weeks = (day(until) - day(from)) / 7
  List.filled_by(weeks, week => "a ann /old {date_of(day(from) + 7 * week)} {fields}")
}

fn is_warned_by_old_data(old_lines: [Text], new_lines: [Text] = []) -> Bool {
  var state = as_old_data(state_with(old_lines.map(line => line[..])))
  add_calls(edit state, new_lines.map(line => line[..]))
  impact_in(state, ["/old contact.fax"]).warnings.value.apps_using_parents == ["a"]
}

test "old data warns of a parent if it can't tell which calls named it whole" {
  expect is_warned_by_old_data([
    "a ann /old 2025-01-01 contact",
    "a ann /old 2026-05-01 contact.name",
  ])
  expect is_warned_by_old_data(["a ann /old 2026-05-01 contact.* contact.*.id"])
  yearly: List<Text> = ["a ann /old 2024-11-01 contact", "a ann /old 2025-11-01 contact"]
  expect is_warned_by_old_data(yearly + weekly("contact.name", "2024-10-01", "2026-01-01"))
}

test "old data doesn't warn of a parent if it can tell" {
  expect not is_warned_by_old_data(weekly("contact.name", "2024-10-01", "2026-06-01"))
  stopped = weekly(each("contact", "contact.*", "*"), "2024-10-01", "2026-01-01")
  expect not is_warned_by_old_data(stopped + ["a ann /old 2024-12-25 contact.name"])
  expect not is_warned_by_old_data(
    ["a ann /old 2026-01-01 contact"],
    ["a ann /old 2026-05-01 contact.name"],
  )
}

test "an old call and a new one can make a habit of naming a parent" {
  expect is_warned_by_old_data(["a ann /old 2024-11-01 contact"], ["a ann /old 2025-11-01 *"])
}

test "a quiet app is affected if a habit awaits it, and otherwise is listed as lapsed" {
  impact = impact_of(
    ["/old x"],
    ["yearly ann /old 2025-01-31 x", "yearly ann /old 2026-01-31 x", "once bo /old 2026-01-31 x"],
  )

  expect impact.apps.map(row => "{row.app} {row.standing.value.status}") == ["yearly expected"]
  expect impact.lapsed_apps.map(row => copy row.app) == ["once"] and impact.customers == ["ann"]
}

test "an impact agrees with a plain model" (
  early: List<Run>,
  late: List<Run>,
  retired: List<(Route, Field)>,
  days_on: u8,
) {
  set_time_limit(5m)
  (state, made) = model.play(early, late)
  today = model.day_after(days_on)
  targets =
    retired.map(((route, field)) => Target { part: model.part(route, field), replacement: none })
  impact = examples.predict(state, targets, today)

  customers = Who.all.filter(customer => model.is_customer_affected(made, customer, retired, today))
  apps = Who.all.filter(app => model.is_app_affected(made, app, retired, today))
  expect impact.customers == customers.map(customer => Text(customer.name))
  expect impact.apps.map(row => copy row.app) == apps.map(app => Text(app.name))

  for row in impact.apps + impact.lapsed_apps {
    own = made.filter(call => call.app.name == row.app)
    expect row.standing.value == model.standing_of(own, retired, today)
    expect row.customer_count == model.customer_count(own, retired, today)
  }

  for at, row in impact.targets {
    expect row.standing.value == model.standing_of(made, [retired[at]], today)
    expect row.customer_count == model.customer_count(made, [retired[at]], today)
  }
}

test "the warning about parents agrees with a plain model" (
  early: List<NamingRun>,
  late: List<NamingRun>,
  retired: List<(Route, Field)>,
  days_on: u8,
) {
  var state = State {}
  model.add_naming_runs(edit state, early)
  model.add_templates(edit state)
  model.add_naming_runs(edit state, late)
  today = model.day_after(days_on)
  targets =
    retired.map(((route, field)) => Target { part: model.part(route, field), replacement: none })
  apps = Who.all.filter(app => {
    retired.any(((route, field)) => model.uses_parent(early + late, app, route, field, today))
  })

  expect examples.predict(state, targets, today).warnings.value.apps_using_parents
    == apps.map(app => Text(app.name))
}

// A name, and how the list's item that follows it is written, if it has one.
type Item = no_item | numbered(u32) | any_item
type Levels = List<(Who, Item)> where 1 <= it.size <= 7

// This doesn't go by the warning's rule, but by what brackets give, since those are exact.
test "an app that would be affected with its positions in brackets isn't missed with them in dots" (
  levels: Levels,
  is_old_data: Bool,
  is_template_late: Bool,
) {
  written = levels.map(((name, item)) => match item {
    :no_item => Text(name.name)
    :numbered(position) => "{name.name}.{position}"
    :any_item => "{name.name}.*"
  })

  path = if is_template_late { "/late" } else { "/old" }
  var state = state_with(["a ann {path} 2026-05-01 {written.join(".")}"])
  examples.add_template(edit state, "/late")
  if is_old_data { state = as_old_data(state) }
  for depth in 1..=levels.size {
    impact = impact_in(state, ["{path} {levels[..depth].map(level => level.0.name).join(".")}"])
    expect impact.app_count == 1 or impact.warnings.value.apps_using_parents == ["a"]
  }
}
