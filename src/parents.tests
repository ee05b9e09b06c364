import ./days { date_of }
import ./examples { add_calls, as_old_data, day, impact_in, impact_of, state_with }
import ./model { Field, NamingRun, Route, Who }
import ./progress { progress_of }

test "an app is flagged only while it names whole a field that has a retired part" {
  lines: List<Str> = [
    "whole ann /old 2026-05-01 contact",
    "lapsed ann /old 2026-01-01 contact",
    "sibling ann /old 2026-05-01 contact contact.name",
    "other ann /old 2026-05-01 contacts",
  ]

  expect impact_of(["/old contact.address.city"], lines).warnings.value.apps_using_parents
    == ["whole"]
  expect impact_of(["/old contact"], lines).warnings.value.apps_using_parents.is_empty()
}

// Calls by the app a that name these fields each week, from one date until another.
fn weekly(fields: Str, from: Str, until: Str) -> List<Text> {
  weeks = (day(until) - day(from)) / 7
  List.filled_by(weeks, week => "a ann /old {date_of(day(from) + 7 * week)} {fields}")
}

fn is_warned_by_old_data(old_lines: [Text], new_lines: [Text] = []) -> Bool {
  var state = as_old_data(state_with(old_lines.map(line => line[..])))
  add_calls(edit state, new_lines.map(line => line[..]))
  impact_in(state, ["/old contact.fax"]).warnings.value.apps_using_parents == ["a"]
}

test "old data warns of a parent if it can't tell which calls named it whole" {
  expect is_warned_by_old_data([
    "a ann /old 2025-01-01 contact",
    "a ann /old 2026-05-01 contact.name",
  ])
  expect is_warned_by_old_data(["a ann /old 2026-05-01 contact.* contact.*.id"])
  yearly: List<Text> = ["a ann /old 2024-11-01 contact", "a ann /old 2025-11-01 contact"]
  expect is_warned_by_old_data(yearly + weekly("contact.name", "2024-10-01", "2026-01-01"))
}

test "old data doesn't warn of a parent if it can tell" {
  expect not is_warned_by_old_data(weekly("contact.name", "2024-10-01", "2026-06-01"))
  stopped = weekly(each("contact", "contact.*", "*"), "2024-10-01", "2026-01-01")
  expect not is_warned_by_old_data(stopped + ["a ann /old 2024-12-25 contact.name"])
  expect not is_warned_by_old_data(
    ["a ann /old 2026-01-01 contact"],
    ["a ann /old 2026-05-01 contact.name"],
  )
}

test "an old call and a new one can make a habit of naming a parent" {
  expect is_warned_by_old_data(["a ann /old 2024-11-01 contact"], ["a ann /old 2025-11-01 *"])
}

// Every call here names `rates` whole, so the weekly ones fill that parent's silence. The yearly
// job shows only in the calls that name `rates.*` whole.
test "a wildcard is named whole even beside its parts, and a number isn't" {
  (item, is_warned) = each(("*", true), ("0", false))
  yearly =
    ["2024-11-01", "2025-11-01"].map(date => "a ann /old {date} rates.{item} rates.{item}.id")
  lines = yearly + weekly("rates.{item}.id", "2024-10-01", "2026-01-01")
  var state = state_with(lines.map(line => line[..]))
  if each(false, true) { state = as_old_data(state) }
  warned = impact_in(state, ["/old rates.{item}.tax"]).warnings.value.apps_using_parents
  expect warned.has("a") == is_warned
}

test "the warning about parents agrees with a plain model" (
  early: List<NamingRun>,
  late: List<NamingRun>,
  retired: List<(Route, Field)>,
  days_on: u8,
) {
  var state = State {}
  model.add_naming_runs(edit state, early)
  model.add_templates(edit state)
  model.add_naming_runs(edit state, late)
  today = model.day_after(days_on)
  targets =
    retired.map(((route, field)) => Target { part: model.part(route, field), replacement: none })
  apps = Who.all.filter(app => {
    retired.any(((route, field)) => model.uses_parent(early + late, app, route, field, today))
  })

  expect examples.predict(state, targets, today).warnings.value.apps_using_parents
    == apps.map(app => Text(app.name))
}

// A name, and how the list's item that follows it is written, if it has one.
type Item = no_item | numbered(u32) | any_item
type Levels = List<(Who, Item)> where 1 <= it.size <= 7

// This doesn't go by the warning's rule, but by what brackets give, since those are exact.
test "an app that would be affected with its positions in brackets isn't missed with them in dots" (
  levels: Levels,
  is_old_data: Bool,
  is_template_late: Bool,
) {
  written = levels.map(((name, item)) => match item {
    :no_item => Text(name.name)
    :numbered(position) => "{name.name}.{position}"
    :any_item => "{name.name}.*"
  })

  path = if is_template_late { "/late" } else { "/old" }
  var state = state_with(["a ann {path} 2026-05-01 {written.join(".")}"])
  examples.add_template(edit state, "/late")
  if is_old_data { state = as_old_data(state) }
  for depth in 1..=levels.size {
    impact = impact_in(state, ["{path} {levels[..depth].map(level => level.0.name).join(".")}"])
    expect impact.app_count == 1 or impact.warnings.value.apps_using_parents == ["a"]
  }
}

test "a partner is done just when staff see its app neither affected nor naming a parent" (
  runs: List<NamingRun>,
  field: Field,
  days_on: u8,
) {
  var state = State {}
  model.add_templates(edit state)
  model.add_naming_runs(edit state, runs)
  today = model.day_after(days_on)
  targets: List<Target> = [Target { part: model.part(:bill, field), replacement: none }]
  staff_see = examples.predict(state, targets, today)
  for app in Who.all {
    progress = progress_of(app, state, targets, today)
    is_affected = staff_see.apps.any(row => row.app == app.name)
    is_listed = staff_see.warnings.value.apps_using_parents.has(app.name)
    expect progress.is_done != (is_affected or is_listed)
    expect progress.warnings.value.apps_using_parents
      == staff_see.warnings.value.apps_using_parents.filter(name => name == app.name)
  }
}
