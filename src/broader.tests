import ./days { date_of }
import ./examples { add_calls, add_template, as_old_data, day, target }
import ./history { Habit, Job, Pattern, Phase, Retired }
import ./model { Field, Who }
import ./progress { progress_of }

test "the warning about broader templates agrees with a plain model" (
  early: List<Job>,
  phases: [Phase; 4],
  retired: List<Pattern>,
  days_on: u8,
) {
  set_time_limit(5m)
  played = history.play(early, phases)
  (targets, today) = (played.targets(retired), model.day_after(days_on))
  warned = Who.all.filter(app => played.is_under_broader(app, retired, today))
  staff_see = examples.predict(played.state, targets, today)
  expect staff_see.warnings.value.apps_under_broader_templates == warned.map(app => Text(app.name))
  for app in Who.all {
    progress = progress_of(app, played.state, targets, today)
    expect progress.warnings.value.apps_under_broader_templates
      == warned.filter(other => other == app).map(own => Text(own.name))
    expect progress.is_done != warned.has(app)
  }
}

// A day on which a run in the last quarter is no longer recent, and a habit may still await one.
type QuietDays = Int where 101 <= it <= 140

test "the warning about a habit that's split between templates agrees with a plain model" (
  habit: Habit,
  early: List<Job>,
  phases: [Phase; 4],
  others: List<Retired>,
  field: Field?,
  quiet: QuietDays,
) {
  set_time_limit(5m)
  played = history.play_with(habit, each(0..4), early, phases)
  today = model.day_in(8) + quiet
  for pattern in Pattern.all {
    retired = others + [(pattern, field)]
    targets = played.targets_for(retired)
    warned = Who.all.filter(app => {
      played.is_under_broader(app, retired.map(one => one.0), today)
        or retired.any(one => played.has_split_habit(app, one, today))
    })

    staff_see = examples.predict(played.state, targets, today).warnings.value
    expect staff_see.apps_under_broader_templates == warned.map(app => Text(app.name))
    for app in Who.all {
      progress = progress_of(app, played.state, targets, today)
      expect progress.warnings.value.apps_under_broader_templates
        == warned.filter(other => other == app).map(own => Text(own.name))
    }
  }
}

// /reports/vat is added between the first calls and the second.
fn reports_after(first: [Str], second: [Str]) -> State {
  var state = State {}
  add_template(edit state, `/reports/{name}`)
  add_calls(edit state, first)
  add_template(edit state, "/reports/vat")
  add_calls(edit state, second)
  state
}

type Drift = Int where -4 <= it <= 4
type RunCount = Int where 0 <= it <= 4

// This doesn't go by the warning's rule, but by what the same calls give with their template first.
test "whenever a job's template is added, its partner isn't done while the job is awaited" (
  drifts: [Drift; 4],
  customers: [Who; 4],
  added_after: RunCount,
  is_old_data: Bool,
  is_whole: Bool,
) {
  period = each(30, 91, 365)
  last = day("2026-01-01")
  lines = List.filled_by(4, at => {
    "one {customers[at].name} /reports/vat {date_of(last - (3 - at) * period + drifts[at])} a.b"
  })

  runs = lines.map(line => line[..])
  var timely = State {}
  add_template(edit timely, "/reports/vat")
  add_calls(edit timely, runs)
  var late = reports_after(runs[..added_after], runs[added_after..])
  if is_old_data { late = as_old_data(late) }

  targets = List.filled(1, target(if is_whole { "/reports/vat" } else { "/reports/vat a" }))
  for today in last..last + 420 by 15 {
    if examples.predict(timely, targets, today).app_count == 0 { continue }
    staff_see = examples.predict(late, targets, today)
    expect staff_see.app_count == 1
      or staff_see.warnings.value.apps_under_broader_templates == ["one"]
    expect not progress_of(:one, late, targets, today).is_done
  }
}

// The yearly job's runs are as far apart as they may be, and each day since has an era of its own.
test "a habit that's still awaited keeps its eras, however many have come since" {
  (is_first_early, today) = (each(true, false), day("2028-04-15"))
  (first, second) =
    ("one c /reports/vat {date_of(today - 821)}", "one c /reports/vat {date_of(today - 411)}")
  var state = reports_after(if is_first_early { [first, second] } else { [second] }, [])
  for ago in reverse -1..900 {
    add_template(edit state, "/reports/r{ago}")
    add_calls(edit state, ["one c /reports/sales {date_of(today - ago)}"])
  }

  targets = List.filled(1, target("/reports/vat"))
  for on in [today, today + 1] {
    warned = examples.predict(state, targets, on).warnings.value.apps_under_broader_templates
    expect warned.has("one") == (is_first_early and on == today)
  }
}

// Old data has less to go by than the model, so it may list more apps, but never fewer.
test "old data misses no app under a broader template" (
  early: List<Job>,
  old_phases: [Phase; 3],
  new_phase: Phase,
  retired: List<Pattern>,
  days_on: u8,
) {
  set_time_limit(5m)
  var played = history.play(early, old_phases)
  played.state = as_old_data(played.state)
  played.add(new_phase)
  (targets, today) = (played.targets(retired), model.day_after(days_on))
  staff_see = examples.predict(played.state, targets, today)
  for app in Who.all {
    is_listed = staff_see.warnings.value.apps_under_broader_templates.has(app.name)
    if played.is_under_broader(app, retired, today) { expect is_listed }
    if is_listed {
      expect not progress_of(app, played.state, targets, today).is_done
    }
  }
}

fn old_reports(first: [Str], second: [Str]) -> State { as_old_data(reports_after(first, second)) }

// Whether the app "one" is listed for staff, and whether it is for its partner.
fn is_under_reports(state: State) -> (Bool, Bool) {
  (targets, today) = (List.filled(1, target("/reports/vat")), day("2026-06-01"))
  staff_see = examples.predict(state, targets, today)
  (
    staff_see.warnings.value.apps_under_broader_templates.has("one"),
    progress_of(:one, state, targets, today).warnings.value.apps_under_broader_templates.has("one"),
  )
}

test "old data warns of a yearly job that later calls to the broader template would hide" {
  yearly: List<Str> = ["one c /reports/vat 2024-11-01", "one c /reports/vat 2025-11-01"]
  monthly = List.filled_by(12, month => "one c /reports/sales 2025-{(month + 1).zero_pad(2)}-15")
  expect is_under_reports(old_reports(yearly, monthly.map(line => line[..]))) == (true, true)
}

test "old data warns of a split job that later calls to the broader template would hide" {
  monthly = List.filled_by(9, month => "one c /reports/sales 2025-{(month + 1).zero_pad(2)}-15")
  later = monthly.map(line => line[..]) + ["one c /reports/vat 2025-11-01"]
  expect is_under_reports(old_reports(["one c /reports/vat 2024-11-01"], later)) == (true, true)
}

test "calls that arrive after old data is opened don't raise its warning" {
  var state = old_reports(["one c /reports/vat 2026-01-01"], [])
  add_calls(edit state, ["one c /reports/sales 2025-01-01", "one c /reports/sales 2026-05-01"])
  expect is_under_reports(state) == (false, false)
}

test "old data doesn't tell a partner whether another app called the broader template first" {
  own: List<Str> = ["one c /reports/sales 2026-05-01"]
  expect is_under_reports(old_reports(["two c /reports/vat 2026-01-01"], own)) == (true, true)
  expect is_under_reports(old_reports([], own)) == (false, true)
}
