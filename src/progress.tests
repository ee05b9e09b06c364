import ./days { date_of }
import ./examples { add_calls, add_template, as_old_data, day, state_with, target }
import ./history { Habit, Job, Pattern, Phase, Retired }
import ./model { Field, NamingRun, Route, Run, Who }

// The progress of a partner that has the apps a and b, as /old x gives way to /new y.
fn progress_after(lines: [Str]) -> Progress {
  var state = state_with(lines)
  targets: List<Target> = [target("/old x", "/new y")]
  state.retirements.insert("announced", Retirement { targets, is_announced: true })
  state.retirements.insert("draft", Retirement { targets, is_announced: false })
  [only] = of_partner(state, Partner { apps: ["a", "b"], key_hash: none }, day("2026-06-01"))
    else panic("one is announced")
  only
}

test "each customer who ever used the old field is at one stage" {
  progress = progress_after([
    "a waiting /old 2026-05-01 x.1 x.2",
    "a both /old 2026-05-01 x",
    "a both /new 2026-05-02 y.1",
    "a moved /old 2026-01-01 x",
    "a moved /new 2026-05-02 y",
    "a left /old 2026-01-01 x",
    "a newcomer /new 2026-05-02 y",
    "b waiting /old 2026-05-01 x",
    "b waiting /new 2026-05-01 z",
  ])

  [a, b] = progress.targets[0].apps else panic("both apps used it")
  expect a.customers == StageCounts { not_started: 1, started: 1, moved: 1, stopped: 1 }
  expect a.stage == :started and b.stage == :not_started
  expect progress.remaining_customer_count == 2 and not progress.is_done
}

test "a partner is done once it has left the old field, unless a habit awaits it" {
  lines: List<Str> = ["a c /old 2026-01-31 x", "a c /new 2026-05-01 y"]
  expect progress_after(lines).is_done and progress_after(lines).targets[0].apps[0].stage == :moved
  expect not progress_after(lines + ["a c /old 2025-01-31 x"]).is_done
}

// The other app's earlier call would make a yearly habit, if it were pooled with this one's.
test "another partner's calls change nothing" {
  own: List<Str> = ["a c /old 2026-01-31 x"]
  other = each("ab c /old 2025-01-31 x", "ab c /old 2026-05-01 x", "ab c /new 2026-05-01 y")
  expect progress_after(own + [other]) == progress_after(own)
}

test "stages and dates agree with a plain model" (
  early: List<Run>,
  late: List<Run>,
  old_field: Field,
  new_field: Field,
  app: Who,
  days_on: u8,
) {
  (recorded, all_made) = model.play(early, late)
  var state = recorded
  retired = Target {
    part: model.part(:bill, old_field),
    replacement: model.part(:summary, new_field),
  }

  state.retirements.insert("r", Retirement { targets: [retired], is_announced: true })
  today = model.day_after(days_on)
  rows = of_partner(state, Partner { apps: [app.name], key_hash: none }, today)[0].targets[0].apps

  made = model.by_app(all_made, app)
  old_calls = made.filter(call => call.route is :bill and model.is_within(call.field, old_field))
  expect rows.size == if old_calls.is_empty() { 0 } else { 1 }
  row = rows.first() else return
  expect row.standing.value == model.standing_of(made, [(:bill, old_field)], today)

  // Whether each customer who ever used the old field still uses that, and the new one.
  still = Who.all
    .filter(customer => old_calls.any(call => call.customer == customer))
    .map(
      customer => (
        model.is_customer_affected(made, customer, [(:bill, old_field)], today),
        model.is_customer_affected(made, customer, [(:summary, new_field)], today),
      )
    )

  expect row.customers == StageCounts {
    not_started: still.count(uses => uses.0 and not uses.1),
    started: still.count(uses => uses.0 and uses.1),
    moved: still.count(uses => not uses.0 and uses.1),
    stopped: still.count(uses => not uses.0 and not uses.1),
  }
}

test "who remains agrees with a plain model" (
  early: List<Run>,
  late: List<Run>,
  field: Field,
  apps: List<Who>,
  days_on: u8,
) {
  (recorded, all_made) = model.play(early, late)
  var state = recorded
  retired = Target { part: model.part(:bill, field), replacement: none }
  state.retirements.insert("r", Retirement { targets: [retired], is_announced: true })
  today = model.day_after(days_on)
  partner = Partner { apps: apps.map(app => Text(app.name)), key_hash: none }
  progress = of_partner(state, partner, today)[0]

  made = all_made.filter(call => apps.has(call.app))
  remaining = Who.all.filter(app => model.is_app_affected(made, app, [(:bill, field)], today))
  expect progress.remaining_apps == remaining.map(app => Text(app.name))
  expect progress.remaining_customer_count == model.customer_count(made, [(:bill, field)], today)
}

fn progress_of(app: Who, recorded: State, targets: [Target], today: DayNumber) -> Progress {
  var state = copy recorded
  state.retirements.insert("r", Retirement { targets, is_announced: true })
  of_partner(state, Partner { apps: [app.name], key_hash: none }, today)[0]
}

test "a partner is done just when staff see its app neither affected nor naming a parent" (
  runs: List<NamingRun>,
  field: Field,
  days_on: u8,
) {
  var state = State {}
  model.add_templates(edit state)
  model.add_naming_runs(edit state, runs)
  today = model.day_after(days_on)
  targets: List<Target> = [Target { part: model.part(:bill, field), replacement: none }]
  staff_see = examples.predict(state, targets, today)
  for app in Who.all {
    progress = progress_of(app, state, targets, today)
    is_affected = staff_see.apps.any(row => row.app == app.name)
    is_listed = staff_see.warnings.value.apps_using_parents.has(app.name)
    expect progress.is_done != (is_affected or is_listed)
    expect progress.warnings.value.apps_using_parents
      == staff_see.warnings.value.apps_using_parents.filter(name => name == app.name)
  }
}

test "the warning about broader templates agrees with a plain model" (
  early: List<Job>,
  phases: [Phase; 4],
  retired: List<Pattern>,
  days_on: u8,
) {
  set_time_limit(5m)
  played = history.play(early, phases)
  (targets, today) = (played.targets(retired), model.day_after(days_on))
  warned = Who.all.filter(app => played.is_under_broader(app, retired, today))
  staff_see = examples.predict(played.state, targets, today)
  expect staff_see.warnings.value.apps_under_broader_templates == warned.map(app => Text(app.name))
  for app in Who.all {
    progress = progress_of(app, played.state, targets, today)
    expect progress.warnings.value.apps_under_broader_templates
      == warned.filter(other => other == app).map(own => Text(own.name))
    expect progress.is_done != warned.has(app)
  }
}

// A day on which a run in the last quarter is no longer recent, and a habit may still await one.
type QuietDays = Int where 101 <= it <= 140

test "the warning about a habit that's split between templates agrees with a plain model" (
  habit: Habit,
  early: List<Job>,
  phases: [Phase; 4],
  others: List<Retired>,
  field: Field?,
  quiet: QuietDays,
) {
  set_time_limit(5m)
  played = history.play_with(habit, each(0..4), early, phases)
  today = model.day_in(8) + quiet
  for pattern in Pattern.all {
    retired = others + [(pattern, field)]
    targets = played.targets_for(retired)
    warned = Who.all.filter(app => {
      played.is_under_broader(app, retired.map(one => one.0), today)
        or retired.any(one => played.has_split_habit(app, one, today))
    })

    expect examples.predict(
      played.state, targets, today,
    ).warnings.value.apps_under_broader_templates == warned.map(app => Text(app.name))
    for app in Who.all {
      expect progress_of(
        app, played.state, targets, today,
      ).warnings.value.apps_under_broader_templates
        == warned.filter(other => other == app).map(own => Text(own.name))
    }
  }
}

type Drift = Int where -4 <= it <= 4
type RunCount = Int where 0 <= it <= 4

// This doesn't go by the warning's rule, but by what the same calls give with their template first.
test "whenever a job's template is added, its partner isn't done while the job is awaited" (
  drifts: [Drift; 4],
  customers: [Who; 4],
  added_after: RunCount,
  is_old_data: Bool,
  is_whole: Bool,
) {
  period = each(30, 91, 365)
  last = day("2026-01-01")
  lines = List.filled_by(4, at => {
    "one {customers[at].name} /reports/vat {date_of(last - (3 - at) * period + drifts[at])} a.b"
  })

  runs = lines.map(line => line[..])
  var timely = State {}
  add_template(edit timely, "/reports/vat")
  add_calls(edit timely, runs)
  var late = reports_after(runs[..added_after], runs[added_after..])
  if is_old_data { late = as_old_data(late) }

  targets = List.filled(1, target(if is_whole { "/reports/vat" } else { "/reports/vat a" }))
  for today in last..last + 420 by 15 {
    if examples.predict(timely, targets, today).app_count == 0 { continue }
    staff_see = examples.predict(late, targets, today)
    expect staff_see.app_count == 1
      or staff_see.warnings.value.apps_under_broader_templates == ["one"]
    expect not progress_of(:one, late, targets, today).is_done
  }
}

// The yearly job's runs are as far apart as they may be, and each day since has an era of its own.
test "a habit that's still awaited keeps its eras, however many have come since" {
  (is_first_early, today) = (each(true, false), day("2028-04-15"))
  (first, second) =
    ("one c /reports/vat {date_of(today - 821)}", "one c /reports/vat {date_of(today - 411)}")
  var state = reports_after(if is_first_early { [first, second] } else { [second] }, [])
  for ago in reverse -1..900 {
    add_template(edit state, "/reports/r{ago}")
    add_calls(edit state, ["one c /reports/sales {date_of(today - ago)}"])
  }

  targets = List.filled(1, target("/reports/vat"))
  for on in [today, today + 1] {
    warned = examples.predict(state, targets, on).warnings.value.apps_under_broader_templates
    expect warned.has("one") == (is_first_early and on == today)
  }
}

// Old data has less to go by than the model, so it may list more apps, but never fewer.
test "old data misses no app under a broader template" (
  early: List<Job>,
  old_phases: [Phase; 3],
  new_phase: Phase,
  retired: List<Pattern>,
  days_on: u8,
) {
  set_time_limit(5m)
  var played = history.play(early, old_phases)
  played.state = as_old_data(played.state)
  played.add(new_phase)
  (targets, today) = (played.targets(retired), model.day_after(days_on))
  staff_see = examples.predict(played.state, targets, today)
  for app in Who.all {
    is_listed = staff_see.warnings.value.apps_under_broader_templates.has(app.name)
    if played.is_under_broader(app, retired, today) { expect is_listed }
    if is_listed {
      expect not progress_of(app, played.state, targets, today).is_done
    }
  }
}

// /reports/vat is added between the first calls and the second.
fn reports_after(first: [Str], second: [Str]) -> State {
  var state = State {}
  add_template(edit state, `/reports/{name}`)
  add_calls(edit state, first)
  add_template(edit state, "/reports/vat")
  add_calls(edit state, second)
  state
}

fn old_reports(first: [Str], second: [Str]) -> State { as_old_data(reports_after(first, second)) }

// Whether the app "one" is listed for staff, and whether it is for its partner.
fn is_under_reports(state: State) -> (Bool, Bool) {
  (targets, today) = (List.filled(1, target("/reports/vat")), day("2026-06-01"))
  staff_see = examples.predict(state, targets, today)
  (
    staff_see.warnings.value.apps_under_broader_templates.has("one"),
    progress_of(:one, state, targets, today).warnings.value.apps_under_broader_templates.has("one"),
  )
}

test "old data warns of a yearly job that later calls to the broader template would hide" {
  yearly: List<Str> = ["one c /reports/vat 2024-11-01", "one c /reports/vat 2025-11-01"]
  monthly = List.filled_by(12, month => "one c /reports/sales 2025-{(month + 1).zero_pad(2)}-15")
  expect is_under_reports(old_reports(yearly, monthly.map(line => line[..]))) == (true, true)
}

test "old data warns of a split job that later calls to the broader template would hide" {
  monthly = List.filled_by(9, month => "one c /reports/sales 2025-{(month + 1).zero_pad(2)}-15")
  later = monthly.map(line => line[..]) + ["one c /reports/vat 2025-11-01"]
  expect is_under_reports(old_reports(["one c /reports/vat 2024-11-01"], later)) == (true, true)
}

test "calls that arrive after old data is opened don't raise its warning" {
  var state = old_reports(["one c /reports/vat 2026-01-01"], [])
  add_calls(edit state, ["one c /reports/sales 2025-01-01", "one c /reports/sales 2026-05-01"])
  expect is_under_reports(state) == (false, false)
}

test "old data doesn't tell a partner whether another app called the broader template first" {
  own: List<Str> = ["one c /reports/sales 2026-05-01"]
  expect is_under_reports(old_reports(["two c /reports/vat 2026-01-01"], own)) == (true, true)
  expect is_under_reports(old_reports([], own)) == (false, true)
}
