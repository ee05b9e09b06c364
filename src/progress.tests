import ./examples { day, state_with, target }
import ./model { Field, Run, Who }

// The progress of a partner that has the apps a and b, as /old x gives way to /new y.
fn progress_after(lines: [Str]) -> Progress {
  var state = state_with(lines)
  targets: List<Target> = [target("/old x", "/new y")]
  state.retirements.insert("announced", Retirement { targets, is_announced: true })
  state.retirements.insert("draft", Retirement { targets, is_announced: false })
  [only] = of_partner(state, Partner { apps: ["a", "b"], key_hash: none }, day("2026-06-01"))
    else panic("one is announced")
  only
}

test "each customer who ever used the old field is at one stage" {
  progress = progress_after([
    "a waiting /old 2026-05-01 x.1 x.2",
    "a both /old 2026-05-01 x",
    "a both /new 2026-05-02 y.1",
    "a moved /old 2026-01-01 x",
    "a moved /new 2026-05-02 y",
    "a left /old 2026-01-01 x",
    "a newcomer /new 2026-05-02 y",
    "b waiting /old 2026-05-01 x",
    "b waiting /new 2026-05-01 z",
  ])

  [a, b] = progress.targets[0].apps else panic("both apps used it")
  expect a.customers == StageCounts { not_started: 1, started: 1, moved: 1, stopped: 1 }
  expect a.stage == :started and b.stage == :not_started
  expect progress.remaining_customer_count == 2 and not progress.is_done
}

test "a partner is done once it has left the old field, unless a habit awaits it" {
  lines: List<Str> = ["a c /old 2026-01-31 x", "a c /new 2026-05-01 y"]
  expect progress_after(lines).is_done and progress_after(lines).targets[0].apps[0].stage == :moved
  expect not progress_after(lines + ["a c /old 2025-01-31 x"]).is_done
}

// The other app's earlier call would make a yearly habit, if it were pooled with this one's.
test "another partner's calls change nothing" {
  own: List<Str> = ["a c /old 2026-01-31 x"]
  other = each("ab c /old 2025-01-31 x", "ab c /old 2026-05-01 x", "ab c /new 2026-05-01 y")
  expect progress_after(own + [other]) == progress_after(own)
}

test "stages and dates agree with a plain model" (
  early: List<Run>,
  late: List<Run>,
  old_field: Field,
  new_field: Field,
  app: Who,
  days_on: u8,
) {
  (recorded, all_made) = model.play(early, late)
  var state = recorded
  retired = Target {
    part: model.part(:bill, old_field),
    replacement: model.part(:summary, new_field),
  }

  state.retirements.insert("r", Retirement { targets: [retired], is_announced: true })
  today = model.day_after(days_on)
  rows = of_partner(state, Partner { apps: [app.name], key_hash: none }, today)[0].targets[0].apps

  made = model.by_app(all_made, app)
  old_calls = made.filter(call => call.route is :bill and model.is_within(call.field, old_field))
  expect rows.size == if old_calls.is_empty() { 0 } else { 1 }
  row = rows.first() else return
  expect row.standing.value == model.standing_of(made, [(:bill, old_field)], today)

  // Whether each customer who ever used the old field still uses that, and the new one.
  still = Who.all
    .filter(customer => old_calls.any(call => call.customer == customer))
    .map(
      customer => (
        model.is_customer_affected(made, customer, [(:bill, old_field)], today),
        model.is_customer_affected(made, customer, [(:summary, new_field)], today),
      )
    )

  expect row.customers == StageCounts {
    not_started: still.count(uses => uses.0 and not uses.1),
    started: still.count(uses => uses.0 and uses.1),
    moved: still.count(uses => not uses.0 and uses.1),
    stopped: still.count(uses => not uses.0 and not uses.1),
  }
}

test "who remains agrees with a plain model" (
  early: List<Run>,
  late: List<Run>,
  field: Field,
  apps: List<Who>,
  days_on: u8,
) {
  (recorded, all_made) = model.play(early, late)
  var state = recorded
  retired = Target { part: model.part(:bill, field), replacement: none }
  state.retirements.insert("r", Retirement { targets: [retired], is_announced: true })
  today = model.day_after(days_on)
  partner = Partner { apps: apps.map(app => Text(app.name)), key_hash: none }
  progress = of_partner(state, partner, today)[0]

  made = all_made.filter(call => apps.has(call.app))
  remaining = Who.all.filter(app => model.is_app_affected(made, app, [(:bill, field)], today))
  expect progress.remaining_apps == remaining.map(app => Text(app.name))
  expect progress.remaining_customer_count == model.customer_count(made, [(:bill, field)], today)
}

// The progress of a partner that has just this app, for the tests of the warnings.
pub fn progress_of(app: Who, recorded: State, targets: [Target], today: DayNumber) -> Progress {
  var state = copy recorded
  state.retirements.insert("r", Retirement { targets, is_announced: true })
  of_partner(state, Partner { apps: [app.name], key_hash: none }, today)[0]
}
