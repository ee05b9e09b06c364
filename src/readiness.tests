import ./days { date_of }
import ./examples { day, state_with, target }
import ./model { Field, PlainCall, Route, Run, Signing, Who }
import ./progress
import ./retirement { Retirement }
import ./state { Partner }

// The customers who are outstanding for /old x on 2026-06-01, once these apps have signed.
fn outstanding(cleared: [Str], lines: [Str]) -> List<Text> {
  var state = state_with(lines)
  retired = target("/old x")
  for app in cleared {
    state.sign_offs.put(("r", app), SignOff { since: day("2026-05-20"), parts: [retired.part] })
  }

  (_, left) = with_impact(state, Reader(state, :every_app), "r", [retired], day("2026-06-01"))
  expect left.readiness.value.sign_offs.all(row => row.state is :holds)
  left.outstanding_customers
}

test "a cleared app's later call doesn't hide a use through an uncleared one" {
  lines: List<Str> = ["a ann /old 2026-04-01 x", "b ann /old 2026-05-01 x"]
  expect outstanding([each("a", "b")], lines) == ["ann"]
  expect outstanding(["a", "b"], lines).is_empty()
}

test "one uncleared app is enough on the last day of a habit" {
  lines: List<Str> = [
    "a ann /old 2024-11-01 x",
    "b ann /old 2025-11-01 x",
    "c ann /old 2025-11-01 x",
  ]
  expect outstanding(["a", each("b", "c")], lines) == ["ann"]
  expect outstanding(["b", "c"], lines).is_empty()
}

test "each nested field has its own last call by an uncleared app" {
  lines: List<Str> = [
    "a ann /old 2024-11-01 x.tax",
    "b ann /old 2025-11-01 x.tax",
    "c ann /old 2026-05-01 x.name",
  ]
  expect outstanding(["a", "c"], lines) == ["ann"]
  expect outstanding(["b", "c"], lines).is_empty()
}

test "a habit that uncleared apps made doesn't pass to a cleared one that was used since" {
  lines: List<Str> = ["a ann /old 2024-11-01 x", "b ann /old 2025-11-01 x"]
  expect outstanding(["c"], lines) == ["ann"]
  expect outstanding(["c"], lines + ["c ann /old 2025-12-01 x"]) == ["ann"]
}

// The cleared app's calls are 320 days apart, so a day less would be no yearly habit.
test "a cleared app's call counts on the day of an uncleared app's last, but not the day after" {
  lines: List<Str> = ["a ann /old 2024-12-17 x", "a ann /old 2025-11-02 x"]
  expect outstanding(["a"], lines + ["b ann /old 2025-11-02 x"]) == ["ann"]
  expect outstanding(["a"], lines + ["b ann /old 2025-11-01 x"]).is_empty()
}

// The apps' calls are whole months apart, and end before the sign-offs begin.
test "cleared apps' later calls neither hide a customer nor make one outstanding" (
  earlier: List<(Who, Bool, u8)>,
  later: List<u8>,
) {
  made = earlier.map(((app, is_cleared, months)) => {
    (if is_cleared { "c" } else { app.name }, day("2026-01-01") - 30 * Int(months % 20))
  })

  last = made.filter(call => call.0 != "c").map(call => call.1).max() else day("2026-01-01")
  more = later.map(days => ("c", min(last + 1 + 2 * Int(days), day("2026-05-19"))))
  lines = (made + more).map(((app, date)) => "{app} ann /old {date_of(date)} x")
  all = lines.map(line => line[..])
  expect outstanding(["c"], all) == outstanding(["c"], all[..made.size])
}

// What the model says of these apps, going by their own calls alone.
fn modeled(
  apps: [Who],
  all_made: [PlainCall],
  signings: [Signing?],
  retired: [(Route, Field)],
  warned: Warnings,
  today: Int,
) -> StaffReadiness {
  made = all_made.filter(call => apps.has(call.app))
  sign_offs = apps.filter_map(app => {
    (signing, own) = (try signings[Int(app)], model.by_app(made, app))
    SignOffRow {
      app: app.name,
      since: date_of(signing.since(today)),
      state: sign_off.Verdict.from_name(signing.state(own, retired, today)) else panic("a state"),
      last_used: model.days_of_use(own, retired).max().map(last => date_of(last)),
    }
  })

  uncleared =
    apps.filter(app => not sign_offs.any(row => row.app == app.name and row.state is :holds))
  left = uncleared.filter(app => {
    model.is_app_affected(made, app, retired, today) or warned.apps_using_parents.has(app.name)
  })

  customers = Who.all.filter(customer => {
    model.is_outstanding(model.by_customer(made, customer), uncleared, retired, today)
  })

  readiness = Readiness {
    sign_offs,
    outstanding_apps: left.map(app => Text(app.name)),
    outstanding_customer_count: customers.size,
    is_ready: left.size + customers.size == 0,
  }

  StaffReadiness {
    readiness: Flat(readiness),
    outstanding_customers: customers.map(customer => Text(customer.name)),
  }
}

test "readiness agrees with a plain model, and sign-offs change nothing else" (
  early: List<Run>,
  late: List<Run>,
  retired: List<(Route, Field)>,
  signings: [Signing?; 2],
  owned: List<Who>,
  days_on: u8,
) {
  set_time_limit(5m)
  (recorded, made) = model.play(early, late)
  today = model.day_after(days_on)
  targets =
    retired.map(((route, field)) => Target { part: model.part(route, field), replacement: none })
  var unsigned = recorded
  unsigned.retirements.insert("r", Retirement { targets, is_announced: true })
  unsigned.partners.insert("p", Partner { apps: owned.map(app => Text(app.name)), key_hash: none })
  var state = copy unsigned
  for app in Who.all {
    signing = signings[Int(app)] else continue
    parts = (signing.parts else copy retired).map(((route, field)) => model.part(route, field))
    state.sign_offs.insert(("r", app.name), SignOff { since: signing.since(today), parts })
  }

  (predicted, left) = with_impact(state, Reader(state, :every_app), "r", targets, today)
  warned = predicted.warnings.value
  expect left == modeled(Who.all, made, signings, retired, warned, today)
  expect predicted == examples.predict(unsigned, targets, today)
  for row in left.readiness.value.sign_offs {
    signed = state.sign_offs.get(("r", row.app)) else panic("it has a row")
    expect row_for(state, row.app, signed, targets, today) == row
  }

  own = modeled(Who.all.filter(app => owned.has(app)), made, signings, retired, warned, today)
  (shown, rest) = told(state, today)
  expect shown == json.encode(own.readiness.value) and rest == told(unsigned, today).1
}

// The readiness in the reply to the partner p, and the rest of that reply.
fn told(state: State, today: DayNumber) -> (Text, Text) {
  reply = progress.reply(state, "p", today) else panic("there's such a partner")
  shown = json.parse(reply).at("retirements").item(0).at("readiness").json()
  (copy shown, reply.replace(shown, ""))
}
