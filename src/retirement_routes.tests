import ./days { date_of }
import ./model { Field, NamingRun, Plan, PlanName, Route, Run, Signing, Who }
import ./progress
import ./sign_off { SignOff }
import ./state { Partner }

fn retirement_of(plan: Plan) -> Retirement {
  targets = plan.targets.map(((route, field)) => Target {
    part: field.map(named => model.part(route, named)) else Part.whole(model.template(route)),
    replacement: none,
  })

  Retirement { targets, is_announced: plan.is_announced, removal_date: plan.date() }
}

// Saves the plans, and gives the partner p the app one.
fn with_plans(recorded: State, plans: Map<PlanName, Plan>) -> State {
  var state = copy recorded
  for name, plan in plans { state.retirements.put(name.name, retirement_of(plan)) }
  state.partners.put("p", Partner { apps: ["one"], key_hash: none })
  state
}

fn modeled(plans: Map<PlanName, Plan>, name: PlanName) -> List<Deadline?> {
  model.deadlines(plans, name).map(found => {
    (date, first) = try found
    Deadline { date, retirement: first.name }
  })
}

data ToldTarget { deadline: Deadline? }
data ToldRetirement { name: Text, removal_date: RemovalDate?, targets: List<ToldTarget> }
data Told is Json { retirements: List<ToldRetirement> }

fn reply_to_partner(state: State, today: DayNumber) -> Text {
  progress.reply(state, "p", today) else panic("there's such a partner")
}

test "deadlines agree with a plain model" (
  stored: List<(PlanName, Plan)>,
  name: PlanName,
  sent: Plan,
) {
  var plans = Map.of_pairs(stored)
  (state, today) = (with_plans(model.play([], []).0, plans), model.day_after(0))
  announced = Map.of_pairs(plans.keys().filter_map(key => {
    if plans[key].is_announced { some((key, copy plans[key])) } else { none }
  }))

  told = json.decode<Told>(reply_to_partner(state, today)).retirements
  expect told.size == announced.size
  for shown in told {
    own = PlanName.from_name(shown.name) else panic("it was stored")
    expect shown.removal_date == plans[own].date()
    expect shown.targets.map(row => copy row.deadline) == modeled(announced, own)
  }

  // This is the reply to a PUT, whose proposal isn't in the State yet.
  plans[name] = sent
  rows = report(state, name.name, retirement_of(sent), today).impact.targets
  expect rows.map(row => copy row.deadline) == modeled(plans, name)
}

// The reply without its dates and deadlines.
fn undated(reply: Str, plans: Map<PlanName, Plan>) -> Text {
  var left = Text(reply)
  for name, plan in plans {
    date = plan.date() else continue
    deadline = json.object().put("date", "{date}").put("retirement", name.name).finish()
    left = left.replace(",\"removal_date\":\"{date}\"", "").replace(",\"deadline\":{deadline}", "")
  }

  left
}

test "dates change nothing else that staff or a partner is sent" (
  runs: List<Run>,
  namings: List<NamingRun>,
  stored: List<(PlanName, Plan, Signing?)>,
  days_on: u8,
) {
  set_time_limit(5m)
  var recorded = model.play([], runs).0
  model.add_naming_runs(edit recorded, namings)
  today = model.day_after(days_on)
  for (name, plan, signing) in stored {
    parts = retirement_of(plan).targets.map(target => copy target.part)
    since = (signing else continue).since(today)
    recorded.sign_offs.put((name.name, "one"), SignOff { since, parts })
  }

  plans = Map.of(stored, row => (row.0, copy row.1))
  dateless = Map.of(stored, row => (row.0, Plan { ..row.1, week: none }))
  (dated, plain) = (with_plans(recorded, plans), with_plans(recorded, dateless))
  expect undated(reply_to_partner(dated, today), plans) == reply_to_partner(plain, today)
  for name, plan in plans {
    expect undated(json.encode(report(dated, name.name, retirement_of(plan), today)), plans)
      == json.encode(report(plain, name.name, retirement_of(dateless[name]), today))
  }
}

// What may follow a field's name, without changing what's retired.
table Ending | text: Str {
  nothing    | ""
  wildcard   | ".*"
  twice      | ".*.*"
  of_items   | "[].*"
  bracketed  | "[*.*]"
}

// Without a field, it's the whole template.
data Written { route: Route, field: Field?, ending: Ending }

fn Written.sent(self, has_ending: Bool) -> SentPart {
  field = "{@field?.text else ""}{if has_ending { @ending.text } else { "" }}"
  SentPart { template: model.template(@route).text, field: field.trim_prefix(".") }
}

type WrittenTargets = List<(Written, Written?)> where 1 <= it.size <= 200

// What staff and the partner are sent once each of these proposals is saved, or refused.
fn replies_to(
  proposals: [WrittenTargets],
  has_endings: Bool,
  recorded: State,
  today: DayNumber,
) -> List<Text> {
  var state = with_plans(recorded, Map()), replies = List<Text>()
  for at, written in proposals {
    targets = written.map(((retired, new)) => {
      SentPart { template, field } = retired.sent(has_endings)
      SentTarget { template, field, replacement: new.map(part => part.sent(has_endings)) }
    })

    proposal = Proposal { targets, announced: true, removal_date: date_of(today - at) }
    proposed = check_proposal(state, proposal) catch _ {
      replies.push("refused")
      continue
    }

    state.retirements.put("r{at}", proposed)
    replies.push(json.encode(report(state, "r{at}", proposed, today)))
  }

  replies + [reply_to_partner(state, today)]
}

test "final wildcards change nothing that staff or a partner is sent" (
  runs: List<Run>,
  namings: List<NamingRun>,
  proposals: [WrittenTargets; 2],
  days_on: u8,
) {
  set_time_limit(5m)
  var recorded = model.play([], runs).0
  model.add_naming_runs(edit recorded, namings)
  today = model.day_after(days_on)
  expect replies_to(proposals, true, recorded, today)
    == replies_to(proposals, false, recorded, today)
}
