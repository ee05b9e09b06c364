// The routes by which staff propose retirements, and see who they'd affect.
import error
import json { Json }
import time { DayNumber }
import server/http { Request, Response, Staff }
import server/rules
import server/verbs { Verbs }
import ./days
import ./fields
import ./impact { Impact }
import ./readiness { StaffReadiness }
import ./reports
import ./retirement { Part, RemovalDate, Retirement, Target }
import ./schedule { Deadline, Schedule }
import ./state { database, Name, State }
import ./usage { Reader }

pub fn add_routes(edit router: http.Router<Text>) {
  router.read("GET /retirements", list)

  // Its sign-offs go in the same change, and there may be one for every app.
  router.with(
    http.Options { cpu: 10s },
    group => group.write("DELETE /retirements/:name", withdraw),
  )
  router.with(reports.options, group => {
    group.write("PUT /retirements/:name", propose)
    group.read("GET /retirements/:name", show)
  })
}

// Without a field, these stand for the whole template.
data SentPart { template: Text, field: Text = "" }
data SentTarget { template: Text, field: Text = "", replacement: SentPart? }

type SentTargets = List<SentTarget> where 1 <= it.size <= 200, "must have 1 to 200 targets"
data Proposal is Json { targets: SentTargets, announced: Bool = false, removal_date: RemovalDate? }

// The last two fields are about calls that the impact may be missing.
data Report is Json {
  name: Text,
  proposal: Proposal,
  impact: Impact,
  readiness: StaffReadiness,
  unmatched_calls: Int,
  earlier_calls_counted_under: List<Text>,
}

// The report is made before the change, so that other writers don't wait for it. Templates are
// never removed, so the ones that it checked are still there.
fn propose(caller: Staff<Text>, request: Request, name: Name, proposal: Proposal) -> Response {
  today = days.today()
  (checked, body) = database.read(request, state => {
    proposed = check_proposal(state, proposal)
    (copy proposed, json.encode(report(state, name, proposed, today)))
  })

  // Repeating a PUT is harmless, and its report may be too large to keep for a repeat.
  database.write(request, rules.staff(caller).ignore_idempotency_key(), (state, _) => {
    status: u16 = if state.retirements.has(name) { 200 } else { 201 }
    state.retirements.put(name, checked)
    http.json(status, body)
  })
}

fn check_proposal(state: State, proposal: Proposal) -> Retirement {
  // It has every target and the date that were sent, and is announced only if staff said so.
  claim if succeeds {
    result.is_announced == proposal.announced
      and result.removal_date == proposal.removal_date
      and result.targets.size == proposal.targets.size
      and every at, sent in proposal.targets {
        is_as_sent(state, result.targets[at].part, sent.template, sent.field)
      }
  }

  var targets = List<Target>()
  for at, sent in proposal.targets {
    part = check_part(state, "targets[{at}]", sent.template, sent.field)
    replacement = sent.replacement.map(new => {
      check_part(state, "targets[{at}].replacement", new.template, new.field)
    })

    targets.push(Target { part, replacement })
  }

  if retirement.find_bad_replacement(targets) is some(at) {
    refusal = error.bad_request("can't be retired too, or contain what it replaces")
    fail error.with_field(refusal, "targets[{at}].replacement")
  }

  Retirement { targets, is_announced: proposal.announced, removal_date: proposal.removal_date }
}

// The part is spelled as calls are stored, and has no final wildcard.
spec fn is_as_sent(state: State, part: Part, template: Str, field: Str) -> Bool {
  opaque
  state.find_template(template) is some(found)
    and part.shape == found.shape()
    and if field == "" {
      part.field == ""
    } else {
      fields.parse(field) is some(parsed) and part.field == fields.without_wildcards(parsed)
    }
}

fn check_part(state: State, place: Str, template: Str, field: Str) -> Part {
  claim if succeeds { is_as_sent(state, result, template, field) }

  found = error.check_field("{place}.template", state.find_template(template), "hasn't been added")
  parsed: Text = if field == fields.whole { field } else { fields.check("{place}.field", field) }
  Part { template: found.text, shape: found.shape(), field: fields.without_wildcards(parsed) }
}

fn show(_: Staff<Text>, request: Request, name: Name) -> Response {
  today = days.today()
  body = database.read(request, state => {
    json.encode(report(state, name, error.found(state.retirements.get(name)), today))
  })

  http.json(200, body)
}

fn report(state: State, name: Str, proposed: Retirement, today: DayNumber) -> Report {
  claim result.impact.targets.size == proposed.targets.size
  claim every at, target in proposed.targets {
    shown = result.impact.targets[at].deadline
    schedule.is_deadline(shown, target.part, name, after_saving(state, name, proposed))
      and schedule.is_in_time(shown, proposed.removal_date)
  }

  deadlines = deadlines_for_staff(state, name, proposed)
  reader = Reader(state, :every_app)
  (predicted, left) = readiness.with_impact(state, reader, name, proposed.targets, today)
  broader = proposed.targets.flat_map(target => state.counted_under.get(target.part.shape) else [])
  Report {
    name,
    proposal: as_sent(proposed),
    impact: predicted.with_deadlines(deadlines),
    readiness: left,
    unmatched_calls: reader.unmatched.values().sum(),
    earlier_calls_counted_under: Set.of(broader).keys(),
  }
}

// Staff's deadlines count unannounced retirements too. `proposed` may not have been saved yet, so
// it takes the place of what's stored under its name.
fn deadlines_for_staff(state: State, name: Str, proposed: Retirement) -> List<Deadline?> {
  claim result.size == proposed.targets.size
  claim every at, target in proposed.targets {
    schedule.is_deadline(result[at], target.part, name, after_saving(state, name, proposed))
      and schedule.is_in_time(result[at], proposed.removal_date)
  }

  dated = state.retirements.all().keys().filter(other => other != name and is_dated(state, other))
  var all = dated.map(other => (copy other, state.retirements.get(other) else panic("it's stored")))
  all.push((name, proposed))
  planned = Schedule.of(all)
  spec saved = after_saving(state, name, proposed)
  prove every row in all { saved.has(row) }
  prove every (other, stored) in state.retirements.entries() {
    if other != name and stored.removal_date is not none { dated.has(other) }
  }

  proof schedule.undated_are_ignored(planned, all, saved)

  proposed.targets.map(target => planned.deadline(target.part, name, proposed.removal_date))
}

spec fn after_saving(state: State, name: Text, proposed: Retirement) -> [(Text, Retirement)] {
  state.retirements.entries().filter(row => row.0 != name) + [(name, proposed)]
}

fn is_dated(state: State, name: Str) -> Bool {
  state.retirements.read(name, stored => stored.removal_date is not none) == true
}

// In this form, a client can edit a proposal and send it back.
fn as_sent(proposed: Retirement) -> Proposal {
  targets = proposed.targets.map(target => SentTarget {
    template: target.part.template,
    field: target.part.field,
    replacement: target.replacement.map(new => SentPart {
      template: new.template,
      field: new.field,
    }),
  })

  Proposal { targets, announced: proposed.is_announced, removal_date: proposed.removal_date }
}

data Listed { name: Text, announced: Bool, removal_date: RemovalDate? }
data RetirementList is Json { retirements: List<Listed> }

fn list(_: Staff<Text>, request: Request) -> RetirementList {
  database.read(request, state => {
    rows = state.retirements.all().map(row => {
      stored = row.value()
      Listed { name: row.key(), announced: stored.is_announced, removal_date: stored.removal_date }
    })

    RetirementList { retirements: rows }
  })
}

fn withdraw(caller: Staff<Text>, request: Request, name: Name) -> Response {
  database.write(request, caller, (state, _) => {
    if not state.retirements.has(name) { fail error.not_found() }
    state.retirements.remove(name)
    _ = state.sign_offs.remove_range(:under(name))
    http.empty(204)
  })
}
