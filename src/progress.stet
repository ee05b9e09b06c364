// How far a partner's apps have moved from what's being retired to its replacements.
part proofs/same_progress

import format { Flat }
import json { Json }
import time { DayNumber }
import ./audience { Audience, are_apps_in_use, customer_count_of, status_of, through_app }
import ./impact { broken_by, is_retired, within }
import ./outlook { Standing }
import ./readiness { Readiness, have_same_sign_offs }
import ./retirement { Part, RemovalDate, Retirement, Target }
import ./rows { Scope, is_around }
import ./schedule { Deadline, Schedule }
import ./sign_off { SignOffRow }
import ./state { Partner, State }
import ./tally { TallyKey }
import ./usage { Reader, Use, are_uses, have_same_calls, is_still_used }
import ./warnings { Warnings }

pub type Stage = not_started | started | moved | stopped

table stage_of(uses_old: Bool, uses_new: Bool) -> Stage {
  true  | false => :not_started
  true  | true  => :started
  false | true  => :moved
  false | false => :stopped
}

// How many customers are at each stage, of those who ever used the old part.
pub data StageCounts { not_started: Int, started: Int, moved: Int, stopped: Int }

// `standing` is that of the old part.
pub data AppProgress { app: Text, stage: Stage, standing: Flat<Standing>, customers: StageCounts }

pub data ShownPart { template: Text, field: Text }

// `apps` are those that ever used the old part.
pub data TargetProgress {
  template: Text,
  field: Text,
  replacement: ShownPart?,
  deadline: Deadline?,
  apps: List<AppProgress>,
}

pub data Progress is Json {
  name: Text,
  removal_date: RemovalDate?,
  is_done: Bool,
  remaining_apps: List<Text>,
  remaining_customer_count: Int,
  warnings: Flat<Warnings>,
  readiness: Readiness,
  targets: List<TargetProgress>,
}

spec fn Progress.is_right_for(
  self,
  targets: [Target],
  uses: [Frozen<Use>],
  today: DayNumber,
) -> Bool {
  opaque
  are_apps_in_use(@remaining_apps, broken_by(targets, uses), today)
    and @is_done
      == (@remaining_apps.size == 0
        and @remaining_customer_count == 0
        and @warnings.value.apps_using_parents.size == 0
        and @warnings.value.apps_under_broader_templates.size == 0)
    and @remaining_customer_count == customer_count_of(broken_by(targets, uses), today)
    and @readiness.is_right_for(@remaining_apps, @warnings.value, broken_by(targets, uses), today)
    and @targets.size == targets.size
    and every at, target in targets { @targets[at].is_right_for(target, uses, today) }
}

// It shows the retirement's date, and each target's deadline among `all`.
spec fn Progress.has_dates_of(self, own: Retirement, all: [(Text, Retirement)]) -> Bool {
  opaque
  @removal_date == own.removal_date
    and @targets.size == own.targets.size
    and every at, target in own.targets {
      schedule.is_deadline(@targets[at].deadline, target.part, @name, all)
        and schedule.is_in_time(@targets[at].deadline, own.removal_date)
    }
}

// Its dates are right for whichever retirements the schedule was made from.
spec fn Progress.is_dated_by(self, planned: Schedule, own: Retirement) -> Bool {
  opaque
  every all: List<(Text, Retirement)> {
    if planned.is_of(all) and all.all_distinct(row => row.0) and all.has((@name, own)) {
      @has_dates_of(own, all)
    }
  }
}

spec fn TargetProgress.is_right_for(
  self,
  target: Target,
  uses: [Frozen<Use>],
  today: DayNumber,
) -> Bool {
  opaque
  old_uses = within(target.part, uses)
  new_uses = uses_of_new(target.replacement, uses)
  @template == target.part.template
    and @field == target.part.field
    and @apps.all_distinct(row => row.app)
    and (every app: Text {
      (any row in @apps { row.app == app }) == any use in old_uses { use.app == app }
    })
    and every row in @apps {
      is_on_new = status_of(through_app(row.app, new_uses), today) is :active | :expected
      row.is_right_for(through_app(row.app, old_uses), is_on_new, today)
    }
}

spec fn AppProgress.is_right_for(
  self,
  old_uses: [Frozen<Use>],
  is_on_new: Bool,
  today: DayNumber,
) -> Bool {
  opaque
  @standing.value.status == status_of(old_uses, today)
    and (@stage is :not_started | :started) == (status_of(old_uses, today) is :active | :expected)
    and (@stage is :started | :moved) == is_on_new
}

data PartnerProgress is Json { partner: Text, retirements: List<Progress> }

// The body of the reply that a partner gets, or none if there's no such partner.
pub fn reply(state: State, name: Str, today: DayNumber) -> Text? {
  partner = try state.partners.get(name)
  json.encode(PartnerProgress { partner: name, retirements: of_partner(state, partner, today) })
}

// A partner gets the same bytes from any two States that have the same templates, the same
// announced retirements, and the same calls and sign-offs by its own apps.
// - It says nothing of how long the reply takes, or of a request that runs out of time or memory.
// - That the route passes the caller's own name is only tested.
pub proof fn partner_sees_only_its_own(a: State, b: State, name: Str, today: DayNumber) {
  require a.partners.row(name) == b.partners.row(name), have_same_announced(a, b)
  require if a.partners.row(name) is some(partner) {
    have_same_calls(a, b, :only(partner.apps)) and have_same_signed(a, b, :only(partner.apps))
  }

  claim if reply(a, name, today) returns one and reply(b, name, today) returns other {
    one == other
  }

  if a.partners.row(name) is some(partner) { same_progress(a, b, partner, today) }
}

spec fn have_same_announced(a: State, b: State) -> Bool {
  every name: Text {
    if a.retirements.row(name)?.is_announced == true
        or b.retirements.row(name)?.is_announced == true {
      a.retirements.row(name) == b.retirements.row(name)
    }
  }
}

// Sign-offs for an unannounced retirement may differ, even those of the scope's apps.
spec fn have_same_signed(a: State, b: State, scope: Scope) -> Bool {
  every name: Text {
    if a.retirements.row(name)?.is_announced == true { have_same_sign_offs(a, b, scope, name) }
  }
}

// The partner's progress with each announced retirement, worked out from its own apps' data alone.
fn of_partner(state: State, partner: Partner, today: DayNumber) -> List<Progress> {
  claim every shown in result {
    state.retirements.row(shown.name) is some(stored) and stored.is_announced
  }

  // None that's announced is left out, and each is that of its own apps' stored uses.
  claim every name: Text {
    if state.retirements.row(name) is some(stored) and stored.is_announced {
      any shown in result { shown.name == name }
    }
  }

  claim every shown in result {
    state.retirements.row(shown.name) is some(stored)
      and shown.is_as_stored(state, :only(partner.apps), stored.targets, today)
  }

  // Its deadlines go by all the announced retirements, and no other.
  claim every shown in result {
    state.retirements.row(shown.name) is some(stored)
      and shown.has_dates_of(stored, state.retirements.entries().filter(row => row.1.is_announced))
  }

  announced = announced_in(state)
  found = with_each(state, Reader(state, :only(partner.apps)), announced, today)
  found
}

fn with_each(
  state: State,
  reader: Reader,
  announced: [(Text, Retirement)],
  today: DayNumber,
) -> List<Progress> {
  proved require reader.is_for(state) and announced.all_distinct(row => row.0)
  claim result.size == announced.size and every at, (name, proposed) in announced {
    result[at].name == name
      and result[at].is_as_stored(state, reader.scope, proposed.targets, today)
      and result[at].has_dates_of(proposed, announced)
  }

  claim every at, (name, proposed) in announced {
    with_retirement(state, reader, Schedule.of(announced), name, proposed, today) returns _
      and identical(
        result[at],
        with_retirement(state, reader, Schedule.of(announced), name, proposed, today),
      )
  }

  // A deadline from an unannounced retirement would tell of it.
  planned = Schedule.of(announced)
  announced.map(row => with_retirement(state, reader, planned, row.0, row.1, today))
}

fn announced_in(state: State) -> List<(Text, Retirement)> {
  claim identical(result, state.retirements.entries().filter(row => row.1.is_announced))

  state.retirements.all().to_list().filter(row => row.1.is_announced)
}

fn with_retirement(
  state: State,
  reader: Reader,
  planned: Schedule,
  name: Str,
  proposed: Retirement,
  today: DayNumber,
) -> Progress {
  proved require reader.is_for(state)
  claim result.name == name and result.is_as_stored(state, reader.scope, proposed.targets, today)
  claim result.is_dated_by(planned, proposed)

  targets = proposed.targets
  parts = parts_of(targets)
  uses = reader.uses_around(state, parts)
  proof usage.uses_are_as_stored(uses, state, reader.scope, parts, today)
  proof readiness.calls_are_read(uses, state, reader.scope, parts, targets)

  warned = Warnings.of(state, reader, targets, uses, today)
  retired = impact.retired_uses(targets, uses)
  sign_offs = readiness.rows_in(state, reader.scope, name, targets, retired, today)
  Progress.of(name, proposed, planned, uses, warned, sign_offs, today)
}

// What's being retired, and what replaces it.
fn parts_of(targets: [Target]) -> List<Part> {
  claim has_parts_of(result, targets)

  targets.map(target => copy target.part) + targets.filter_map(target => copy target.replacement)
}

spec fn has_parts_of(parts: [Part], targets: [Target]) -> Bool {
  every target in targets {
    parts.has(target.part) and if target.replacement is some(new) { parts.has(new) }
  }
}

// It's right for the scope's stored uses, and isn't done while one of those would break.
spec fn Progress.is_as_stored(
  self,
  state: State,
  scope: Scope,
  targets: [Target],
  today: DayNumber,
) -> Bool {
  opaque
  (any parts: List<Part>, uses: List<Frozen<Use>> {
    has_parts_of(parts, targets)
      and are_uses(uses, state, scope, parts)
      and @is_right_for(targets, uses, today)
  })
    and readiness.are_as_stored(@readiness.sign_offs, state, scope, @name, targets, today)
    and every key: TallyKey {
      if scope.has(key.1) and is_retired(targets, key) and is_still_used(state, key, today) {
        not @is_done
      }
    }
}

fn Progress.of(
  name: Str,
  proposed: Retirement,
  planned: Schedule,
  uses: [Frozen<Use>],
  take warned: Warnings,
  take sign_offs: List<SignOffRow>,
  today: DayNumber,
) -> Progress {
  proved require broken_by(proposed.targets, uses).all_distinct(use => use.key())
  claim result.name == name and identical(result.readiness.sign_offs, sign_offs)

  // A partner is never told that it's done while one of its apps would break.
  claim if result.is_done {
    every use in uses {
      not (use.outlook.is_in_use(today) and impact.would_break(proposed.targets, use))
    }
  }

  claim result.is_right_for(proposed.targets, uses, today)
  claim result.is_dated_by(planned, proposed)

  retired = impact.retired_uses(proposed.targets, uses)
  remaining = Audience.of(retired, today)
  prove every use in retired {
    if use.outlook.is_in_use(today) { remaining.apps.has(use.app) }
  }

  left = readiness.assess(sign_offs, remaining.apps, warned, retired, today)
  uptakes = uptakes_by_replacement(proposed.targets, uses, today)
  prove every target in proposed.targets {
    identical(within(target.part, retired), within(target.part, uses))
  } by {
    impact.target_is_broken(proposed.targets, target, uses)
  }

  Progress {
    name,
    removal_date: proposed.removal_date,
    is_done: remaining.apps.is_empty() and remaining.customers.is_empty() and warned.is_empty(),
    remaining_apps: remaining.apps,
    remaining_customer_count: remaining.customers.size,
    warnings: Flat(warned),
    readiness: left.readiness.value,
    targets: proposed.targets.map(target => {
      deadline = planned.deadline(target.part, name, proposed.removal_date)
      target_progress(target, deadline, retired, uptakes[target.replacement], today)
    }),
  }
}

// For each app that still uses a replacement, its customers that do.
type Uptake = Map<Text, Set<Text>>

spec fn is_uptake_of(uptake: Uptake, new_uses: [Frozen<Use>], today: DayNumber) -> Bool {
  opaque
  every app: Text {
    uptake.has(app) == (status_of(through_app(app, new_uses), today) is :active | :expected)
  }
}

spec fn uses_of_new(replacement: Part?, uses: [Frozen<Use>]) -> [Frozen<Use>] {
  if replacement is some(part) { within(part, uses) } else { [] }
}

// Many targets may share a replacement, so each one's uses are gone through just once.
fn uptakes_by_replacement(
  targets: [Target],
  uses: [Frozen<Use>],
  today: DayNumber,
) -> Map<Part?, Uptake> {
  claim every target in targets { result.has(target.replacement) }
  claim every new, uptake in result { is_uptake_of(uptake, uses_of_new(new, uses), today) }

  var uptakes = Map<Part?, Uptake>()
  for target in targets {
    if uptakes.has(target.replacement) { continue }
    new_uses = target.replacement.map(part => impact.uses_of(part, uses)) else []
    uptakes[target.replacement] = uptake_of(new_uses, today)
  }

  uptakes
}

fn uptake_of(new_uses: [Frozen<Use>], today: DayNumber) -> Uptake {
  claim is_uptake_of(result, new_uses, today)

  by_app = new_uses.group_by(use => copy use.app)
  prove every app: Text {
    identical(by_app.get(app) else [], through_app(app, new_uses))
  }

  var uptake = Uptake()
  for app, own in by_app {
    invariant every name: Text {
      uptake.has(name)
        == (by_app.has(name)
          and not _rest.has(name)
          and status_of(through_app(name, new_uses), today) is :active | :expected)
    }

    on_new = Audience.of(own, today)
    if on_new.outlook.is_in_use(today) { uptake[app] = Set.of(on_new.customers) }
  }

  uptake
}

fn target_progress(
  target: Target,
  deadline: Deadline?,
  retired: [Frozen<Use>],
  uptake: Uptake,
  today: DayNumber,
) -> TargetProgress {
  claim result.deadline == deadline
  claim every uses: List<Frozen<Use>> {
    if identical(within(target.part, retired), within(target.part, uses))
        and is_uptake_of(uptake, uses_of_new(target.replacement, uses), today) {
      result.is_right_for(target, uses, today)
    }
  }

  TargetProgress {
    template: target.part.template,
    field: target.part.field,
    replacement: target.replacement.map(new => ShownPart {
      template: new.template,
      field: new.field,
    }),
    deadline,
    apps: apps_progress(impact.uses_of(target.part, retired), uptake, today),
  }
}

fn apps_progress(old_uses: [Frozen<Use>], uptake: Uptake, today: DayNumber) -> List<AppProgress> {
  claim result.all_distinct(row => row.app)
  claim every app: Text {
    (any row in result { row.app == app }) == any use in old_uses { use.app == app }
  }

  claim every row in result {
    row.is_right_for(through_app(row.app, old_uses), uptake.has(row.app), today)
  }

  old_by_app = old_uses.group_by(use => copy use.app)
  prove every app, own in old_by_app { identical(own, through_app(app, old_uses)) }

  apps = old_by_app.keys().sorted()
  prove every app: Text {
    apps.has(app) == any use in old_uses { use.app == app }
  }

  rows = apps.map(app => app_progress(app, old_by_app[app], uptake, today))
  prove identical(rows.map(row => row.app), apps)
  rows
}

fn app_progress(
  app: Str,
  old_uses: [Frozen<Use>],
  uptake: Uptake,
  today: DayNumber,
) -> AppProgress {
  claim result.app == app and result.is_right_for(old_uses, uptake.has(app), today)

  on_old = Audience.of(old_uses, today)
  old_customers = Set.of(on_old.customers)
  stages = Set.of(old_uses.map(use => copy use.customer)).map(customer => {
    stage_of(old_customers.has(customer), uptake.get(app) is some(on_new) and on_new.has(customer))
  })

  AppProgress {
    app,
    stage: stage_of(on_old.outlook.is_in_use(today), uptake.has(app)),
    standing: Flat(on_old.outlook.standing(today)),
    customers: StageCounts {
      not_started: stages.count(stage => stage is :not_started),
      started: stages.count(stage => stage is :started),
      moved: stages.count(stage => stage is :moved),
      stopped: stages.count(stage => stage is :stopped),
    },
  }
}
