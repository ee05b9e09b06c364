// How far a partner's apps have moved from what's being retired to its replacements.
import format { Flat }
import json { Json }
import time { DayNumber }
import ./audience { Audience }
import ./impact
import ./outlook { Standing }
import ./retirement { Target }
import ./state { Partner, State }
import ./usage { Reader, Use }

pub type Stage = not_started | started | moved | stopped

table stage_of(uses_old: Bool, uses_new: Bool) -> Stage {
  true  | false => :not_started
  true  | true  => :started
  false | true  => :moved
  false | false => :stopped
}

// How many customers are at each stage, of those who ever used the old part.
pub data StageCounts { not_started: Int, started: Int, moved: Int, stopped: Int }

// `standing` is that of the old part.
pub data AppProgress { app: Text, stage: Stage, standing: Flat<Standing>, customers: StageCounts }

pub data ShownPart { template: Text, field: Text }

// `apps` are those that ever used the old part.
pub data TargetProgress {
  template: Text,
  field: Text,
  replacement: ShownPart?,
  apps: List<AppProgress>,
}

pub data Progress is Json {
  name: Text,
  is_done: Bool,
  remaining_apps: List<Text>,
  remaining_customer_count: Int,
  targets: List<TargetProgress>,
}

// The partner's progress with each announced retirement, worked out from its own apps' calls alone.
pub fn of_partner(state: State, partner: Partner, today: DayNumber) -> List<Progress> {
  claim every shown in result {
    state.retirements.row(shown.name) is some(stored) and stored.is_announced
  }

  reader = Reader(state, :only(partner.apps))
  var found = List<Progress>()
  for (name, proposed) in state.retirements.all().to_list() {
    if not proposed.is_announced { continue }
    parts = proposed.targets.map(target => copy target.part)
      + proposed.targets.filter_map(target => copy target.replacement)
    found.push(Progress.of(name, proposed.targets, reader.uses_around(state, parts), today))
  }

  found
}

fn Progress.of(name: Str, targets: [Target], uses: [Frozen<Use>], today: DayNumber) -> Progress {
  claim result.name == name

  // A partner is never told that it's done while one of its apps would break.
  claim if result.is_done {
    every use in uses {
      not (use.outlook.is_in_use(today) and impact.would_break(targets, use))
    }
  }

  remaining = Audience.of(impact.retired_uses(targets, uses), today)
  Progress {
    name,
    is_done: remaining.apps.is_empty(),
    remaining_apps: remaining.apps,
    remaining_customer_count: remaining.customers.size,
    targets: targets.map(target => target_progress(target, uses, today)),
  }
}

fn target_progress(target: Target, uses: [Frozen<Use>], today: DayNumber) -> TargetProgress {
  old_by_app = impact.uses_of(target.part, uses).group_by(use => copy use.app)
  new_uses = target.replacement.map(part => impact.uses_of(part, uses)) else []
  new_by_app = new_uses.group_by(use => copy use.app)
  TargetProgress {
    template: target.part.template,
    field: target.part.field,
    replacement: target.replacement.map(new => ShownPart {
      template: new.template,
      field: new.field,
    }),
    apps: old_by_app.keys().sorted().map(app => {
      app_progress(app, old_by_app[app], new_by_app.get(app) else [], today)
    }),
  }
}

fn app_progress(
  app: Str,
  old_uses: [Frozen<Use>],
  new_uses: [Frozen<Use>],
  today: DayNumber,
) -> AppProgress {
  (on_old, on_new) = (Audience.of(old_uses, today), Audience.of(new_uses, today))
  (old_customers, new_customers) = (Set.of(on_old.customers), Set.of(on_new.customers))
  stages = Set.of(old_uses.map(use => copy use.customer)).map(customer => {
    stage_of(old_customers.has(customer), new_customers.has(customer))
  })

  AppProgress {
    app,
    stage: stage_of(on_old.outlook.is_in_use(today), on_new.outlook.is_in_use(today)),
    standing: Flat(on_old.outlook.standing(today)),
    customers: StageCounts {
      not_started: stages.count(stage => stage is :not_started),
      started: stages.count(stage => stage is :started),
      moved: stages.count(stage => stage is :moved),
      stopped: stages.count(stage => stage is :stopped),
    },
  }
}
