// Predicts who would be affected by a retirement.
part proofs/customers

import format { Flat }
import json { Json }
import time { DayNumber }
import ./audience {
  Audience, are_apps_in_use, are_lapsed_apps, customer_count_of, for_customer, is_customer_in_use,
  pool, status_of, through_app,
}
import ./days { Day }
import ./fields
import ./outlook { Standing, answers_ignore_order, days_say }
import ./retirement { Part, Target }
import ./rows { is_around }
import ./schedule { Deadline }
import ./state { State }
import ./tally { TallyKey }
import ./usage {
  Reader, Use, are_uses, customer_days, customer_still_uses, is_still_used, was_used_on,
}
import ./warnings { Warnings }

// `apps` and `customers` still use something that's being retired, or are expected to.
// `lapsed_apps` did once.
pub data Impact is Json {
  app_count: Int,
  customer_count: Int,
  apps: List<AppImpact>,
  customers: List<Text>,
  targets: List<TargetImpact>,
  lapsed_apps: List<AppImpact>,
  warnings: Flat<Warnings>,
}

pub data AppImpact { app: Text, standing: Flat<Standing>, customer_count: Int }

pub data TargetImpact {
  template: Text,
  field: Text,
  deadline: Deadline? = none,
  standing: Flat<Standing>,
  apps: List<Text>,
  customer_count: Int,
}

// The spec's words: the use is of a retired field or template, or of something nested under one.
pub spec fn would_break(targets: [Target], use: Use) -> Bool {
  any target in targets {
    target.part.shape == use.shape and fields.covers(target.part.field, use.field)
  }
}

pub spec fn broken_by(targets: [Target], uses: [Frozen<Use>]) -> [Frozen<Use>] {
  uses.filter(use => would_break(targets, use))
}

pub spec fn within(part: Part, uses: [Frozen<Use>]) -> [Frozen<Use>] {
  uses.filter(use => part.shape == use.shape and fields.covers(part.field, use.field))
}

// `own` are the app's uses of what's being retired.
spec fn AppImpact.is_right_for(self, own: [Frozen<Use>], today: DayNumber) -> Bool {
  @standing.value.status == status_of(own, today)
    and @customer_count == customer_count_of(own, today)
}

spec fn TargetImpact.is_right_for(self, part: Part, own: [Frozen<Use>], today: DayNumber) -> Bool {
  @template == part.template
    and @field == part.field
    and @standing.value.status == status_of(own, today)
    and are_apps_in_use(@apps, own, today)
    and @customer_count == customer_count_of(own, today)
}

// The apps are just those that are affected, each counts once, and the rest have lapsed. Each row
// has the status and the customers of its own uses.
pub spec fn Impact.is_right_for(
  self,
  targets: [Target],
  uses: [Frozen<Use>],
  today: DayNumber,
) -> Bool {
  broken = broken_by(targets, uses)
  are_apps_in_use(@apps.map(row => row.app), broken, today)
    and @app_count == @apps.size
    and are_lapsed_apps(@lapsed_apps.map(row => row.app), broken, today)
    and (every row in @apps + @lapsed_apps {
      row.is_right_for(through_app(row.app, broken), today)
    })
    and @targets.size == targets.size
    and every at, target in targets {
      @targets[at].is_right_for(target.part, within(target.part, uses), today)
    }
}

pub spec fn is_retired(targets: [Target], key: TallyKey) -> Bool {
  any target in targets {
    target.part.shape == key.0 and fields.covers(target.part.field, key.3)
  }
}

pub fn predict(
  state: State,
  reader: Reader,
  targets: [Target],
  uses: [Frozen<Use>],
  today: DayNumber,
) -> Impact {
  proved require reader.is_for(state) and reader.scope is :every_app

  // The impact is that of all the stored uses.
  proved require are_uses(uses, state, :every_app, targets.map(target => target.part))
  claim result.is_right_for(targets, uses, today)

  // Going by what's stored, nobody who would break is left out, and no customer is listed in vain.
  claim every key: TallyKey {
    if is_retired(targets, key) and is_still_used(state, key, today) {
      result.customers.has(key.2) and any row in result.apps { row.app == key.1 }
    }
  }

  claim every key: TallyKey {
    if is_retired(targets, key) and customer_still_uses(state, key, today) {
      result.customers.has(key.2)
    }
  }

  claim every customer in result.customers {
    any key: TallyKey {
      key.2 == customer and is_retired(targets, key) and customer_still_uses(state, key, today)
    }
  }

  claim result.customers.all_distinct(name => name)
    and result.customer_count == result.customers.size

  proof usage.uses_are_as_stored(uses, state, :every_app, targets.map(target => target.part), today)
  proof customers_are_as_stored(uses, state, targets, today)

  predicted = Impact.of(targets, uses, Warnings.of(state, reader, targets, uses, today), today)
  proof no_app_is_left_out(predicted, targets, uses, today)
  predicted
}

fn Impact.of(
  targets: [Target],
  uses: [Frozen<Use>],
  take warned: Warnings,
  today: DayNumber,
) -> Impact {
  // The customers are just those who would be affected, and each counts once.
  claim every customer: Text {
    result.customers.has(customer) == is_customer_in_use(customer, broken_by(targets, uses), today)
  }

  claim every i in 0..result.customers.size {
    every j in 0..i { result.customers[i] != result.customers[j] }
  }

  claim result.customer_count == result.customers.size

  claim result.is_right_for(targets, uses, today)

  // An app is never both affected and called abandoned, nor lapsed and still in use.
  claim every row in result.apps { row.standing.value.status is :active | :expected }
  claim every row in result.lapsed_apps { row.standing.value.status is not :active | :expected }

  spec broken = broken_by(targets, uses)
  retired = retired_uses(targets, uses)
  all = Audience.of(retired, today)
  prove every target in targets {
    identical(within(target.part, retired), within(target.part, uses))
  } by {
    target_is_broken(targets, target, uses)
  }

  by_app = retired.group_by(use => copy use.app)
  prove every app, own in by_app { identical(own, through_app(app, broken)) }
  prove every app: Text {
    (status_of(through_app(app, broken), today) is :active | :expected)
      == audience.is_app_in_use(app, broken, today)
  } by {
    audience.app_status_agrees(app, broken, today)
  }

  apps = app_impacts(all.apps, by_app, today)
  lapsed_apps = app_impacts(all.lapsed_apps, by_app, today)
  Impact {
    app_count: all.apps.size,
    customer_count: all.customers.size,
    apps,
    customers: all.customers,
    targets: targets.map(target => target_impact(target.part, retired, today)),
    lapsed_apps,
    warnings: Flat(warned),
  }
}

// Deadlines are added last, so that no date can change the prediction.
pub fn Impact.with_deadlines(take self, deadlines: [Deadline?]) -> Impact {
  require deadlines.size == @targets.size
  claim identical(result, Impact { ..old self, targets: result.targets })
  claim result.targets.size == deadlines.size and every at, deadline in deadlines {
    identical(result.targets[at], TargetImpact { ..(old self).targets[at], deadline })
  }

  var dated = self
  for at, deadline in deadlines { dated.targets[at].deadline = deadline }
  dated
}

pub fn retired_uses(targets: [Target], uses: [Frozen<Use>]) -> List<Frozen<Use>> {
  claim identical(result, broken_by(targets, uses))

  uses.filter(use => targets.any(target => target.part.covers(use.shape, use.field)))
}

pub fn uses_of(part: Part, uses: [Frozen<Use>]) -> List<Frozen<Use>> {
  claim identical(result, within(part, uses))

  uses.filter(use => part.covers(use.shape, use.field))
}

pub proof fn target_is_broken(targets: [Target], target: Target, uses: [Frozen<Use>]) {
  require targets.has(target)
  claim identical(within(target.part, broken_by(targets, uses)), within(target.part, uses))

  if uses.size > 0 { target_is_broken(targets, target, uses[..uses.size - 1]) }
}

fn app_impacts(
  apps: [Text],
  by_app: Map<Text, List<Frozen<Use>>>,
  today: DayNumber,
) -> List<AppImpact> {
  claim identical(result.map(row => row.app), apps)
  claim every row in result {
    by_app.get(row.app) is some(own) and row.is_right_for(own, today)
  }

  apps.map(app => app_impact(app, by_app[app], today))
}

fn app_impact(app: Str, uses: [Frozen<Use>], today: DayNumber) -> AppImpact {
  claim result.app == app and result.is_right_for(uses, today)

  own = Audience.of(uses, today)
  AppImpact { app, standing: Flat(own.outlook.standing(today)), customer_count: own.customers.size }
}

fn target_impact(part: Part, uses: [Frozen<Use>], today: DayNumber) -> TargetImpact {
  claim result.is_right_for(part, within(part, uses), today)

  own = Audience.of(uses_of(part, uses), today)
  TargetImpact {
    template: part.template,
    field: part.field,
    standing: Flat(own.outlook.standing(today)),
    apps: own.apps,
    customer_count: own.customers.size,
  }
}
