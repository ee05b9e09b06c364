// Predicts who would be affected by a retirement.
import format { Flat }
import json { Json }
import time { DayNumber }
import ./audience { Audience }
import ./fields
import ./outlook { Standing }
import ./retirement { Part, Target }
import ./usage { Use }

// `apps` and `customers` still use something that's being retired, or are expected to.
// `lapsed_apps` did once, and `apps_using_parents` use a field whole that has a retired part.
pub data Impact is Json {
  app_count: Int,
  customer_count: Int,
  apps: List<AppImpact>,
  customers: List<Text>,
  targets: List<TargetImpact>,
  lapsed_apps: List<AppImpact>,
  apps_using_parents: List<Text>,
}

pub data AppImpact { app: Text, standing: Flat<Standing>, customer_count: Int }

pub data TargetImpact {
  template: Text,
  field: Text,
  standing: Flat<Standing>,
  apps: List<Text>,
  customer_count: Int,
}

// The spec's words: the use is of a retired field or template, or of something nested under one.
pub spec fn would_break(targets: [Target], use: Use) -> Bool {
  any target in targets {
    target.part.shape == use.shape and fields.covers(target.part.field, use.field)
  }
}

pub fn Impact.of(targets: [Target], uses: [Frozen<Use>], today: DayNumber) -> Impact {
  // The customers are just those who would be affected, and each counts once.
  claim every customer: Text {
    result.customers.has(customer) == any use in uses {
      use.customer == customer and use.outlook.is_in_use(today) and would_break(targets, use)
    }
  }

  claim every i in 0..result.customers.size {
    every j in 0..i { result.customers[i] != result.customers[j] }
  }

  claim result.customer_count == result.customers.size

  // No app that would break is left out.
  claim every use in uses {
    if use.outlook.is_in_use(today) and would_break(targets, use) {
      any affected in result.apps { affected.app == use.app }
    }
  }

  retired = retired_uses(targets, uses)
  all = Audience.of(retired, today)
  by_app = retired.group_by(use => copy use.app)
  Impact {
    app_count: all.apps.size,
    customer_count: all.customers.size,
    apps: all.apps.map(app => app_impact(app, by_app[app], today)),
    customers: all.customers,
    targets: targets.map(target => target_impact(target.part, retired, today)),
    lapsed_apps: all.lapsed_apps.map(app => app_impact(app, by_app[app], today)),
    apps_using_parents: apps_using_parents(targets, uses, today),
  }
}

pub fn retired_uses(targets: [Target], uses: [Frozen<Use>]) -> List<Frozen<Use>> {
  uses.filter(use => targets.any(target => target.part.covers(use.shape, use.field)))
}

pub fn uses_of(part: Part, uses: [Frozen<Use>]) -> List<Frozen<Use>> {
  uses.filter(use => part.covers(use.shape, use.field))
}

fn app_impact(app: Str, uses: [Frozen<Use>], today: DayNumber) -> AppImpact {
  claim result.app == app

  own = Audience.of(uses, today)
  AppImpact { app, standing: Flat(own.outlook.standing(today)), customer_count: own.customers.size }
}

fn target_impact(part: Part, uses: [Frozen<Use>], today: DayNumber) -> TargetImpact {
  claim every use in uses {
    if part.covers(use.shape, use.field) and use.outlook.is_in_use(today) {
      result.standing.value.status is :active | :expected
    }
  }

  own = Audience.of(uses_of(part, uses), today)
  TargetImpact {
    template: part.template,
    field: part.field,
    standing: Flat(own.outlook.standing(today)),
    apps: own.apps,
    customer_count: own.customers.size,
  }
}

// A call that names `contact` alone may or may not need `contact.fax`, so staff have to ask.
fn apps_using_parents(targets: [Target], uses: [Frozen<Use>], today: DayNumber) -> List<Text> {
  parents = uses.filter(use => {
    use.tally.is_used_whole and targets.any(target => {
      target.part.overlaps(use.shape, use.field) and not target.part.covers(use.shape, use.field)
    })
  })

  Audience.of(parents, today).apps
}
