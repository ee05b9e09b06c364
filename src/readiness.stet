// Who is left to chase for a retirement, once the apps whose sign-offs hold are set aside.
import format { Flat }
import json { Json }
import time { DayNumber }
import ./audience
import ./impact { Impact }
import ./retirement { Target }
import ./rows { Scope }
import ./sign_off { SignOff, SignOffRow }
import ./state { State }
import ./usage { Reader, Use }
import ./warnings { Warnings }

// Each list is sorted. It has no customer's name, so a partner may see it.
pub data Readiness is Json {
  sign_offs: List<SignOffRow>,
  outstanding_apps: List<Text>,
  outstanding_customer_count: Int,
  is_ready: Bool,
}

pub data StaffReadiness { readiness: Flat<Readiness>, outstanding_customers: List<Text> }

// What staff are told of a retirement. The two come from one reading of the stored uses.
pub fn with_impact(
  state: State,
  reader: Reader,
  name: Text,
  targets: [Target],
  today: DayNumber,
) -> (Impact, StaffReadiness) {
  proved require reader.is_for(state) and reader.scope is :every_app

  uses = reader.uses_around(state, targets.map(target => copy target.part))
  predicted = impact.predict(state, reader, targets, uses, today)
  retired = impact.retired_uses(targets, uses)
  sign_offs = rows_in(state, :every_app, name, targets, retired, today)
  affected = predicted.apps.map(row => copy row.app)
  left = assess(sign_offs, affected, predicted.warnings.value, retired, today)
  (predicted, left)
}

// The sign-offs of the scope's apps, in order. `retired` are those apps' uses of the targets.
pub fn rows_in(
  state: State,
  scope: Scope,
  name: Text,
  targets: [Target],
  retired: [Frozen<Use>],
  today: DayNumber,
) -> List<SignOffRow> {
  apps = signed_apps(state, scope, name)
  if apps.is_empty() { return [] }
  last_used = last_uses(retired)
  apps.map(app => {
    signed = state.sign_offs.get((name, app)) else panic("the app has signed")
    signed.row(app, targets, last_used.get(app), today)
  })
}

fn signed_apps(state: State, scope: Scope, name: Text) -> List<Text> {
  match scope {
    :every_app => state.sign_offs.all().under(name).keys().map(key => copy key.1)
    :only(apps) => rows.in_order_once(apps.filter(app => state.sign_offs.has((name, app))))
  }
}

// `affected` are the apps that still use any of `retired`.
pub fn assess(
  take sign_offs: List<SignOffRow>,
  affected: [Text],
  warned: Warnings,
  retired: [Frozen<Use>],
  today: DayNumber,
) -> StaffReadiness {
  cleared = Set.of(sign_offs.filter(row => row.state is :holds).map(row => copy row.app))
  at_risk = affected + warned.apps_using_parents + warned.apps_under_broader_templates
  apps = rows.in_order_once(at_risk.filter(app => not cleared.has(app)))
  customers = outstanding_customers(retired, cleared, today)
  readiness = Readiness {
    sign_offs,
    is_ready: apps.is_empty() and customers.is_empty(),
    outstanding_apps: apps,
    outstanding_customer_count: customers.size,
  }

  StaffReadiness { readiness: Flat(readiness), outstanding_customers: customers }
}

fn outstanding_customers(
  retired: [Frozen<Use>],
  cleared: Set<Text>,
  today: DayNumber,
) -> List<Text> {
  by_customer = retired.group_by(use => copy use.customer)
  by_customer.keys().filter(name => is_outstanding(by_customer[name], cleared, today)).sorted()
}

// `own` are one customer's uses.
fn is_outstanding(own: [Frozen<Use>], cleared: Set<Text>, today: DayNumber) -> Bool {
  if own.any(use => not cleared.has(use.app) and use.outlook.is_in_use(today)) { return true }

  // Only a customer with an uncleared app and another can have a habit that this has missed.
  uncleared = own.first_where(use => not cleared.has(use.app)) else return false
  if own.all(use => use.app == uncleared.app) { return false }
  own
    .group_by(use => (use.shape[..], use.field[..]))
    .any((_, same) => rests_with_uncleared(same, cleared, today))
}

// `same` are one customer's uses of one field. A habit that spans several apps is expected next
// through whichever it used last.
fn rests_with_uncleared(same: [Frozen<Use>], cleared: Set<Text>, today: DayNumber) -> Bool {
  together = audience.pooled_outlook(same)
  together.is_in_use(today)
    and same.any(use => not cleared.has(use.app) and use.outlook.last_used == together.last_used)
}

// The row that this sign-off would have. It reads no other app's calls.
pub fn row_for(
  state: State,
  app: Text,
  signed: SignOff,
  targets: [Target],
  today: DayNumber,
) -> SignOffRow {
  parts = targets.map(target => copy target.part)
  uses = Reader(state, :only([app])).uses_around(state, parts)
  signed.row(app, targets, last_uses(impact.retired_uses(targets, uses)).get(app), today)
}

// The day of each app's last use.
fn last_uses(uses: [Frozen<Use>]) -> Map<Str, DayNumber> {
  var by_app = Map<Str, DayNumber>()
  for use in uses {
    day = use.outlook.last_used else continue
    edit last = by_app.get_or_insert(use.app, day)
    last = max(last, day)
  }

  by_app
}
