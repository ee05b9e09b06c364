// Who is left to chase for a retirement, once the apps whose sign-offs hold are set aside.
part proofs/outstanding, proofs/same_sign_offs

import format { Flat }
import json { Json }
import time { DayNumber }
import ./audience { for_customer, pool }
import ./days { Day, DaySet, days_through }
import ./fields
import ./impact { Impact, broken_by, is_retired }
import ./outlook { Outlook, answers_ignore_order, days_say, is_latest, last_used_is_latest }
import ./retirement { Part, Target }
import ./rows { Scope, is_around }
import ./sign_off { SignOff, SignOffRow }
import ./state { State }
import ./tally { TallyKey }
import ./usage { Reader, Use, are_uses, is_still_used, was_used_on }
import ./warnings { Warnings }

// Each list is sorted. It has no customer's name, so a partner may see it.
pub data Readiness is Json {
  sign_offs: List<SignOffRow>,
  outstanding_apps: List<Text>,
  outstanding_customer_count: Int,
  is_ready: Bool,
}

pub data StaffReadiness { readiness: Flat<Readiness>, outstanding_customers: List<Text> }

// Whether the app has a stored call that counts for a target, dated on or after `since`.
spec fn has_called(state: State, app: Text, targets: [Target], since: Day) -> Bool {
  opaque
  any key: TallyKey, day: Day {
    key.1 == app and is_retired(targets, key) and was_used_on(state, key, day) and day >= since
  }
}

spec fn is_row_of(
  row: SignOffRow,
  signed: SignOff,
  state: State,
  targets: [Target],
  today: DayNumber,
) -> Bool {
  row.state == signed.state_if(has_called(state, row.app, targets, signed.since), targets, today)
}

// There's one row for each stored sign-off of the scope's apps, with the state that their calls
// give.
pub spec fn are_as_stored(
  sign_offs: [SignOffRow],
  state: State,
  scope: Scope,
  name: Text,
  targets: [Target],
  today: DayNumber,
) -> Bool {
  opaque
  sign_offs.all_distinct(row => row.app)
    and (every app: Text {
      (any row in sign_offs { row.app == app })
        == (scope.has(app) and state.sign_offs.row((name, app)) is not none)
    })
    and every row in sign_offs {
      state.sign_offs.row((name, row.app)) is some(signed)
        and is_row_of(row, signed, state, targets, today)
    }
}

spec fn clears(sign_offs: [SignOffRow], app: Text) -> Bool {
  any row in sign_offs { row.app == app and row.state is :holds }
}

// The customer's calls of this one's field through all its apps are active or expected, if those
// that are dated after this one's last are ignored. `own` are the customer's uses.
spec fn ends_pool(use: Use, own: [Frozen<Use>], today: DayNumber) -> Bool {
  opaque

  claim if result { use.outlook.last_used is not none }

  use.outlook.last_used is some(last)
    and days_say(days_through(pool(own, use.shape, use.field), last), :is_in_use, today)
}

// No uncleared app called this one's field on a later day than it did.
spec fn is_last_uncleared(use: Use, own: [Frozen<Use>], is_cleared: fn(Text) -> Bool) -> Bool {
  every other in own {
    if other.shape == use.shape
        and other.field == use.field
        and not is_cleared(other.app)
        and other.outlook.last_used is some(day) {
      use.outlook.last_used is some(last) and day <= last
    }
  }
}

// `own` are one customer's uses.
spec fn has_uncleared_use(
  own: [Frozen<Use>],
  is_cleared: fn(Text) -> Bool,
  today: DayNumber,
) -> Bool {
  any use in own {
    not is_cleared(use.app)
      and (use.outlook.is_in_use(today)
        or (is_last_uncleared(use, own, is_cleared) and ends_pool(use, own, today)))
  }
}

// `customers` has each that's outstanding, once, and no other.
spec fn are_outstanding(
  customers: [Text],
  sign_offs: [SignOffRow],
  retired: [Frozen<Use>],
  today: DayNumber,
) -> Bool {
  opaque
  customers.all_distinct(name => name) and every name: Text {
    customers.has(name)
      == has_uncleared_use(for_customer(name, retired), app => clears(sign_offs, app), today)
  }
}

spec fn Readiness.counts_customers(self, retired: [Frozen<Use>], today: DayNumber) -> Bool {
  opaque
  any customers: List<Text> {
    are_outstanding(customers, @sign_offs, retired, today)
      and customers.size == @outstanding_customer_count
  }
}

// Going by its own rows, it has just the apps that are outstanding, and counts just the customers.
pub spec fn Readiness.is_right_for(
  self,
  affected: [Text],
  warned: Warnings,
  retired: [Frozen<Use>],
  today: DayNumber,
) -> Bool {
  opaque
  @outstanding_apps.all_distinct(app => app)
    and (every app: Text {
      @outstanding_apps.has(app)
        == (not clears(@sign_offs, app)
          and (affected.has(app)
            or warned.apps_using_parents.has(app)
            or warned.apps_under_broader_templates.has(app)))
    })
    and @counts_customers(retired, today)
    and @is_ready == (@outstanding_apps.size == 0 and @outstanding_customer_count == 0)
}

// The key's app has signed for its field, from a day after each of its stored calls.
spec fn is_given_up(state: State, name: Text, key: TallyKey) -> Bool {
  opaque
  state.sign_offs.row((name, key.1)) is some(signed)
    and (any part in signed.parts { part.shape == key.0 and fields.covers(part.field, key.3) })
    and every day: Day {
      if was_used_on(state, key, day) { day < signed.since }
    }
}

// What staff are told of a retirement. The two come from one reading of the stored uses.
pub fn with_impact(
  state: State,
  reader: Reader,
  name: Text,
  targets: [Target],
  today: DayNumber,
) -> (Impact, StaffReadiness) {
  proved require reader.is_for(state) and reader.scope is :every_app

  spec shown = result.1.readiness.value
  spec customers = result.1.outstanding_customers
  claim are_as_stored(shown.sign_offs, state, :every_app, name, targets, today)
  claim any uses: List<Frozen<Use>> {
    are_uses(uses, state, :every_app, targets.map(target => target.part))
      and result.0.is_right_for(targets, uses, today)
      and shown.is_right_for(
        result.0.apps.map(row => row.app),
        result.0.warnings.value,
        broken_by(targets, uses),
        today,
      )
      and are_outstanding(customers, shown.sign_offs, broken_by(targets, uses), today)
  }

  claim shown.outstanding_customer_count == customers.size

  // Whoever would break is outstanding, unless its app has signed for that very field, and has no
  // call to it since.
  claim every key: TallyKey {
    if is_retired(targets, key)
        and is_still_used(state, key, today)
        and not is_given_up(state, name, key) {
      shown.outstanding_apps.has(key.1) and customers.has(key.2) and not shown.is_ready
    }
  }

  parts = targets.map(target => copy target.part)
  uses = reader.uses_around(state, parts)
  proof usage.uses_are_as_stored(uses, state, :every_app, parts, today)
  proof calls_are_read(uses, state, :every_app, parts, targets)
  predicted = impact.predict(state, reader, targets, uses, today)
  retired = impact.retired_uses(targets, uses)
  sign_offs = rows_in(state, :every_app, name, targets, retired, today)
  proof cleared_has_given_up(sign_offs, state, :every_app, name, targets, today)
  affected = predicted.apps.map(row => copy row.app)
  left = assess(sign_offs, affected, predicted.warnings.value, retired, today)
  proof none_is_hidden(left.outstanding_customers, left.readiness.value.sign_offs, retired, today)
  (predicted, left)
}

// The sign-offs of the scope's apps, in order. `retired` are those apps' uses of the targets.
pub fn rows_in(
  state: State,
  scope: Scope,
  name: Text,
  targets: [Target],
  retired: [Frozen<Use>],
  today: DayNumber,
) -> List<SignOffRow> {
  proved require has_calls_of(retired, state, scope, targets)
  claim are_as_stored(result, state, scope, name, targets, today)

  apps = signed_apps(state, scope, name)
  if apps.is_empty() { return [] }
  last_used = last_uses(retired)
  apps.map(app => {
    signed = state.sign_offs.get((name, app)) else panic("the app has signed")
    signed.row(app, targets, last_used.get(app), today)
  })
}

fn signed_apps(state: State, scope: Scope, name: Text) -> List<Text> {
  claim result.all_distinct(app => app)
  claim if scope is :only(_) {
    every j in 0..result.size {
      every i in 0..j { result[i] < result[j] }
    }
  }

  claim every app: Text {
    result.has(app) == (scope.has(app) and state.sign_offs.row((name, app)) is not none)
  }

  match scope {
    :every_app => state.sign_offs.all().under(name).keys().map(key => copy key.1)
    :only(apps) => rows.in_order_once(apps.filter(app => state.sign_offs.has((name, app))))
  }
}

// `affected` are the apps that still use any of `retired`.
pub fn assess(
  take sign_offs: List<SignOffRow>,
  affected: [Text],
  warned: Warnings,
  retired: [Frozen<Use>],
  today: DayNumber,
) -> StaffReadiness {
  proved require retired.all_distinct(use => use.key())

  spec shown = result.readiness.value
  spec names = result.outstanding_customers
  claim identical(shown.sign_offs, sign_offs)
    and shown.is_right_for(affected, warned, retired, today)
  claim are_outstanding(names, sign_offs, retired, today)
    and shown.outstanding_customer_count == names.size

  cleared = Set.of(sign_offs.filter(row => row.state is :holds).map(row => copy row.app))
  at_risk = affected + warned.apps_using_parents + warned.apps_under_broader_templates
  apps = rows.in_order_once(at_risk.filter(app => not cleared.has(app)))
  customers = outstanding_customers(retired, cleared, today)
  prove every app: Text { cleared.has(app) == clears(sign_offs, app) }
  readiness = Readiness {
    sign_offs,
    is_ready: apps.is_empty() and customers.is_empty(),
    outstanding_apps: apps,
    outstanding_customer_count: customers.size,
  }

  proof is_assessed(readiness, customers, retired, today)
  StaffReadiness { readiness: Flat(readiness), outstanding_customers: customers }
}

fn outstanding_customers(
  retired: [Frozen<Use>],
  cleared: Set<Text>,
  today: DayNumber,
) -> List<Text> {
  proved require retired.all_distinct(use => use.key())
  claim result.all_distinct(name => name)
  claim every name: Text {
    result.has(name)
      == has_uncleared_use(for_customer(name, retired), app => cleared.has(app), today)
  }

  by_customer = retired.group_by(use => copy use.customer)
  prove every name, own in by_customer { identical(own, for_customer(name, retired)) }
  var found = Set<Text>()
  for customer, own in by_customer {
    invariant every name: Text {
      found.has(name)
        == (by_customer.has(name)
          and not _rest.has(name)
          and has_uncleared_use(for_customer(name, retired), app => cleared.has(app), today))
    }

    if is_outstanding(own, cleared, today) { found.add(customer) }
  }

  found.keys().sorted()
}

// `own` are one customer's uses.
fn is_outstanding(own: [Frozen<Use>], cleared: Set<Text>, today: DayNumber) -> Bool {
  proved require own.all_distinct(use => use.key())
    and every use in own { use.customer == own[0].customer }
  claim result == has_uncleared_use(own, app => cleared.has(app), today)

  if own.any(use => not cleared.has(use.app) and use.outlook.is_in_use(today)) { return true }

  // Only a customer with an uncleared app and another can have a habit that this has missed.
  uncleared = own.first_where(use => not cleared.has(use.app)) else return false
  if own.all(use => use.app == uncleared.app) {
    proof one_app_has_no_pool(own, today)
    return false
  }

  by_field = own.group_by(use => (use.shape[..], use.field[..]))
  prove every (shape, field), same in by_field { identical(same, of_field(own, shape, field)) }
  prove every _, same in by_field {
    every use in same { ends_pool(use, same, today) == ends_pool(use, own, today) }
  } by {
    other_fields_are_apart(use, own, today)
  }

  prove every _, same in by_field {
    every use in same {
      is_last_uncleared(use, same, app => cleared.has(app))
        == is_last_uncleared(use, own, app => cleared.has(app))
    }
  }

  for _, same in by_field {
    invariant every use in own {
      _rest.has((use.shape, use.field))
        or cleared.has(use.app)
        or not (is_last_uncleared(use, own, app => cleared.has(app)) and ends_pool(use, own, today))
    }

    if rests_with_uncleared(same, cleared, today) { return true }
  }

  false
}

// `same` are one customer's uses of one field. A cleared app's later calls don't show that it has
// taken over a habit, so they're ignored.
fn rests_with_uncleared(same: [Frozen<Use>], cleared: Set<Text>, today: DayNumber) -> Bool {
  proved require every use in same { use.shape == same[0].shape and use.field == same[0].field }
  claim result == any use in same {
    not cleared.has(use.app)
      and is_last_uncleared(use, same, app => cleared.has(app))
      and ends_pool(use, same, today)
  }

  uncleared = same.filter(use => not cleared.has(use.app))
  last = uncleared.filter_map(use => use.outlook.last_used).max() else return false
  together = usage.days_together(same)
  rest = Outlook.through(together, last)
  proof rest_tells(same, together, last, rest, today)
  prove any use in same { not cleared.has(use.app) and use.outlook.last_used == last }

  rest.is_in_use(today)
}

// The row that this sign-off would have. It reads no other app's calls.
pub fn row_for(
  state: State,
  app: Text,
  signed: SignOff,
  targets: [Target],
  today: DayNumber,
) -> SignOffRow {
  claim result.app == app and is_row_of(result, signed, state, targets, today)

  parts = targets.map(target => copy target.part)
  uses = Reader(state, :only([app])).uses_around(state, parts)
  proof calls_are_read(uses, state, :only([app]), parts, targets)
  signed.row(app, targets, last_uses(impact.retired_uses(targets, uses)).get(app), today)
}

// The day of each app's last use.
fn last_uses(uses: [Frozen<Use>]) -> Map<Str, DayNumber> {
  claim every app: Text, since: Day {
    (result.get(app) is some(last) and last >= since) == has_use_since(uses, app, since)
  }

  var by_app = Map<Str, DayNumber>()
  for done, use in uses {
    invariant every app: Text, since: Day {
      (by_app.get(app) is some(last) and last >= since) == has_use_since(uses[..done], app, since)
    }

    day = use.outlook.last_used else continue
    edit last = by_app.get_or_insert(use.app, day)
    last = max(last, day)
  }

  by_app
}
