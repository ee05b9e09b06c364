// The warning about broader templates. Calls to /reports/vat were counted under /reports/{name}
// until it had a template of its own, and a matched call's path isn't kept. So the warning goes by
// the calls that the broader template had counted when the narrower one was added. It lists an app:
// - if those calls are still active or expected, or
// - if it isn't affected by a target, but would be with those calls. That's a *split habit*.
part proofs/same_broader

import time { DayNumber }
import ./arrivals { old_era }
import ./audience
import ./days { Day, DaySet }
import ./fields
import ./matcher { Matcher }
import ./outlook { Outlook }
import ./retirement { Part, Target }
import ./rows { Row, Scope, is_around }
import ./state { State }
import ./tally { Tallies, Tally, TallyKey }
import ./templates { Template }
import ./usage { Use, have_same_calls }

// A template that has targets, and took paths from a broader one when it was added. `retired` are
// the targets' fields.
data Narrower { shape: Text, position: Size, retired: List<Text> }

// For each broader template's shape, its narrower ones in the order that they were added.
type NarrowerByShape = Map<Text, List<Frozen<Narrower>>>

// A tally that a broader template has counted. Early calls move on when a template that fits them
// better is added, and then `moved_at` is that one's position.
data BroaderTally { customer: Str, field: Str, tally: read Tally, moved_at: Size? }

// One app's uses of a retired field, which by themselves don't make it affected. `position` is that
// of the field's template.
data LapsedField { position: Size, uses: List<Frozen<Use>> }

// `uses` include all of the targets'.
pub fn apps_under(
  state: State,
  scope: Scope,
  targets: [Target],
  uses: [Frozen<Use>],
  today: DayNumber,
) -> List<Text> {
  known = state.templates.all().values()

  // This rules out some templates that old data leaves in doubt. It depends on every app's calls,
  // so a partner has to do without it.
  with_calls = if scope is :every_app { some(state.counted_under.all().to_map()) } else { none }
  narrower = narrower_by_shape(targets, known, with_calls)
  if narrower.is_empty() { return [] }

  stored = rows.tallies_around(state.usage, scope, whole_parts(narrower), all_positions(narrower))
  listed_apps(
    rows_by_app(stored),
    state.unmatched,
    uses_by_app(uses),
    Matcher.of(known),
    narrower,
    today,
  )
}

fn narrower_by_shape(
  targets: [Target],
  known: [Template],
  with_calls: Map<Text, List<Text>>?,
) -> NarrowerByShape {
  by_shape = targets.group_by(target => target.part.shape[..])
  var narrower = NarrowerByShape()
  for template in known.filter(one => by_shape.has(one.shape())).sorted_by(one => one.position) {
    retired = by_shape[template.shape()].map(target => copy target.part.field)
    found = Frozen.of(Narrower { shape: template.shape(), position: template.position, retired })
    for other in known {
      if not template.takes_paths_from(other) { continue }
      if with_calls is some(called) and not (called.get(template.shape()) else []).has(other.text) {
        continue
      }

      narrower.get_or_insert(other.shape(), []).push(found)
    }
  }

  narrower
}

fn whole_parts(narrower: NarrowerByShape) -> List<Part> {
  narrower.map((shape, _) => Part { template: shape, shape, field: fields.whole })
}

fn all_positions(narrower: NarrowerByShape) -> List<Size> {
  Set.of(narrower.values().flat_map(all => all.map(one => one.position))).keys().sorted()
}

// For each app, its rows of each template.
fn rows_by_app(stored: [Row]) -> Map<Text, List<[Row]>> {
  claim every app, _ in result {
    any row in stored { row.0.1 == app }
  }

  stored.chunks_by(row => (row.0.0[..], row.0.1[..])).group_by(own => copy own[0].0.1)
}

fn uses_by_app(uses: [Frozen<Use>]) -> Map<Text, List<Frozen<Use>>> {
  uses.group_by(use => copy use.app)
}

fn listed_apps(
  by_app: Map<Text, List<[Row]>>,
  unmatched: Tallies,
  uses: Map<Text, List<Frozen<Use>>>,
  matcher: Matcher,
  narrower: NarrowerByShape,
  today: DayNumber,
) -> List<Text> {
  claim every j in 0..result.size {
    every i in 0..j { result[i] < result[j] }
  }

  claim every app in result { by_app.has(app) }
  claim every app, own in by_app {
    is_answer(result.has(app), app, own, unmatched, uses, matcher, narrower, today)
  }

  // There may be very many unmatched rows, so they're read for one app at a time.
  var listed = Set<Text>()
  for app, own in by_app {
    invariant every name in listed { by_app.has(name) and not _rest.has(name) }
    invariant every name, theirs in by_app {
      _rest.has(name)
        or is_answer(listed.has(name), name, theirs, unmatched, uses, matcher, narrower, today)
    }

    if is_listed(own, rows.early(unmatched, app), uses.get(app) else [], matcher, narrower, today) {
      listed.add(app)
    }
  }

  listed.keys().sorted()
}

// `stored` has one app's rows for each broader template, and `early` has its unmatched ones.
fn is_listed(
  stored: [[Row]],
  early: [Row],
  uses: [Frozen<Use>],
  matcher: Matcher,
  narrower: NarrowerByShape,
  today: DayNumber,
) -> Bool {
  early_by_shape = early_tallies(early, matcher, narrower)
  stored.any(own => {
    ((shape, _, _, _), _) = own[0]
    var tallies = own.map(row => BroaderTally.of(row, moved_at: none))
    tallies.extend(early_by_shape.get(shape) else [])
    raises_warning(tallies, added_after_first_call(narrower[shape], own), uses, today)
  })
}

fn BroaderTally.of(row: Row, moved_at: Size?) -> BroaderTally {
  from row

  ((_, _, customer, field), tally) = row
  BroaderTally { customer, field, tally, moved_at }
}

// For each broader template's shape, the early calls that fit it.
fn early_tallies(
  early: [Row],
  matcher: Matcher,
  narrower: NarrowerByShape,
) -> Map<Text, List<BroaderTally>> {
  var by_shape = Map<Text, List<BroaderTally>>()
  for of_path in early.chunks_by(row => row.0.1[..]) {
    var first_better: Size? = none  // the lowest position among the better fits, which come first
    for at in matcher.all_fits(of_path[0].0.1) {
      (shape, position) = (matcher.known[at].shape(), matcher.known[at].position)
      if narrower.has(shape) {
        edit tallies = by_shape.get_or_insert(shape, [])
        for row in of_path { tallies.push(BroaderTally.of(row, moved_at: first_better)) }
      }

      first_better = min(position, first_better else position)
    }
  }

  by_shape
}

// Those that were added after the first of the calls in `own`. Any others took only early calls
// from the app, and those keep their paths, so they leave no doubt of whose they are.
fn added_after_first_call(narrower: [Frozen<Narrower>], own: [Row]) -> List<Frozen<Narrower>> {
  first_era = own.map(row => row.1.arrivals.first).min() else panic("the app has a row")
  narrower.filter(template => template.position >= first_era)
}

// `tallies` are one app's under one broader template, and `uses` are that app's.
fn raises_warning(
  tallies: [BroaderTally],
  narrower: [Frozen<Narrower>],
  uses: [Frozen<Use>],
  today: DayNumber,
) -> Bool {
  positions = narrower.map(template => template.position)
  lapsed = lapsed_by_field(narrower, uses, today)
  tallies.group_by(item => item.field).any((field, pool) => {
    // As for an app that's affected, habits are sought in all of its days, and in each customer's.
    if shows_use_at_any(pool, positions, today) { return true }
    by_customer = pool.group_by(item => item.customer)
    by_customer.any((_, theirs) => shows_use_at_any(theirs, positions, today))
      or (lapsed.get(field) else []).any(own => has_split_habit(own, pool, by_customer, today))
  })
}

// Whether the days that had been counted at any of these positions are active or expected today.
// The positions are in order, and a range of them is ruled out at once if no choice of its days
// would be.
// allow(deep-input): each call halves the positions.
fn shows_use_at_any(pool: [BroaderTally], positions: [Size], today: DayNumber) -> Bool {
  decreases positions.size

  first = positions.first() else return false
  last = positions[positions.size - 1]
  if not may_be_in_use(pool, first, last, none, today) { return false }
  if first == last { return true }
  half = positions.size / 2
  shows_use_at_any(pool, positions[..half], today)
    or shows_use_at_any(pool, positions[half..], today)
}

// One app's uses of the targets that it isn't affected by.
fn lapsed_by_field(
  narrower: [Frozen<Narrower>],
  uses: [Frozen<Use>],
  today: DayNumber,
) -> Map<Text, List<LapsedField>> {
  by_shape = uses.group_by(use => use.shape[..])
  var lapsed = Map<Text, List<LapsedField>>()
  for template in narrower {
    by_field = (by_shape.get(template.shape) else continue).group_by(use => use.field[..])
    in_use = by_field.keys().filter(field => makes_app_affected(by_field[field], today))
    quiet = template.retired.filter(outer => not in_use.any(field => fields.covers(outer, field)))
    for field, own in by_field {
      if quiet.any(outer => fields.covers(outer, field)) {
        lapsed.get_or_insert(field, []).push(LapsedField { position: template.position, uses: own })
      }
    }
  }

  lapsed
}

// `own` are one app's uses.
fn makes_app_affected(own: [Frozen<Use>], today: DayNumber) -> Bool {
  own.any(use => use.outlook.is_in_use(today)) or audience.pooled_outlook(own).is_in_use(today)
}

// Whether the field would be in use if its template had the calls in `pool` too, going by all of
// the app's days or by one customer's. `by_customer` is the same pool, grouped.
fn has_split_habit(
  lapsed: LapsedField,
  pool: [BroaderTally],
  by_customer: Map<Str, List<BroaderTally>>,
  today: DayNumber,
) -> Bool {
  LapsedField { position, uses } = lapsed
  may_be_in_use(pool, position, position, usage.days_together(uses), today) or uses.any(use => {
    may_be_in_use(by_customer.get(use.customer) else [], position, position, use.totals.days, today)
  })
}

// Whether the days that had been counted at some position from `first` to `last`, along with
// `other_days`, could be active or expected today. For one position it's exact, except in old data.
fn may_be_in_use(
  pool: [BroaderTally],
  first: Size,
  last: Size,
  other_days: DaySet?,
  today: DayNumber,
) -> Bool {
  possible = counted_days(pool, arrived_by: last, kept_until: first, other_days: other_days)

  // Any call may have come before or after a template that was added in the old era.
  sure_pool = if first == old_era { [] } else { pool }
  sure = counted_days(sure_pool, arrived_by: first, kept_until: last, other_days: other_days)
  Outlook.at_most(possible, sure).is_in_use(today)
}

// `other_days`, and the days that had arrived by one position and didn't move on before another.
fn counted_days(
  pool: [BroaderTally],
  arrived_by: Size,
  kept_until: Size,
  other_days: DaySet?,
) -> List<Day> {
  var used = copy other_days
  for BroaderTally { tally, moved_at, .. } in pool {
    has_moved = moved_at is some(position) and position < kept_until
    if arrived_by < tally.arrivals.first or has_moved { continue }
    days = tally.arrivals.days_by(tally.days, arrived_by)
    if edit used is some(set) { set.add_all(days) } else { used = days }
  }

  used?.list() else []
}
