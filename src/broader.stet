// The warning about broader templates. Calls to /reports/vat were counted under /reports/{name}
// until it had a template of its own, and a matched call's path isn't kept.
part proofs/same_broader

import time { DayNumber }
import ./audience
import ./days { Day, DaySet }
import ./fields
import ./matcher { Matcher }
import ./outlook { Outlook }
import ./retirement { Part, Target }
import ./rows { Row, Scope, is_around }
import ./state { State }
import ./tally { Tallies, Tally, TallyKey }
import ./templates { Template }
import ./usage { Use, have_same_calls }

// A template that has targets, when it was added, and the targets' fields.
data Cutoff { shape: Text, position: Size, retired: List<Text> }

// For each broader template's shape, those that took paths from it, in order.
type Cutoffs = Map<Text, List<Frozen<Cutoff>>>

// A tally whose calls counted under a template, until one was added at the position `last`.
data Counted { customer: Str, field: Str, tally: read Tally, last: Int }

// One app's uses of a field of the template at `position`, which may carry on a habit.
data Sequel { position: Size, uses: List<Frozen<Use>> }

// Goes by the calls that a broader template had counted when a target's was added. An app is listed
// if it would be affected by retiring that template whole, or if it isn't affected by the target
// but would be with those calls. `uses` include all of the targets'.
pub fn apps_under(
  state: State,
  scope: Scope,
  targets: [Target],
  uses: [Frozen<Use>],
  today: DayNumber,
) -> List<Text> {
  known = state.templates.all().values()

  // This rules out some templates that old data leaves in doubt. It depends on every app's calls,
  // so a partner has to do without it.
  with_calls = if scope is :every_app { some(state.counted_under.all().to_map()) } else { none }
  cutoffs = cutoffs_for(targets, known, with_calls)
  if cutoffs.is_empty() { return [] }

  stored = rows.tallies_around(state.usage, scope, whole_parts(cutoffs), all_positions(cutoffs))
  listed_apps(
    runs_by_app(stored),
    state.unmatched,
    uses_by_app(uses),
    Matcher.of(known),
    cutoffs,
    today,
  )
}

fn cutoffs_for(
  targets: [Target],
  known: [Template],
  with_calls: Map<Text, List<Text>>?,
) -> Cutoffs {
  by_shape = targets.group_by(target => target.part.shape[..])
  var cutoffs = Cutoffs()
  for template in known.filter(one => by_shape.has(one.shape())).sorted_by(one => one.position) {
    retired = by_shape[template.shape()].map(target => copy target.part.field)
    cutoff = Frozen.of(Cutoff { shape: template.shape(), position: template.position, retired })
    for other in known {
      if not template.takes_paths_from(other) { continue }
      if with_calls is some(called) and not (called.get(template.shape()) else []).has(other.text) {
        continue
      }

      cutoffs.get_or_insert(other.shape(), []).push(cutoff)
    }
  }

  cutoffs
}

fn whole_parts(cutoffs: Cutoffs) -> List<Part> {
  cutoffs.map((shape, _) => Part { template: shape, shape, field: fields.whole })
}

fn all_positions(cutoffs: Cutoffs) -> List<Size> {
  Set.of(cutoffs.values().flat_map(all => all.map(cutoff => cutoff.position))).keys().sorted()
}

// For each app, its rows of each template.
fn runs_by_app(stored: [Row]) -> Map<Text, List<[Row]>> {
  claim every app, _ in result {
    any row in stored { row.0.1 == app }
  }

  stored.chunks_by(row => (row.0.0[..], row.0.1[..])).group_by(run => copy run[0].0.1)
}

fn uses_by_app(uses: [Frozen<Use>]) -> Map<Text, List<Frozen<Use>>> {
  uses.group_by(use => copy use.app)
}

fn listed_apps(
  by_app: Map<Text, List<[Row]>>,
  unmatched: Tallies,
  uses: Map<Text, List<Frozen<Use>>>,
  matcher: Matcher,
  cutoffs: Cutoffs,
  today: DayNumber,
) -> List<Text> {
  claim every j in 0..result.size {
    every i in 0..j { result[i] < result[j] }
  }

  claim every app in result { by_app.has(app) }
  claim every app, own in by_app {
    is_answer(result.has(app), app, own, unmatched, uses, matcher, cutoffs, today)
  }

  // There may be very many unmatched rows, so they're read for one app at a time.
  var listed = Set<Text>()
  for app, own in by_app {
    invariant every name in listed { by_app.has(name) and not _rest.has(name) }
    invariant every name, theirs in by_app {
      _rest.has(name)
        or is_answer(listed.has(name), name, theirs, unmatched, uses, matcher, cutoffs, today)
    }

    if is_listed(own, rows.early(unmatched, app), uses.get(app) else [], matcher, cutoffs, today) {
      listed.add(app)
    }
  }

  listed.keys().sorted()
}

// `stored` has one app's rows for each broader template, and `early` has its unmatched ones.
fn is_listed(
  stored: [[Row]],
  early: [Row],
  uses: [Frozen<Use>],
  matcher: Matcher,
  cutoffs: Cutoffs,
  today: DayNumber,
) -> Bool {
  early_by_shape = counted_early(early, matcher, cutoffs)
  stored.any(own => {
    shape = own[0].0.0
    var counted = own.map(row => Counted.of(row, Int.max_value()))

    // Early calls keep their paths, so by themselves they leave no doubt of whose they are.
    since = counted.map(item => item.tally.arrivals.first).min() else panic("a run has a row")
    later = cutoffs[shape].filter(cutoff => cutoff.position >= since)
    counted.extend(early_by_shape.get(shape) else [])

    positions = later.map(cutoff => cutoff.position)
    sequels = sequels_by_field(later, uses, today)
    counted.group_by(item => item.field).any((field, pool) => {
      shows_use(pool, positions, sequels.get(field) else [], today)
    })
  })
}

// One app's uses of the targets that it isn't affected by.
fn sequels_by_field(
  cutoffs: [Frozen<Cutoff>],
  uses: [Frozen<Use>],
  today: DayNumber,
) -> Map<Text, List<Sequel>> {
  by_shape = uses.group_by(use => use.shape[..])
  var sequels = Map<Text, List<Sequel>>()
  for cutoff in cutoffs {
    by_field = (by_shape.get(cutoff.shape) else continue).group_by(use => use.field[..])
    in_use = by_field.keys().filter(field => is_still_used(by_field[field], today))
    quiet = cutoff.retired.filter(outer => not in_use.any(field => fields.covers(outer, field)))
    for field, own in by_field {
      if quiet.any(outer => fields.covers(outer, field)) {
        sequels.get_or_insert(field, []).push(Sequel { position: cutoff.position, uses: own })
      }
    }
  }

  sequels
}

// `own` are one app's uses.
fn is_still_used(own: [Frozen<Use>], today: DayNumber) -> Bool {
  own.any(use => use.outlook.is_in_use(today)) or audience.pooled_outlook(own).is_in_use(today)
}

// `pool` is one app's use of one field. As for an app that's affected, habits are sought in all of
// its days, and in each customer's.
fn shows_use(pool: [Counted], positions: [Size], sequels: [Sequel], today: DayNumber) -> Bool {
  if was_in_use(pool, positions, none, today) { return true }
  by_customer = pool.group_by(item => item.customer)
  by_customer.any((_, theirs) => was_in_use(theirs, positions, none, today))
    or sequels.any(sequel => {
      was_in_use(pool, [sequel.position], usage.days_together(sequel.uses), today)
        or sequel.uses.any(use => {
          was_in_use(
            by_customer.get(use.customer) else [],
            [sequel.position],
            use.totals.days,
            today,
          )
        })
    })
}

// A call that came before its template counted under each that fits it, until a better one was
// added.
fn counted_early(early: [Row], matcher: Matcher, cutoffs: Cutoffs) -> Map<Text, List<Counted>> {
  var by_shape = Map<Text, List<Counted>>()
  for of_path in early.chunks_by(row => row.0.1[..]) {
    var last = Int.max_value()
    for at in matcher.all_fits(of_path[0].0.1) {
      shape = matcher.known[at].shape()
      if cutoffs.has(shape) {
        edit counted = by_shape.get_or_insert(shape, [])
        for row in of_path { counted.push(Counted.of(row, last)) }
      }

      last = min(last, matcher.known[at].position)
    }
  }

  by_shape
}

fn Counted.of(row: Row, last: Int) -> Counted {
  from row

  ((_, _, customer, field), tally) = row
  Counted { customer, field, tally, last }
}

// Whether the days that had been counted at any of these positions, with the `added` ones, are
// active or expected today. The positions are in order, and a range of them is ruled out at once if
// no choice of its days would be.
// allow(deep-input): each call halves the positions.
fn was_in_use(pool: [Counted], positions: [Size], added: DaySet?, today: DayNumber) -> Bool {
  decreases positions.size

  first = positions.first() else return false
  last = positions[positions.size - 1]
  possible = days_at(pool, last, first, added)

  // Old data doesn't say which of its calls came before which of its templates.
  sure = days_at(if first == 0 { [] } else { pool }, first, last, added)
  if not Outlook.at_most(possible, sure).is_in_use(today) { return false }
  if first == last { return true }
  half = positions.size / 2
  was_in_use(pool, positions[..half], added, today)
    or was_in_use(pool, positions[half..], added, today)
}

// The `added` days, and those that had arrived by one position and still counted at another.
fn days_at(pool: [Counted], arrived_by: Size, counted_at: Size, added: DaySet?) -> List<Day> {
  var used = copy added
  for Counted { tally, last, .. } in pool {
    if arrived_by < tally.arrivals.first or counted_at > last { continue }
    days = tally.arrivals.days_by(tally.days, arrived_by)
    if edit used is some(set) { set.add_all(days) } else { used = days }
  }

  used?.list() else []
}
