// The warning about broader templates. Calls to /reports/vat were counted under /reports/{name}
// until it had a template of its own, and a matched call's path isn't kept.
part proofs/same_broader

import time { DayNumber }
import ./days { DaySet }
import ./fields
import ./matcher { Matcher }
import ./outlook { Outlook }
import ./retirement { Part, Target }
import ./rows { Row, Scope, is_around }
import ./state { State, Tallies, TallyKey }
import ./templates { Template }
import ./usage { have_same_calls }

// For each broader template's shape, the positions of the targets' templates, in order.
type Cutoffs = Map<Text, List<Size>>

// Days of calls that a template had counted when one at a position from `first` to `last` was
// added.
data Counted { customer: Str, field: Str, days: read DaySet, first: Size, last: Int }

// The apps that would be affected by retiring a broader template whole, going by the calls that it
// had counted when a target's was added.
pub fn apps_under(state: State, scope: Scope, targets: [Target], today: DayNumber) -> List<Text> {
  known = state.templates.all().values()

  // This rules out some templates that old data leaves in doubt. It depends on every app's calls,
  // so a partner has to do without it.
  with_calls = if scope is :every_app { some(state.counted_under.all().to_map()) } else { none }
  cutoffs = cutoffs_for(targets, known, with_calls)
  if cutoffs.is_empty() { return [] }

  stored = rows.around(state.usage, scope, whole_parts(cutoffs))
  listed_apps(runs_by_app(stored), state.unmatched, Matcher.of(known), cutoffs, today)
}

fn cutoffs_for(
  targets: [Target],
  known: [Template],
  with_calls: Map<Text, List<Text>>?,
) -> Cutoffs {
  shapes = Set.of(targets.map(target => copy target.part.shape))
  var cutoffs = Cutoffs()
  for template in known.filter(one => shapes.has(one.shape())).sorted_by(one => one.position) {
    for other in known {
      if not template.takes_paths_from(other) { continue }
      if with_calls is some(by_shape)
          and not (by_shape.get(template.shape()) else []).has(other.text) {
        continue
      }

      cutoffs.get_or_insert(other.shape(), []).push(template.position)
    }
  }

  cutoffs
}

fn whole_parts(cutoffs: Cutoffs) -> List<Part> {
  cutoffs.map((shape, _) => Part { template: shape, shape, field: fields.whole })
}

// For each app, its rows of each template.
fn runs_by_app(stored: [Row]) -> Map<Text, List<[Row]>> {
  claim every app, _ in result {
    any row in stored { row.0.1 == app }
  }

  stored.chunks_by(row => (row.0.0[..], row.0.1[..])).group_by(run => copy run[0].0.1)
}

fn listed_apps(
  by_app: Map<Text, List<[Row]>>,
  unmatched: Tallies,
  matcher: Matcher,
  cutoffs: Cutoffs,
  today: DayNumber,
) -> List<Text> {
  claim every j in 0..result.size {
    every i in 0..j { result[i] < result[j] }
  }

  claim every app in result { by_app.has(app) }
  claim every app, own in by_app {
    is_answer(result.has(app), app, own, unmatched, matcher, cutoffs, today)
  }

  // There may be very many unmatched rows, so they're read for one app at a time.
  var listed = Set<Text>()
  for app, own in by_app {
    invariant every name in listed { by_app.has(name) and not _rest.has(name) }
    invariant every name, theirs in by_app {
      _rest.has(name)
        or is_answer(listed.has(name), name, theirs, unmatched, matcher, cutoffs, today)
    }

    if is_listed(own, rows.early(unmatched, app), matcher, cutoffs, today) { listed.add(app) }
  }

  listed.keys().sorted()
}

// `stored` has one app's rows for each broader template, and `early` has its unmatched ones.
fn is_listed(
  stored: [[Row]],
  early: [Row],
  matcher: Matcher,
  cutoffs: Cutoffs,
  today: DayNumber,
) -> Bool {
  early_by_shape = counted_early(early, matcher, cutoffs)
  stored.any(own => {
    shape = own[0].0.0
    var counted = List<Counted>()
    for row in own { add_layers(edit counted, row, Int.max_value()) }

    // Early calls keep their paths, so by themselves they leave no doubt of whose they are.
    since = counted.map(item => item.first).min() else panic("a tally has a layer")
    positions = cutoffs[shape].filter(position => position >= since)
    counted.extend(early_by_shape.get(shape) else [])

    // As for an app that's affected, habits are sought in each field's days, and in each
    // customer's.
    counted.group_by(item => item.field).any((_, pool) => {
      was_in_use(pool, positions, today)
        or pool
          .group_by(item => item.customer)
          .any((_, theirs) => was_in_use(theirs, positions, today))
    })
  })
}

// A call that came before its template counted under each that fits it, until a better one was
// added.
fn counted_early(early: [Row], matcher: Matcher, cutoffs: Cutoffs) -> Map<Text, List<Counted>> {
  var by_shape = Map<Text, List<Counted>>()
  for of_path in early.chunks_by(row => row.0.1[..]) {
    var last = Int.max_value()
    for at in matcher.all_fits(of_path[0].0.1) {
      shape = matcher.known[at].shape()
      if cutoffs.has(shape) {
        edit counted = by_shape.get_or_insert(shape, [])
        for row in of_path { add_layers(edit counted, row, last) }
      }

      last = min(last, matcher.known[at].position)
    }
  }

  by_shape
}

fn add_layers(edit counted: List<Counted>, row: Row, last: Int) {
  from row

  ((_, _, customer, field), tally) = row
  for layer in tally.layers {
    counted.push(Counted { customer, field, days: layer.days, first: layer.era, last })
  }
}

// Whether the days that had been counted at any of these positions are active or expected today.
fn was_in_use(pool: [Counted], positions: [Size], today: DayNumber) -> Bool {
  // Of the positions that had the same calls, the first stands for the rest.
  var distinct = copy positions
  distinct.dedup_by(
    at => (pool.count(item => item.first <= at), pool.count(item => item.last < at))
  )
  distinct.any(at => {
    used = days_at(pool, at) else return false

    // Old data doesn't say which of its calls came before which of its templates.
    (if at == 0 { Outlook.at_most(used.list(), []) } else { Outlook.of(used) }).is_in_use(today)
  })
}

fn days_at(pool: [Counted], position: Size) -> DaySet? {
  var used: DaySet? = none
  for item in pool {
    if position < item.first or position > item.last { continue }
    if edit used is some(set) { set.add_all(item.days) } else { used = copy item.days }
  }

  used
}
