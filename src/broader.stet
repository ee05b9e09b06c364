// The warning about broader templates. Calls to /reports/vat were counted under /reports/{name}
// until it had a template of its own, and a matched call's path isn't kept.
import time { DayNumber }
import ./days { Day, DaySet }
import ./matcher { Matcher }
import ./outlook { Outlook }
import ./retirement { Part, Target }
import ./rows { Row, Scope }
import ./state { State }

// For each broader template's shape, the positions of the targets' templates, in order.
type Cutoffs = Map<Text, List<Size>>

// Days of calls that a template had counted when one at a position from `first` to `last` was
// added.
data Counted { customer: Str, field: Str, days: read DaySet, first: Size, last: Int }

// The apps that would be affected by retiring a broader template whole, going by the calls that it
// had counted when a target's was added.
pub fn apps_under(state: State, scope: Scope, targets: [Target], today: DayNumber) -> List<Text> {
  cutoffs = cutoffs_for(state, scope, targets)
  if cutoffs.is_empty() { return [] }
  matcher = state.matcher()
  parts = cutoffs.map((shape, _) => Part { template: shape, shape, field: "" })
  stored = rows.around(state.usage, scope, parts)
  by_app = stored.chunks_by(row => (row.0.0[..], row.0.1[..])).group_by(run => copy run[0].0.1)
  by_app.keys().sorted().filter(app => {
    is_listed(by_app[app], rows.early(state.unmatched, app), matcher, cutoffs, today)
  })
}

fn cutoffs_for(state: State, scope: Scope, targets: [Target]) -> Cutoffs {
  known = state.templates.all().values()
  shapes = Set.of(targets.map(target => copy target.part.shape))
  narrower =
    shapes.map(shape => state.templates.get(shape) else panic("a template is never removed"))
  var cutoffs = Cutoffs()
  for template in narrower.sorted_by(item => item.position) {
    // This rules out some templates that old data would leave in doubt. It depends on every app's
    // calls, so a partner has to do without it.
    with_calls = if scope is :every_app {
      some(state.counted_under.get(template.shape()) else [])
    } else {
      none
    }

    for other in known {
      if template.takes_paths_from(other) and with_calls?.has(other.text) != false {
        cutoffs.get_or_insert(other.shape(), []).push(template.position)
      }
    }
  }

  cutoffs
}

// `stored` has one app's rows for each broader template, and `early` has its unmatched ones.
fn is_listed(
  stored: [[Row]],
  early: [Row],
  matcher: Matcher,
  cutoffs: Cutoffs,
  today: DayNumber,
) -> Bool {
  early_by_shape = counted_early(early, matcher, cutoffs)
  stored.any(own => {
    shape = own[0].0.0
    var counted = List<Counted>()
    for row in own { add_layers(edit counted, row, Int.max_value()) }

    // Early calls keep their paths, so by themselves they leave no doubt of whose they are.
    since = counted.map(item => item.first).min() else panic("a tally has a layer")
    positions = cutoffs[shape].filter(position => position >= since)
    counted.extend(early_by_shape.get(shape) else [])

    // As for an app that's affected, habits are sought in each field's days, and in each
    // customer's.
    counted.group_by(item => item.field).any((_, pool) => {
      was_in_use(pool, positions, today)
        or pool
          .group_by(item => item.customer)
          .any((_, theirs) => was_in_use(theirs, positions, today))
    })
  })
}

// A call that came before its template counted under each that fits it, until a better one was
// added.
fn counted_early(early: [Row], matcher: Matcher, cutoffs: Cutoffs) -> Map<Text, List<Counted>> {
  var by_shape = Map<Text, List<Counted>>()
  for of_path in early.chunks_by(row => row.0.1[..]) {
    var last = Int.max_value()
    for at in matcher.all_fits(of_path[0].0.1) {
      shape = matcher.known[at].shape()
      if cutoffs.has(shape) {
        edit counted = by_shape.get_or_insert(shape, [])
        for row in of_path { add_layers(edit counted, row, last) }
      }

      last = min(last, matcher.known[at].position)
    }
  }

  by_shape
}

fn add_layers(edit counted: List<Counted>, row: Row, last: Int) {
  from row

  ((_, _, customer, field), tally) = row
  for layer in tally.layers {
    counted.push(Counted { customer, field, days: layer.days, first: layer.era, last })
  }
}

// Whether the days that had been counted at any of these positions are active or expected today.
fn was_in_use(pool: [Counted], positions: [Size], today: DayNumber) -> Bool {
  // Of the positions that had the same calls, the first stands for the rest.
  var distinct = copy positions
  distinct.dedup_by(
    at => (pool.count(item => item.first <= at), pool.count(item => item.last < at))
  )
  distinct.any(at => {
    used = days_in(pool.filter(item => item.first <= at <= item.last))

    // Old data doesn't say which of its calls came before which of its templates.
    Outlook.at_most(used, if at == 0 { [] } else { used }).is_in_use(today)
  })
}

fn days_in(pool: [Counted]) -> List<Day> {
  var used = copy (pool.first() else return []).days
  for item in pool { used.add_all(item.days) }
  used.list()
}
