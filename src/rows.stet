// Walks over the stored tallies. Each is proved to give just the rows that it should, in the order
// of their keys, so that what's read depends on no other row.
import ./retirement { Part }
import ./tally { Tallies, Tally, TallyKey, Totals }

pub type Row = (TallyKey, Tally)
pub type TotalsRow = (TallyKey, Totals)

// Whose calls a report is about.
pub type Scope = every_app | only(List<Text>)

pub spec fn Scope.has(self, app: Text) -> Bool {
  match self {
    :every_app => true
    :only(apps) => apps.has(app)
  }
}

// The app to narrow each walk to, in order. None stands for one walk over every app.
pub fn Scope.walks(self) -> List<Text?> {
  claim every app: Text {
    @has(app) == any walk in result { reaches(walk, app) }
  }

  claim every j in 0..result.size {
    every i in 0..j { result[i] is some(a) and result[j] is some(b) and a < b }
  }

  match self {
    :every_app => [none]
    :only(apps) => in_order_once(apps).map(app => some(copy app))
  }
}

pub spec fn reaches(walk: Text?, app: Text) -> Bool { walk is none or walk == app }

pub fn in_order_once(names: [Text]) -> List<Text> {
  claim every name: Text { result.has(name) == names.has(name) }
  claim every j in 0..result.size {
    every i in 0..j { result[i] < result[j] }
  }

  Set.of(names).keys().sorted()
}

// `rows` are just the table's rows whose keys are wanted, in order, each with that view of its
// tally.
pub spec fn are_rows<V: Exact>(
  rows: [(TallyKey, V)],
  tallies: Tallies,
  view: fn(Tally) -> V,
  is_wanted: fn(TallyKey) -> Bool,
) -> Bool {
  (every j in 0..rows.size {
    every i in 0..j { rows[i].0 < rows[j].0 }
  })
    and (every row in rows {
      tallies.row(row.0) is some(tally) and identical(row.1, view(tally)) and is_wanted(row.0)
    })
    and every key: TallyKey {
      if is_wanted(key) and tallies.row(key) is not none {
        any row in rows { row.0 == key }
      }
    }
}

// Whether this key of `State.usage` is for an app in the scope, and for one of the parts, something
// nested under one, something that one is nested under, or what may be an item of that.
pub spec fn is_around(key: TallyKey, scope: Scope, parts: [Part]) -> Bool {
  scope.has(key.1) and any part in parts { part.concerns(key.0, key.3) }
}

// The rows of `State.usage` that are around the parts, without their eras.
pub fn totals_around(usage: Tallies, scope: Scope, parts: [Part]) -> List<TotalsRow> {
  claim are_rows(result, usage, tally => tally.totals(), key => is_around(key, scope, parts))

  around(usage, scope, parts, tally => tally.totals())
}

// The same rows, with enough of their eras to tell which days came before the templates at
// `positions`, which are in order.
pub fn tallies_around(usage: Tallies, scope: Scope, parts: [Part], positions: [Size]) -> List<Row> {
  claim are_rows(
    result,
    usage,
    tally => tally.trimmed_to(positions),
    key => is_around(key, scope, parts),
  )

  around(usage, scope, parts, tally => tally.trimmed_to(positions))
}

// A report holds all the rows that it reads, so `view` keeps only what it needs of each tally.
fn around<V: Copy + Owned>(
  usage: Tallies,
  scope: Scope,
  parts: [Part],
  view: fn(take Tally) -> V,
) -> List<(TallyKey, V)> {
  claim are_rows(result, usage, tally => view(tally), key => is_around(key, scope, parts))

  shapes = in_order_once(parts.map(part => copy part.shape))
  var found = List<(TallyKey, V)>()
  for done, shape in shapes {
    invariant are_rows(
      found,
      usage,
      tally => view(tally),
      key => is_around(key, scope, parts) and shapes[..done].has(key.0),
    )

    found.append(of_template(usage, shape, scope, parts.filter(part => part.shape == shape), view))
  }

  found
}

fn of_template<V: Copy + Owned>(
  usage: Tallies,
  shape: Text,
  scope: Scope,
  parts: [Part],
  view: fn(take Tally) -> V,
) -> List<(TallyKey, V)> {
  claim are_rows(
    result,
    usage,
    tally => view(tally),
    key => key.0 == shape and is_around(key, scope, parts),
  )

  walks = scope.walks()
  var found = List<(TallyKey, V)>()
  for done, app in walks {
    invariant are_rows(
      found,
      usage,
      tally => view(tally),
      key => key.0 == shape
        and is_around(key, scope, parts)
        and any walk in walks[..done] { reaches(walk, key.1) },
    )

    found.append(of_app(usage, shape, app, parts, view))
  }

  found
}

fn of_app<V: Copy>(
  usage: Tallies,
  shape: Text,
  app: Text?,
  parts: [Part],
  view: fn(take Tally) -> V,
) -> List<(TallyKey, V)> {
  claim are_rows(
    result,
    usage,
    tally => view(tally),
    key => key.0 == shape and reaches(app, key.1) and is_around(key, :every_app, parts),
  )

  walk = if app is some(name) { usage.all().under((shape, name)) } else { usage.all().under(shape) }
  var found = List<(TallyKey, V)>()
  for row in walk {
    invariant are_rows(
      found,
      usage,
      tally => view(tally),
      key => key.0 == shape
        and reaches(app, key.1)
        and is_around(key, :every_app, parts)
        and not _rest.rows_left().has(key),
    )
    invariant every seen in found {
      every key: TallyKey {
        if _rest.rows_left().has(key) { seen.0 < key }
      }
    }

    key = row.key()
    if parts.any(part => part.concerns(key.0, key.3)) { found.push((key, view(row.value()))) }
  }

  found
}

// An app's early calls, which are its rows of `State.unmatched`.
pub fn early(unmatched: Tallies, app: Text) -> List<Row> {
  claim are_rows(result, unmatched, tally => tally, key => key.0 == app)

  unmatched.all().under(app).to_list()
}

// Two tables that have the same wanted rows give the same list.
pub proof fn same_rows<V: Exact>(
  one: [(TallyKey, V)],
  a: Tallies,
  other: [(TallyKey, V)],
  b: Tallies,
  view: fn(Tally) -> V,
  is_wanted: fn(TallyKey) -> Bool,
) {
  require are_rows(one, a, view, is_wanted), are_rows(other, b, view, is_wanted)
  require every key: TallyKey {
    if is_wanted(key) { a.row(key) == b.row(key) }
  }

  claim identical(one, other)

  same_members_sorted(one, other, (x, y) => x.0 < y.0)
}
