// Walks over the stored tallies. Each is proved to give just the rows that it should, in the order
// of their keys, so that what's read depends on no other row.
import ./retirement { Part }
import ./tally { Tallies, Tally, TallyKey }

pub type Row = (TallyKey, Tally)

// Whose calls a report is about.
pub type Scope = every_app | only(List<Text>)

pub spec fn Scope.has(self, app: Text) -> Bool {
  match self {
    :every_app => true
    :only(apps) => apps.has(app)
  }
}

// The app to narrow each walk to, in order. None stands for one walk over every app.
pub fn Scope.walks(self) -> List<Text?> {
  claim every app: Text {
    @has(app) == any walk in result { reaches(walk, app) }
  }

  claim every j in 0..result.size {
    every i in 0..j { result[i] is some(a) and result[j] is some(b) and a < b }
  }

  match self {
    :every_app => [none]
    :only(apps) => in_order_once(apps).map(app => some(copy app))
  }
}

pub spec fn reaches(walk: Text?, app: Text) -> Bool { walk is none or walk == app }

pub fn in_order_once(names: [Text]) -> List<Text> {
  claim every name: Text { result.has(name) == names.has(name) }
  claim every j in 0..result.size {
    every i in 0..j { result[i] < result[j] }
  }

  Set.of(names).keys().sorted()
}

// `rows` are just the table's rows whose keys are wanted, in order.
pub spec fn are_rows(rows: [Row], tallies: Tallies, is_wanted: fn(TallyKey) -> Bool) -> Bool {
  (every j in 0..rows.size {
    every i in 0..j { rows[i].0 < rows[j].0 }
  })
    and (every row in rows { tallies.row(row.0) == row.1 and is_wanted(row.0) })
    and every key: TallyKey {
      if is_wanted(key) and tallies.row(key) is some(tally) { rows.has((key, tally)) }
    }
}

// The same, but with each tally's eras trimmed.
pub spec fn are_trimmed_rows(
  rows: [Row],
  tallies: Tallies,
  positions: [Size],
  is_wanted: fn(TallyKey) -> Bool,
) -> Bool {
  (every j in 0..rows.size {
    every i in 0..j { rows[i].0 < rows[j].0 }
  })
    and (every row in rows {
      tallies.row(row.0) is some(tally) and row.1 == trimmed(tally, positions) and is_wanted(row.0)
    })
    and every key: TallyKey {
      if is_wanted(key) and tallies.row(key) is some(tally) {
        rows.has((key, trimmed(tally, positions)))
      }
    }
}

fn trimmed(take tally: Tally, positions: [Size]) -> Tally {
  arrivals = tally.arrivals.trimmed_to(positions)
  Tally { ..tally, arrivals }
}

// Whether this key of `State.usage` is for an app in the scope, and for one of the parts, something
// nested under one, something that one is nested under, or what may be an item of that.
pub spec fn is_around(key: TallyKey, scope: Scope, parts: [Part]) -> Bool {
  scope.has(key.1) and any part in parts { part.concerns(key.0, key.3) }
}

// A report holds all the rows that it reads, so their eras are trimmed to the templates at
// `positions`, which are in order.
pub fn around(usage: Tallies, scope: Scope, parts: [Part], positions: [Size]) -> List<Row> {
  claim are_trimmed_rows(result, usage, positions, key => is_around(key, scope, parts))

  shapes = in_order_once(parts.map(part => copy part.shape))
  var found = List<Row>()
  for done, shape in shapes {
    invariant are_trimmed_rows(
      found,
      usage,
      positions,
      key => is_around(key, scope, parts) and shapes[..done].has(key.0),
    )

    found.append(
      of_template(usage, shape, scope, parts.filter(part => part.shape == shape), positions)
    )
  }

  found
}

fn of_template(
  usage: Tallies,
  shape: Text,
  scope: Scope,
  parts: [Part],
  positions: [Size],
) -> List<Row> {
  claim are_trimmed_rows(
    result,
    usage,
    positions,
    key => key.0 == shape and is_around(key, scope, parts),
  )

  walks = scope.walks()
  var found = List<Row>()
  for done, app in walks {
    invariant are_trimmed_rows(
      found,
      usage,
      positions,
      key => key.0 == shape
        and is_around(key, scope, parts)
        and any walk in walks[..done] { reaches(walk, key.1) },
    )

    found.append(of_app(usage, shape, app, parts, positions))
  }

  found
}

fn of_app(usage: Tallies, shape: Text, app: Text?, parts: [Part], positions: [Size]) -> List<Row> {
  claim are_trimmed_rows(
    result,
    usage,
    positions,
    key => key.0 == shape and reaches(app, key.1) and is_around(key, :every_app, parts),
  )

  walk = if app is some(name) { usage.all().under((shape, name)) } else { usage.all().under(shape) }
  var found = List<Row>()
  for row in walk {
    invariant are_trimmed_rows(
      found,
      usage,
      positions,
      key => key.0 == shape
        and reaches(app, key.1)
        and is_around(key, :every_app, parts)
        and not _rest.rows_left().has(key),
    )
    invariant every seen in found {
      every key: TallyKey {
        if _rest.rows_left().has(key) { seen.0 < key }
      }
    }

    key = row.key()
    if parts.any(part => part.concerns(key.0, key.3)) {
      found.push((key, trimmed(row.value(), positions)))
    }
  }

  found
}

// An app's early calls, which are its rows of `State.unmatched`.
pub fn early(unmatched: Tallies, app: Text) -> List<Row> {
  claim are_rows(result, unmatched, key => key.0 == app)

  unmatched.all().under(app).to_list()
}

// Two tables that have the same wanted rows give the same list.
pub proof fn same_rows(
  one: [Row],
  a: Tallies,
  other: [Row],
  b: Tallies,
  is_wanted: fn(TallyKey) -> Bool,
) {
  require are_rows(one, a, is_wanted), are_rows(other, b, is_wanted)
  require every key: TallyKey {
    if is_wanted(key) { a.row(key) == b.row(key) }
  }

  claim identical(one, other)

  same_members_sorted(one, other, (x, y) => x.0 < y.0)
}

pub proof fn same_trimmed_rows(
  one: [Row],
  a: Tallies,
  other: [Row],
  b: Tallies,
  positions: [Size],
  is_wanted: fn(TallyKey) -> Bool,
) {
  require are_trimmed_rows(one, a, positions, is_wanted),
    are_trimmed_rows(other, b, positions, is_wanted)
  require every key: TallyKey {
    if is_wanted(key) { a.row(key) == b.row(key) }
  }

  claim identical(one, other)

  same_members_sorted(one, other, (x, y) => x.0 < y.0)
}
