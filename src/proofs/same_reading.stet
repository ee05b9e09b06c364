// Why what a Reader gives depends on no calls outside its scope, even in its order.
part of usage

// Whether it's what comes of adding these walks' rows to an empty Reader, and so depends on no
// other row.
spec fn Reader.comes_of_walks(self, state: State, scope: Scope, walks: [Text?]) -> Bool {
  opaque

  decreases walks.size

  if walks.size == 0 { return identical(self, Reader.empty(scope)) }
  any before: Reader {
    before.comes_of_walks(state, scope, walks[..walks.size - 1])
      and @comes_of_walk(before, state, walks[walks.size - 1])
  }
}

spec fn Reader.comes_of_walk(self, before: Reader, state: State, app: Text?) -> Bool {
  opaque
  any read: List<TotalsRow> {
    are_rows(read, state.unmatched, tally => tally.totals(), early => reaches(app, early.0))
      and identical(before.with_rows(state, read), some(self))
  }
}

spec fn Reader.with_rows(self, state: State, read: [TotalsRow]) -> Reader? {
  (early, totals) = read.last() else return self
  (try @with_rows(state, read[..read.size - 1])).with_row(state.shape_for(early.1), early, totals)
}

// `add`, in a form that a claim can call.
fn Reader.with_row(self, shape: Text?, early: TallyKey, totals: Totals) -> Reader? {
  var next = copy self
  next.add(shape, early, totals)
  next
}

pub proof fn same_reader(a: State, b: State, scope: Scope) {
  require have_same_calls(a, b, scope)
  claim if Reader(a, scope) returns one and Reader(b, scope) returns other { identical(one, other) }

  if Reader(a, scope) returns one
      and Reader(b, scope) returns other
      and scope.walks() returns walks {
    same_walks(one, a, other, b, scope, walks)
  }
}

proof fn same_walks(one: Reader, a: State, other: Reader, b: State, scope: Scope, walks: [Text?]) {
  require have_same_calls(a, b, scope),
    every walk in walks {
      every app: Text {
        if reaches(walk, app) { scope.has(app) }
      }
    }

  require one.comes_of_walks(a, scope, walks), other.comes_of_walks(b, scope, walks)
  claim identical(one, other)
  decreases walks.size

  if walks.size == 0 { return }
  spec earlier = walks[..walks.size - 1]
  spec app = walks[walks.size - 1]
  prove every x: Reader, y: Reader {
    if x.comes_of_walks(a, scope, earlier)
        and y.comes_of_walks(b, scope, earlier)
        and one.comes_of_walk(x, a, app)
        and other.comes_of_walk(y, b, app) {
      identical(one, other)
    }
  } by {
    same_walks(x, a, y, b, scope, earlier)
    same_walk(x, one, a, other, b, app)
  }
}

proof fn same_walk(before: Reader, one: Reader, a: State, other: Reader, b: State, app: Text?) {
  require identical(a.templates.entries(), b.templates.entries())
  require every key: TallyKey {
    if reaches(app, key.0) { a.unmatched.row(key) == b.unmatched.row(key) }
  }

  require one.comes_of_walk(before, a, app), other.comes_of_walk(before, b, app)
  claim identical(one, other)

  prove every x: List<TotalsRow>, y: List<TotalsRow> {
    if are_rows(x, a.unmatched, tally => tally.totals(), early => reaches(app, early.0))
        and are_rows(y, b.unmatched, tally => tally.totals(), early => reaches(app, early.0)) {
      identical(before.with_rows(a, x), before.with_rows(b, y))
    }
  } by {
    rows.same_rows(
      x,
      a.unmatched,
      y,
      b.unmatched,
      tally => tally.totals(),
      early => reaches(app, early.0),
    )
    same_additions(before, a, b, x)
  }
}

proof fn same_additions(before: Reader, a: State, b: State, read: [TotalsRow]) {
  require identical(a.templates.entries(), b.templates.entries())
  claim identical(before.with_rows(a, read), before.with_rows(b, read))

  if read.size > 0 { same_additions(before, a, b, read[..read.size - 1]) }
}

pub proof fn same_uses(reader: Reader, a: State, b: State, parts: [Part]) {
  require have_same_calls(a, b, reader.scope), reader.is_for(a), reader.is_for(b)
  claim if reader.uses_around(a, parts) returns one and reader.uses_around(b, parts) returns other {
    identical(one, other)
  }

  if rows.totals_around(a.usage, reader.scope, parts) returns one
      and rows.totals_around(b.usage, reader.scope, parts) returns other {
    rows.same_rows(
      one,
      a.usage,
      other,
      b.usage,
      tally => tally.totals(),
      key => is_around(key, reader.scope, parts),
    )
  }
}
