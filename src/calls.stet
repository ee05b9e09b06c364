// Adds the gateway's calls to the stored totals.
import ./arrivals { Era, first_era }
import ./days { Day }
import ./fields
import ./naming
import ./state { Name, State }
import ./tally { Tallies, Tally, TallyKey, count_in, growth_adds_up, has_day, is_grown }

// `path` has no query, and each of `fields` is as `fields.parse` returns it.
pub data Call { app: Name, customer: Name, path: Text, day: Day, fields: List<Text> }

// A call uses its template, the fields that it names, and all that those are nested under.
spec fn Call.uses(self, field: Str) -> Bool {
  field == "" or any named in @fields { fields.covers(field, named) }
}

// Each field that the call counts for, once: those that it names, all that they're nested under,
// and the whole template. The value says whether it named that field itself whole.
pub fn Call.counted_fields(self) -> Map<Text, Bool> {
  claim every field: Text { result.has(field) == @uses(field) }

  var counted = Map.of_pairs([(Text(fields.whole), false)])
  for done, field in @fields {
    invariant every outer: Text {
      counted.has(outer)
        == (outer == "" or any named in @fields[..done] { fields.covers(outer, named) })
    }

    _ = counted.get_or_insert(field, true)
    spec before = counted
    parents = fields.lineage(field)[1..]
    for at, parent in parents {
      invariant every outer: Text {
        counted.has(outer) == (before.has(outer) or parents[..at].has(outer))
      }

      counted[parent] = false
    }
  }

  // So far, a field that it names is false just if it names a part of it too.
  for field in @fields {
    edit is_whole = counted[field]
    is_whole = naming.is_whole(field, names_part_too: not is_whole)
  }

  counted
}

// Whether the call belongs in `State.usage` under this key.
spec fn Call.is_matched_under(self, state: State, key: TallyKey) -> Bool {
  (shape, app, customer, field) = key
  state.shape_for(@path) == shape and app == @app and customer == @customer and @uses(field)
}

// Whether it belongs in `State.unmatched` under this key.
spec fn Call.is_unmatched_under(self, state: State, key: TallyKey) -> Bool {
  (app, path, customer, field) = key
  state.shape_for(@path) is none
    and app == @app
    and path == @path
    and customer == @customer
    and @uses(field)
}

// Returns how many of the calls matched no template. Those are kept under their paths.
pub fn record(edit state: State, calls: [Call]) -> Int {
  // Each call's day is added to the tally of each field that it uses, and to no other.
  claim every key: TallyKey, day: Day {
    has_day(state.usage, key, day)
      == (has_day(old state.usage, key, day)
        or any call in calls { call.day == day and call.is_matched_under(old state, key) })
  }

  claim every key: TallyKey, day: Day {
    has_day(state.unmatched, key, day)
      == (has_day(old state.unmatched, key, day)
        or any call in calls { call.day == day and call.is_unmatched_under(old state, key) })
  }

  // It counts once in each of those tallies.
  claim every key: TallyKey {
    count_in(state.usage, key)
      == count_in(old state.usage, key) + calls.count(call => call.is_matched_under(old state, key))
  }

  claim every key: TallyKey {
    count_in(state.unmatched, key)
      == count_in(old state.unmatched, key)
        + calls.count(call => call.is_unmatched_under(old state, key))
  }

  claim have_grown(old state.usage, state.usage)
    and have_grown(old state.unmatched, state.unmatched)

  proof growth_adds_up()
  matcher = state.matcher()
  var unmatched = 0
  for done, call in calls {
    invariant have_grown(old state.usage, state.usage)
      and have_grown(old state.unmatched, state.unmatched)
    invariant every key: TallyKey, day: Day {
      has_day(state.usage, key, day)
        == (has_day(old state.usage, key, day) or any seen in calls[..done] {
          seen.day == day and seen.is_matched_under(old state, key)
        })
    }

    invariant every key: TallyKey, day: Day {
      has_day(state.unmatched, key, day)
        == (has_day(old state.unmatched, key, day) or any seen in calls[..done] {
          seen.day == day and seen.is_unmatched_under(old state, key)
        })
    }

    // Each call so far has counted once, in `usage`
    invariant every key: TallyKey {
      count_in(state.usage, key)
        == count_in(old state.usage, key)
          + calls[..done].count(seen => seen.is_matched_under(old state, key))
    }

    // or else in `unmatched`.
    invariant every key: TallyKey {
      count_in(state.unmatched, key)
        == count_in(old state.unmatched, key)
          + calls[..done].count(seen => seen.is_unmatched_under(old state, key))
    }

    shape = matcher.shape_for(call.path)
    if shape is some(template) {
      era = state.eras.get(template) else first_era
      add_call(edit state.usage, (template, call.app, call.customer), era, call)
    } else {
      add_call(edit state.unmatched, (call.app, call.path, call.customer), first_era, call)
      unmatched += 1
    }
  }

  unmatched
}

// Adds the call to the tally of each of its fields. Their keys begin with `start`.
fn add_call(edit tallies: Tallies, start: (Str, Str, Str), era: Era, call: Call) {
  claim every key: TallyKey {
    has_gained(old tallies, tallies, key, call.day, begins_with(key, start) and call.uses(key.3))
  }

  claim have_grown(old tallies, tallies)

  proof growth_adds_up()
  counted = call.counted_fields()
  for field, is_whole in counted {
    invariant have_grown(old tallies, tallies)
    invariant every key: TallyKey {
      has_gained(
        old tallies,
        tallies,
        key,
        call.day,
        begins_with(key, start) and counted.has(key.3) and not _rest.has(key.3),
      )
    }

    add_to(edit tallies, (start.0, start.1, start.2, field), call.day, era, is_whole)
  }
}

spec fn have_grown(was: Tallies, now: Tallies) -> Bool {
  every key: TallyKey { is_grown(was.row(key), now.row(key)) }
}

spec fn begins_with(key: TallyKey, start: (Str, Str, Str)) -> Bool {
  key.0 == start.0 and key.1 == start.1 and key.2 == start.2
}

// The tally has one more call, on this day, or else is as it was.
spec fn has_gained(was: Tallies, now: Tallies, key: TallyKey, day: Day, is_called: Bool) -> Bool {
  count_in(now, key) == count_in(was, key) + (if is_called { 1 } else { 0 }) and every other: Day {
    has_day(now, key, other) == (has_day(was, key, other) or (is_called and other == day))
  }
}

fn add_to(edit tallies: Tallies, key: TallyKey, day: Day, era: Era, is_whole: Bool) {
  if not tallies.update(key, stored => stored.add_call(day, era, is_whole)) {
    tallies.insert(key, Tally.of_call(day, era, is_whole))
  }
}
