// What's stored of the calls, and the rule that it only grows.
part tally_upgrades

import server/store
import ./arrivals { Arrivals, Era, old_era }
import ./days { Day, DaySet }
import ./templates { max_templates }

// One customer's use of one field through one app, including its use of what's nested under it.
// `layers` has the same days again, split up as the warning about parents needs them, and
// `arrivals` has their eras.
pub data Tally { calls: Size, days: DaySet, layers: List<Layer>, arrivals: Arrivals }

// The days of the calls that named the field whole, or else of those that didn't. An old layer has
// all that was saved before there were layers, and is whole if any of it was.
pub data Layer { is_old: Bool, is_whole: Bool, days: DaySet }

fn Layer.of_call(day: Day, is_whole: Bool) -> Layer {
  Layer { is_old: false, is_whole, days: DaySet.of(day) }
}

fn Layer.is_like(self, other: Layer) -> Bool {
  @is_old == other.is_old and @is_whole == other.is_whole
}

pub fn Tally.of_call(day: Day, era: Era, is_whole: Bool) -> Tally {
  layer = Layer.of_call(day, is_whole)
  Tally { calls: 1, days: DaySet.of(day), layers: [layer], arrivals: Arrivals { first: era } }
}

pub fn Tally.add_call(edit self, day: Day, era: Era, is_whole: Bool) {
  claim @calls == old @calls + 1
  claim every other: Int { @days.has(other) == ((old @days).has(other) or other == day) }
  claim is_grown(old self, self)

  // The day is added to the layer of its kind, and to no other.
  claim every was_old: Bool, was_whole: Bool, other: Int {
    had_call(@layers, was_old, was_whole, other)
      == (had_call(old @layers, was_old, was_whole, other)
        or (not was_old and was_whole == is_whole and other == day))
  }

  // A day has the era of its first call.
  claim @arrivals.first == old @arrivals.first and every other: Day {
    if @days.is_among_latest(other, arrivals.kept_days) {
      @arrivals.era_on(other)
        == if (old @days).has(other) { (old @arrivals).era_on(other) } else { era }
    }
  }

  is_new = not @days.contains(day)
  layer = Layer.of_call(day, is_whole)
  @calls += 1
  @days.add_all(layer.days)
  add_layer(edit @layers, layer)
  if is_new { @arrivals.add(@days, day, era) }
}

// It keeps just enough of its eras to tell which days came before the templates at these positions,
// which are in order.
pub fn Tally.trimmed_to(take self, positions: [Size]) -> Tally {
  trimmed = @arrivals.trimmed_to(positions)
  Tally { ..self, arrivals: trimmed }
}

// A tally without its eras, as most reports read it. Unlike tallies, these can be added up.
pub data Totals { calls: Size, days: DaySet, layers: List<Layer> }

pub fn Tally.totals(take self) -> Totals {
  Tally { calls, days, layers, .. } = take self
  Totals { calls, days, layers }
}

pub fn Totals.add(edit self, other: Totals) {
  claim @calls == old @calls + other.calls
  claim every day: Int {
    @days.has(day) == ((old @days).has(day) or other.days.has(day))
  }

  claim keeps_layers(old @layers, @layers)
  claim every is_old: Bool, is_whole: Bool, day: Int {
    had_call(@layers, is_old, is_whole, day)
      == (had_call(old @layers, is_old, is_whole, day)
        or had_call(other.layers, is_old, is_whole, day))
  }

  @calls += other.calls
  @days.add_all(other.days)
  for done, layer in other.layers {
    invariant keeps_layers(old @layers, @layers)
    invariant every is_old: Bool, is_whole: Bool, day: Int {
      had_call(@layers, is_old, is_whole, day)
        == (had_call(old @layers, is_old, is_whole, day)
          or had_call(other.layers[..done], is_old, is_whole, day))
    }

    add_layer(edit @layers, layer)
  }
}

// Whether there was a call of this kind on this day.
spec fn had_call(layers: [Layer], is_old: Bool, is_whole: Bool, day: Int) -> Bool {
  any layer in layers {
    layer.is_old == is_old and layer.is_whole == is_whole and layer.days.has(day)
  }
}

fn add_layer(edit layers: List<Layer>, new: Layer) {
  claim keeps_layers(old layers, layers)
  claim every is_old: Bool, is_whole: Bool, day: Int {
    had_call(layers, is_old, is_whole, day)
      == (had_call(old layers, is_old, is_whole, day)
        or (new.is_old == is_old and new.is_whole == is_whole and new.days.has(day)))
  }

  match layers.find_where(layer => layer.is_like(new)) {
    some(at) => layers[at].days.add_all(new.days)
    none => layers.push(new)
  }
}

// Each layer is still in its place, with all of its days.
fn keeps_layers(earlier: [Layer], later: [Layer]) -> Bool {
  earlier.size <= later.size and every at, layer in earlier {
    later[at].is_like(layer) and later[at].days.has_all(layer.days)
  }
}

pub type Tallies = store.Table<(Text, Text, Text, Text), Tally>
pub type TallyKey = (Text, Text, Text, Text)

pub spec fn count_in(tallies: Tallies, key: TallyKey) -> Int { tallies.row(key)?.calls else 0 }

pub spec fn has_day(tallies: Tallies, key: TallyKey, day: Int) -> Bool {
  tallies.row(key) is some(tally) and tally.days.has(day)
}

// A prediction rests on a tally's days, and a warning on its layers and eras, so those count too.
pub fn has_grown(was: Tally?, now: Tally?) -> Bool {
  claim result == is_grown(was, now)

  earlier = was else return true
  later = now else return false
  later.calls >= earlier.calls
    and later.days.has_all(earlier.days)
    and keeps_layers(earlier.layers, later.layers)
    and later.arrivals.keeps(later.days, earlier.arrivals, earlier.days)
}

pub spec fn is_grown(was: Tally?, now: Tally?) -> Bool {
  opaque

  claim if was is none { result }

  earlier = was else return true
  later = now else return false
  later.calls >= earlier.calls
    and (every day: Int {
      if earlier.days.has(day) { later.days.has(day) }
    })
    and keeps_layers(earlier.layers, later.layers)
    and later.arrivals.first == earlier.arrivals.first
    and every day: Day {
      if earlier.days.has(day) and later.days.is_among_latest(day, arrivals.kept_days) {
        later.arrivals.era_on(day) == earlier.arrivals.era_on(day)
      }
    }
}

pub proof fn growth_adds_up() {
  claim every tally: Tally? { is_grown(tally, tally) }
  claim every a: Tally?, b: Tally?, c: Tally? {
    if is_grown(a, b) and is_grown(b, c) { is_grown(a, c) }
  }
}
