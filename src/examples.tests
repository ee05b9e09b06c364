// Helpers that build usage for the tests of other modules.
import time
import server/store
import ./arrivals { Arrivals, old_era }
import ./calls { Call }
import ./days { Day }
import ./impact { Impact }
import ./readiness
import ./retirement { Part, Target }
import ./state { State }
import ./tally { Layer, Tallies, Tally }
import ./templates { Template }
import ./usage { Reader, Use }

pub fn day(date: Str) -> Day {
  (time.Date.parse(date) else panic("that's a date")).day_number()
}

pub fn add_template(edit state: State, text: Str) {
  template = Template.parse(text) else panic("that's a template")
  _ = state.add_template(template)
}

// Records a call for each line, which has an app, a customer, a path, a date and any fields.
pub fn add_calls(edit state: State, lines: [Str]) {
  for line in lines {
    words = line.words().map(word => Text(word))
    [app, customer, path, date, ..] = words else panic("a call has four words or more")
    _ = calls.record(edit state, [Call { app, customer, path, day: day(date), fields: words[4..] }])
  }
}

// A State with the templates /old and /new, and these calls.
pub fn state_with(lines: [Str]) -> State {
  var state = State {}
  for text in ["/old", "/new"] { add_template(edit state, text) }
  add_calls(edit state, lines)
  state
}

// The State as it would be read if it had been saved before tallies had layers.
pub fn as_old_data(state: State) -> State {
  var upgraded = copy state
  upgraded.usage = as_old_tallies(state.usage)
  upgraded.unmatched = as_old_tallies(state.unmatched)
  upgraded.eras.clear()
  for (shape, template) in state.templates.all().to_list() {
    upgraded.templates.put(shape, Template { ..template, position: 0 })
  }

  upgraded
}

fn as_old_tallies(tallies: Tallies) -> Tallies {
  var upgraded: Tallies = store.Table()
  for (key, tally) in tallies.all().to_list() {
    is_whole = tally.layers.any(layer => layer.is_whole)
    layer = Layer { is_old: true, is_whole, days: tally.days }
    upgraded.insert(key, Tally { ..tally, layers: [layer], arrivals: Arrivals { first: old_era } })
  }

  upgraded
}

// The impact that staff's report would have.
pub fn predict(state: State, targets: [Target], today: time.DayNumber) -> Impact {
  readiness.with_impact(state, Reader(state, :every_app), "r", targets, today).0
}

// The impact of retiring these parts, on 2026-06-01.
pub fn impact_in(state: State, retired: [Str]) -> Impact {
  predict(state, retired.map(part => target(part)), day("2026-06-01"))
}

pub fn impact_of(retired: [Str], lines: [Str]) -> Impact { impact_in(state_with(lines), retired) }

// The uses of /old in these calls.
pub fn uses_in(lines: [Str]) -> List<Frozen<Use>> {
  state = state_with(lines)
  Reader(state, :every_app).uses_around(state, [part("/old")])
}

// Each part is a template's shape, and then perhaps a space and a field.
pub fn target(retired: Str, replacement: Str? = none) -> Target {
  Target { part: part(retired), replacement: replacement.map(text => part(text)) }
}

pub fn part(text: Str) -> Part {
  (template, field) = text.cut(' ')
  Part { template, shape: template, field: field else "" }
}
