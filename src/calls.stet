// Adds the gateway's calls to the stored totals.
import ./days { Day, DaySet }
import ./fields
import ./state { Name, State, Tallies, Tally }
import ./templates

// `path` has no query, and each of `fields` is as `fields.parse` returns it.
pub data Call { app: Name, customer: Name, path: Text, day: Day, fields: List<Text> }

// Each field that the call counts for, once: those that it names, all that they're nested under,
// and the whole template. The value says whether it used the field whole, naming no part of it.
pub fn Call.counted_fields(self) -> Map<Text, Bool> {
  var counted = Map.of_pairs([(Text(fields.whole), false)])
  for field in @fields {
    _ = counted.get_or_insert(field, true)
    for outer in fields.lineage(field)[1..] { counted[outer] = false }
  }

  counted
}

// Returns how many of the calls matched no template. Those are kept under their paths.
pub fn record(edit state: State, calls: [Call]) -> Int {
  known = state.templates.all().values()
  var unmatched = 0
  for call in calls {
    matched = templates.best_match(known, templates.segments_of(call.path))
    shape = matched.map(at => known[at].shape())
    if shape is none { unmatched += 1 }
    for field, is_used_whole in call.counted_fields() {
      tally = Tally { calls: 1, days: DaySet.of(call.day), is_used_whole }
      if shape is some(template) {
        add_to(edit state.usage, (template, call.app, call.customer, field), tally)
      } else {
        add_to(edit state.unmatched, (call.app, call.path, call.customer, field), tally)
      }
    }
  }

  unmatched
}

fn add_to(edit tallies: Tallies, key: (Text, Text, Text, Text), tally: Tally) {
  if not tallies.update(key, stored => stored.add(tally)) { tallies.insert(key, tally) }
}
