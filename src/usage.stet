// Reads the stored totals for a report. Calls that matched no template when they came are matched
// again here, so a template that's added later has them from the moment that it's saved.
import time { DayNumber }
import ./outlook { Outlook, Question, days_say }
import ./retirement { Part }
import ./state { State, Tally }
import ./templates

// One customer's use of one field through one app. `shape` is its template's.
pub type Use {
  pub readonly shape: Text,
  pub readonly app: Text,
  pub readonly customer: Text,
  pub readonly field: Text,
  pub readonly tally: Tally,
  pub readonly outlook: Outlook,
}
  // The outlook is that of the tally's days.
  claim every question: Question, today: DayNumber {
    @outlook.says(question, today) == days_say(@tally.days.members(), question, today)
  }

// Whose calls a report is about.
pub type Scope = every_app | only(List<Text>)

// Tallies of one template, by app, customer and field.
type LateTallies = Map<(Text, Text, Text), Tally>

pub type Reader {
  scope: Scope,
  matched_late: Map<Text, LateTallies>,    // by shape
  pub readonly unmatched: Map<Text, Int>,  // the calls to each path that still has no template
}

pub fn Reader.new(state: State, scope: Scope) -> Reader {
  known = state.templates.all().values()
  var reader = Reader { scope, matched_late: Map(), unmatched: Map() }
  var last_path = "", shape: Text? = none
  walks = match scope {
    :every_app => List.filled_by(1, _ => state.unmatched.all())
    :only(apps) => apps.map(app => state.unmatched.all().under(app))
  }

  for walk in take walks {
    for row in walk {
      (app, path, customer, field) = row.key()
      if path != last_path {
        shape =
          templates.best_match(known, templates.segments_of(path)).map(at => known[at].shape())
        last_path = path
      }

      if shape is some(found) {
        edit late = reader.matched_late.get_or_insert(found, LateTallies())
        add_to(edit late, (app, customer, field), row.value())
      } else if field == "" {
        reader.unmatched.get_or_insert(path, 0) += row.value().calls
      }
    }
  }

  reader
}

fn add_to(edit late: LateTallies, key: (Text, Text, Text), tally: Tally) {
  if edit late.get(key) is some(earlier) { earlier.add(tally) } else { late[key] = tally }
}

// The uses of one template's fields, for those fields that are wanted. They're Frozen so that
// reports can filter and group them without copying.
pub fn Reader.uses(
  self,
  state: State,
  shape: Str,
  is_wanted: fn(Str) -> Bool,
) -> List<Frozen<Use>> {
  var late = @matched_late.get(shape) else LateTallies(), found = List<Frozen<Use>>()
  walks = match @scope {
    :every_app => List.filled_by(1, _ => state.usage.all().under(shape))
    :only(apps) => apps.map(app => state.usage.all().under((shape, app)))
  }

  for walk in take walks {
    for row in walk {
      (_, app, customer, field) = row.key()
      if not is_wanted(field) { continue }
      var tally = row.value()
      if late.swap_remove((app, customer, field)) is some(earlier) { tally.add(earlier) }
      found.push(Use.of(shape, app, customer, field, tally))
    }
  }

  for (app, customer, field), tally in late {
    if is_wanted(field) { found.push(Use.of(shape, app, customer, field, tally)) }
  }

  found
}

// The uses of these parts, of what's nested under them, and of what they're nested under.
pub fn Reader.uses_around(self, state: State, parts: [Part]) -> List<Frozen<Use>> {
  var found = List<Frozen<Use>>()
  for shape, own in parts.group_by(part => copy part.shape) {
    found.append(@uses(state, shape, field => own.any(part => part.overlaps(shape, field))))
  }

  found
}

pub fn Use.of(shape: Str, app: Str, customer: Str, field: Str, take tally: Tally) -> Frozen<Use> {
  outlook = Outlook.of(tally.days)
  Frozen.of(Use { shape, app, customer, field, tally, outlook })
}
