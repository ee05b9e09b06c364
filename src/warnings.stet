// The apps that a retirement may break, though the calls that show it don't count for a target.
import time { DayNumber }
import ./broader
import ./parents
import ./retirement { Target }
import ./state { State }
import ./usage { Reader, Use, have_same_calls }

// Each list is sorted, and has only apps in the Reader's scope.
pub data Warnings { apps_using_parents: List<Text>, apps_under_broader_templates: List<Text> }

// `uses` include all of those around the targets.
pub fn Warnings.of(
  state: State,
  reader: Reader,
  targets: [Target],
  uses: [Frozen<Use>],
  today: DayNumber,
) -> Warnings {
  proved require reader.is_for(state)

  Warnings {
    apps_using_parents: parents.apps_using(state, reader, targets, uses, today),
    apps_under_broader_templates: broader.apps_under(state, reader.scope, targets, uses, today),
  }
}

pub fn Warnings.is_empty(self) -> Bool {
  @apps_using_parents.is_empty() and @apps_under_broader_templates.is_empty()
}

// A partner's warnings depend on no other app's calls.
pub proof fn same_warnings(
  reader: Reader,
  a: State,
  b: State,
  targets: [Target],
  uses: [Frozen<Use>],
  today: DayNumber,
) {
  require have_same_calls(a, b, reader.scope), reader.is_for(a), reader.is_for(b)
  require reader.scope is :only(_)
  claim if Warnings.of(a, reader, targets, uses, today) returns one
      and Warnings.of(b, reader, targets, uses, today) returns other {
    identical(one, other)
  }

  parents.same_apps(reader, a, b, targets, uses, today)
  broader.same_apps(a, b, reader.scope, targets, uses, today)
}
