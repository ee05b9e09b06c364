// The apps that a retirement may break, though the calls that show it don't count for a target.
import time { DayNumber }
import ./broader
import ./parents
import ./retirement { Target }
import ./state { State }
import ./usage { Reader, Use }

// Each list is sorted, and has only apps in the Reader's scope.
pub data Warnings { apps_using_parents: List<Text>, apps_under_broader_templates: List<Text> }

// `uses` include all of those around the targets.
pub fn Warnings.of(
  state: State,
  reader: Reader,
  targets: [Target],
  uses: [Frozen<Use>],
  today: DayNumber,
) -> Warnings {
  proved require reader.is_for(state)

  Warnings {
    apps_using_parents: parents.apps_using(state, reader, targets, uses, today),
    apps_under_broader_templates: broader.apps_under(state, reader.scope, targets, today),
  }
}

pub fn Warnings.is_empty(self) -> Bool {
  @apps_using_parents.is_empty() and @apps_under_broader_templates.is_empty()
}
