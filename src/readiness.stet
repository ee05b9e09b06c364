// Who is left to chase for a retirement, once the apps whose sign-offs hold are set aside.
import time { DayNumber }
import ./impact
import ./retirement { Target }
import ./sign_off { SignOff, SignOffRow }
import ./state { State }
import ./usage { Reader, Use }

// The row that this sign-off would have. It reads no other app's calls.
pub fn row_for(
  state: State,
  app: Text,
  signed: SignOff,
  targets: [Target],
  today: DayNumber,
) -> SignOffRow {
  parts = targets.map(target => copy target.part)
  uses = Reader(state, :only([app])).uses_around(state, parts)
  signed.row(app, targets, last_uses(impact.retired_uses(targets, uses)).get(app), today)
}

// The day of each app's last use.
fn last_uses(uses: [Frozen<Use>]) -> Map<Str, DayNumber> {
  var by_app = Map<Str, DayNumber>()
  for use in uses {
    day = use.outlook.last_used else continue
    edit last = by_app.get_or_insert(use.app, day)
    last = max(last, day)
  }

  by_app
}
