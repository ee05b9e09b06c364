// A partner's word that an app is ready for a retirement, and whether that word still stands.
import json { Json }
import time { Date, DayNumber }
import ./days { Day, date_of }
import ./fields
import ./retirement { Part, Target }

// How long an app has to go without calling a target before its word is taken.
const waiting_days = 7

// From `since` on, the app needs none of `parts`, which were the targets when it signed.
pub data SignOff { since: Day, parts: List<Part> }

// Only `holds` clears the app.
pub type Verdict = outdated | broken | waiting | holds

// A sign-off as replies show it. `last_used` is the app's last use of any of today's targets.
pub data SignOffRow { app: Text, since: Date, state: Verdict, last_used: Date? }
pub SignOffRow is Json { writes_null = true }

// The day, if a sign-off may start on it.
pub fn first_day(since: Date, today: DayNumber) -> Day? {
  if since.day_number() <= today + 1 { Day.of(since.day_number()) } else { none }
}

// Each target was one at signing, or is nested under one that was.
pub spec fn SignOff.is_for(self, targets: [Target]) -> Bool {
  every target in targets {
    any part in @parts {
      part.shape == target.part.shape and fields.covers(part.field, target.part.field)
    }
  }
}

// README.md's table of states. `has_called` says whether the app has called a target since.
pub spec fn SignOff.state_if(
  self,
  has_called: Bool,
  targets: [Target],
  today: DayNumber,
) -> Verdict {
  if not @is_for(targets) { return :outdated }
  if has_called { return :broken }
  if today < @since + 7 { :waiting } else { :holds }
}

pub fn SignOff.row(
  self,
  app: Str,
  targets: [Target],
  last_used: DayNumber?,
  today: DayNumber,
) -> SignOffRow {
  claim result.app == app
    and result.state == @state_if(last_used is some(last) and last >= @since, targets, today)

  SignOffRow {
    app,
    since: date_of(@since),
    state: @verdict(targets, last_used, today),
    last_used: last_used.map(day => date_of(day)),
  }
}

fn SignOff.verdict(self, targets: [Target], last_used: DayNumber?, today: DayNumber) -> Verdict {
  if not targets.all(target => @covers(target.part)) { return :outdated }
  if last_used is some(last) and last >= @since { return :broken }
  if today - @since < waiting_days { :waiting } else { :holds }
}

fn SignOff.covers(self, part: Part) -> Bool {
  @parts.any(signed => signed.covers(part.shape, part.field))
}
