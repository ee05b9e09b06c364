// Whether something is still in use, going by its last use and its habits.
import json { Json }
import time { Date, DayNumber }
import ./days { Day, DaySet, date_of }
import ./habits { Cadence }

// More than a quarter, so that a quarterly job is safe even before its habit is recognized.
const quiet_days = 100

// When something was last used, and when each habit that it has expects the next use.
pub data Outlook {
  last_used: DayNumber? = none,
  monthly: DayNumber? = none,
  quarterly: DayNumber? = none,
  yearly: DayNumber? = none,
}

pub fn Outlook.of(set: DaySet) -> Outlook {
  used = set.list()
  Outlook {
    last_used: used.last(),
    monthly: habits.next_expected(used, :monthly),
    quarterly: habits.next_expected(used, :quarterly),
    yearly: habits.next_expected(used, :yearly),
  }
}

pub fn Outlook.next_expected(self, cadence: Cadence) -> DayNumber? {
  match cadence {
    :monthly => @monthly
    :quarterly => @quarterly
    :yearly => @yearly
  }
}

// The outlook for two things together, which is in use for as long as either of them is.
pub fn Outlook.combined_with(self, other: Outlook) -> Outlook {
  claim every today: DayNumber {
    result.is_in_use(today) == (@is_in_use(today) or other.is_in_use(today))
  }

  Outlook {
    last_used: later(@last_used, other.last_used),
    monthly: later(@monthly, other.monthly),
    quarterly: later(@quarterly, other.quarterly),
    yearly: later(@yearly, other.yearly),
  }
}

fn later(a: DayNumber?, b: DayNumber?) -> DayNumber? { max(a else return b, b else return a) }

// `expected` is quiet, but a habit expects another use.
pub type Status = active | expected | abandoned | never_used

pub fn Outlook.status(self, today: DayNumber) -> Status {
  // Nothing is called abandoned until every use that's expected of it has passed.
  claim if result is :abandoned {
    every cadence: Cadence {
      if @next_expected(cadence) is some(next) { next < today }
    }
  }

  claim (result is :active) == (@last_used is some(last) and today - last <= 100)
  claim (result is :active | :expected) == @is_in_use(today)
  claim if result is :never_used { @last_used is none }

  if @is_recent(today) { return :active }
  if @is_awaited(today) { return :expected }
  if @last_used is none { :never_used } else { :abandoned }
}

pub fn Outlook.is_in_use(self, today: DayNumber) -> Bool { @is_recent(today) or @is_awaited(today) }

fn Outlook.is_recent(self, today: DayNumber) -> Bool {
  @last_used is some(last) and today - last <= quiet_days
}

fn Outlook.is_awaited(self, today: DayNumber) -> Bool {
  @awaits(:monthly, today) or @awaits(:quarterly, today) or @awaits(:yearly, today)
}

// A habit's next use may come late, by as much as the habit's slack.
pub fn Outlook.awaits(self, cadence: Cadence, today: DayNumber) -> Bool {
  @next_expected(cadence) is some(next) and today <= next + cadence.slack
}

pub data Habit { cadence: Cadence, next_expected: Date, awaited_until: Date }

// An outlook as replies show it. It leaves out the habits that have been broken.
pub data Standing { status: Status, last_used: Date?, habits: List<Habit> }
pub Standing is Json { writes_null = true }

pub fn Outlook.standing(self, today: DayNumber) -> Standing {
  claim result.status == @status(today)

  awaited = Cadence.all.filter_map(cadence => {
    next = try @next_expected(cadence)
    if not @awaits(cadence, today) { return none }
    Habit { cadence, next_expected: date_of(next), awaited_until: date_of(next + cadence.slack) }
  })

  Standing {
    status: @status(today),
    last_used: @last_used.map(day => date_of(day)),
    habits: awaited,
  }
}
