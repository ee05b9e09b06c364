// Whether something is still in use, going by its last use and its habits.
import json { Json }
import time { Date, DayNumber }
import ./days { Day, DaySet, date_of, days_through }
import ./habits { Cadence, has_habit, run_after }

// More than a quarter, so that a quarterly job is safe even before its habit is recognized.
const quiet_days = 100

// When something was last used, and when each habit that it has expects the next use.
pub data Outlook {
  last_used: DayNumber? = none,
  monthly: DayNumber? = none,
  quarterly: DayNumber? = none,
  yearly: DayNumber? = none,
}

// A status follows from the answers to these.
pub spec type Question = was_used | is_recent | is_in_use

// The answer that the days of use give, which an Outlook has to agree with.
pub spec fn days_say(used: [Day], question: Question, today: DayNumber) -> Bool {
  opaque
  is_recent = any day in used { today - day <= 100 }
  is_awaited = any last in used {
    any cadence: Cadence {
      has_habit(used, last, cadence) and today <= run_after(last, cadence) + cadence.grace
    }
  }

  match question {
    :was_used => any day: Day { used.has(day) }
    :is_recent => is_recent
    :is_in_use => is_recent or is_awaited
  }
}

pub spec fn Outlook.says(self, question: Question, today: DayNumber) -> Bool {
  match question {
    :was_used => @last_used is not none
    :is_recent => @is_recent(today)
    :is_in_use => @is_in_use(today)
  }
}

pub proof fn answers_ignore_order(a: [Day], b: [Day]) {
  require every day: Day { a.has(day) == b.has(day) }
  claim every question: Question, today: DayNumber {
    days_say(a, question, today) == days_say(b, question, today)
  }

  habits.habits_ignore_order(a, b)
}

// `last` is the latest of the days, or none if there are none.
pub spec fn is_latest(last: DayNumber?, used: [Day]) -> Bool {
  (every day in used { last is some(latest) and day <= latest })
    and if last is some(latest) {
      any day in used { day == latest }
    }
}

// An outlook that gives the days' answers on every date has their last day.
pub proof fn last_used_is_latest(outlook: Outlook, used: [Day]) {
  require every today: DayNumber {
    outlook.says(:is_recent, today) == days_say(used, :is_recent, today)
  }

  claim is_latest(outlook.last_used, used)

  prove every day in used { outlook.last_used is some(last) and day <= last } by {
    prove days_say(used, :is_recent, day + 100)
  }

  if outlook.last_used is some(last) {
    prove days_say(used, :is_recent, min(last + 100, days.last_day + 101))
  }
}

pub fn Outlook.of(set: DaySet) -> Outlook {
  claim every question: Question, today: DayNumber {
    result.says(question, today) == days_say(set.members(), question, today)
  }

  used = set.list()
  proof answers_ignore_order(used, set.members())
  Outlook.of_list(used)
}

// The outlook that the days give if those after `last` are ignored.
pub fn Outlook.through(set: DaySet, last: DayNumber) -> Outlook {
  claim every question: Question, today: DayNumber {
    result.says(question, today) == days_say(days_through(set.members(), last), question, today)
  }

  used = set.list().filter(day => day <= last)
  proof answers_ignore_order(used, days_through(set.members(), last))
  Outlook.of_list(used)
}

fn Outlook.of_list(used: [Day]) -> Outlook {
  proved require days.is_increasing(used)
  claim every question: Question, today: DayNumber {
    result.says(question, today) == days_say(used, question, today)
  }

  Outlook {
    last_used: used.last(),
    monthly: habits.next_expected(used, :monthly),
    quarterly: habits.next_expected(used, :quarterly),
    yearly: habits.next_expected(used, :yearly),
  }
}

// It's in use if any choice of the `possible` days would be, of those that have all the `sure`
// ones.
pub fn Outlook.at_most(possible: [Day], sure: [Day]) -> Outlook {
  Outlook {
    last_used: possible.last(),
    monthly: habits.latest_possible(possible, sure, :monthly),
    quarterly: habits.latest_possible(possible, sure, :quarterly),
    yearly: habits.latest_possible(possible, sure, :yearly),
  }
}

pub fn Outlook.next_expected(self, cadence: Cadence) -> DayNumber? {
  match cadence {
    :monthly => @monthly
    :quarterly => @quarterly
    :yearly => @yearly
  }
}

// The outlook for two things together, which is in use for as long as either of them is.
pub fn Outlook.combined_with(self, other: Outlook) -> Outlook {
  claim every question: Question, today: DayNumber {
    result.says(question, today) == (@says(question, today) or other.says(question, today))
  }

  Outlook {
    last_used: later(@last_used, other.last_used),
    monthly: later(@monthly, other.monthly),
    quarterly: later(@quarterly, other.quarterly),
    yearly: later(@yearly, other.yearly),
  }
}

fn later(a: DayNumber?, b: DayNumber?) -> DayNumber? { max(a else return b, b else return a) }

// `expected` is quiet, but a habit expects another use.
pub type Status = active | expected | abandoned | never_used

pub spec fn status_from(answer: fn(Question) -> Bool) -> Status {
  if answer(:is_recent) { return :active }
  if answer(:is_in_use) { return :expected }
  if answer(:was_used) { :abandoned } else { :never_used }
}

pub fn Outlook.status(self, today: DayNumber) -> Status {
  // Nothing is called abandoned until every use that's expected of it has passed.
  claim if result is :abandoned {
    every cadence: Cadence {
      if @next_expected(cadence) is some(next) { next < today }
    }
  }

  claim (result is :active) == (@last_used is some(last) and today - last <= 100)
  claim (result is :active | :expected) == @is_in_use(today)
  claim if result is :never_used { @last_used is none }
  claim result == status_from(question => @says(question, today))

  if @is_recent(today) { return :active }
  if @is_awaited(today) { return :expected }
  if @last_used is none { :never_used } else { :abandoned }
}

pub fn Outlook.is_in_use(self, today: DayNumber) -> Bool { @is_recent(today) or @is_awaited(today) }

fn Outlook.is_recent(self, today: DayNumber) -> Bool {
  @last_used is some(last) and today - last <= quiet_days
}

fn Outlook.is_awaited(self, today: DayNumber) -> Bool {
  @awaits(:monthly, today) or @awaits(:quarterly, today) or @awaits(:yearly, today)
}

// A habit's next use may come late, by as much as the habit's grace.
pub fn Outlook.awaits(self, cadence: Cadence, today: DayNumber) -> Bool {
  @next_expected(cadence) is some(next) and today <= next + cadence.grace
}

pub data Habit { cadence: Cadence, next_expected: Date, awaited_until: Date }

// An outlook as replies show it. It leaves out the habits that have been broken.
pub data Standing { status: Status, last_used: Date?, habits: List<Habit> }
pub Standing is Json { writes_null = true }

pub fn Outlook.standing(self, today: DayNumber) -> Standing {
  claim result.status == @status(today)

  awaited = Cadence.all.filter_map(cadence => {
    next = try @next_expected(cadence)
    if not @awaits(cadence, today) { return none }
    Habit { cadence, next_expected: date_of(next), awaited_until: date_of(next + cadence.grace) }
  })

  Standing {
    status: @status(today),
    last_used: @last_used.map(day => date_of(day)),
    habits: awaited,
  }
}

// README.md's words for a quarterly job, with its numbers and not those of the table of cadences.
pub spec fn is_quarterly_job(used: [Day], runs: (Day, Day, Day)) -> Bool {
  (first, second, third) = runs
  used.has(first)
    and used.has(second)
    and used.has(third)
    and 70 <= second - first <= 112
    and 70 <= third - second <= 112
    and every day in used { not (second - 40 < day < second or third - 40 < day < third) }
}

// Whatever else was used before or after it, a quarterly job is in use for 134 days after a run,
// which is 45 more than the shortest quarter.
pub proof fn quarterly_job_is_awaited(used: [Day], runs: (Day, Day, Day), today: DayNumber) {
  claim if is_quarterly_job(used, runs) and today <= runs.2 + 134 {
    days_say(used, :is_in_use, today)
  }

  if not is_quarterly_job(used, runs) { return }
  (first, second, third) = runs
  prove has_habit(used, third, :quarterly)
  habits.run_is_a_period_later(third, :quarterly)
}
