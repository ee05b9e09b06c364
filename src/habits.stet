// Recognizes monthly, quarterly and yearly habits in the days on which something was used.
//
// A use *repeats* an earlier one if it comes a `period` later, give or take the `slack`, and
// somewhere between them is a gap of at least `silence` days. A habit is a chain of `uses` such
// uses. Other uses don't matter unless they fill the silence, so a close that takes a week or a
// stray call leaves a habit as it was, and daily use isn't mistaken for one.
part proofs/habits

import time
import ./days { Day, date_of, is_increasing }

// A habit's next use is awaited for `grace` days after it's due, which has no part in recognizing
// it.
pub table Cadence | months: Int | period: Int | slack: Int | silence: Int | uses: Int | grace: Int {
  monthly         | 1           | 30          | 7          | 15           | 3         | 7
  quarterly       | 3           | 91          | 21         | 40           | 3         | 45
  yearly          | 12          | 365         | 45         | 150          | 2         | 45
}

// Whether `last` ends a chain of `length` uses. `used` may be in any order, and have repeats.
pub spec fn has_chain(used: [Day], last: Day, cadence: Cadence, length: Int) -> Bool {
  decreases length

  used.has(last)
    and (length <= 1 or any earlier in used {
      (last - earlier - cadence.period).abs() <= cadence.slack
        and has_silence(used, earlier, last, cadence.silence)
        and has_chain(used, earlier, cadence, length - 1)
    })
}

pub spec fn has_silence(used: [Day], from: Day, to: Day, days: Int) -> Bool {
  any start: Day {
    from <= start and start + days <= to and every day in used { not (start < day < start + days) }
  }
}

// Whether a habit's run was on this day.
pub spec fn has_habit(used: [Day], last: Day, cadence: Cadence) -> Bool {
  has_chain(used, last, cadence, cadence.uses)
}

// The same day of the month, a month, a quarter or a year later.
pub spec fn run_after(last: Day, cadence: Cadence) -> Int {
  opaque
  date_of(last).plus_months(cadence.months)?.day_number() else 0
}

// Returns the day on which a habit's next use is expected, which may be in the past, or none if
// the days show no such habit.
pub fn next_expected(used: [Day], cadence: Cadence) -> time.DayNumber? {
  proved require is_increasing(used)
  claim every last in used {
    if has_habit(used, last, cadence) { result is some(next) and next >= run_after(last, cadence) }
  }

  claim if result is some(next) {
    any last in used {
      has_habit(used, last, cadence) and next == run_after(last, cadence)
    }
  }

  next_run(try last_in_chain(used, cadence), cadence)
}

fn next_run(last: Day, cadence: Cadence) -> time.DayNumber {
  next = date_of(last).plus_months(cadence.months) else panic("a Day is long before the year 9999")
  next.day_number()
}

// The latest that `next_expected` could be, if there was a use on each `sure` day, and on any of
// the other `possible` ones. Only a sure use has to fill a silence. Both lists are in order.
pub fn latest_possible(possible: [Day], sure: [Day], cadence: Cadence) -> time.DayNumber? {
  var lengths = List.filled(possible.size, 1)  // of the longest chain that could end on each day
  var silence_start = 0                        // the latest day on which one could have begun
  var last: Day? = none
  for at, day in possible {
    previous = sure[..sure.partition_point(other => other < day)].last() else 0
    if day - previous >= cadence.silence { silence_start = day - cadence.silence }
    from = day - cadence.period - cadence.slack
    to = min(day - cadence.period + cadence.slack, silence_start)
    for earlier in possible.partition_point(other => other < from)..at {
      if possible[earlier] > to { break }
      lengths[at] = max(lengths[at], lengths[earlier] + 1)
    }

    if lengths[at] >= cadence.uses { last = day }
  }

  next_run(try last, cadence)
}

// The latest use that ends a long enough chain.
fn last_in_chain(used: [Day], cadence: Cadence) -> Day? {
  proved require is_increasing(used)
  claim every day in used {
    if has_habit(used, day, cadence) { result is some(last) and last >= day }
  }

  claim if result is some(last) { has_habit(used, last, cadence) }

  var lengths = List.filled(used.size, 1)  // of the longest chain that ends at each use
  var before_silence = 0                   // how many uses came before the latest silence
  var last: Day? = none
  for at, day in used {
    // So far, the search agrees with `has_chain`.
    invariant every i in 0..at { is_longest(used, i, cadence, lengths[i]) }
    invariant is_latest_silence(used, max(at - 1, 0), cadence, before_silence)

    if at > 0 and day - used[at - 1] >= cadence.silence { before_silence = at }
    var longest = 1
    for earlier in reverse 0..before_silence {
      invariant is_longest_from(used, lengths, at, cadence, earlier, before_silence, longest)

      gap = day - used[earlier]
      if gap > cadence.period + cadence.slack { break }
      if gap >= cadence.period - cadence.slack { longest = max(longest, lengths[earlier] + 1) }
    }

    proof chain_extends(used, lengths, at, cadence, before_silence, longest)
    lengths[at] = longest
    if longest >= cadence.uses { last = day }
  }

  last
}
