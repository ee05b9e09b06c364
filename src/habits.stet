// Recognizes monthly, quarterly and yearly habits in the days on which something was used.
//
// A use *repeats* an earlier one if it comes a `period` later, give or take the `slack`, and
// somewhere between them is a gap of at least `silence` days. A habit is a chain of `uses` such
// uses. Other uses don't matter unless they fill the silence, so a close that takes a week or a
// stray call leaves a habit as it was, and daily use isn't mistaken for one.
import time
import ./days { Day, date_of }

pub table Cadence | months: Int | period: Int | slack: Int | silence: Int | uses: Int {
  monthly         | 1           | 30          | 7          | 15           | 3
  quarterly       | 3           | 91          | 21         | 40           | 3
  yearly          | 12          | 365         | 45         | 150          | 2
}

// Returns the day on which a habit's next use is expected, which may be in the past, or none if
// the days show no such habit. `used` is in increasing order.
pub fn next_expected(used: [Day], cadence: Cadence) -> time.DayNumber? {
  last = date_of(try last_in_chain(used, cadence))
  next = last.plus_months(cadence.months) else panic("a Day is long before the year 9999")
  next.day_number()
}

// The latest use that ends a long enough chain.
fn last_in_chain(used: [Day], cadence: Cadence) -> Day? {
  var lengths = List.filled(used.size, 1)  // of the longest chain that ends at each use
  var before_silence = 0                   // how many uses came before the latest silence
  var last: Day? = none
  for at, day in used {
    if at > 0 and day - used[at - 1] >= cadence.silence { before_silence = at }
    for earlier in reverse 0..before_silence {
      gap = day - used[earlier]
      if gap > cadence.period + cadence.slack { break }
      if gap >= cadence.period - cadence.slack {
        lengths[at] = max(lengths[at], lengths[earlier] + 1)
      }
    }

    if lengths[at] >= cadence.uses { last = day }
  }

  last
}
