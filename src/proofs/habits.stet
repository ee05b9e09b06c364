// Why the search in `last_in_chain` finds just the habits that `has_habit` defines.
part of habits

spec fn is_longest(used: [Day], at: Int, cadence: Cadence, longest: Int) -> Bool {
  0 <= at < used.size and longest >= 1 and every length in 1..=3 {
    has_chain(used, used[at], cadence, length) == (length <= longest)
  }
}

// The last silence up to the use at `at` ends at position `end`, which is 0 if there's none.
spec fn is_latest_silence(used: [Day], at: Int, cadence: Cadence, end: Int) -> Bool {
  0 <= end <= at
    and (end == 0 or (end < used.size and used[end] - used[end - 1] >= cadence.silence))
    and every i in end + 1..min(at + 1, used.size) { used[i] - used[i - 1] < cadence.silence }
}

// `longest` is the best that the use at `at` can do by repeating one in `from..to`.
spec fn is_longest_from(
  used: [Day],
  lengths: [Int],
  at: Int,
  cadence: Cadence,
  from: Int,
  to: Int,
  longest: Int,
) -> Bool {
  0 <= from
    and to <= at < used.size == lengths.size
    and longest >= 1
    and (every i in from..to {
      if (used[at] - used[i] - cadence.period).abs() <= cadence.slack { longest > lengths[i] }
    })
    and (longest == 1 or any i in from..to {
      (used[at] - used[i] - cadence.period).abs() <= cadence.slack and longest == lengths[i] + 1
    })
}

proof fn chain_extends(
  used: [Day],
  lengths: [Int],
  at: Int,
  cadence: Cadence,
  end: Int,
  longest: Int,
) {
  require is_increasing(used), is_latest_silence(used, at, cadence, end)
  require is_longest_from(used, lengths, at, cadence, 0, end, longest)
  require every i in 0..at { is_longest(used, i, cadence, lengths[i]) }
  claim is_longest(used, at, cadence, longest)

  prove every i in 0..used.size {
    has_silence(used, used[i], used[at], cadence.silence) == (i < end)
  } by {
    silence_is_a_gap(used, i, at, cadence, end)
  }
}

proof fn silence_is_a_gap(used: [Day], earlier: Int, at: Int, cadence: Cadence, end: Int) {
  require is_increasing(used), 0 <= earlier < used.size, at < used.size
  require is_latest_silence(used, at, cadence, end)
  claim has_silence(used, used[earlier], used[at], cadence.silence) == (earlier < end)

  if earlier < end {
    prove every day in used { not (used[end - 1] < day < used[end - 1] + cadence.silence) }
  } else {
    prove every i in earlier..at + 1 {
      not has_silence(used, used[earlier], used[i], cadence.silence)
    }
  }
}

proof fn runs_keep_order(earlier: Day, later: Day, cadence: Cadence) {
  claim if earlier <= later { run_after(earlier, cadence) <= run_after(later, cadence) }

  time.date_round_trip_from_day(earlier)
  time.date_round_trip_from_day(later)
  time.epoch_day_is_monotonic(date_of(later), date_of(earlier))
  if date_of(earlier).plus_months(cadence.months) is some(a)
      and date_of(later).plus_months(cadence.months) is some(b) {
    time.epoch_day_is_monotonic(b, a)
  }
}

pub proof fn silence_before(used: [Day], from: Day, to: Day, days: Int) {
  require 0 <= days <= to - from, every day in used { not (to - days < day < to) }
  claim has_silence(used, from, to, days)

  spec start: Day = to - days
  prove every day in used { not (start < day < start + days) }
}

// The next run isn't expected too soon. A month has at least 28 days, and a quarter 89.
pub proof fn run_is_a_period_later(last: Day, cadence: Cadence) {
  claim cadence.period - 2 <= run_after(last, cadence) - last <= cadence.period + 1

  time.date_round_trip_from_day(last)
}

pub proof fn habits_ignore_order(a: [Day], b: [Day]) {
  require every day: Day { a.has(day) == b.has(day) }
  claim every last: Day, cadence: Cadence {
    has_habit(a, last, cadence) == has_habit(b, last, cadence)
  }

  prove every from: Day, to: Day, days: Int {
    has_silence(a, from, to, days) == has_silence(b, from, to, days)
  }

  prove every last: Day, cadence: Cadence {
    has_chain(a, last, cadence, 1) == has_chain(b, last, cadence, 1)
  }

  prove every last: Day, cadence: Cadence {
    has_chain(a, last, cadence, 2) == has_chain(b, last, cadence, 2)
  }

  prove every last: Day, cadence: Cadence {
    has_chain(a, last, cadence, 3) == has_chain(b, last, cadence, 3)
  }
}
