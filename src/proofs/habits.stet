// Why the search in `last_in_chain` finds just the habits that `has_habit` defines.
part of habits

spec fn is_longest(used: [Day], at: Int, cadence: Cadence, longest: Int) -> Bool {
  0 <= at < used.size and longest >= 1 and every length in 1..=3 {
    has_chain(used, used[at], cadence, length) == (length <= longest)
  }
}

// The last silence up to the use at `at` ends at position `end`, which is 0 if there's none.
spec fn is_latest_silence(used: [Day], at: Int, cadence: Cadence, end: Int) -> Bool {
  0 <= end <= at
    and (end == 0 or (end < used.size and used[end] - used[end - 1] >= cadence.silence))
    and every i in end + 1..min(at + 1, used.size) { used[i] - used[i - 1] < cadence.silence }
}

// `longest` is the best that the use at `at` can do by repeating one in `from..to`.
spec fn is_longest_from(
  used: [Day],
  lengths: [Int],
  at: Int,
  cadence: Cadence,
  from: Int,
  to: Int,
  longest: Int,
) -> Bool {
  0 <= from
    and to <= at < used.size == lengths.size
    and longest >= 1
    and (every i in from..to {
      if (used[at] - used[i] - cadence.period).abs() <= cadence.slack { longest > lengths[i] }
    })
    and (longest == 1 or any i in from..to {
      (used[at] - used[i] - cadence.period).abs() <= cadence.slack and longest == lengths[i] + 1
    })
}

proof fn chain_extends(
  used: [Day],
  lengths: [Int],
  at: Int,
  cadence: Cadence,
  end: Int,
  longest: Int,
) {
  require is_increasing(used), is_latest_silence(used, at, cadence, end)
  require is_longest_from(used, lengths, at, cadence, 0, end, longest)
  require every i in 0..at { is_longest(used, i, cadence, lengths[i]) }
  claim is_longest(used, at, cadence, longest)

  prove every i in 0..used.size {
    has_silence(used, used[i], used[at], cadence.silence) == (i < end)
  }
}

// The next run isn't expected too soon. A month has at least 28 days, and a quarter 89.
pub proof fn run_is_a_period_later(last: Day, cadence: Cadence) {
  claim cadence.period - 2 <= run_after(last, cadence) - last <= cadence.period + 1

  time.date_round_trip_from_day(last)
}

pub proof fn habits_ignore_order(a: [Day], b: [Day]) {
  require every day: Day { a.has(day) == b.has(day) }
  claim every last: Day, cadence: Cadence {
    has_habit(a, last, cadence) == has_habit(b, last, cadence)
  }

  prove every from: Day, to: Day, days: Int {
    has_silence(a, from, to, days) == has_silence(b, from, to, days)
  }

  prove every last: Day, cadence: Cadence {
    has_chain(a, last, cadence, 1) == has_chain(b, last, cadence, 1)
  }

  prove every last: Day, cadence: Cadence {
    has_chain(a, last, cadence, 2) == has_chain(b, last, cadence, 2)
  }

  prove every last: Day, cadence: Cadence {
    has_chain(a, last, cadence, 3) == has_chain(b, last, cadence, 3)
  }
}

// A chain depends only on the days that its periods can reach back to.
pub proof fn habits_ignore_earlier(a: [Day], b: [Day], last: Day, cadence: Cadence, length: Int) {
  require length >= 1,
    every day: Day {
      if day >= last - (length - 1) * (cadence.period + cadence.slack) { a.has(day) == b.has(day) }
    }

  claim has_chain(a, last, cadence, length) == has_chain(b, last, cadence, length)
  decreases length

  if length == 1 { return }
  prove every earlier: Day {
    if earlier >= last - cadence.period - cadence.slack {
      has_chain(a, earlier, cadence, length - 1) == has_chain(b, earlier, cadence, length - 1)
        and has_silence(a, earlier, last, cadence.silence)
          == has_silence(b, earlier, last, cadence.silence)
    }
  } by {
    habits_ignore_earlier(a, b, earlier, cadence, length - 1)
  }
}
