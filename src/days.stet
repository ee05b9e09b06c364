// Days in UTC, and compact sets of them.
import time

// A day of the years 2000 to 2999, counted from 1970-01-01.
pub type Day = Int where 10_957 <= it <= last_day
pub const last_day = 376_199
pub const first_day = 10_957

pub fn day_of(moment: Moment) -> Day? { Day.of(time.date(moment).day_number()) }

pub fn today() -> time.DayNumber { time.date(Clock.now()).day_number() }

pub fn date_of(day: time.DayNumber) -> time.Date { time.Date.from_day_number(day) }

// A bit for each day, so that a year of daily use takes 46 bytes. The lowest bit of the first word
// is the day `first_word * 64`.
pub data DaySet { first_word: Size, words: List<u64> }

pub spec fn DaySet.has(self, day: Int) -> Bool { day >= 0 and has_bit(@word(day / 64), day % 64) }

// The same days as `list` gives, for claims.
pub spec fn DaySet.members(self) -> [Day] {
  opaque

  claim every day: Day { result.has(day) == @has(day) }

  days_where(day => @has(day), last_day)
}

// The days up to `last` that pass the test.
pub spec fn days_where(is_in: fn(Day) -> Bool, last: Int) -> [Day] {
  decreases last
  claim every day: Day { result.has(day) == (day <= last and is_in(day)) }

  if last <= 0 { return [] }
  earlier = days_where(is_in, last - 1)
  if Day.of(last) is some(day) and is_in(day) { earlier + [day] } else { earlier }
}

// The days that aren't after `last`.
pub spec fn days_through(used: [Day], last: Int) -> [Day] {
  opaque

  claim every day: Day { result.has(day) == (used.has(day) and day <= last) }

  used.filter(day => day <= last)
}

// The word for the 64 days from `number * 64` on.
spec fn DaySet.word(self, number: Int) -> u64 {
  if @first_word <= number < @first_word + @words.size { @words[number - @first_word] } else { 0 }
}

pub fn DaySet.of(day: Day) -> DaySet {
  claim every other: Int { result.has(other) == (other == day) }

  DaySet { first_word: day / 64, words: [bit_for(day)] }
}

fn bit_for(day: Day) -> u64 { u64(1) << (day % 64) }

pub fn DaySet.add_all(edit self, other: DaySet) {
  claim every day: Int { @has(day) == ((old self).has(day) or other.has(day)) }

  if other.first_word < @first_word {
    @words = List.filled(@first_word - other.first_word, u64(0)) + @words
    @first_word = other.first_word
  }

  offset = other.first_word - @first_word
  @words.grow_to(offset + other.words.size, 0)
  for at, word in other.words { @words[offset + at] |= word }
}

pub fn DaySet.without(self, other: DaySet) -> DaySet {
  claim every day: Int { result.has(day) == (@has(day) and not other.has(day)) }

  var left = copy self
  for at, word in @words {
    left.words[at] = word & ~(other.words.get(@first_word + at - other.first_word) else 0)
  }

  left
}

// Removes the days that are on or after `from`, and before `until`.
pub fn DaySet.remove_range(edit self, from: Size, until: Size) {
  for number in max(from / 64, @first_word)..min(until.ceil_div(64), @first_word + @words.size) {
    start = number * 64
    @words[number - @first_word] &= ~(bits_from(from - start) & ~bits_from(until - start))
  }
}

// A word that has the bit at this place, and all the higher ones.
fn bits_from(place: Int) -> u64 {
  if place >= 64 { 0 } else { u64.max_value() <<% max(place, 0) }
}

pub fn DaySet.contains(self, day: Day) -> Bool {
  claim result == @has(day)

  ((@words.get(day / 64 - @first_word) else 0) & bit_for(day)) != 0
}

pub fn DaySet.has_all(self, other: DaySet) -> Bool {
  claim result == every day: Int {
    if other.has(day) { @has(day) }
  }

  for at, word in other.words {
    missing = word & ~(@words.get(other.first_word + at - @first_word) else 0)
    if missing != 0 {
      spec day = (other.first_word + at) * 64 + missing.trailing_zeros()
      prove other.has(day) and not @has(day)
      return false
    }
  }

  true
}

// The days, from the earliest to the latest.
pub fn DaySet.list(self) -> List<Day> {
  claim every day: Day { result.has(day) == @has(day) }
  claim is_increasing(result)

  var found = List<Day>()
  for at, word in @words {
    // The days of the earlier words have been found, and `next` is the first bit still to look at.
    invariant every day: Day {
      found.has(day) == (@has(day) and day < (@first_word + at) * 64)
    }

    var left = word
    spec var next = 0
    while left != 0 {
      invariant 0 <= next <= 64
      invariant every bit in 0..64 { has_bit(left, bit) == (has_bit(word, bit) and bit >= next) }
      invariant every day: Day {
        found.has(day) == (@has(day) and day < (@first_word + at) * 64 + next)
      }

      spec next = left.trailing_zeros() + 1
      found.push((@first_word + at) * 64 + left.trailing_zeros())
      left &= left - 1
    }
  }

  found
}

// It's one of the days, and is at most `span` days before the last of them.
pub spec fn DaySet.is_among_latest(self, day: Day, span: Size) -> Bool {
  @has(day) and every other: Day {
    if @has(other) { other <= day + span }
  }
}

// The days that are at most `span` before the last, in order.
pub fn DaySet.latest(self, span: Size) -> List<Day> {
  claim every day: Day { result.has(day) == @is_among_latest(day, span) }
  claim is_increasing(result)

  last = @last() else return []
  var found = List<Day>()
  for day in max(max(last - span, @first_word * 64), first_day)..last + 1 {
    invariant every other: Day {
      found.has(other) == (@has(other) and last - span <= other < day)
    }

    if @contains(day) { found.push(day) }
  }

  found
}

pub fn DaySet.last(self) -> Day? {
  claim if result is some(last) { @has(last) }
  claim every day: Day {
    if @has(day) { result is some(last) and day <= last }
  }

  for day in reverse first_day..min(@first_word + @words.size, last_day / 64 + 1) * 64 {
    if day <= last_day and @contains(day) { return day }
  }

  none
}

pub spec fn is_increasing(days: [Day]) -> Bool {
  every j in 0..days.size {
    every i in 0..j { days[i] < days[j] }
  }
}
