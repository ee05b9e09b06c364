// Days in UTC, and compact sets of them.
import time

// A day of the years 2000 to 2999, counted from 1970-01-01.
pub type Day = Int where 10_957 <= it <= 376_199

pub fn day_of(moment: Moment) -> Day? { Day.of(time.date(moment).day_number()) }

pub fn today() -> time.DayNumber { time.date(Clock.now()).day_number() }

pub fn date_of(day: time.DayNumber) -> time.Date { time.Date.from_day_number(day) }

// A bit for each day, so that a year of daily use takes 46 bytes. The lowest bit of the first word
// is the day `first_word * 64`.
pub data DaySet { first_word: Size, words: List<u64> }

pub fn DaySet.of(day: Day) -> DaySet { DaySet { first_word: day / 64, words: [bit_for(day)] } }

fn bit_for(day: Day) -> u64 { u64(1) << (day % 64) }

pub fn DaySet.add_all(edit self, other: DaySet) {
  if other.first_word < @first_word {
    @words = List.filled(@first_word - other.first_word, u64(0)) + @words
    @first_word = other.first_word
  }

  offset = other.first_word - @first_word
  @words.grow_to(offset + other.words.size, 0)
  for at, word in other.words { @words[offset + at] |= word }
}

// The days, from the earliest to the latest.
pub fn DaySet.list(self) -> List<Day> {
  var found = List<Day>()
  for at, word in @words {
    var left = word
    while left != 0 {
      found.push((@first_word + at) * 64 + left.trailing_zeros())
      left &= left - 1
    }
  }

  found
}
