import ./examples { day }

// Describes each habit in these dates, which are separated by spaces.
fn habits_in(dates: Str) -> Text { habits_of(dates.words().map(text => day(text))) }

fn habits_of(used: [Day]) -> Text {
  Cadence.all
    .filter_map(cadence => "{cadence} {date_of(try next_expected(used, cadence))}")
    .join(", ")
}

expect habits_in("2025-11-30 2025-12-31 2026-01-31") == "monthly 2026-02-28"
expect habits_in("2025-09-30 2025-12-31 2026-03-31") == "quarterly 2026-06-30"
expect habits_in("2023-02-28 2024-02-29") == "yearly 2025-02-28"
expect habits_in("") == "" and habits_in("2025-12-31 2026-03-31") == ""

test "a habit survives late runs, long runs and stray calls" {
  expect habits_in("2025-07-02 2025-10-15 2026-01-05") == "quarterly 2026-04-05"
  long_runs = "2025-07-01 2025-07-04 2025-10-01 2025-10-06 2026-01-02 2026-01-05"
  expect habits_in(long_runs) == "quarterly 2026-04-05"
  strays = "2025-07-01 2025-08-16 2025-10-01 2026-01-01 2026-02-10"
  expect habits_in(strays) == "quarterly 2026-04-01"
}

test "a tax season is a yearly habit" {
  season = range_days(day("2025-01-15"), 90, 1)
  expect habits_of(season + range_days(day("2026-01-15"), 90, 1)) == "yearly 2027-04-14"
}

fn range_days(first: Day, count: Int, step: Int) -> List<Day> {
  List.filled_by(count, at => first + at * step)
}

test "frequent use isn't mistaken for a slower habit" {
  first = day("2020-01-01")
  expect habits_of(range_days(first, 800, each(1, 7, 14))) == ""
  expect habits_of(range_days(first, 40, 30)) == "monthly 2023-04-16"
  expect habits_of(range_days(first, 12, 91)) == "quarterly 2022-12-28"
}

test "a job on any day of the month is recognized, and is expected within three days of its next run" {
  for start in day("2023-01-01")..day("2025-01-01") {
    for (cadence, months) in [(Cadence.monthly, 1), (Cadence.quarterly, 3), (Cadence.yearly, 12)] {
      runs: List<Day> = List.filled_by(4, at => {
        (date_of(start).plus_months(at * months) else panic("that's a date")).day_number()
      })

      expect next_expected(runs[..3], cadence) is some(next) and runs[3] - 3 <= next <= runs[3]
    }
  }
}

// The definition at the top of habits.stet, tried on every pair of uses.
fn ends_chain(used: [Day], at: Size, cadence: Cadence, length: Int) -> Bool {
  if length == 1 { return true }
  for earlier in 0..at {
    if (used[at] - used[earlier] - cadence.period).abs() > cadence.slack { continue }
    for between in earlier..at {
      is_silent = used[between + 1] - used[between] >= cadence.silence
      if is_silent and ends_chain(used, earlier, cadence, length - 1) { return true }
    }
  }

  false
}

// Gaps are scaled to the cadence, so that chains are common.
fn days_with_gaps(gaps: [u8], cadence: Cadence) -> List<Day> {
  var used: List<Day> = [20_000]
  for gap in gaps {
    used.push(used[used.size - 1] + 1 + Int(gap) * cadence.period / 180)
  }

  used
}

test "recognition agrees with its definition" (gaps: [u8; 12], cadence: Cadence) {
  used = days_with_gaps(gaps, cadence)
  var expected: Day? = none
  for at, each_day in used {
    if ends_chain(used, at, cadence, cadence.uses) { expected = each_day }
  }

  expect last_in_chain(used, cadence) == expected
}

test "a later use never cancels a habit or brings it forward" (gaps: [u8; 12], cadence: Cadence) {
  used = days_with_gaps(gaps, cadence)
  for size in 0..used.size {
    earlier = next_expected(used[..size], cadence) else continue
    expect next_expected(used, cadence) is some(later) and later >= earlier
  }
}

test "the latest possible run is the latest that any choice of the unsure days gives" (
  gaps: [u8; 7],
  sure_bits: u8,
  cadence: Cadence,
) {
  possible = days_with_gaps(gaps, cadence)
  choices = List.filled_by(256, bits => chosen(possible, u8(bits) | sure_bits))
  expect latest_possible(possible, chosen(possible, sure_bits), cadence)
    == choices.filter_map(used => next_expected(used, cadence)).max()
}

fn chosen(possible: [Day], bits: u8) -> List<Day> {
  var used = List<Day>()
  for at, each_day in possible {
    if ((bits >> at) & 1) == 1 { used.push(each_day) }
  }

  used
}
