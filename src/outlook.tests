import ./examples { day }

// The outlook for these dates, which are separated by spaces.
fn used_on(dates: Str) -> Outlook {
  used = dates.words().map(text => day(text))
  var set = DaySet.of(used[0])
  for each_day in used { set.add_all(DaySet.of(each_day)) }
  Outlook.of(set)
}

expect Outlook {}.status(20_000) == :never_used

test "a use without a habit is abandoned after 100 quiet days" {
  outlook = used_on("2026-01-01")
  expect outlook.status(day("2026-04-11")) == :active
  expect outlook.status(day("2026-04-12")) == :abandoned
}

test "a quarterly habit is awaited until 45 days after its next use" {
  outlook = used_on("2025-09-30 2025-12-31 2026-03-31")
  expect outlook.status(day("2026-06-30")) == :active
  expect outlook.status(day("2026-08-14")) == :expected
  expect outlook.status(day("2026-08-15")) == :abandoned
}

test "a quarterly job is awaited through its long quarter" {
  outlook = used_on("2026-04-28 2026-07-28 2026-10-28")
  habit = Habit {
    cadence: :quarterly,
    next_expected: date_of(day("2027-01-28")),
    awaited_until: date_of(day("2027-03-14")),
  }

  standing = outlook.standing(day(each("2027-02-19", "2027-03-14")))
  expect standing.status == :expected and standing.habits == [habit]
  expect outlook.status(day("2027-03-15")) == :abandoned
}

test "a yearly habit is awaited for a year and 45 days" {
  outlook = used_on("2025-01-20 2026-01-31")
  expect outlook.status(day(each("2026-06-01", "2027-01-31", "2027-03-17"))) == :expected
  expect outlook.status(day("2027-03-18")) == :abandoned
}

test "one thing's later use doesn't hide another's habit" {
  outlook = used_on("2025-01-31 2026-01-31").combined_with(used_on("2026-03-01"))
  expect outlook.last_used == day("2026-03-01")
  expect outlook.status(day("2026-12-01")) == :expected
}
