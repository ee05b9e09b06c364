fn day_at(text: Str) -> Day? { day_of(time.parse(text) else panic("that's a time")) }

expect day_at("1999-12-31T23:59:59Z") is none and day_at("2000-01-01T00:00:00Z") is not none
expect day_at("2999-12-31T23:59:59Z") is not none and day_at("3000-01-01T00:00:00Z") is none
expect day_at("2026-03-31T23:30:00-02:00") == day_at("2026-04-01T12:00:00Z")

test "a set lists the days that were added, in order and once each" (first: u8, others: List<u8>) {
  var set = DaySet.of(20_000 + Int(first)), model: List<Day> = [20_000 + Int(first)]
  for other in others {
    set.add_all(DaySet.of(20_000 + Int(other)))
    model.push_unique(20_000 + Int(other))
  }

  expect set.list() == model.sorted()
}

test "two sets merge, however far apart their days are" (a: Day, b: Day, c: Day, d: Day) {
  var left = DaySet.of(a), right = DaySet.of(c)
  left.add_all(DaySet.of(b))
  right.add_all(DaySet.of(d))
  left.add_all(right)
  expect left.list() == Set.of([a, b, c, d]).keys().sorted()
}

test "a set gives its latest days, and can lose a range of them" (
  first: u8,
  others: List<u8>,
  span: u8,
  range: (u8, u8),
) {
  all: List<Day> = Set.of(others + [first]).keys().sorted().map(day => 20_000 + Int(day))
  var set = DaySet.of(all[0])
  for day in all { set.add_all(DaySet.of(day)) }
  expect set.latest(span) == all.filter(day => all.all(other => other <= day + span))

  (from, until) = (20_000 + Int(range.0), 20_000 + Int(range.1))
  set.remove_range(from, until)
  expect set.list() == all.filter(day => not (from <= day < until))
}
