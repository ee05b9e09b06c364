import ./examples { target }

// Each line has a retirement's name, its date or "-", and its one target. Returns the deadline of
// the first's.
fn deadline_of(lines: [Str]) -> Text {
  all = lines.map(line => {
    [name, date, ..] = line.words().list() else panic("it has a name and a date")
    retired = target(line[name.size + date.size + 2..])
    (
      Text(name),
      Retirement { targets: [retired], is_announced: true, removal_date: Date.parse(date) },
    )
  })

  (own_name, own) = all[0]
  found =
    Schedule.of(all).deadline(own.targets[0].part, own_name, own.removal_date) else return "none"
  "{found.date} {found.retirement}"
}

test "a target goes with whatever it's nested under" {
  outer = each("/old", "/old a", "/old a.b", "/old a.b.c")
  expect deadline_of(["own {each("-", "2027-06-01")} /old a.b.c", "other 2027-05-31 {outer}"])
    == "2027-05-31 other"
  expect deadline_of(["own 2027-05-30 /old a.b.c", "other 2027-05-31 {outer}"]) == "2027-05-30 own"
}

test "a target doesn't go with its parts, its siblings or what's spelled alike" {
  other =
    each("/old a.bc.d", "/old a.b", "/old a.bcd", "/old a.*.bc", "/old a.0", "/new", "/new a.bc")
  expect deadline_of(["own - /old a.bc", "other 2027-03-01 {other}"]) == "none"
}

test "a tie goes to the target's own retirement, and then to the first name at any depth" {
  (near, far) = each(("Z", "a"), ("a", "Z"))
  others: List<Text> = ["{near} 2027-03-01 /old a.b", "{far} 2027-03-01 /old"]
  expect deadline_of(["own 2027-03-01 /old a.b", others[0], others[1]]) == "2027-03-01 own"
  expect deadline_of(["own 2027-03-02 /old a.b", others[0], others[1]]) == "2027-03-01 Z"
}
