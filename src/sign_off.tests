import ./examples { day, part, target }

// The verdict on 2026-06-01 for an app that signed for /old a.b and all of /new.
fn verdict_of(since: Str, retired: [Str], last_used: Str? = none) -> Verdict {
  signed = SignOff { since: day(since), parts: [part("/old a.b"), part("/new")] }
  targets = retired.map(text => target(text))
  signed.verdict(targets, last_used.map(date => day(date)), day("2026-06-01"))
}

test "a sign-off is for its targets and what's nested under them" {
  expect verdict_of("2026-01-01", ["/old a.b", "/old a.b.c.d", "/new", "/new x"]) == :holds
  unsigned = each("/old a", "/old a.bc", "/old", "/other a.b")
  expect verdict_of("2026-01-01", ["/old a.b", unsigned]) == :outdated
}

test "a call breaks a sign-off from its first day on" {
  expect verdict_of("2026-01-02", ["/new"], "2026-01-01") == :holds
  expect verdict_of("2026-01-02", ["/new"], each("2026-01-02", "2026-06-02")) == :broken
}

test "a sign-off waits for 7 days" {
  expect verdict_of("2026-05-25", ["/new"]) == :holds
  expect verdict_of(each("2026-05-26", "2026-06-01", "2026-06-02"), ["/new"]) == :waiting
}

test "outdated comes before broken, and broken before waiting" {
  expect verdict_of("2026-06-01", ["/old"], "2026-06-01") == :outdated
  expect verdict_of("2026-06-01", ["/new"], "2026-06-01") == :broken
}

test "a sign-off starts between 2000 and tomorrow" {
  today = day("2026-06-01")
  earliest = day("2000-01-01")
  for since in [earliest, today + 1] { expect first_day(date_of(since), today) == since }
  for since in [earliest - 1, today + 2] { expect first_day(date_of(since), today) is none }
}
