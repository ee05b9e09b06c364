// These tests break each rule in `State.rules` on purpose. The routes never do, so nothing else
// would notice if a rule were weakened or removed.
import ./arrivals { Arrivals }
import ./days { DaySet }
import ./tally { Tally, TallyKey }

// Returns whether the rules allow this edit, starting from a State that has the template /0, two
// calls in each table of tallies, the retirements r and draft, and the partner acme. Its app billy
// and the app rival are signed off for r.
fn is_allowed(make_edit: fn(edit State)) -> Bool { may_edit("sam", access.staff_role, make_edit) }

fn may_acme(make_edit: fn(edit State)) -> Bool { may_edit("partner:acme", 0, make_edit) }

fn may_edit(id: Str, role: Int, make_edit: fn(edit State)) -> Bool {
  var before = State {}
  add_template(edit before, 0)
  before.usage.insert(tally_key, tally(2))
  before.unmatched.insert(tally_key, tally(2))
  before.retirements.insert("r", Retirement { targets: [], is_announced: true })
  before.retirements.insert("draft", Retirement { targets: [], is_announced: false })
  before.partners.insert("acme", Partner { apps: ["billy"], key_hash: none })
  for app in ["billy", "rival"] { sign(edit before, "r", app) }
  var after = copy before, tx = saved_state.fake_tx(id, Moment.epoch(), role)
  make_edit(edit after)
  saved_state.run_rules(before, after, edit tx)
  tx.broken_rule is none
}

const tally_key: TallyKey = ("a", "b", "c", "d")

fn tally(calls: Size) -> Tally { Tally { ..Tally.of_call(20_000, 1, true), calls } }

fn add_template(edit state: State, number: Int) {
  state.templates.put("/{number}", Template.parse("/{number}") else panic("that's a template"))
}

test "a template is never changed or removed" {
  expect not is_allowed(state => state.templates.remove("/0"))
}

test "there are at most 5,000 templates" {
  expect is_allowed(state => for i in 1..5000 { add_template(edit state, i) })
  expect not is_allowed(state => for i in 1..5001 { add_template(edit state, i) })
}

test "a recorded call is never lost" {
  expect is_allowed(state => state.usage.put(tally_key, tally(3)))
  expect not is_allowed(state => state.usage.put(tally_key, tally(1)))
  expect not is_allowed(state => state.unmatched.remove(tally_key))
}

test "a tally keeps its days, with the era of each, and whether its field was used whole" {
  is_matched = each(true, false)
  expect may_become(Tally { ..tally(3), days: days_on([19_000, 20_000, 20_001]) }, is_matched)
  other_day = each(19_936, 20_001, 20_064)
  expect not may_become(Tally { ..tally(3), days: days_on([other_day]) }, is_matched)
  (day, is_whole) = each((other_day, true), (20_000, false))
  for layers in [Tally.of_call(day, 1, is_whole).layers, []] {
    expect not may_become(Tally { ..tally(3), layers }, is_matched)
  }

  for arrivals in [Arrivals { first: 2 }, Arrivals.of(1, [20_000], [2])] {
    expect not may_become(Tally { ..tally(3), arrivals }, is_matched)
  }
}

fn may_become(now: Tally, is_matched: Bool) -> Bool {
  is_allowed(state => {
    if is_matched { state.usage.put(tally_key, now) } else { state.unmatched.put(tally_key, now) }
  })
}

fn days_on(used: [Int]) -> DaySet {
  var set = DaySet.of(used[0])
  for day in used { set.add_all(DaySet.of(day)) }
  set
}

fn sign(edit state: State, name: Str, app: Str) {
  state.sign_offs.put((name, app), SignOff { since: 20_000, parts: [] })
}

test "a sign-off never outlasts its retirement" {
  expect is_allowed(state => sign(edit state, "r", "other"))
  expect not is_allowed(state => sign(edit state, "missing", "other"))
  expect not is_allowed(state => state.retirements.remove("r"))
}

test "a partner signs only for its own apps, and what's announced" {
  expect may_acme(state => state.sign_offs.remove(("r", "billy")))
  expect not may_acme(state => state.sign_offs.remove(("r", "rival")))
  expect not may_acme(state => sign(edit state, "r", "other"))
  expect not may_acme(state => sign(edit state, "draft", "billy"))
}

test "a partner changes nothing but sign-offs" {
  expect not may_acme(state => add_template(edit state, 1))
  expect not may_acme(state => state.counted_under.put("/0", []))
  expect not may_acme(state => state.eras.put("/0", 2))
  expect not may_acme(state => state.usage.put(tally_key, tally(3)))
  expect not may_acme(state => state.unmatched.put(tally_key, tally(3)))
  expect not may_acme(state => state.retirements.remove("draft"))
  expect not may_acme(state => state.partners.remove("acme"))
}
