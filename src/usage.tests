import ./examples { add_calls, add_template, day, part, state_with }

test "calls from before and after a template was added make one habit" {
  var state = State {}
  add_calls(edit state, ["a c /tax/1 2025-07-01 due", "a c /tax/2 2025-10-01 due"])
  expect Reader(state, :every_app).unmatched == Map.of_pairs([(Text("/tax/1"), 1), ("/tax/2", 1)])

  add_template(edit state, `/tax/{id}`)
  add_calls(edit state, ["a c /tax/3 2026-01-01 due"])
  reader = Reader(state, :every_app)
  [use] = reader.uses_around(state, [part(`/tax/{}`)]).filter(use => use.field == "due")
    else panic("there's one use")
  expect use.totals.calls == 3 and use.outlook.quarterly == day("2026-04-01")
  expect reader.unmatched.is_empty()
}

test "a reader for some apps has nothing of the others" {
  var state = state_with(["a c /old 2026-01-01", "ab c /old 2026-01-01", "b c /old 2026-01-01"])
  add_calls(edit state, ["a c /late 2026-01-01", "ab c /late 2026-01-01", "b c /none 2026-01-01"])
  add_template(edit state, "/late")
  reader = Reader(state, :only(["a"]))
  expect reader.uses_around(state, [part(each("/old", "/late"))]).map(use => copy use.app) == ["a"]
  expect reader.unmatched.is_empty()
}
