import bytes
import ./examples { add_calls, add_template }
import ./templates

fn call(path: Str, named: [Str]) -> Call {
  Call { app: "a", customer: "c", path, day: 20_000, fields: named.map(field => Text(field)) }
}

test "a call counts once for each field, however many parts of it are named" {
  counted = call("/", ["contact", "contact.name", "contact.fax", "total", "total"]).counted_fields()
  expect counted == Map.of_pairs([
    (Text(""), false),
    ("contact", false),
    ("contact.name", true),
    ("contact.fax", true),
    ("total", true),
  ])
}

test "calls add up under their template, or else under their path" {
  var state = State {}
  template = templates.Template.parse(`/bills/{id}`) else panic("that's a template")
  state.templates.insert(template.shape(), template)
  expect record(edit state, [call("/bills/1", ["a.b"]), call("/bills/2", []), call("/x", [])]) == 1
  expect state.usage.get((`/bills/{}`, "a", "c", ""))?.calls == 2
  expect state.usage.get((`/bills/{}`, "a", "c", "a"))?.calls == 1
  expect state.unmatched.all().keys() == [("a", "/x", "c", "")]
}

test "a day has the era of its first call, and only a narrower template starts one" {
  var state = State {}
  add_template(edit state, `/bills/{id}`)
  for (added, date) in [
    ("/other", "2026-01-01"),
    ("/another", "2026-01-02"),
    ("/bills/summary", "2026-01-02"),
    ("/bills/totals", "2025-01-01"),
  ] {
    add_template(edit state, added)
    add_calls(edit state, ["a c /bills/1 {date}"])
  }

  tally = state.usage.get((`/bills/{}`, "a", "c", "")) else panic("it was called")
  expect [1, 4, 5].map(era => tally.arrivals.days_by(tally.days, era).list().size) == [2, 2, 3]
}

// For each of some days in turn, a template is added that takes paths from /bills/{id}, and then
// that's called.
type DayCount = Int where 1 <= it <= 1200
type Stride = Int where -3 <= it <= 3
data Spell { start: u8, days: DayCount, stride: Stride, names_part: Bool }

// The tally of `a` after those. Its template's era is set by hand, since 5,000 real
// templates would take long to add.
fn tally_after(spells: [Spell], are_templates_first: Bool) -> Tally {
  var state = State {}, era = first_era
  add_template(edit state, `/bills/{id}`)
  for Spell { start, days, stride, names_part } in spells {
    for step in 0..days {
      if not are_templates_first { era += 1 }
      state.eras.put(`/bills/{}`, era)
      made = call("/bills/1", [if names_part { "a.b" } else { "a" }])
      _ = record(edit state, [Call { ..made, day: made.day + Int(start) + stride * step }])
    }
  }

  state.usage.get((`/bills/{}`, "a", "c", "a")) else panic("it was called")
}

fn size_of<T: Owned>(value: T) -> Int { bytes.memory_size(value) else panic("it has a size") }

// A batch rewrites each of its tallies, so its limits leave room for this much more in each.
test "whenever templates are added, they add at most 4 bytes a day to a tally, and 3,400 in all" (
  spells: [Spell; 3],
) {
  set_time_limit(5m)
  (between, first) = (tally_after(spells, false), tally_after(spells, true))
  allowed = min(4 * between.days.list().size, 3400)
  expect 4 * between.arrivals.changes.size <= allowed
  expect Tally { ..between, arrivals: first.arrivals } == first

  // The allocator rounds sizes up, as it does for a list of that many bytes.
  expect size_of(between) - size_of(first) <= size_of(List.filled(allowed, u8(0)))
}
