import ./examples { add_calls, add_template }
import ./templates

fn call(path: Str, named: [Str]) -> Call {
  Call { app: "a", customer: "c", path, day: 20_000, fields: named.map(field => Text(field)) }
}

test "a call counts once for each field, however many parts of it are named" {
  counted = call("/", ["contact", "contact.name", "contact.fax", "total", "total"]).counted_fields()
  expect counted == Map.of_pairs([
    (Text(""), false),
    ("contact", false),
    ("contact.name", true),
    ("contact.fax", true),
    ("total", true),
  ])
}

test "calls add up under their template, or else under their path" {
  var state = State {}
  template = templates.Template.parse(`/bills/{id}`) else panic("that's a template")
  state.templates.insert(template.shape(), template)
  expect record(edit state, [call("/bills/1", ["a.b"]), call("/bills/2", []), call("/x", [])]) == 1
  expect state.usage.get((`/bills/{}`, "a", "c", ""))?.calls == 2
  expect state.usage.get((`/bills/{}`, "a", "c", "a"))?.calls == 1
  expect state.unmatched.all().keys() == [("a", "/x", "c", "")]
}

test "a tally gains a layer only for a new day after a narrower template" {
  var state = State {}
  add_template(edit state, `/bills/{id}`)
  for (added, date) in [
    ("/other", "2026-01-01"),
    ("/another", "2026-01-02"),
    ("/bills/summary", "2026-01-02"),
    ("/bills/totals", "2025-01-01"),
  ] {
    add_template(edit state, added)
    add_calls(edit state, ["a c /bills/1 {date}"])
  }

  tally = state.usage.get((`/bills/{}`, "a", "c", "")) else panic("it was called")
  expect tally.layers.map(layer => (layer.era, layer.days.list().size)) == [(1, 2), (5, 1)]
}
