import ./examples { day, uses_in }
import ./model { Field, Route, Run }

fn outline(node: Node) -> Text {
  "({node.field} {node.calls} {node.standing.value.status}{node.fields.map(child => " " + outline(child)).join("")})"
}

test "a node counts each call once, and has its fields in order" {
  uses =
    uses_in(["a c /old 2026-05-01 b.y b.x", "a d /old 2026-01-01 b.z b-2", "e c /old 2026-05-01"])
  root = Node.of("", uses, day("2026-06-01"))
  expect outline(root)
    == "( 3 active (b 2 active (b.x 1 active) (b.y 1 active) (b.z 1 abandoned)) (b-2 1 abandoned))"
  expect root.apps == ["a", "e"] and root.customer_count == 1
  expect root.fields[1].lapsed_apps == ["a"]
}

// The monthly calls fill the silence in the parent's own days.
test "a field isn't abandoned while a habit awaits something nested under it" {
  monthly = List.filled_by(12, month => "a c /old 2025-{(month + 1).zero_pad(2)}-15 tax.rate")
  lines = monthly + ["a c /old 2025-01-31 tax.total", "a c /old 2026-01-31 tax.total"]
  expect outline(Node.of("", uses_in(lines.map(line => line[..])), day("2026-12-01")))
    == "( 14 expected (tax 14 expected (tax.rate 12 abandoned) (tax.total 2 expected)))"
}

test "a tree's calls and dates agree with a plain model" (
  early: List<Run>,
  late: List<Run>,
  route: Route,
  days_on: u8,
) {
  (state, made) = model.play(early, late)
  today = model.day_after(days_on)
  root = of_template(state, Reader(state, :every_app), model.template(route), today)
  expect root.calls == made.count(call => call.route == route)

  for field in Field.all {
    calls = made.count(call => call.route == route and model.is_within(call.field, field))
    node = find(root, field.text)
    expect (node?.calls else 0) == calls
    if node is some(found) {
      expect found.standing.value == model.standing_of(made, [(route, field)], today)
      expect found.customer_count == model.customer_count(made, [(route, field)], today)
    }
  }
}

fn find(node: Node, field: Str) -> Node? {
  if node.field == field { return copy node }
  node.fields.filter_map(child => find(child, field)).first()
}
