// The usage tree, and the paths that match no template.
import server/scenarios { day, wait }
import ./helpers { add_template, call, post_calls, staff, with_server }

with scenarios

test "the usage tree awaits a quarterly field as time passes, and then gives it up" {
  with_server(() => {
    _ = add_template(`/returns/{id}`)
    for at, date in ["2026-06-30", "2026-09-30", "2026-12-31"] {
      _ = post_calls([call("tax", "ann", "/returns/{at}", "boxes[0].vat", date)])
    }

    vat = "templates.0.usage.fields.0.fields.0"
    tree = staff().get("/usage")
    expect tree.text_at("{vat}.field") == "boxes.vat" and tree.int_at("{vat}.calls") == 3
    expect tree.json_at("{vat}.habits")
      == `[{"cadence":"quarterly","next_expected":"2027-03-31","awaited_until":"2027-05-15"}]`

    wait(day * 75)
    expect staff().get("/usage").text_at("{vat}.status") == "expected"
    wait(day)
    expect staff().get("/usage").text_at("{vat}.status") == "abandoned"
  })
}

test "the usage tree can be narrowed to a template or an app" {
  with_server(() => {
    for template in [`/a/{id}`, "/b"] { _ = add_template(template) }
    _ = post_calls([call("one", "c", "/a/1", "x"), call("two", "c", "/a/1", "y")])
    tree = staff().get("/usage?template=/a/%7Bkey%7D&app=two")
    expect tree.int_at("templates.size") == 1 and tree.int_at("templates.0.usage.calls") == 1
    expect staff().get("/usage").text_at("templates.1.usage.status") == "never_used"
    expect staff().get("/usage?template=/c").status() == 404
  })
}

test "staff see the paths that match no template, until one is added" {
  with_server(() => {
    _ = post_calls([call("a", "c", "/x/1?key=secret", "f"), call("b", "c", "/x/1", "")])
    _ = post_calls([call("a", "c", "/a", "")])
    expect staff().get("/unmatched").body
      == `{"calls":3,"path_count":2,"busiest":[{"path":"/x/1","calls":2},{"path":"/a","calls":1}]}`

    _ = add_template(`/x/{id}`)
    expect staff().get("/unmatched").int_at("calls") == 1
    expect staff().get("/usage").int_at("templates.0.usage.calls") == 2
  })
}
