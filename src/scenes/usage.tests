// The usage tree, and the paths that match no template.
import server/scenarios { day, wait }
import ./helpers { add_template, call, post_calls, staff, with_acme, with_server }

with scenarios

test "the usage tree awaits a quarterly field as time passes, and then gives it up" {
  with_server(() => {
    _ = add_template(`/returns/{id}`)
    for at, date in ["2026-06-30", "2026-09-30", "2026-12-31"] {
      _ = post_calls([call("tax", "ann", "/returns/{at}", "boxes[0].vat", date)])
    }

    vat = "templates.0.usage.fields.0.fields.0"
    tree = staff().get("/usage")
    expect tree.text_at("{vat}.field") == "boxes.vat" and tree.int_at("{vat}.calls") == 3
    expect tree.json_at("{vat}.habits")
      == `[{"cadence":"quarterly","next_expected":"2027-03-31","awaited_until":"2027-05-15"}]`

    wait(day * 75)
    expect staff().get("/usage").text_at("{vat}.status") == "expected"
    wait(day)
    expect staff().get("/usage").text_at("{vat}.status") == "abandoned"
  })
}

test "a monthly habit is shown until 7 days after its next use was due" {
  with_acme(_ => {
    dates = ["2026-11-22", "2026-12-22", "2027-01-22"]
    _ = post_calls(dates.map(date => call("billy", "ann", "/invoices/1", "total", date)))

    total = "templates.0.usage.fields.0"
    monthly = `[{"cadence":"monthly","next_expected":"2027-02-22","awaited_until":"2027-03-01"}]`
    for habits in [monthly, "[]"] {
      tree = staff().get("/usage")
      expect tree.text_at("{total}.field") == "total" and tree.text_at("{total}.status") == "active"
      expect tree.json_at("{total}.habits") == habits
      wait(day)
    }
  })
}

test "the usage tree can be narrowed to a template or an app" {
  with_server(() => {
    for template in [`/a/{id}`, "/b"] { _ = add_template(template) }
    _ = post_calls([call("one", "c", "/a/1", "x"), call("two", "c", "/a/1", "y")])
    tree = staff().get("/usage?template=/a/%7Bkey%7D&app=two")
    expect tree.int_at("templates.size") == 1 and tree.int_at("templates.0.usage.calls") == 1
    expect staff().get("/usage").text_at("templates.1.usage.status") == "never_used"
    expect staff().get("/usage?template=/c").status() == 404
  })
}

test "staff see the paths that match no template, until one is added" {
  with_server(() => {
    _ = post_calls([call("a", "c", "/x/1?key=secret", "f"), call("b", "c", "/x/1", "")])
    _ = post_calls([call("a", "c", "/a", "")])
    expect staff().get("/unmatched").body
      == `{"calls":3,"path_count":2,"busiest":[{"path":"/x/1","calls":2},{"path":"/a","calls":1}]}`

    _ = add_template(`/x/{id}`)
    expect staff().get("/unmatched").int_at("calls") == 1
    expect staff().get("/usage").int_at("templates.0.usage.calls") == 2
  })
}

test "staff see the 200 busiest unmatched paths, and the totals of them all" {
  with_acme(_ => {
    paths = List.filled_by(201, number => "/p{number.zero_pad(3)}")
    _ = post_calls((paths + ["/p200"]).map(path => call("billy", "ann", path, "")))

    reply = staff().get("/unmatched")
    expect reply.int_at("calls") == 202 and reply.int_at("path_count") == 201
    expect reply.int_at("busiest.size") == 200
    expect reply.json_at("busiest.0") == `{"path":"/p200","calls":2}`
    for at in 1..200 {
      expect reply.text_at("busiest.{at}.path") == paths[at - 1]
      expect reply.int_at("busiest.{at}.calls") == 1
    }
  })
}
