// These tests run the real server on a simulated network, disk and clock, which starts on
// 2027-03-01.
import json
import tasks
import server/access_test { Customer }
import server/request_search
import server/scenarios { Reply, TestClient, anonymous, kill, start }
import server/two_worlds
import ./scenes/helpers {
  add_partner, add_template, all_shown, announce_contacts, call, call_ago, call_invoice,
  call_report, date_ago, expect_broader, expect_parents, gateway, has_no_date, inline_contact,
  invoice, invoices, issue_key, post_calls, readiness, retire, row, sign, since, staff, staff_see,
  target, told, total_calls, with_acme, with_data, with_server,
}

with scenarios

// The server saved this before tallies had layers. It had /invoices/{id} and /reports/{name}, was
// sent these calls for ann, and was then given /reports/vat.
// - billy: `contact` on 2026-01-01, and `contact.name` on 2027-01-01
// - star: `*` on 2027-01-01
// - billy: /reports/vat on 2026-05-19, 2026-08-18 and 2026-11-17
// - gone: `contact` and /reports/vat on 2026-01-01
const old_data: [(Str, [u8])] = embed "../test/old_data/"

test "old data opens, and warns of each app that may name a parent whole" {
  with_data(old_data, () => {
    acme = add_partner("acme", ["billy"])
    expect total_calls() == 4
    expect_parents(acme, retire("r", [invoice("contact.fax")]), `["billy","star"]`)
  })
}

test "old data warns of a job that a broader template counted, across a restart" {
  with_data(old_data, () => {
    acme = add_partner("acme", ["billy"])
    _ = retire("r", [target("/reports/vat")])
    _ = post_calls([call_ago(0, "gone", "ann", "/reports/sales")])
    expect_broader(acme, `["billy"]`)
    kill()
    start([])
    expect_broader(acme, `["billy"]`)
  })
}

test "an app in old data can be signed off" {
  with_data(old_data, () => {
    _ = retire("r", [invoice("contact.fax")])
    expect sign(add_partner("acme", ["billy"]), "billy", 30).status() == 201
    kill()
    start([])
    expect staff_see("readiness") == readiness([row("billy", 30, "holds", none)], ["star"], [])
  })
}

fn deadline(date: Str, name: Str) -> Text {
  json.object().put("date", date).put("retirement", name).finish()
}

// The deadline of each target in the list at this path, as JSON, or "" if it's left out.
fn deadlines_in(reply: Reply, path: Str) -> List<Text> {
  List.filled_by(reply.int_at("{path}.size"), at => {
    is_shown = reply.json_at("{path}.{at}").contains("deadline")
    if is_shown { reply.json_at("{path}.{at}.deadline") } else { "" }
  })
}

fn staff_deadlines(name: Str) -> List<Text> {
  deadlines_in(staff().get("/retirements/{name}"), "impact.targets")
}

fn told_deadlines(partner: TestClient, name: Str) -> List<Text> {
  reply = partner.get("/progress")
  names =
    List.filled_by(reply.int_at("retirements.size"), at => reply.text_at("retirements.{at}.name"))
  deadlines_in(reply, "retirements.{names.find(name) else panic("it's announced")}.targets")
}

// Staff and the partner are shown these same deadlines.
fn expect_deadlines(partner: TestClient, name: Str, expected: [Text]) {
  expect staff_deadlines(name) == expected and told_deadlines(partner, name) == expected
}

// The only retirement is fax, and everyone is shown this date for it.
fn expect_dated(partner: TestClient, date: Str) {
  expect staff().get("/retirements/fax").text_at("proposal.removal_date") == date
  expect staff().get("/retirements").text_at("retirements.0.removal_date") == date
  expect partner.get("/progress").text_at("retirements.0.removal_date") == date
  expect_deadlines(partner, "fax", [deadline(date, "fax")])
}

test "a retirement's date is shown until it's saved without one" {
  with_acme(acme => {
    first = retire("fax", [invoice("contact.fax")])
    undated = all_shown(acme, "fax")
    expect has_no_date(first.body) and undated.all(body => has_no_date(body))

    expect retire("fax", [invoice("contact.fax")], "2027-06-01").status() == 200
    expect_dated(acme, "2027-06-01")
    dated = all_shown(acme, "fax")
    kill()
    start([])
    expect all_shown(acme, "fax") == dated

    later = retire("fax", [invoice("contact.fax")], "2027-09-01")
    expect later.text_at("proposal.removal_date") == "2027-09-01"
    expect deadlines_in(later, "impact.targets") == [deadline("2027-09-01", "fax")]
    expect staff().put("/retirements/fax", later.json_at("proposal")).body == later.body
    expect_dated(acme, "2027-09-01")

    expect retire("fax", [invoice("contact.fax")]).body == first.body
    expect all_shown(acme, "fax") == undated
  })
}

// A proposal whose date is this JSON, which needn't be a string.
fn proposal_dated(date: Str) -> Text {
  "\{\"targets\":[{json.encode(invoice("total"))}],\"announced\":true,\"removal_date\":{date}}"
}

test "a retirement's date is a day from 2000 to 2099, and a bad one changes nothing" {
  with_acme(acme => {
    _ = retire("fax", [invoice("contact.fax")], "2027-06-01")
    before = all_shown(acme, "fax")
    for bad in [
      `"1999-12-31"`,
      `"2100-01-01"`,
      `"2027-02-30"`,
      `"2027-06-01T00:00:00Z"`,
      "5",
      "21000",
      `"2027-6-1"`,
      `""`,
    ] {
      for name in ["fax", "new"] {
        reply = staff().put("/retirements/{name}", proposal_dated(bad))
        expect reply.status() == 400 and reply.text_at("field") == "removal_date"
      }

      expect all_shown(acme, "fax") == before
    }

    for date in ["2000-01-01", "2099-12-31"] {
      expect retire("fax", [invoice("contact.fax")], date).status() == 200
      expect_dated(acme, date)
    }

    expect staff().put("/retirements/fax", proposal_dated("null")).status() == 200
    expect all_shown(acme, "fax").all(body => has_no_date(body))
  })
}

test "a target goes early with its parent, until that retirement is withdrawn" {
  with_acme(acme => {
    _ = retire("fax", [invoice("contact.fax"), invoice("total")], "2027-06-01")
    _ = retire("inline", [invoice("contact")], "2027-03-01")
    own = deadline("2027-06-01", "fax")
    expect_deadlines(acme, "fax", [deadline("2027-03-01", "inline"), own])
    expect staff().get("/retirements/fax").text_at("proposal.removal_date") == "2027-06-01"
    expect told(acme, "removal_date") == `"2027-06-01"`

    expect staff().delete("/retirements/inline").status() == 204
    expect_deadlines(acme, "fax", [own, own])
  })
}

test "only a retirement that takes all of a target sets its deadline" {
  with_acme(acme => {
    _ = add_template("/invoices")
    _ = retire("inline", [invoice("contact")], "2027-06-01")
    for (name, other) in [
      ("part", invoice("contact.fax")),
      ("alike", invoice("contacts")),
      ("list", target("/invoices")),
      ("buyer", invoice("buyer").replaced_by(invoice("contact"))),
    ] {
      expect retire(name, [other], "2027-02-01").status() == 201
    }

    expect_deadlines(acme, "inline", [deadline("2027-06-01", "inline")])
    _ = retire("v1", [target(`/invoices/{number}`)], "2027-04-01")
    expect_deadlines(acme, "inline", [deadline("2027-04-01", "v1")])
  })
}

test "a tied deadline is the target's own retirement's, or else the first name's" {
  with_acme(acme => {
    for name in ["c", "b"] { _ = retire(name, [invoice("contact")], "2027-03-01") }
    _ = retire("a", [invoice("contact")])
    for (name, first) in [("a", "b"), ("b", "b"), ("c", "c")] {
      expect_deadlines(acme, name, [deadline("2027-03-01", first)])
    }

    expect all_shown(acme, "a").map(body => body.count("removal_date")) == [0, 2, 2]
  })
}

test "the reply to a PUT owes no deadline to the targets that it replaced" {
  with_acme(_ => {
    _ = retire("r", [invoice("contact")], "2027-03-01")
    _ = retire("other", [invoice("contact.fax")], "2027-05-01")
    reply = retire("r", [invoice("contact.fax"), invoice("contact.name")])
    expect deadlines_in(reply, "impact.targets") == [deadline("2027-05-01", "other"), ""]
  })
}

test "an unannounced retirement sets deadlines for staff, but not for partners" {
  date = each(none, some("2027-06-01"))
  with_acme(acme => {
    _ = retire("fax", [invoice("contact.fax")], date)
    (before, early) = (acme.get("/progress").body, deadline("2027-03-01", "draft"))
    _ = retire("draft", [invoice("contact")], "2027-03-01", announced: false)
    expect staff_deadlines("fax") == [early] and staff_deadlines("draft") == [early]
    expect acme.get("/progress").body == before
    expect staff().get("/partners/acme/progress").body == before

    _ = retire("draft", [invoice("contact")], "2027-03-01")
    expect_deadlines(acme, "fax", [early])
    _ = retire("draft", [invoice("contact")], "2027-03-01", announced: false)
    expect acme.get("/progress").body == before
  })
}

test "a date that has passed changes nothing else" {
  with_acme(acme => {
    call_invoice(61, "billy", "ann", "contact")
    _ = retire("inline", [invoice("contact")])
    expect acme.put("/retirements/inline/sign-offs/billy", since(60)).status() == 201
    (before, date) = (all_shown(acme, "inline"), date_ago(90))

    report = retire("inline", [invoice("contact")], date)
    expect_deadlines(acme, "inline", [deadline(date, "inline")])
    expect before == all_shown(acme, "inline").map(body => {
      body
        .replace(",\"removal_date\":\"{date}\"", "")
        .replace(",\"deadline\":{deadline(date, "inline")}", "")
    })

    expect report.text_at("impact.apps.0.app") == "billy"
    expect report.json_at("impact.customers") == `["ann"]`
    expect report.json_at("readiness") == readiness([row("billy", 60, "holds", 61)], [], [])
  })
}

test "when two retirements are dated at once, each reply has a deadline that could be right" {
  with_acme(acme => {
    _ = (
      retire("fax", [invoice("contact.fax")], "2027-01-01"),
      retire("inline", [invoice("contact")]),
    )
    replies = simulate(only: [], () => {
      tasks.map_index(2, at => if at == 0 {
        retire("fax", [invoice("contact.fax")], "2027-06-01")
      } else {
        retire("inline", [invoice("contact")], "2027-03-01")
      })
    })

    (own, early) = (deadline("2027-06-01", "fax"), deadline("2027-03-01", "inline"))
    shown = deadlines_in(replies[0], "impact.targets")
    expect shown == [own] or shown == [early]
    expect deadlines_in(replies[1], "impact.targets") == [early]
    expect_deadlines(acme, "fax", [early])
  })
}

// The server saved this before retirements had dates. In it, r retires an invoice's contact, and
// draft, which is unannounced, the whole invoice. Acme's app billy is signed off for r.
const undated_data: [(Str, [u8])] = embed "../test/undated_data/"

test "old retirements open with no date, and can be given one" {
  with_data(undated_data, () => {
    acme = issue_key("acme")
    expect all_shown(acme, "r").all(body => has_no_date(body))
    expect staff().get("/retirements").json_at("retirements")
      == `[{"name":"draft","announced":false},{"name":"r","announced":true}]`
    expect staff_see("proposal.targets.0.replacement.field") == `"buyer"`

    _ = retire("r", [invoice("contact")], "2027-06-01")
    kill()
    start([])
    expect told(acme, "removal_date") == `"2027-06-01"`
    expect told(acme, "readiness.sign_offs.0.state") == `"holds"`
  })
}

// The server saved this while a tally had a layer for each era, and a target could end in a
// wildcard.
// - Billy, which is acme's, named `contact.fax` and `lines.0.amount` of an invoice on 2027-01-01.
// - It called /reports/sales on 2026-08-18, on 2026-11-17, on 2026-05-19, and then on both
//   2026-09-15 and 2026-10-15. After each of those four, a template was added, from /reports/first
//   on.
// - r retires `contact.*` on 2027-06-01, for `contact.name`. Billy and idle signed from 2026-12-01.
// - The draft whole retires an invoice's `*`, for that of /reports/first.
const layered_data: [(Str, [u8])] = embed "../test/layered_data/"

test "old layers still tell which calls came before each template" {
  with_data(layered_data, () => {
    for _ in 0..2 {
      for name in ["first", "second", "third", "fourth"] {
        report = retire(name, [target("/reports/{name}")], announced: false)
        expect report.json_at("impact.apps_under_broader_templates")
          == if name == "third" { `["billy"]` } else { "[]" }
      }

      call_report("sales", [0, 130, 220], "total")
      kill()
      start([])
    }
  })
}

test "a target with a wildcard sets deadlines and is signed for as its field is" {
  with_acme(acme => {
    _ = retire("a", [invoice("contact.*")], "2027-03-01")
    _ = retire("b", [invoice("contact.fax")], "2027-06-01")
    expect_deadlines(acme, "b", [deadline("2027-03-01", "a")])

    expect acme.put("/retirements/a/sign-offs/billy", since(30)).status() == 201
    expect retire("a", [invoice("contact")], "2027-03-01").json_at("readiness.sign_offs.0")
      == row("billy", 30, "holds", none)
  })
}

test "saved retirements and sign-offs lose their wildcards, even if they would now be refused" {
  with_data(layered_data, () => {
    acme = issue_key("acme")
    for (name, field, new) in [("r", "contact", "contact.name"), ("whole", "", "")] {
      report = staff().get("/retirements/{name}")
      expect report.text_at("proposal.targets.0.field") == field
      expect report.text_at("proposal.targets.0.replacement.field") == new
      expect report.text_at("impact.targets.0.status") == "active"
      expect report.json_at("impact.customers") == `["ann"]`
    }

    expect told(acme, "remaining_apps") == `["billy"]` and told(acme, "is_done") == "false"
    expect staff().put("/retirements/r", staff_see("proposal")).status() == 400

    _ = retire("r", [invoice("contact")])
    kill()
    start([])
    expect staff_see("readiness.sign_offs.0.state") == `"broken"`
    expect staff_see("readiness.sign_offs.1.state") == `"holds"`
  })
}

test "a saved call that names a list's item is warned of too, and keeps its spelling" {
  with_data(layered_data, () => {
    report = retire("r", [invoice("lines.amount")])
    expect report.json_at("impact.apps_using_parents") == `["billy"]`
    expect told(issue_key("acme"), "is_done") == "false"
    expect staff().get("/usage").text_at("templates.0.usage.fields.1.fields.0.fields.0.field")
      == "lines.0.amount"
  })
}

// The next two tests add their own partners, and take a server in this form.
fn with_contacts_announced(scene: fn()) {
  with_server(() => {
    announce_contacts()
    scene()
  })
}

// A partner with one app, which uses a field that's being retired. The next two tests find each
// route by themselves, including any that's added later. A partner has just one key, so there's no
// spare to list as a leaver, and a scene tests that removing a partner ends its key.
fn set_up_partner(name: Str) -> Customer {
  partner = add_partner(name, ["{name}-app"])
  _ = post_calls([call("{name}-app", "{name}-customer", "/invoices/1", "contact.name")])
  _ = partner.put("/retirements/contacts/sign-offs/{name}-app", since(30))
  _ = add_template("/{name}-export")
  _ = retire("{name}-draft", [inline_contact()], announced: false)
  _ = retire("{name}-withdrawn", [inline_contact()], announced: false)
  _ = staff().delete("/retirements/{name}-withdrawn")
  Customer {
    people: [partner],
    staff: [staff(), gateway()],
    staff_only: [
      "/calls", "/templates", "/usage", "/unmatched", "/retirements", "/retirements/:name",
      "/partners/*",
    ],
  }
}

test "each route keeps partners apart" {
  set_time_limit(5m)
  access_test.run(with_contacts_announced, set_up_partner)
}

test "no sequence of requests breaks a rule" (seed: request_search.Seed) {
  request_search.run(with_contacts_announced, seed, set_up_partner)
}

// Acme's one call is a year after the rival's first, so that pooling them would make a yearly
// habit. They share a customer, and /late gets its template after its calls.
test "a partner can't tell what another's apps have called" {
  set_time_limit(5m)
  path = each("/invoices/1", "/late")
  two_worlds.run(with_server, worlds => {
    announce_contacts()
    (acme, rival) = (add_partner("acme", ["app"]), add_partner("rival", ["ap", "app2"]))
    _ = post_calls([call("app", "ann", path, "contact.name", "2026-06-01")])
    _ = worlds.secretly(owner: rival, outsiders: [acme, anonymous()], () => post_calls([
      call("ap", "ann", path, "contact.name", "2025-06-01"),
      call("app2", "bo", path, "contact"),
      call("app2", "ann", "/contacts/1", ""),
    ]))

    _ = add_template("/late")
    _ = retire("late", [target("/late")])
    try_to_change([acme, anonymous()], "late")
  })
}

test "a partner can't tell that a proposal has been drafted" {
  set_time_limit(5m)
  date = each(none, some("2027-03-01"))
  two_worlds.run(with_server, worlds => {
    announce_contacts()
    acme = add_partner("acme", ["app"])
    _ = post_calls([call("app", "ann", "/invoices/1", "contact.name total")])
    _ = worlds.secretly(owner: staff(), outsiders: [acme, anonymous()], () => {
      retire("a-draft", [target(invoices)], date, announced: false)
    })

    try_to_change([acme, anonymous()], "a-draft")
  })
}

test "a partner can't tell that another's app has been signed off" {
  set_time_limit(5m)
  two_worlds.run(with_server, worlds => {
    announce_contacts()
    (acme, rival) = (add_partner("acme", ["app"]), add_partner("rival", ["ap"]))
    call_invoice(565, "app", "ann", "contact")
    call_invoice(200, "ap", "ann", "contact")
    _ = worlds.secretly(owner: rival, outsiders: [acme, anonymous()], () => {
      rival.put("/retirements/contacts/sign-offs/ap", since(30))
    })

    try_to_change([acme, anonymous()], "contacts")
  })
}

// two_worlds can't make up these requests, but it compares their replies.
fn try_to_change(outsiders: [TestClient], retirement: Str) {
  for outsider in outsiders {
    _ = (outsider.delete("/retirements/{retirement}"), outsider.delete("/partners/rival"))
    for app in ["app", "ap"] {
      url = "/retirements/{retirement}/sign-offs/{app}"
      _ = (outsider.delete(url), outsider.put(url, since(30)))
    }
  }
}
