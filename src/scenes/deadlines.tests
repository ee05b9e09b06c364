// Retirements' dates, and their targets' deadlines.
import json
import tasks
import server/scenarios { Reply, TestClient, kill, start }
import ./helpers {
  add_template, all_shown, call_invoice, date_ago, has_no_date, invoice, readiness, retire, row,
  since, staff, target, told, with_acme,
}

with scenarios

fn deadline(date: Str, name: Str) -> Text {
  json.object().put("date", date).put("retirement", name).finish()
}

// The deadline of each target in the list at this path, as JSON, or "" if it's left out.
fn deadlines_in(reply: Reply, path: Str) -> List<Text> {
  List.filled_by(reply.int_at("{path}.size"), at => {
    is_shown = reply.json_at("{path}.{at}").contains("deadline")
    if is_shown { reply.json_at("{path}.{at}.deadline") } else { "" }
  })
}

fn staff_deadlines(name: Str) -> List<Text> {
  deadlines_in(staff().get("/retirements/{name}"), "impact.targets")
}

fn told_deadlines(partner: TestClient, name: Str) -> List<Text> {
  reply = partner.get("/progress")
  names =
    List.filled_by(reply.int_at("retirements.size"), at => reply.text_at("retirements.{at}.name"))
  deadlines_in(reply, "retirements.{names.find(name) else panic("it's announced")}.targets")
}

// Staff and the partner are shown these same deadlines.
fn expect_deadlines(partner: TestClient, name: Str, expected: [Text]) {
  expect staff_deadlines(name) == expected and told_deadlines(partner, name) == expected
}

// The only retirement is fax, and everyone is shown this date for it.
fn expect_dated(partner: TestClient, date: Str) {
  expect staff().get("/retirements/fax").text_at("proposal.removal_date") == date
  expect staff().get("/retirements").text_at("retirements.0.removal_date") == date
  expect partner.get("/progress").text_at("retirements.0.removal_date") == date
  expect_deadlines(partner, "fax", [deadline(date, "fax")])
}

test "a retirement's date is shown until it's saved without one" {
  with_acme(acme => {
    first = retire("fax", [invoice("contact.fax")])
    undated = all_shown(acme, "fax")
    expect has_no_date(first.body) and undated.all(body => has_no_date(body))

    expect retire("fax", [invoice("contact.fax")], "2027-06-01").status() == 200
    expect_dated(acme, "2027-06-01")
    dated = all_shown(acme, "fax")
    kill()
    start([])
    expect all_shown(acme, "fax") == dated

    later = retire("fax", [invoice("contact.fax")], "2027-09-01")
    expect later.text_at("proposal.removal_date") == "2027-09-01"
    expect deadlines_in(later, "impact.targets") == [deadline("2027-09-01", "fax")]
    expect staff().put("/retirements/fax", later.json_at("proposal")).body == later.body
    expect_dated(acme, "2027-09-01")

    expect retire("fax", [invoice("contact.fax")]).body == first.body
    expect all_shown(acme, "fax") == undated
  })
}

// A proposal whose date is this JSON, which needn't be a string.
fn proposal_dated(date: Str) -> Text {
  "\{\"targets\":[{json.encode(invoice("total"))}],\"announced\":true,\"removal_date\":{date}}"
}

test "a retirement's date is a day from 2000 to 2099, and a bad one changes nothing" {
  with_acme(acme => {
    _ = retire("fax", [invoice("contact.fax")], "2027-06-01")
    before = all_shown(acme, "fax")
    for bad in [
      `"1999-12-31"`,
      `"2100-01-01"`,
      `"2027-02-30"`,
      `"2027-06-01T00:00:00Z"`,
      "5",
      "21000",
      `"2027-6-1"`,
      `""`,
    ] {
      for name in ["fax", "new"] {
        reply = staff().put("/retirements/{name}", proposal_dated(bad))
        expect reply.status() == 400 and reply.text_at("field") == "removal_date"
      }

      expect all_shown(acme, "fax") == before
    }

    for date in ["2000-01-01", "2099-12-31"] {
      expect retire("fax", [invoice("contact.fax")], date).status() == 200
      expect_dated(acme, date)
    }

    expect staff().put("/retirements/fax", proposal_dated("null")).status() == 200
    expect all_shown(acme, "fax").all(body => has_no_date(body))
  })
}

test "a target goes early with its parent, until that retirement is withdrawn" {
  with_acme(acme => {
    _ = retire("fax", [invoice("contact.fax"), invoice("total")], "2027-06-01")
    _ = retire("inline", [invoice("contact")], "2027-03-01")
    own = deadline("2027-06-01", "fax")
    expect_deadlines(acme, "fax", [deadline("2027-03-01", "inline"), own])
    expect staff().get("/retirements/fax").text_at("proposal.removal_date") == "2027-06-01"
    expect told(acme, "removal_date") == `"2027-06-01"`

    expect staff().delete("/retirements/inline").status() == 204
    expect_deadlines(acme, "fax", [own, own])
  })
}

test "only a retirement that takes all of a target sets its deadline" {
  with_acme(acme => {
    _ = add_template("/invoices")
    _ = retire("inline", [invoice("contact")], "2027-06-01")
    for (name, other) in [
      ("part", invoice("contact.fax")),
      ("alike", invoice("contacts")),
      ("list", target("/invoices")),
      ("buyer", invoice("buyer").replaced_by(invoice("contact"))),
    ] {
      expect retire(name, [other], "2027-02-01").status() == 201
    }

    expect_deadlines(acme, "inline", [deadline("2027-06-01", "inline")])
    _ = retire("v1", [target(`/invoices/{number}`)], "2027-04-01")
    expect_deadlines(acme, "inline", [deadline("2027-04-01", "v1")])
  })
}

test "a target with a wildcard sets deadlines and is signed for as its field is" {
  with_acme(acme => {
    _ = retire("a", [invoice("contact.*")], "2027-03-01")
    _ = retire("b", [invoice("contact.fax")], "2027-06-01")
    expect_deadlines(acme, "b", [deadline("2027-03-01", "a")])

    expect acme.put("/retirements/a/sign-offs/billy", since(30)).status() == 201
    expect retire("a", [invoice("contact")], "2027-03-01").json_at("readiness.sign_offs.0")
      == row("billy", 30, "holds", none)
  })
}

test "a tied deadline is the target's own retirement's, or else the first name's" {
  with_acme(acme => {
    for name in ["c", "b"] { _ = retire(name, [invoice("contact")], "2027-03-01") }
    _ = retire("a", [invoice("contact")])
    for (name, first) in [("a", "b"), ("b", "b"), ("c", "c")] {
      expect_deadlines(acme, name, [deadline("2027-03-01", first)])
    }

    expect all_shown(acme, "a").map(body => body.count("removal_date")) == [0, 2, 2]
  })
}

test "the reply to a PUT owes no deadline to the targets that it replaced" {
  with_acme(_ => {
    _ = retire("r", [invoice("contact")], "2027-03-01")
    _ = retire("other", [invoice("contact.fax")], "2027-05-01")
    reply = retire("r", [invoice("contact.fax"), invoice("contact.name")])
    expect deadlines_in(reply, "impact.targets") == [deadline("2027-05-01", "other"), ""]
  })
}

test "an unannounced retirement sets deadlines for staff, but not for partners" {
  date = each(none, some("2027-06-01"))
  with_acme(acme => {
    _ = retire("fax", [invoice("contact.fax")], date)
    (before, early) = (acme.get("/progress").body, deadline("2027-03-01", "draft"))
    _ = retire("draft", [invoice("contact")], "2027-03-01", announced: false)
    expect staff_deadlines("fax") == [early] and staff_deadlines("draft") == [early]
    expect acme.get("/progress").body == before
    expect staff().get("/partners/acme/progress").body == before

    _ = retire("draft", [invoice("contact")], "2027-03-01")
    expect_deadlines(acme, "fax", [early])
    _ = retire("draft", [invoice("contact")], "2027-03-01", announced: false)
    expect acme.get("/progress").body == before
  })
}

test "a date that has passed changes nothing else" {
  with_acme(acme => {
    call_invoice(61, "billy", "ann", "contact")
    _ = retire("inline", [invoice("contact")])
    expect acme.put("/retirements/inline/sign-offs/billy", since(60)).status() == 201
    (before, date) = (all_shown(acme, "inline"), date_ago(90))

    report = retire("inline", [invoice("contact")], date)
    expect_deadlines(acme, "inline", [deadline(date, "inline")])
    expect before == all_shown(acme, "inline").map(body => {
      body
        .replace(",\"removal_date\":\"{date}\"", "")
        .replace(",\"deadline\":{deadline(date, "inline")}", "")
    })

    expect report.text_at("impact.apps.0.app") == "billy"
    expect report.json_at("impact.customers") == `["ann"]`
    expect report.json_at("readiness") == readiness([row("billy", 60, "holds", 61)], [], [])
  })
}

test "when two retirements are dated at once, each reply has a deadline that could be right" {
  with_acme(acme => {
    _ = (
      retire("fax", [invoice("contact.fax")], "2027-01-01"),
      retire("inline", [invoice("contact")]),
    )
    replies = simulate(only: [], () => {
      tasks.map_index(2, at => if at == 0 {
        retire("fax", [invoice("contact.fax")], "2027-06-01")
      } else {
        retire("inline", [invoice("contact")], "2027-03-01")
      })
    })

    (own, early) = (deadline("2027-06-01", "fax"), deadline("2027-03-01", "inline"))
    shown = deadlines_in(replies[0], "impact.targets")
    expect shown == [own] or shown == [early]
    expect deadlines_in(replies[1], "impact.targets") == [early]
    expect_deadlines(acme, "fax", [early])
  })
}
