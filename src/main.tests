// These tests run the real server on a simulated network, disk and clock, which starts on
// 2027-03-01.
import json
import tasks
import server/access_test { Customer }
import server/request_search
import server/scenarios { Reply, TestClient, anonymous, day, kill, start, wait }
import server/two_worlds
import ./scenes/helpers {
  add_partner, add_template, add_vat_after, all_shown, announce_contacts, call, call_ago,
  call_invoice, call_report, date_ago, expect_both, expect_broader, expect_parents, gateway,
  has_no_date, inline_contact, invoice, invoices, issue_key, make_usual_calls, post_calls,
  readiness, retire, row, set_apps, sign, since, staff, staff_see, target, told, total_calls,
  unsign, with_acme, with_data, with_server,
}

with scenarios

// The server saved this before tallies had layers. It had /invoices/{id} and /reports/{name}, was
// sent these calls for ann, and was then given /reports/vat.
// - billy: `contact` on 2026-01-01, and `contact.name` on 2027-01-01
// - star: `*` on 2027-01-01
// - billy: /reports/vat on 2026-05-19, 2026-08-18 and 2026-11-17
// - gone: `contact` and /reports/vat on 2026-01-01
const old_data: [(Str, [u8])] = embed "../test/old_data/"

test "old data opens, and warns of each app that may name a parent whole" {
  with_data(old_data, () => {
    acme = add_partner("acme", ["billy"])
    expect total_calls() == 4
    expect_parents(acme, retire("r", [invoice("contact.fax")]), `["billy","star"]`)
  })
}

test "old data warns of a job that a broader template counted, across a restart" {
  with_data(old_data, () => {
    acme = add_partner("acme", ["billy"])
    _ = retire("r", [target("/reports/vat")])
    _ = post_calls([call_ago(0, "gone", "ann", "/reports/sales")])
    expect_broader(acme, `["billy"]`)
    kill()
    start([])
    expect_broader(acme, `["billy"]`)
  })
}

test "staff sign off any app, and withdraw that" {
  with_acme(_ => {
    _ = retire("r", [invoice("contact")])
    make_usual_calls()
    first = sign(staff(), "billy", 61)
    expect first.status() == 201 and first.body == row("billy", 61, "broken", 61)
    expect sign(staff(), "unseen", 60).body == row("unseen", 60, "holds", none)
    kill()
    start([])
    second = sign(staff(), "billy", 60)
    expect second.status() == 200 and second.body == row("billy", 60, "holds", 61)
    expect unsign(staff(), "billy").status() == 204 and unsign(staff(), "billy").status() == 404

    expect staff().delete("/retirements/r").status() == 204
    _ = retire("r", [invoice("contact")])
    expect unsign(staff(), "unseen").status() == 404
  })
}

test "an app can be signed off whatever its name has in it, if that could be an app's" {
  app = each("shop/eu", "/", "a b?%2F#", "é".repeat(100))
  with_acme(_ => {
    _ = retire("r", [invoice("contact")])
    call_invoice(3, app, "ann", "contact")
    expect sign(staff(), app.percent_encode(), 30).body == row(app, 30, "broken", 3)
    expect unsign(staff(), app.percent_encode()).status() == 204
    for bad in ["", "a".repeat(201)] { expect sign(staff(), bad, 30).status() == 404 }
  })
}

test "a partner can't reach a draft or another's app, or tell them from what's missing" {
  with_acme(acme => {
    _ = retire("r", [invoice("contact")])
    _ = (retire("draft", [target(invoices)], announced: false), set_apps("other", ["rival"]))
    other = issue_key("other")
    expect sign(other, "rival", 30).status() == 201
    missing = acme.put("/retirements/missing/sign-offs/billy", since(10))
    expect missing.status() == 404
    for (client, path) in [
      (acme, "missing/sign-offs/billy"),
      (acme, "draft/sign-offs/billy"),
      (acme, "r/sign-offs/rival"),
      (acme, "r/sign-offs/nobodys"),
      (staff(), "draft/sign-offs/billy"),
    ] {
      url = "/retirements/{path}"
      for reply in [client.put(url, since(10)), client.delete(url)] {
        expect reply.status() == 404 and reply.body == missing.body
      }
    }

    for reply in [sign(gateway(), "rival", 10), unsign(gateway(), "rival")] {
      expect reply.status() == 403
    }

    url = "/retirements/r"
    for reply in [
      acme.get(url),
      acme.put(url, staff().get(url).json_at("proposal")),
      acme.delete(url),
    ] {
      expect reply.status() == 403
    }

    _ = issue_key("other")
    expect sign(other, "rival", 10).status() == 401 and unsign(other, "rival").status() == 401
    expect unsign(staff(), "rival").status() == 204 and unsign(staff(), "nobodys").status() == 404
  })
}

test "a repeat under an idempotency key is checked and answered afresh" {
  with_acme(acme => {
    _ = retire("r", [invoice("contact")])
    (signing, withdrawing) =
      (acme.with_header("idempotency-key", "a"), acme.with_header("idempotency-key", "b"))
    expect sign(signing, "billy", 30).body == row("billy", 30, "holds", none)
    call_invoice(0, "billy", "ann", "contact")
    expect sign(signing, "billy", 30).body == row("billy", 30, "broken", 0)
    expect unsign(withdrawing, "billy").status() == 204

    _ = (sign(acme, "billy", 30), set_apps("acme", []))
    expect sign(signing, "billy", 30).status() == 404
    expect unsign(withdrawing, "billy").status() == 404
  })
}

test "when staff and a partner sign at once, only one of them is first" {
  with_acme(acme => {
    _ = retire("r", [invoice("contact")])
    statuses = simulate(only: [], () => {
      tasks.map_index(2, at => sign(if at == 0 { acme } else { staff() }, "billy", 30).status())
    })

    expect statuses.sorted() == [200, 201]
  })
}

test "a sign-off that holds leaves nobody outstanding, and changes no impact" {
  with_acme(acme => {
    _ = retire("r", [invoice("contact")])
    make_usual_calls()
    expect_both(acme, [], ["billy"], ["ann"])
    (impact, stages) = (staff_see("impact"), told(acme, "targets"))
    expect staff_see("impact.apps.0.app") == `"billy"`
      and staff_see("impact.customers") == `["ann"]`

    (reply, holds) = (sign(acme, "billy", 60), row("billy", 60, "holds", 61))
    expect reply.status() == 201 and reply.body == holds
    for _ in 0..2 {
      expect_both(acme, [holds], [], [])
      expect staff_see("impact") == impact
      expect told(acme, "targets") == stages and told(acme, "is_done") == "false"
      kill()
      start([])
    }

    expect unsign(acme, "billy").status() == 204
    expect_both(acme, [], ["billy"], ["ann"])
    expect unsign(acme, "billy").status() == 404
  })
}

test "each sign-off replaces the last, unless it's refused" {
  with_acme(acme => {
    _ = retire("r", [invoice("contact")])
    make_usual_calls()
    for (days, status, state) in [
      (61, 201, "broken"),
      (7, 200, "holds"),
      (6, 200, "waiting"),
      (-1, 200, "waiting"),
    ] {
      (reply, expected) = (sign(acme, "billy", days), row("billy", days, state, 61))
      expect reply.status() == status and reply.body == expected
      (apps, customers): (List<Text>, List<Text>) = if state == "holds" {
        ([], [])
      } else {
        (["billy"], ["ann"])
      }

      expect_both(acme, [expected], apps, customers)
    }

    for body in [since(-2), `{"since":"1999-12-31"}`, `{"since":"2026-02-30"}`, `{}`] {
      expect acme.put("/retirements/r/sign-offs/billy", body).status() == 400
    }

    expect staff_see("readiness.sign_offs.0") == row("billy", -1, "waiting", 61)
    wait(day * 7)
    expect staff_see("readiness.sign_offs.0.state") == `"waiting"`
    wait(day)
    expect staff_see("readiness.sign_offs.0.state") == `"holds"`
  })
}

test "a call that arrives later breaks a sign-off, if it's to a target and isn't too old" {
  with_acme(acme => {
    _ = retire("r", [invoice("contact")])
    make_usual_calls()
    _ = sign(acme, "billy", 60)
    for (days, field) in [(0, "contacts"), (61, "contact.address.city")] {
      call_invoice(days, "billy", "bob", field)
      expect staff_see("readiness") == readiness([row("billy", 60, "holds", 61)], [], [])
    }

    call_invoice(60, "billy", "bob", "contact.address.city")
    expect staff_see("readiness")
      == readiness([row("billy", 60, "broken", 60)], ["billy"], ["ann", "bob"])
  })
}

test "a call that came before its template breaks a sign-off too" {
  with_acme(acme => {
    _ = retire("r", [invoice("contact")])
    _ = post_calls([call_ago(5, "billy", "ann", "/late")])
    _ = (add_template("/late"), retire("r", [target("/late")]))
    broken = row("billy", 30, "broken", 5)
    expect sign(acme, "billy", 30).body == broken
    expect_both(acme, [broken], ["billy"], ["ann"])
  })
}

test "a sign-off outlasts edits of its retirement, but clears no new target" {
  with_acme(acme => {
    _ = retire("r", [invoice("contact")])
    make_usual_calls()
    _ = sign(acme, "billy", 60)
    ready = readiness([row("billy", 60, "holds", 61)], [], [])
    outdated = readiness([row("billy", 60, "outdated", 61)], ["billy"], ["ann"])
    expect retire("r", [invoice("contact.fax")]).json_at("readiness") == ready
    expect retire("r", [invoice("contact"), invoice("total")]).json_at("readiness") == outdated
    expect retire("r", [invoice("")]).json_at("readiness") == outdated
    _ = add_template(`/contacts/{id}`)
    for announced in [true, false, true] {
      expect retire("r", [inline_contact()], announced: announced).json_at("readiness") == ready
    }

    expect retire("r2", [inline_contact()], announced: false).json_at("readiness.sign_offs") == "[]"
    _ = staff().delete("/retirements/r2")
    expect staff_see("readiness") == ready
    _ = staff().delete("/retirements/r")
    expect retire("r", [invoice("contact")]).json_at("readiness")
      == readiness([], ["billy"], ["ann"])
  })
}

test "a partner's readiness is that of its own apps, and a sign-off moves with its app" {
  with_acme(acme => {
    _ = retire("r", [invoice("contact")])
    make_usual_calls()
    call_invoice(70, "billy", "bob", "contact")
    call_invoice(20, "rival", "ann", "contact")
    _ = sign(acme, "billy", 60)
    (billy, rival) = (row("billy", 60, "holds", 61), row("rival", 10, "holds", 20))
    expect staff_see("readiness") == readiness([billy], ["rival"], ["ann"])
    expect staff_see("impact.app_count") == "2" and staff_see("impact.customers") == `["ann","bob"]`
    expect told(acme, "readiness") == readiness([billy], [], [], has_names: false)

    before = acme.get("/progress").body
    _ = sign(staff(), "rival", 10)
    expect staff_see("readiness") == readiness([billy, rival], [], [])
    expect acme.get("/progress").body == before

    _ = set_apps("acme", ["rival", "billy"])
    expect_both(acme, [billy, rival], [], [])
    _ = (staff().delete("/partners/acme"), set_apps("heir", ["billy", "rival"]))
    expect_both(issue_key("heir"), [billy, rival], [], [])
  })
}

test "a customer who changed apps is outstanding until the app that it used last is cleared" {
  (app, last_used) = each(("billy", 565), ("rival", 200))
  with_acme(acme => {
    _ = retire("r", [invoice("contact")])
    call_invoice(565, "billy", "ann", "contact")
    call_invoice(200, "rival", "ann", "contact")
    _ = sign(staff(), app, 30)
    customers: List<Text> = if app == "billy" { ["ann"] } else { [] }
    expect staff_see("readiness") == readiness([row(app, 30, "holds", last_used)], [], customers)
    expect told(acme, "readiness.is_ready") == "true"
    expect staff_see("impact.targets.0.status") == `"expected"`
    expect staff_see("impact.customers") == `["ann"]`
  })
}

test "a cleared app's later call doesn't take over a customer's habit" {
  cleared = each("three", "one")
  with_acme(_ => {
    _ = retire("r", [invoice("contact")])
    for (days, app) in [(565, "one"), (200, "two"), (150, cleared)] {
      call_invoice(days, app, "ann", "contact")
    }

    _ = sign(staff(), cleared, 30)
    first = row(cleared, 30, "holds", 150)
    expect staff_see("readiness") == readiness([first], [], ["ann"])
    _ = sign(staff(), "two", 30)
    expect staff_see("readiness") == readiness([first, row("two", 30, "holds", 200)], [], [])
  })
}

// Billy is in this list of warnings, and has no call that counts for the target.
fn expect_word_settles(acme: TestClient, warning: Str) {
  expect_both(acme, [], ["billy"], [])
  holds = row("billy", 30, "holds", none)
  expect sign(acme, "billy", 30).body == holds
  expect_both(acme, [holds], [], [])
  expect staff_see("impact.{warning}") == `["billy"]` and told(acme, warning) == `["billy"]`
  expect told(acme, "is_done") == "false"
}

test "a partner's word settles the doubt about a parent" {
  field = each("contact", "contact.*", "*")
  with_acme(acme => {
    _ = retire("r", [invoice("contact.fax")])
    call_invoice(0, "billy", "ann", field)
    expect_word_settles(acme, "apps_using_parents")
  })
}

test "a partner's word settles the doubt about a broader template" {
  with_acme(acme => {
    add_vat_after([5])
    _ = retire("r", [target("/reports/vat")])
    expect_word_settles(acme, "apps_under_broader_templates")
  })
}

test "an app in old data can be signed off" {
  with_data(old_data, () => {
    _ = retire("r", [invoice("contact.fax")])
    expect sign(add_partner("acme", ["billy"]), "billy", 30).status() == 201
    kill()
    start([])
    expect staff_see("readiness") == readiness([row("billy", 30, "holds", none)], ["star"], [])
  })
}

// Acme signs billy off while `other` is sent. Returns the status that acme gets.
fn sign_during(acme: TestClient, other: fn() -> Reply) -> Int {
  replies = simulate(only: [], () => {
    tasks.map_index(2, at => if at == 0 { sign(acme, "billy", 30) } else { other() })
  })

  expect replies[1].status() < 300
  replies[0].status()
}

test "a sign-off that comes as its retirement is withdrawn isn't left for the next" {
  with_acme(acme => {
    _ = retire("r", [invoice("contact")])
    expect sign_during(acme, () => staff().delete("/retirements/r")) is 201 | 404
    expect retire("r", [invoice("contact")]).json_at("readiness.sign_offs") == "[]"
  })
}

test "a sign-off that comes as a partner loses its right is saved just if it's accepted" {
  (loss, refusal) = each(("app", 404), ("announcement", 404), ("key", 401))
  with_acme(acme => {
    _ = retire("r", [invoice("contact")])
    status = sign_during(acme, () => match loss {
      "app" => set_apps("acme", [])
      "announcement" => retire("r", [invoice("contact")], announced: false)
      else => staff().post("/partners/acme/key", "")
    })

    expect status == if staff_see("readiness.sign_offs") == "[]" { refusal } else { 201 }
  })
}

test "a call that comes during a sign-off breaks it" {
  with_acme(acme => {
    _ = retire("r", [invoice("contact")])
    late = call_ago(30, "billy", "ann", "/invoices/1", "contact")
    expect sign_during(acme, () => post_calls([late])) == 201
    expect_both(acme, [row("billy", 30, "broken", 30)], ["billy"], ["ann"])
  })
}

test "a target that's added during a sign-off is signed for just if the reply counted it" {
  with_acme(acme => {
    _ = retire("r", [invoice("contact")])
    call_invoice(40, "billy", "ann", "total")
    replies = simulate(only: [], () => {
      tasks.map_index(2, at => if at == 0 {
        sign(acme, "billy", 30)
      } else {
        retire("r", [invoice("contact"), invoice("total")])
      })
    })

    state = if replies[0].json_at("last_used") == "null" { "outdated" } else { "holds" }
    expect staff_see("readiness.sign_offs.0") == row("billy", 30, state, 40)
  })
}

test "whatever fails, a sign-off or a withdrawal that was accepted is kept" {
  with_acme(acme => {
    _ = retire("r", [invoice("contact")])
    _ = sign(staff(), "rival", 30)
    replies = simulate(() => {
      tasks.map_index(2, at => if at == 0 {
        sign(acme, "billy", 30)
      } else {
        unsign(staff(), "rival")
      })
    })

    rows = staff_see("readiness.sign_offs")
    if replies[0].end is :status(200 | 201) { expect rows.contains("billy") }
    if replies[1].end is :status(204) { expect not rows.contains("rival") }
  })
}

fn deadline(date: Str, name: Str) -> Text {
  json.object().put("date", date).put("retirement", name).finish()
}

// The deadline of each target in the list at this path, as JSON, or "" if it's left out.
fn deadlines_in(reply: Reply, path: Str) -> List<Text> {
  List.filled_by(reply.int_at("{path}.size"), at => {
    is_shown = reply.json_at("{path}.{at}").contains("deadline")
    if is_shown { reply.json_at("{path}.{at}.deadline") } else { "" }
  })
}

fn staff_deadlines(name: Str) -> List<Text> {
  deadlines_in(staff().get("/retirements/{name}"), "impact.targets")
}

fn told_deadlines(partner: TestClient, name: Str) -> List<Text> {
  reply = partner.get("/progress")
  names =
    List.filled_by(reply.int_at("retirements.size"), at => reply.text_at("retirements.{at}.name"))
  deadlines_in(reply, "retirements.{names.find(name) else panic("it's announced")}.targets")
}

// Staff and the partner are shown these same deadlines.
fn expect_deadlines(partner: TestClient, name: Str, expected: [Text]) {
  expect staff_deadlines(name) == expected and told_deadlines(partner, name) == expected
}

// The only retirement is fax, and everyone is shown this date for it.
fn expect_dated(partner: TestClient, date: Str) {
  expect staff().get("/retirements/fax").text_at("proposal.removal_date") == date
  expect staff().get("/retirements").text_at("retirements.0.removal_date") == date
  expect partner.get("/progress").text_at("retirements.0.removal_date") == date
  expect_deadlines(partner, "fax", [deadline(date, "fax")])
}

test "a retirement's date is shown until it's saved without one" {
  with_acme(acme => {
    first = retire("fax", [invoice("contact.fax")])
    undated = all_shown(acme, "fax")
    expect has_no_date(first.body) and undated.all(body => has_no_date(body))

    expect retire("fax", [invoice("contact.fax")], "2027-06-01").status() == 200
    expect_dated(acme, "2027-06-01")
    dated = all_shown(acme, "fax")
    kill()
    start([])
    expect all_shown(acme, "fax") == dated

    later = retire("fax", [invoice("contact.fax")], "2027-09-01")
    expect later.text_at("proposal.removal_date") == "2027-09-01"
    expect deadlines_in(later, "impact.targets") == [deadline("2027-09-01", "fax")]
    expect staff().put("/retirements/fax", later.json_at("proposal")).body == later.body
    expect_dated(acme, "2027-09-01")

    expect retire("fax", [invoice("contact.fax")]).body == first.body
    expect all_shown(acme, "fax") == undated
  })
}

// A proposal whose date is this JSON, which needn't be a string.
fn proposal_dated(date: Str) -> Text {
  "\{\"targets\":[{json.encode(invoice("total"))}],\"announced\":true,\"removal_date\":{date}}"
}

test "a retirement's date is a day from 2000 to 2099, and a bad one changes nothing" {
  with_acme(acme => {
    _ = retire("fax", [invoice("contact.fax")], "2027-06-01")
    before = all_shown(acme, "fax")
    for bad in [
      `"1999-12-31"`,
      `"2100-01-01"`,
      `"2027-02-30"`,
      `"2027-06-01T00:00:00Z"`,
      "5",
      "21000",
      `"2027-6-1"`,
      `""`,
    ] {
      for name in ["fax", "new"] {
        reply = staff().put("/retirements/{name}", proposal_dated(bad))
        expect reply.status() == 400 and reply.text_at("field") == "removal_date"
      }

      expect all_shown(acme, "fax") == before
    }

    for date in ["2000-01-01", "2099-12-31"] {
      expect retire("fax", [invoice("contact.fax")], date).status() == 200
      expect_dated(acme, date)
    }

    expect staff().put("/retirements/fax", proposal_dated("null")).status() == 200
    expect all_shown(acme, "fax").all(body => has_no_date(body))
  })
}

test "a target goes early with its parent, until that retirement is withdrawn" {
  with_acme(acme => {
    _ = retire("fax", [invoice("contact.fax"), invoice("total")], "2027-06-01")
    _ = retire("inline", [invoice("contact")], "2027-03-01")
    own = deadline("2027-06-01", "fax")
    expect_deadlines(acme, "fax", [deadline("2027-03-01", "inline"), own])
    expect staff().get("/retirements/fax").text_at("proposal.removal_date") == "2027-06-01"
    expect told(acme, "removal_date") == `"2027-06-01"`

    expect staff().delete("/retirements/inline").status() == 204
    expect_deadlines(acme, "fax", [own, own])
  })
}

test "only a retirement that takes all of a target sets its deadline" {
  with_acme(acme => {
    _ = add_template("/invoices")
    _ = retire("inline", [invoice("contact")], "2027-06-01")
    for (name, other) in [
      ("part", invoice("contact.fax")),
      ("alike", invoice("contacts")),
      ("list", target("/invoices")),
      ("buyer", invoice("buyer").replaced_by(invoice("contact"))),
    ] {
      expect retire(name, [other], "2027-02-01").status() == 201
    }

    expect_deadlines(acme, "inline", [deadline("2027-06-01", "inline")])
    _ = retire("v1", [target(`/invoices/{number}`)], "2027-04-01")
    expect_deadlines(acme, "inline", [deadline("2027-04-01", "v1")])
  })
}

test "a tied deadline is the target's own retirement's, or else the first name's" {
  with_acme(acme => {
    for name in ["c", "b"] { _ = retire(name, [invoice("contact")], "2027-03-01") }
    _ = retire("a", [invoice("contact")])
    for (name, first) in [("a", "b"), ("b", "b"), ("c", "c")] {
      expect_deadlines(acme, name, [deadline("2027-03-01", first)])
    }

    expect all_shown(acme, "a").map(body => body.count("removal_date")) == [0, 2, 2]
  })
}

test "the reply to a PUT owes no deadline to the targets that it replaced" {
  with_acme(_ => {
    _ = retire("r", [invoice("contact")], "2027-03-01")
    _ = retire("other", [invoice("contact.fax")], "2027-05-01")
    reply = retire("r", [invoice("contact.fax"), invoice("contact.name")])
    expect deadlines_in(reply, "impact.targets") == [deadline("2027-05-01", "other"), ""]
  })
}

test "an unannounced retirement sets deadlines for staff, but not for partners" {
  date = each(none, some("2027-06-01"))
  with_acme(acme => {
    _ = retire("fax", [invoice("contact.fax")], date)
    (before, early) = (acme.get("/progress").body, deadline("2027-03-01", "draft"))
    _ = retire("draft", [invoice("contact")], "2027-03-01", announced: false)
    expect staff_deadlines("fax") == [early] and staff_deadlines("draft") == [early]
    expect acme.get("/progress").body == before
    expect staff().get("/partners/acme/progress").body == before

    _ = retire("draft", [invoice("contact")], "2027-03-01")
    expect_deadlines(acme, "fax", [early])
    _ = retire("draft", [invoice("contact")], "2027-03-01", announced: false)
    expect acme.get("/progress").body == before
  })
}

test "a date that has passed changes nothing else" {
  with_acme(acme => {
    call_invoice(61, "billy", "ann", "contact")
    _ = retire("inline", [invoice("contact")])
    expect acme.put("/retirements/inline/sign-offs/billy", since(60)).status() == 201
    (before, date) = (all_shown(acme, "inline"), date_ago(90))

    report = retire("inline", [invoice("contact")], date)
    expect_deadlines(acme, "inline", [deadline(date, "inline")])
    expect before == all_shown(acme, "inline").map(body => {
      body
        .replace(",\"removal_date\":\"{date}\"", "")
        .replace(",\"deadline\":{deadline(date, "inline")}", "")
    })

    expect report.text_at("impact.apps.0.app") == "billy"
    expect report.json_at("impact.customers") == `["ann"]`
    expect report.json_at("readiness") == readiness([row("billy", 60, "holds", 61)], [], [])
  })
}

test "when two retirements are dated at once, each reply has a deadline that could be right" {
  with_acme(acme => {
    _ = (
      retire("fax", [invoice("contact.fax")], "2027-01-01"),
      retire("inline", [invoice("contact")]),
    )
    replies = simulate(only: [], () => {
      tasks.map_index(2, at => if at == 0 {
        retire("fax", [invoice("contact.fax")], "2027-06-01")
      } else {
        retire("inline", [invoice("contact")], "2027-03-01")
      })
    })

    (own, early) = (deadline("2027-06-01", "fax"), deadline("2027-03-01", "inline"))
    shown = deadlines_in(replies[0], "impact.targets")
    expect shown == [own] or shown == [early]
    expect deadlines_in(replies[1], "impact.targets") == [early]
    expect_deadlines(acme, "fax", [early])
  })
}

// The server saved this before retirements had dates. In it, r retires an invoice's contact, and
// draft, which is unannounced, the whole invoice. Acme's app billy is signed off for r.
const undated_data: [(Str, [u8])] = embed "../test/undated_data/"

test "old retirements open with no date, and can be given one" {
  with_data(undated_data, () => {
    acme = issue_key("acme")
    expect all_shown(acme, "r").all(body => has_no_date(body))
    expect staff().get("/retirements").json_at("retirements")
      == `[{"name":"draft","announced":false},{"name":"r","announced":true}]`
    expect staff_see("proposal.targets.0.replacement.field") == `"buyer"`

    _ = retire("r", [invoice("contact")], "2027-06-01")
    kill()
    start([])
    expect told(acme, "removal_date") == `"2027-06-01"`
    expect told(acme, "readiness.sign_offs.0.state") == `"holds"`
  })
}

// The server saved this while a tally had a layer for each era, and a target could end in a
// wildcard.
// - Billy, which is acme's, named `contact.fax` and `lines.0.amount` of an invoice on 2027-01-01.
// - It called /reports/sales on 2026-08-18, on 2026-11-17, on 2026-05-19, and then on both
//   2026-09-15 and 2026-10-15. After each of those four, a template was added, from /reports/first
//   on.
// - r retires `contact.*` on 2027-06-01, for `contact.name`. Billy and idle signed from 2026-12-01.
// - The draft whole retires an invoice's `*`, for that of /reports/first.
const layered_data: [(Str, [u8])] = embed "../test/layered_data/"

test "old layers still tell which calls came before each template" {
  with_data(layered_data, () => {
    for _ in 0..2 {
      for name in ["first", "second", "third", "fourth"] {
        report = retire(name, [target("/reports/{name}")], announced: false)
        expect report.json_at("impact.apps_under_broader_templates")
          == if name == "third" { `["billy"]` } else { "[]" }
      }

      call_report("sales", [0, 130, 220], "total")
      kill()
      start([])
    }
  })
}

test "a target with a wildcard sets deadlines and is signed for as its field is" {
  with_acme(acme => {
    _ = retire("a", [invoice("contact.*")], "2027-03-01")
    _ = retire("b", [invoice("contact.fax")], "2027-06-01")
    expect_deadlines(acme, "b", [deadline("2027-03-01", "a")])

    expect acme.put("/retirements/a/sign-offs/billy", since(30)).status() == 201
    expect retire("a", [invoice("contact")], "2027-03-01").json_at("readiness.sign_offs.0")
      == row("billy", 30, "holds", none)
  })
}

test "saved retirements and sign-offs lose their wildcards, even if they would now be refused" {
  with_data(layered_data, () => {
    acme = issue_key("acme")
    for (name, field, new) in [("r", "contact", "contact.name"), ("whole", "", "")] {
      report = staff().get("/retirements/{name}")
      expect report.text_at("proposal.targets.0.field") == field
      expect report.text_at("proposal.targets.0.replacement.field") == new
      expect report.text_at("impact.targets.0.status") == "active"
      expect report.json_at("impact.customers") == `["ann"]`
    }

    expect told(acme, "remaining_apps") == `["billy"]` and told(acme, "is_done") == "false"
    expect staff().put("/retirements/r", staff_see("proposal")).status() == 400

    _ = retire("r", [invoice("contact")])
    kill()
    start([])
    expect staff_see("readiness.sign_offs.0.state") == `"broken"`
    expect staff_see("readiness.sign_offs.1.state") == `"holds"`
  })
}

test "a saved call that names a list's item is warned of too, and keeps its spelling" {
  with_data(layered_data, () => {
    report = retire("r", [invoice("lines.amount")])
    expect report.json_at("impact.apps_using_parents") == `["billy"]`
    expect told(issue_key("acme"), "is_done") == "false"
    expect staff().get("/usage").text_at("templates.0.usage.fields.1.fields.0.fields.0.field")
      == "lines.0.amount"
  })
}

// The next two tests add their own partners, and take a server in this form.
fn with_contacts_announced(scene: fn()) {
  with_server(() => {
    announce_contacts()
    scene()
  })
}

// A partner with one app, which uses a field that's being retired. The next two tests find each
// route by themselves, including any that's added later. A partner has just one key, so there's no
// spare to list as a leaver, and a scene tests that removing a partner ends its key.
fn set_up_partner(name: Str) -> Customer {
  partner = add_partner(name, ["{name}-app"])
  _ = post_calls([call("{name}-app", "{name}-customer", "/invoices/1", "contact.name")])
  _ = partner.put("/retirements/contacts/sign-offs/{name}-app", since(30))
  _ = add_template("/{name}-export")
  _ = retire("{name}-draft", [inline_contact()], announced: false)
  _ = retire("{name}-withdrawn", [inline_contact()], announced: false)
  _ = staff().delete("/retirements/{name}-withdrawn")
  Customer {
    people: [partner],
    staff: [staff(), gateway()],
    staff_only: [
      "/calls", "/templates", "/usage", "/unmatched", "/retirements", "/retirements/:name",
      "/partners/*",
    ],
  }
}

test "each route keeps partners apart" {
  set_time_limit(5m)
  access_test.run(with_contacts_announced, set_up_partner)
}

test "no sequence of requests breaks a rule" (seed: request_search.Seed) {
  request_search.run(with_contacts_announced, seed, set_up_partner)
}

// Acme's one call is a year after the rival's first, so that pooling them would make a yearly
// habit. They share a customer, and /late gets its template after its calls.
test "a partner can't tell what another's apps have called" {
  set_time_limit(5m)
  path = each("/invoices/1", "/late")
  two_worlds.run(with_server, worlds => {
    announce_contacts()
    (acme, rival) = (add_partner("acme", ["app"]), add_partner("rival", ["ap", "app2"]))
    _ = post_calls([call("app", "ann", path, "contact.name", "2026-06-01")])
    _ = worlds.secretly(owner: rival, outsiders: [acme, anonymous()], () => post_calls([
      call("ap", "ann", path, "contact.name", "2025-06-01"),
      call("app2", "bo", path, "contact"),
      call("app2", "ann", "/contacts/1", ""),
    ]))

    _ = add_template("/late")
    _ = retire("late", [target("/late")])
    try_to_change([acme, anonymous()], "late")
  })
}

test "a partner can't tell that a proposal has been drafted" {
  set_time_limit(5m)
  date = each(none, some("2027-03-01"))
  two_worlds.run(with_server, worlds => {
    announce_contacts()
    acme = add_partner("acme", ["app"])
    _ = post_calls([call("app", "ann", "/invoices/1", "contact.name total")])
    _ = worlds.secretly(owner: staff(), outsiders: [acme, anonymous()], () => {
      retire("a-draft", [target(invoices)], date, announced: false)
    })

    try_to_change([acme, anonymous()], "a-draft")
  })
}

test "a partner can't tell that another's app has been signed off" {
  set_time_limit(5m)
  two_worlds.run(with_server, worlds => {
    announce_contacts()
    (acme, rival) = (add_partner("acme", ["app"]), add_partner("rival", ["ap"]))
    call_invoice(565, "app", "ann", "contact")
    call_invoice(200, "ap", "ann", "contact")
    _ = worlds.secretly(owner: rival, outsiders: [acme, anonymous()], () => {
      rival.put("/retirements/contacts/sign-offs/ap", since(30))
    })

    try_to_change([acme, anonymous()], "contacts")
  })
}

// two_worlds can't make up these requests, but it compares their replies.
fn try_to_change(outsiders: [TestClient], retirement: Str) {
  for outsider in outsiders {
    _ = (outsider.delete("/retirements/{retirement}"), outsider.delete("/partners/rival"))
    for app in ["app", "ap"] {
      url = "/retirements/{retirement}/sign-offs/{app}"
      _ = (outsider.delete(url), outsider.put(url, since(30)))
    }
  }
}
