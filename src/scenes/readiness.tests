// What sign-offs do to a readiness.
import server/scenarios { TestClient, kill, start }
import ./helpers {
  add_template, add_vat_after, call_ago, call_invoice, expect_both, inline_contact, invoice,
  issue_key, make_usual_calls, post_calls, readiness, retire, row, set_apps, sign, staff, staff_see,
  target, told, unsign, with_acme,
}

with scenarios

test "a sign-off that holds leaves nobody outstanding, and changes no impact" {
  with_acme(acme => {
    _ = retire("r", [invoice("contact")])
    make_usual_calls()
    expect_both(acme, [], ["billy"], ["ann"])
    (impact, stages) = (staff_see("impact"), told(acme, "targets"))
    expect staff_see("impact.apps.0.app") == `"billy"`
      and staff_see("impact.customers") == `["ann"]`

    (reply, holds) = (sign(acme, "billy", 60), row("billy", 60, "holds", 61))
    expect reply.status() == 201 and reply.body == holds
    for _ in 0..2 {
      expect_both(acme, [holds], [], [])
      expect staff_see("impact") == impact
      expect told(acme, "targets") == stages and told(acme, "is_done") == "false"
      kill()
      start([])
    }

    expect unsign(acme, "billy").status() == 204
    expect_both(acme, [], ["billy"], ["ann"])
    expect unsign(acme, "billy").status() == 404
  })
}

test "a call that arrives later breaks a sign-off, if it's to a target and isn't too old" {
  with_acme(acme => {
    _ = retire("r", [invoice("contact")])
    make_usual_calls()
    _ = sign(acme, "billy", 60)
    for (days, field) in [(0, "contacts"), (61, "contact.address.city")] {
      call_invoice(days, "billy", "bob", field)
      expect staff_see("readiness") == readiness([row("billy", 60, "holds", 61)], [], [])
    }

    call_invoice(60, "billy", "bob", "contact.address.city")
    expect staff_see("readiness")
      == readiness([row("billy", 60, "broken", 60)], ["billy"], ["ann", "bob"])
  })
}

test "a call that came before its template breaks a sign-off too" {
  with_acme(acme => {
    _ = retire("r", [invoice("contact")])
    _ = post_calls([call_ago(5, "billy", "ann", "/late")])
    _ = (add_template("/late"), retire("r", [target("/late")]))
    broken = row("billy", 30, "broken", 5)
    expect sign(acme, "billy", 30).body == broken
    expect_both(acme, [broken], ["billy"], ["ann"])
  })
}

test "a sign-off outlasts edits of its retirement, but clears no new target" {
  with_acme(acme => {
    _ = retire("r", [invoice("contact")])
    make_usual_calls()
    _ = sign(acme, "billy", 60)
    ready = readiness([row("billy", 60, "holds", 61)], [], [])
    outdated = readiness([row("billy", 60, "outdated", 61)], ["billy"], ["ann"])
    expect retire("r", [invoice("contact.fax")]).json_at("readiness") == ready
    expect retire("r", [invoice("contact"), invoice("total")]).json_at("readiness") == outdated
    expect retire("r", [invoice("")]).json_at("readiness") == outdated
    _ = add_template(`/contacts/{id}`)
    for announced in [true, false, true] {
      expect retire("r", [inline_contact()], announced: announced).json_at("readiness") == ready
    }

    expect retire("r2", [inline_contact()], announced: false).json_at("readiness.sign_offs") == "[]"
    _ = staff().delete("/retirements/r2")
    expect staff_see("readiness") == ready
    _ = staff().delete("/retirements/r")
    expect retire("r", [invoice("contact")]).json_at("readiness")
      == readiness([], ["billy"], ["ann"])
  })
}

test "a partner's readiness is that of its own apps, and a sign-off moves with its app" {
  with_acme(acme => {
    _ = retire("r", [invoice("contact")])
    make_usual_calls()
    call_invoice(70, "billy", "bob", "contact")
    call_invoice(20, "rival", "ann", "contact")
    _ = sign(acme, "billy", 60)
    (billy, rival) = (row("billy", 60, "holds", 61), row("rival", 10, "holds", 20))
    expect staff_see("readiness") == readiness([billy], ["rival"], ["ann"])
    expect staff_see("impact.app_count") == "2" and staff_see("impact.customers") == `["ann","bob"]`
    expect told(acme, "readiness") == readiness([billy], [], [], has_names: false)

    before = acme.get("/progress").body
    _ = sign(staff(), "rival", 10)
    expect staff_see("readiness") == readiness([billy, rival], [], [])
    expect acme.get("/progress").body == before

    _ = set_apps("acme", ["rival", "billy"])
    expect_both(acme, [billy, rival], [], [])
    _ = (staff().delete("/partners/acme"), set_apps("heir", ["billy", "rival"]))
    expect_both(issue_key("heir"), [billy, rival], [], [])
  })
}

test "a customer who changed apps is outstanding until the app that it used last is cleared" {
  (app, last_used) = each(("billy", 565), ("rival", 200))
  with_acme(acme => {
    _ = retire("r", [invoice("contact")])
    call_invoice(565, "billy", "ann", "contact")
    call_invoice(200, "rival", "ann", "contact")
    _ = sign(staff(), app, 30)
    customers: List<Text> = if app == "billy" { ["ann"] } else { [] }
    expect staff_see("readiness") == readiness([row(app, 30, "holds", last_used)], [], customers)
    expect told(acme, "readiness.is_ready") == "true"
    expect staff_see("impact.targets.0.status") == `"expected"`
    expect staff_see("impact.customers") == `["ann"]`
  })
}

test "a cleared app's later call doesn't take over a customer's habit" {
  cleared = each("three", "one")
  with_acme(_ => {
    _ = retire("r", [invoice("contact")])
    for (days, app) in [(565, "one"), (200, "two"), (150, cleared)] {
      call_invoice(days, app, "ann", "contact")
    }

    _ = sign(staff(), cleared, 30)
    first = row(cleared, 30, "holds", 150)
    expect staff_see("readiness") == readiness([first], [], ["ann"])
    _ = sign(staff(), "two", 30)
    expect staff_see("readiness") == readiness([first, row("two", 30, "holds", 200)], [], [])
  })
}

// Billy is in this list of warnings, and has no call that counts for the target.
fn expect_word_settles(acme: TestClient, warning: Str) {
  expect_both(acme, [], ["billy"], [])
  holds = row("billy", 30, "holds", none)
  expect sign(acme, "billy", 30).body == holds
  expect_both(acme, [holds], [], [])
  expect staff_see("impact.{warning}") == `["billy"]` and told(acme, warning) == `["billy"]`
  expect told(acme, "is_done") == "false"
}

test "a partner's word settles the doubt about a parent" {
  field = each("contact", "contact.*", "*")
  with_acme(acme => {
    _ = retire("r", [invoice("contact.fax")])
    call_invoice(0, "billy", "ann", field)
    expect_word_settles(acme, "apps_using_parents")
  })
}

test "a partner's word settles the doubt about a broader template" {
  with_acme(acme => {
    add_vat_after([5])
    _ = retire("r", [target("/reports/vat")])
    expect_word_settles(acme, "apps_under_broader_templates")
  })
}
