// Saving a retirement, and who its report says is affected.
import json
import server/scenarios { day, kill, start, wait }
import ./helpers {
  Target, add_invoices_and_contacts, add_partner, add_template, announce_contacts, call, call_ago,
  inline_contact, invoice, invoices, post_calls, retire, set_apps, staff, staff_see, target, told,
  with_acme, with_server,
}

with scenarios

test "staff propose a retirement, and its report follows later calls" {
  with_server(() => {
    add_invoices_and_contacts()
    _ = post_calls([
      call("a", "ann", "/invoices/1", "contact.name contact.fax"),
      call("b", "ann", "/invoices/2", "contact.address.city"),
      call("c", "bo", "/invoices/3", "contact_id"),
      call("c", "bo", "/elsewhere", "contact"),
    ])

    report = retire("contacts", [inline_contact()], announced: false)
    expect report.status() == 201 and report.int_at("unmatched_calls") == 1
    expect report.int_at("impact.app_count") == 2 and report.int_at("impact.customer_count") == 1

    _ = post_calls([call("c", "bo", "/invoices/3", "contact")])
    kill()
    start([])
    expect staff().get("/retirements/contacts").json_at("impact.customers") == `["ann","bo"]`
    expect staff().put("/retirements/contacts", report.json_at("proposal")).status() == 200
    expect staff().get("/retirements").json_at("retirements")
      == `[{"name":"contacts","announced":false}]`

    expect staff().delete("/retirements/contacts").status() == 204
    expect staff().get("/retirements/contacts").status() == 404
  })
}

test "a proposal that can't be right is refused, and isn't saved" {
  with_server(() => {
    add_invoices_and_contacts()
    refused: List<(List<Target>, Str)> = [
      ([], "targets"),
      ([target(`/invoice/{id}`)], "targets[0].template"),
      ([invoice("a..b")], "targets[0].field"),
      ([target(invoices).replaced_by(target("/x"))], "targets[0].replacement.template"),
      ([target(invoices).replaced_by(target(`/invoices/{n}`))], "targets[0].replacement"),
    ]
    for (targets, field) in refused {
      reply = retire("bad", targets, announced: false)
      expect reply.status() == 400 and reply.text_at("field") == field
    }

    expect staff().get("/retirements").int_at("retirements.size") == 0
  })
}

test "a proposal has at most 200 targets" {
  with_acme(_ => {
    targets = List.filled_by(201, number => invoice("f{number}"))
    expect retire("r", targets[..200]).status() == 201
    reply = retire("r", targets)
    expect reply.status() == 400 and reply.text_at("field") == "targets"
    expect staff_see("proposal.targets") == json.encode(targets[..200])
  })
}

// Each return is for another customer, so only the app's days together show the habit.
test "staff and the partner see a quarterly app as affected until the same day" {
  with_server(() => {
    announce_contacts()
    acme = add_partner("acme", ["tax"])
    for at, date in ["2026-06-30", "2026-09-30", "2026-12-31"] {
      _ = post_calls([call("tax", "customer-{at}", "/invoices/{at}", "contact.vat", date)])
    }

    for (days_later, status, apps) in [(75, "expected", 1), (1, "abandoned", 0)] {
      wait(day * days_later)
      progress = acme.get("/progress")
      expect progress.text_at("retirements.0.targets.0.apps.0.status") == status
      expect progress.int_at("retirements.0.remaining_apps.size") == apps
      for report in [
        staff().get("/retirements/contacts"),
        retire("again", [inline_contact()], announced: false),
      ] {
        expect report.text_at("impact.targets.0.status") == status
        expect report.int_at("impact.app_count") == apps
      }
    }
  })
}

test "an app and its customer are affected while a quarterly run is late" {
  with_acme(acme => {
    _ = add_template("/returns")
    _ = post_calls([299, 208, 116].map(days => call_ago(days, "billy", "ann", "/returns")))
    report = retire("r", [target("/returns")])
    expect report.int_at("impact.app_count") == 1
      and report.json_at("impact.customers") == `["ann"]`
    expect told(acme, "remaining_apps") == `["billy"]`
  })
}

fn file_yearly_through_two_apps() {
  _ = add_template("/returns")
  _ = post_calls([
    call_ago(565, "billy", "ann", "/returns"),
    call_ago(200, "rival", "ann", "/returns"),
  ])
}

test "a customer who changed apps is affected, though neither app is" {
  with_acme(acme => {
    file_yearly_through_two_apps()
    report = retire("r", [target("/returns")])
    expect report.text_at("impact.targets.0.status") == "expected"
    expect report.json_at("impact.customers") == `["ann"]`
    expect report.int_at("impact.app_count") == 0 and report.int_at("impact.lapsed_apps.size") == 2
    for at in 0..2 {
      expect report.text_at("impact.lapsed_apps.{at}.status") == "abandoned"
      expect report.int_at("impact.lapsed_apps.{at}.customer_count") == 0
    }

    expect told(acme, "is_done") == "true" and told(acme, "remaining_customer_count") == "0"

    _ = set_apps("acme", ["billy", "rival"])
    expect told(acme, "remaining_apps") == "[]" and told(acme, "remaining_customer_count") == "1"
    expect told(acme, "is_done") == "false"
  })
}

test "a customer who changed apps is expected, even if somebody else called in between" {
  with_server(() => {
    file_yearly_through_two_apps()
    _ = post_calls([480, 360, 240].map(days => call_ago(days, "third", "bob", "/returns")))
    report = retire("r", [target("/returns")])
    expect report.json_at("impact.customers") == `["ann"]`
    for (reply, row) in [
      (report, "impact.targets.0"),
      (staff().get("/usage"), "templates.0.usage"),
    ] {
      expect reply.text_at("{row}.status") == "expected"
      expect reply.int_at("{row}.customer_count") == 1
    }
  })
}
