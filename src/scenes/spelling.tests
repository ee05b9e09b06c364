// The ways to write a target or a replacement.
import json
import server/scenarios
import ./helpers {
  add_invoices_and_contacts, call, call_invoice, contacts, invoice, post_calls, retire, target,
  told, with_acme, with_server,
}

with scenarios

test "each of a proposal's targets counts, however it and the calls are spelled" {
  with_server(() => {
    add_invoices_and_contacts()
    _ = post_calls([
      call("a", "ann", "/invoices/1", "lines[3].tax"),
      call("b", "bo", "/contacts/1", ""),
    ])
    targets = [target(`/invoices/{number}/`, "lines[].tax"), target(contacts)]
    expect retire("both", targets, announced: false).json_at("impact.customers") == `["ann","bo"]`
  })
}

test "a field with a dot in its brackets is recorded, and can be retired" {
  with_server(() => {
    add_invoices_and_contacts()
    expect post_calls([call("a", "ann", "/invoices/1", "filter[contact.name]")]).status() == 200
    report = retire("filter", [invoice("filter[contact]")], announced: false)
    expect report.json_at("impact.customers") == `["ann"]`
  })
}

test "a target's number in brackets is a position, so it retires the whole list" {
  with_acme(_ => {
    call_invoice(0, "billy", "ann", "lines[0].amount rates[2027]")
    report = retire("r", [invoice("rates[2019]")])
    expect report.text_at("impact.targets.0.field") == "rates"
    expect report.text_at("impact.targets.0.status") == "active"
    expect report.text_at("impact.apps.0.app") == "billy"
    expect report.json_at("impact.customers") == `["ann"]`
  })
}

test "a target's position in dots is just a spelling, and raises no warning" {
  field = each("lines.0.amount", "lines.*.amount")
  with_acme(_ => {
    call_invoice(0, "billy", "ann", "lines[0].amount rates[2027]")
    report = retire("r", [invoice(field)])
    expect report.text_at("impact.targets.0.field") == field
    expect report.text_at("impact.targets.0.status") == "never_used"
    for list in ["apps_using_parents", "apps_under_broader_templates"] {
      expect report.json_at("impact.{list}") == "[]"
    }
  })
}

test "a target's final wildcard stands for all that it's under" {
  (sent, shown) =
    each(("contact.*", "contact"), ("*", ""), ("contact.*.*", "contact"), ("[0].*", ""))
  with_acme(acme => {
    call_invoice(0, "billy", "ann", "contact.fax")
    report = retire("r", [invoice(sent)])
    expect report.text_at("impact.targets.0.status") == "active"
    expect report.text_at("impact.apps.0.app") == "billy"
    expect report.json_at("impact.customers") == `["ann"]` and told(acme, "is_done") == "false"
    for path in ["proposal.targets.0.field", "impact.targets.0.field"] {
      expect report.text_at(path) == shown
    }

    expect told(acme, "targets.0.field") == json.quote(shown)
  })
}

test "a target's final wildcard doesn't stand for what's only spelled alike" {
  with_acme(_ => {
    call_invoice(0, "billy", "ann", "contacts")
    expect retire("r", [invoice("contact.*")]).text_at("impact.targets.0.status") == "never_used"
  })
}

test "a replacement is checked and followed without its wildcard" {
  with_acme(acme => {
    for (field, new) in [
      ("contact.*", "contact.name"),
      ("contact.fax", "contact.*"),
      ("total", "*"),
    ] {
      reply = retire("r", [invoice(field).replaced_by(invoice(new))], announced: false)
      expect reply.status() == 400 and reply.text_at("field") == "targets[0].replacement"
    }

    call_invoice(0, "billy", "ann", "contact buyer.name")
    _ = retire("r", [invoice("contact").replaced_by(invoice("buyer.*"))])
    expect told(acme, "targets.0.replacement.field") == `"buyer"`
    expect told(acme, "targets.0.apps.0.stage") == `"started"`
  })
}
