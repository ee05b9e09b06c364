// The warning about parents, which is `apps_using_parents`.
import server/scenarios { Reply }
import ./helpers {
  call_ago, call_invoice, expect_parents, invoice, post_calls, retire, told, with_acme,
}

with scenarios

// Retires contact.fax once billy has made these calls, each some days ago and with some fields.
fn retire_fax_after(calls: [(Int, Str)]) -> Reply {
  _ = post_calls(
    calls.map(((days, fields)) => call_ago(days, "billy", "ann", "/invoices/1", fields))
  )
  retire("r", [invoice("contact.fax")])
}

test "an app is warned of if it names a parent whole, or by a wildcard" {
  fields = each("contact", "contact.*", "*")
  with_acme(acme => expect_parents(acme, retire_fax_after([(0, fields)]), `["billy"]`))
}

test "a partner isn't done while its app names a parent whole" {
  with_acme(acme => {
    _ = retire_fax_after([(0, "contact")])
    expect told(acme, "remaining_apps") == "[]" and told(acme, "is_done") == "false"
  })
}

test "a call with no fields names no parent" {
  with_acme(acme => expect_parents(acme, retire_fax_after([(0, "")]), "[]"))
}

test "the warning about a parent clears after 100 days, while its other parts are in use" {
  (days, apps) = each((100, `["billy"]`), (101, "[]"))
  with_acme(
    acme => expect_parents(acme, retire_fax_after([(days, "contact"), (0, "contact.name")]), apps)
  )
}

test "a yearly job that names a parent whole is seen through daily use of a part" {
  daily: List<(Int, Str)> = List.filled_by(601, days => (days, "contact.name"))
  with_acme(acme => {
    expect_parents(
      acme,
      retire_fax_after(daily + [(565, "contact"), (200, "contact")]),
      `["billy"]`,
    )
  })
}

test "an app is warned of if it names what may be an item of a retired field's list" {
  named = each("lines.0.amount", "lines.*.amount", "lines.0")
  with_acme(acme => {
    call_invoice(0, "billy", "ann", named)
    for field in ["lines.amount", "lines.tax"] {
      report = retire("r", [invoice(field)])
      expect report.text_at("impact.targets.0.status") == "never_used"
      expect report.json_at("impact.apps_under_broader_templates") == "[]"
      expect_parents(acme, report, `["billy"]`)
    }

    expect_parents(acme, retire("r", [invoice("total")]), "[]")
    report = retire("r", [invoice("lines")])
    expect report.text_at("impact.apps.0.app") == "billy"
    expect report.json_at("impact.apps_using_parents") == "[]"
      and told(acme, "apps_using_parents") == "[]"
  })
}

test "an item isn't warned of if its name isn't all digits, or its call is too old" {
  (days, named) = each((0, "lines.0a.amount"), (0, "lines.a0.amount"), (101, "lines.0.amount"))
  with_acme(acme => {
    call_invoice(days, "billy", "ann", named)
    expect_parents(acme, retire("r", [invoice("lines.amount")]), "[]")
  })
}
