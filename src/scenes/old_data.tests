// Opening the stores that earlier versions wrote.
import server/scenarios { kill, start }
import ./helpers {
  add_partner, all_shown, call_ago, call_report, expect_broader, expect_parents, has_no_date,
  invoice, issue_key, post_calls, readiness, retire, row, sign, staff, staff_see, target, told,
  total_calls, with_data,
}

with scenarios

// The server saved this before tallies had layers. It had /invoices/{id} and /reports/{name}, was
// sent these calls for ann, and was then given /reports/vat.
// - billy: `contact` on 2026-01-01, and `contact.name` on 2027-01-01
// - star: `*` on 2027-01-01
// - billy: /reports/vat on 2026-05-19, 2026-08-18 and 2026-11-17
// - gone: `contact` and /reports/vat on 2026-01-01
const old_data: [(Str, [u8])] = embed "../../test/old_data/"

test "old data opens, and warns of each app that may name a parent whole" {
  with_data(old_data, () => {
    acme = add_partner("acme", ["billy"])
    expect total_calls() == 4
    expect_parents(acme, retire("r", [invoice("contact.fax")]), `["billy","star"]`)
  })
}

test "old data warns of a job that a broader template counted, across a restart" {
  with_data(old_data, () => {
    acme = add_partner("acme", ["billy"])
    _ = retire("r", [target("/reports/vat")])
    _ = post_calls([call_ago(0, "gone", "ann", "/reports/sales")])
    expect_broader(acme, `["billy"]`)
    kill()
    start([])
    expect_broader(acme, `["billy"]`)
  })
}

test "an app in old data can be signed off" {
  with_data(old_data, () => {
    _ = retire("r", [invoice("contact.fax")])
    expect sign(add_partner("acme", ["billy"]), "billy", 30).status() == 201
    kill()
    start([])
    expect staff_see("readiness") == readiness([row("billy", 30, "holds", none)], ["star"], [])
  })
}

// The server saved this before retirements had dates. In it, r retires an invoice's contact, and
// draft, which is unannounced, the whole invoice. Acme's app billy is signed off for r.
const undated_data: [(Str, [u8])] = embed "../../test/undated_data/"

test "old retirements open with no date, and can be given one" {
  with_data(undated_data, () => {
    acme = issue_key("acme")
    expect all_shown(acme, "r").all(body => has_no_date(body))
    expect staff().get("/retirements").json_at("retirements")
      == `[{"name":"draft","announced":false},{"name":"r","announced":true}]`
    expect staff_see("proposal.targets.0.replacement.field") == `"buyer"`

    _ = retire("r", [invoice("contact")], "2027-06-01")
    kill()
    start([])
    expect told(acme, "removal_date") == `"2027-06-01"`
    expect told(acme, "readiness.sign_offs.0.state") == `"holds"`
  })
}

// The server saved this while a tally had a layer for each era, and a target could end in a
// wildcard.
// - Billy, which is acme's, named `contact.fax` and `lines.0.amount` of an invoice on 2027-01-01.
// - It called /reports/sales on 2026-08-18, on 2026-11-17, on 2026-05-19, and then on both
//   2026-09-15 and 2026-10-15. After each of those four, a template was added, from /reports/first
//   on.
// - r retires `contact.*` on 2027-06-01, for `contact.name`. Billy and idle signed from 2026-12-01.
// - The draft whole retires an invoice's `*`, for that of /reports/first.
const layered_data: [(Str, [u8])] = embed "../../test/layered_data/"

test "old layers still tell which calls came before each template" {
  with_data(layered_data, () => {
    for _ in 0..2 {
      for name in ["first", "second", "third", "fourth"] {
        report = retire(name, [target("/reports/{name}")], announced: false)
        expect report.json_at("impact.apps_under_broader_templates")
          == if name == "third" { `["billy"]` } else { "[]" }
      }

      call_report("sales", [0, 130, 220], "total")
      kill()
      start([])
    }
  })
}

test "saved retirements and sign-offs lose their wildcards, even if they would now be refused" {
  with_data(layered_data, () => {
    acme = issue_key("acme")
    for (name, field, new) in [("r", "contact", "contact.name"), ("whole", "", "")] {
      report = staff().get("/retirements/{name}")
      expect report.text_at("proposal.targets.0.field") == field
      expect report.text_at("proposal.targets.0.replacement.field") == new
      expect report.text_at("impact.targets.0.status") == "active"
      expect report.json_at("impact.customers") == `["ann"]`
    }

    expect told(acme, "remaining_apps") == `["billy"]` and told(acme, "is_done") == "false"
    expect staff().put("/retirements/r", staff_see("proposal")).status() == 400

    _ = retire("r", [invoice("contact")])
    kill()
    start([])
    expect staff_see("readiness.sign_offs.0.state") == `"broken"`
    expect staff_see("readiness.sign_offs.1.state") == `"holds"`
  })
}

test "a saved call that names a list's item is warned of too, and keeps its spelling" {
  with_data(layered_data, () => {
    report = retire("r", [invoice("lines.amount")])
    expect report.json_at("impact.apps_using_parents") == `["billy"]`
    expect told(issue_key("acme"), "is_done") == "false"
    expect staff().get("/usage").text_at("templates.0.usage.fields.1.fields.0.fields.0.field")
      == "lines.0.amount"
  })
}
