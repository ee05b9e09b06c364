// The warning about broader templates, which is `apps_under_broader_templates`.
import tasks
import server/scenarios { day, kill, start, wait }
import ./helpers {
  add_invoices_and_contacts, add_template, add_vat_after, call, call_ago, call_report,
  expect_broader, post_calls, retire, staff, staff_see, target, told, with_acme, with_server,
}

with scenarios

test "a report warns when a broader template may have counted a target's earlier calls" {
  with_server(() => {
    add_invoices_and_contacts()
    _ = post_calls([call("a", "ann", "/invoices/summary", "total")])
    warning = "earlier_calls_counted_under"
    expect add_template("/contacts/summary").json_at(warning) == "[]"
    expect add_template("/invoices/summary").json_at(warning) == `["/invoices/{id}"]`
    report = retire("s", [target("/invoices/summary")], announced: false)
    expect report.json_at(warning) == `["/invoices/{id}"]`
  })
}

test "a partner isn't done while a broader template has its app's job" {
  with_acme(acme => {
    add_vat_after([286, 195, 104])
    report = retire("r", [target("/reports/vat")])
    expect report.text_at("impact.targets.0.status") == "never_used"
    expect report.int_at("impact.app_count") == 0
    expect told(acme, "remaining_apps") == "[]" and told(acme, "is_done") == "false"
    expect_broader(acme, `["billy"]`)
    kill()
    start([])
    expect_broader(acme, `["billy"]`)
  })
}

test "calls that reach a broader template later don't raise its warning" {
  with_acme(acme => {
    _ = add_template(`/reports/{name}`)
    _ = post_calls([
      call_ago(101, "billy", "ann", "/reports/vat"),
      call_ago(1, "rival", "ann", "/reports/vat"),
    ])
    _ = add_template("/reports/vat")
    _ = post_calls([5, 0].map(days => call_ago(days, "billy", "ann", "/reports/sales")))
    _ = retire("r", [target("/reports/vat")])
    expect_broader(acme, `["rival"]`)
  })
}

test "calls that reach a broader template later don't cancel or prolong its warning" {
  with_acme(acme => {
    add_vat_after([286, 195, 104])
    _ = retire("r", [target("/reports/vat")])
    _ = post_calls(List.filled_by(300, days => call_ago(days, "billy", "ann", "/reports/sales")))
    wait(day * 33)
    expect_broader(acme, `["billy"]`)
    wait(day)
    expect_broader(acme, "[]")
  })
}

test "a job is warned of if it began before the broader template too" {
  with_acme(acme => {
    _ = post_calls([call_ago(286, "billy", "ann", "/reports/vat")])
    add_vat_after([195, 104])
    expect retire("r", [target("/reports/vat")]).int_at("impact.app_count") == 0
    expect_broader(acme, `["billy"]`)
  })
}

test "a job is warned of if its template was added between two runs" {
  jobs: List<(List<Int>, List<Int>)> = [
    ([377, 286, 195], [104]),
    ([286], [195, 104]),
    ([565], [200]),
  ]
  (earlier, later) = jobs[each(0..3)]
  with_acme(acme => {
    add_vat_after(earlier)
    call_report("vat", later)
    _ = retire("r", [target("/reports/vat")])
    for _ in 0..2 {
      report = staff().get("/retirements/r")
      expect report.text_at("impact.targets.0.status") == "abandoned"
      expect report.int_at("impact.app_count") == 0 and staff_see("readiness.is_ready") == "false"
      expect_broader(acme, `["billy"]`)
      kill()
      start([])
    }
  })
}

test "a split job isn't warned of if it's overdue, stayed under the broader one or changed apps" {
  (first, app, name) = each((423, "billy", "vat"), (377, "billy", "sales"), (377, "rival", "vat"))
  with_acme(acme => {
    add_vat_after([first, first - 91, first - 182], app)
    call_report(name, [first - 273])
    _ = retire("r", [target("/reports/vat")])
    expect_broader(acme, "[]")
    expect staff_see("readiness.is_ready") == "true"
  })
}

test "a split job isn't warned of if its app is affected anyway" {
  with_acme(acme => {
    add_vat_after([300])
    call_report("vat", [5])
    report = retire("r", [target("/reports/vat")])
    expect report.text_at("impact.apps.0.app") == "billy"
    for list in ["apps_using_parents", "apps_under_broader_templates"] {
      expect report.json_at("impact.{list}") == "[]" and told(acme, list) == "[]"
    }
  })
}

test "a job that's split between two templates is warned of for the fields that it names" {
  with_acme(acme => {
    add_vat_after([377, 286, 195], fields: "total")
    call_report("vat", [104], "total")
    call_report("vat", [0], "net")
    _ = retire("r", [target("/reports/vat", "total")])
    expect_broader(acme, `["billy"]`)
    _ = retire("r", [target("/reports/vat", "notes")])
    expect_broader(acme, "[]")

    // Being affected by one target doesn't hide the doubt about another.
    targets = [target("/reports/vat"), target("/reports/vat", "total")]
    report = retire("both", targets, announced: false)
    expect report.json_at("impact.apps_under_broader_templates") == `["billy"]`
  })
}

test "a call that comes while its template is being added is counted for it, or else warned of" {
  with_server(() => {
    _ = add_template(`/reports/{name}`)
    _ = simulate(only: [], () => {
      tasks.map_index(3, number => if number == 1 {
        add_template("/reports/vat")
      } else {
        post_calls([call_ago(0, "app{number}", "ann", "/reports/vat")])
      })
    })

    report = retire("r", [target("/reports/vat")])
    for app in ["app0", "app2"] {
      expect report.json_at("impact.apps").contains(app)
        != report.json_at("impact.apps_under_broader_templates").contains(app)
    }
  })
}
