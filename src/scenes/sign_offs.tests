// Who may sign an app off, and what is saved when that meets another request or a fault.
import tasks
import server/scenarios { Reply, TestClient, day, kill, start, wait }
import ./helpers {
  call_ago, call_invoice, expect_both, gateway, invoice, invoices, issue_key, make_usual_calls,
  post_calls, retire, row, set_apps, sign, since, staff, staff_see, target, unsign, with_acme,
}

with scenarios

test "staff sign off any app, and withdraw that" {
  with_acme(_ => {
    _ = retire("r", [invoice("contact")])
    make_usual_calls()
    first = sign(staff(), "billy", 61)
    expect first.status() == 201 and first.body == row("billy", 61, "broken", 61)
    expect sign(staff(), "unseen", 60).body == row("unseen", 60, "holds", none)
    kill()
    start([])
    second = sign(staff(), "billy", 60)
    expect second.status() == 200 and second.body == row("billy", 60, "holds", 61)
    expect unsign(staff(), "billy").status() == 204 and unsign(staff(), "billy").status() == 404

    expect staff().delete("/retirements/r").status() == 204
    _ = retire("r", [invoice("contact")])
    expect unsign(staff(), "unseen").status() == 404
  })
}

test "an app can be signed off whatever its name has in it, if that could be an app's" {
  app = each("shop/eu", "/", "a b?%2F#", "é".repeat(100))
  with_acme(_ => {
    _ = retire("r", [invoice("contact")])
    call_invoice(3, app, "ann", "contact")
    expect sign(staff(), app.percent_encode(), 30).body == row(app, 30, "broken", 3)
    expect unsign(staff(), app.percent_encode()).status() == 204
    for bad in ["", "a".repeat(201)] { expect sign(staff(), bad, 30).status() == 404 }
  })
}

test "a partner can't reach a draft or another's app, or tell them from what's missing" {
  with_acme(acme => {
    _ = retire("r", [invoice("contact")])
    _ = (retire("draft", [target(invoices)], announced: false), set_apps("other", ["rival"]))
    other = issue_key("other")
    expect sign(other, "rival", 30).status() == 201
    missing = acme.put("/retirements/missing/sign-offs/billy", since(10))
    expect missing.status() == 404
    for (client, path) in [
      (acme, "missing/sign-offs/billy"),
      (acme, "draft/sign-offs/billy"),
      (acme, "r/sign-offs/rival"),
      (acme, "r/sign-offs/nobodys"),
      (staff(), "draft/sign-offs/billy"),
    ] {
      url = "/retirements/{path}"
      for reply in [client.put(url, since(10)), client.delete(url)] {
        expect reply.status() == 404 and reply.body == missing.body
      }
    }

    for reply in [sign(gateway(), "rival", 10), unsign(gateway(), "rival")] {
      expect reply.status() == 403
    }

    url = "/retirements/r"
    for reply in [
      acme.get(url),
      acme.put(url, staff().get(url).json_at("proposal")),
      acme.delete(url),
    ] {
      expect reply.status() == 403
    }

    _ = issue_key("other")
    expect sign(other, "rival", 10).status() == 401 and unsign(other, "rival").status() == 401
    expect unsign(staff(), "rival").status() == 204 and unsign(staff(), "nobodys").status() == 404
  })
}

test "a repeat under an idempotency key is checked and answered afresh" {
  with_acme(acme => {
    _ = retire("r", [invoice("contact")])
    (signing, withdrawing) =
      (acme.with_header("idempotency-key", "a"), acme.with_header("idempotency-key", "b"))
    expect sign(signing, "billy", 30).body == row("billy", 30, "holds", none)
    call_invoice(0, "billy", "ann", "contact")
    expect sign(signing, "billy", 30).body == row("billy", 30, "broken", 0)
    expect unsign(withdrawing, "billy").status() == 204

    _ = (sign(acme, "billy", 30), set_apps("acme", []))
    expect sign(signing, "billy", 30).status() == 404
    expect unsign(withdrawing, "billy").status() == 404
  })
}

test "each sign-off replaces the last, unless it's refused" {
  with_acme(acme => {
    _ = retire("r", [invoice("contact")])
    make_usual_calls()
    for (days, status, state) in [
      (61, 201, "broken"),
      (7, 200, "holds"),
      (6, 200, "waiting"),
      (-1, 200, "waiting"),
    ] {
      (reply, expected) = (sign(acme, "billy", days), row("billy", days, state, 61))
      expect reply.status() == status and reply.body == expected
      (apps, customers): (List<Text>, List<Text>) = if state == "holds" {
        ([], [])
      } else {
        (["billy"], ["ann"])
      }

      expect_both(acme, [expected], apps, customers)
    }

    for body in [since(-2), `{"since":"1999-12-31"}`, `{"since":"2026-02-30"}`, `{}`] {
      expect acme.put("/retirements/r/sign-offs/billy", body).status() == 400
    }

    expect staff_see("readiness.sign_offs.0") == row("billy", -1, "waiting", 61)
    wait(day * 7)
    expect staff_see("readiness.sign_offs.0.state") == `"waiting"`
    wait(day)
    expect staff_see("readiness.sign_offs.0.state") == `"holds"`
  })
}

test "when staff and a partner sign at once, only one of them is first" {
  with_acme(acme => {
    _ = retire("r", [invoice("contact")])
    statuses = simulate(only: [], () => {
      tasks.map_index(2, at => sign(if at == 0 { acme } else { staff() }, "billy", 30).status())
    })

    expect statuses.sorted() == [200, 201]
  })
}

// Acme signs billy off while `other` is sent. Returns the status that acme gets.
fn sign_during(acme: TestClient, other: fn() -> Reply) -> Int {
  replies = simulate(only: [], () => {
    tasks.map_index(2, at => if at == 0 { sign(acme, "billy", 30) } else { other() })
  })

  expect replies[1].status() < 300
  replies[0].status()
}

test "a sign-off that comes as its retirement is withdrawn isn't left for the next" {
  with_acme(acme => {
    _ = retire("r", [invoice("contact")])
    expect sign_during(acme, () => staff().delete("/retirements/r")) is 201 | 404
    expect retire("r", [invoice("contact")]).json_at("readiness.sign_offs") == "[]"
  })
}

test "a sign-off that comes as a partner loses its right is saved just if it's accepted" {
  (loss, refusal) = each(("app", 404), ("announcement", 404), ("key", 401))
  with_acme(acme => {
    _ = retire("r", [invoice("contact")])
    status = sign_during(acme, () => match loss {
      "app" => set_apps("acme", [])
      "announcement" => retire("r", [invoice("contact")], announced: false)
      else => staff().post("/partners/acme/key", "")
    })

    expect status == if staff_see("readiness.sign_offs") == "[]" { refusal } else { 201 }
  })
}

test "a call that comes during a sign-off breaks it" {
  with_acme(acme => {
    _ = retire("r", [invoice("contact")])
    late = call_ago(30, "billy", "ann", "/invoices/1", "contact")
    expect sign_during(acme, () => post_calls([late])) == 201
    expect_both(acme, [row("billy", 30, "broken", 30)], ["billy"], ["ann"])
  })
}

test "a target that's added during a sign-off is signed for just if the reply counted it" {
  with_acme(acme => {
    _ = retire("r", [invoice("contact")])
    call_invoice(40, "billy", "ann", "total")
    replies = simulate(only: [], () => {
      tasks.map_index(2, at => if at == 0 {
        sign(acme, "billy", 30)
      } else {
        retire("r", [invoice("contact"), invoice("total")])
      })
    })

    state = if replies[0].json_at("last_used") == "null" { "outdated" } else { "holds" }
    expect staff_see("readiness.sign_offs.0") == row("billy", 30, state, 40)
  })
}

test "whatever fails, a sign-off or a withdrawal that was accepted is kept" {
  with_acme(acme => {
    _ = retire("r", [invoice("contact")])
    _ = sign(staff(), "rival", 30)
    replies = simulate(() => {
      tasks.map_index(2, at => if at == 0 {
        sign(acme, "billy", 30)
      } else {
        unsign(staff(), "rival")
      })
    })

    rows = staff_see("readiness.sign_offs")
    if replies[0].end is :status(200 | 201) { expect rows.contains("billy") }
    if replies[1].end is :status(204) { expect not rows.contains("rival") }
  })
}
