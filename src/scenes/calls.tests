// The gateway's batches.
import tasks
import server/scenarios { anonymous }
import ./helpers {
  Call, add_template, call, gateway, invoices, post_batch, post_calls, staff, total_calls,
  with_acme, with_server,
}

with scenarios

test "only the gateway reports calls, and it's told how many matched no template" {
  with_server(() => {
    _ = add_template(invoices)
    calls = [call("a", "c", "/invoices/1?x=1", "total"), call("a", "c", "/bills/1", "")]
    expect post_calls(calls).body == `{"recorded":2,"unmatched":1}`
    expect post_calls(calls, staff()).status() == 403
    expect post_calls(calls, anonymous()).status() == 401
    expect gateway().get("/templates").status() == 403
  })
}

test "a bad call is refused, and the reply says which it is" {
  with_server(() => {
    for (bad, field) in [
      (call("", "c", "/x", ""), "app"),
      (call("a", "c", "x", ""), "path"),
      (call("a", "c", "/".repeat(2001), ""), "path"),
      (call("a", "c", "/x", "a..b"), "fields"),
      (call("a", "c", "/x", "", "1970-01-01"), "at"),
      (call("a", "c", "/x", "", "2027-03-02"), "at"),
    ] {
      reply = post_calls([call("a", "c", "/x", ""), bad])
      expect reply.status() == 400 and reply.text_at("field") == "calls[1].{field}"
    }
  })
}

test "a batch has at most 1,000 calls and 20,000 fields" {
  with_server(() => {
    expect post_calls(List.filled(1001, call("a", "c", "/x", ""))).status() == 413
    twenty_fields = call("a", "c", "/x", "a.b.c.d.e.f.g.h.i.j k.l.m.n.o.p.q.r.s.t")
    expect post_calls(List.filled(952, twenty_fields)).status() == 200
    expect post_calls(List.filled(953, twenty_fields)).status() == 413
  })
}

test "a batch keeps each of its calls, even identical ones, and each of their fields" {
  with_server(() => {
    _ = add_template("/x")
    wide = call("a", "c", "/x", List.filled_by(50, number => "f{number}").join(" "))
    expect post_calls([wide, wide]).int_at("recorded") == 2
    expect total_calls() == 2
    expect staff().get("/usage").int_at("templates.0.usage.fields.size") == 50
  })
}

test "the gateway's clock may be an hour ahead" {
  with_server(() => {
    now = call("a", "c", "/x", "")
    expect post_calls([Call { ..now, at: "2027-03-01T10:00:00Z" }]).status() == 200
    expect post_calls([Call { ..now, at: "2027-03-01T10:05:00Z" }]).status() == 400
  })
}

test "an idempotency key repeats its own batch's reply, and refuses another batch" {
  with_acme(_ => {
    keyed = gateway().with_header("idempotency-key", "k")
    first = [call("billy", "ann", "/invoices/1", "")]
    expect post_calls(first, keyed).status() == 200
    other = post_calls([call("billy", "bob", "/invoices/1", "")], keyed)
    expect other.status() == 409 and other.text_at("error") == "key_reused"

    repeat = post_calls(first, keyed)
    expect repeat.status() == 200 and repeat.body == `{"recorded":1,"unmatched":0}`
    expect total_calls() == 1
  })
}

test "whatever fails, an accepted batch is kept whole, and a retry isn't counted twice" {
  with_server(() => {
    _ = add_template("/x")
    replies = simulate(() => tasks.map_index(3, number => post_batch(number)))
    saved = total_calls()
    expect saved % 2 == 0 and saved >= 2 * replies.count(reply => reply.end is :status(200))

    for number in 0..3 { expect post_batch(number).status() == 200 }
    expect total_calls() == 6
  })
}
