// These tests run the real server on a simulated network, disk and clock, which starts on
// 2027-03-01.
import json { Json }
import server/scenarios { Reply, TestClient, anonymous, as_user, kill, start }

with scenarios

const staff_token = "staff-token-0123456789"
const gateway_token = "gateway-token-0123456789"

fn with_server(scene: fn()) {
  scenarios.run(
    main,
    settings: ["STAFF_TOKENS=sam:{staff_token}", "GATEWAY_TOKENS=edge:{gateway_token}"],
    scene,
  )
}

fn bearer(name: Str, token: Str) -> TestClient {
  as_user(name).with_header("authorization", "Bearer {token}")
}

fn staff() -> TestClient { bearer("sam", staff_token) }

fn gateway() -> TestClient { bearer("edge", gateway_token) }

fn add_template(template: Str) -> Reply {
  staff().post("/templates", json.object().put("template", template).finish())
}

test "staff add each template once, and it outlasts a crash" {
  with_server(() => {
    expect add_template(`/invoices/{id}`).status() == 201
    expect add_template("/invoices/:id").status() == 400
    kill()
    start([])
    expect add_template(`/invoices/{number}`).status() == 409
    expect staff().get("/templates").json_at("templates") == `["/invoices/{id}"]`
    expect anonymous().get("/templates").status() == 401
  })
}

data Call { app: Text, customer: Text, path: Text, fields: List<Text>, at: Text? }
data Batch is Json { calls: List<Call> }

// `fields` are separated by spaces. Without a date, the call is made now.
fn call(app: Str, customer: Str, path: Str, fields: Str, date: Str? = none) -> Call {
  at = date.map(day => "{day}T12:00:00Z")
  Call { app, customer, path, fields: fields.words().map(field => Text(field)), at }
}

fn post_calls(calls: [Call], client: TestClient = gateway()) -> Reply {
  client.post("/calls", json.encode(Batch { calls }))
}

test "only the gateway reports calls, and it's told how many matched no template" {
  with_server(() => {
    _ = add_template(`/invoices/{id}`)
    calls = [call("a", "c", "/invoices/1?x=1", "total"), call("a", "c", "/bills/1", "")]
    expect post_calls(calls).body == `{"recorded":2,"unmatched":1}`
    expect post_calls(calls, staff()).status() == 403
    expect post_calls(calls, anonymous()).status() == 401
    expect gateway().get("/templates").status() == 403
  })
}

test "a bad call is refused, and the reply says which it is" {
  with_server(() => {
    for (bad, field) in [
      (call("", "c", "/x", ""), "app"),
      (call("a", "c", "x", ""), "path"),
      (call("a", "c", "/".repeat(2001), ""), "path"),
      (call("a", "c", "/x", "a..b"), "fields"),
      (call("a", "c", "/x", "", "1970-01-01"), "at"),
      (call("a", "c", "/x", "", "2027-03-02"), "at"),
    ] {
      reply = post_calls([call("a", "c", "/x", ""), bad])
      expect reply.status() == 400 and reply.text_at("field") == "calls[1].{field}"
    }
  })
}

test "a batch has at most 1,000 calls and 20,000 fields" {
  with_server(() => {
    expect post_calls(List.filled(1001, call("a", "c", "/x", ""))).status() == 413
    twenty_fields = call("a", "c", "/x", "a.b.c.d.e.f.g.h.i.j k.l.m.n.o.p.q.r.s.t")
    expect post_calls(List.filled(952, twenty_fields)).status() == 200
    expect post_calls(List.filled(953, twenty_fields)).status() == 413
  })
}
