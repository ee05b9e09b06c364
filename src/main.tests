// These tests run the real server on a simulated network, disk and clock, which starts on
// 2027-03-01.
import json
import server/scenarios { Reply, TestClient, anonymous, as_user, kill, start }

with scenarios

const staff_token = "staff-token-0123456789"

fn with_server(scene: fn()) {
  scenarios.run(main, settings: ["STAFF_TOKENS=sam:{staff_token}"], scene)
}

fn bearer(name: Str, token: Str) -> TestClient {
  as_user(name).with_header("authorization", "Bearer {token}")
}

fn staff() -> TestClient { bearer("sam", staff_token) }

fn add_template(template: Str) -> Reply {
  staff().post("/templates", json.object().put("template", template).finish())
}

test "staff add each template once, and it outlasts a crash" {
  with_server(() => {
    expect add_template(`/invoices/{id}`).status() == 201
    expect add_template("/invoices/:id").status() == 400
    kill()
    start([])
    expect add_template(`/invoices/{number}`).status() == 409
    expect staff().get("/templates").json_at("templates") == `["/invoices/{id}"]`
    expect anonymous().get("/templates").status() == 401
  })
}
