// What the scenes in this folder share. A scene runs the real server on a simulated network, disk
// and clock, which starts on 2027-03-01.
import json { Json }
import time
import server/scenarios { Reply, TestClient, as_user, day }
import ../main

with scenarios

// The server and its callers

const staff_token = "staff-token-0123456789"
const gateway_token = "gateway-token-0123456789"

pub fn with_server(scene: fn()) { with_files([], scene) }

pub fn with_data(saved: [(Str, [u8])], scene: fn()) {
  paths = saved.map(file => "data/{file.0}")
  with_files(List.filled_by(paths.size, at => (paths[at][..], saved[at].1)), scene)
}

fn with_files(files: [(Str, [u8])], scene: fn()) {
  scenarios.run(
    main.main,
    settings: ["STAFF_TOKENS=sam:{staff_token}", "GATEWAY_TOKENS=edge:{gateway_token}"],
    files: files,
    scene,
  )
}

fn bearer(name: Str, token: Str) -> TestClient {
  as_user(name).with_header("authorization", "Bearer {token}")
}

pub fn staff() -> TestClient { bearer("sam", staff_token) }

pub fn gateway() -> TestClient { bearer("edge", gateway_token) }

pub fn set_apps(partner: Str, apps: [Text]) -> Reply {
  staff().put("/partners/{partner}", json.object().put("apps", apps).finish())
}

pub fn issue_key(partner: Str) -> TestClient {
  bearer(partner, staff().post("/partners/{partner}/key", "").text_at("key"))
}

pub fn add_partner(name: Str, apps: [Text]) -> TestClient {
  _ = set_apps(name, apps)
  issue_key(name)
}

// The server has /invoices/{id}. The scene is given the partner acme, whose one app is billy.
pub fn with_acme(scene: fn(TestClient)) {
  with_server(() => {
    _ = add_template(invoices)
    scene(add_partner("acme", ["billy"]))
  })
}

// Templates

pub const invoices = `/invoices/{id}`
pub const contacts = `/contacts/{id}`

pub fn add_template(template: Str) -> Reply {
  staff().post("/templates", json.object().put("template", template).finish())
}

pub fn add_invoices_and_contacts() {
  for template in [invoices, contacts] { expect add_template(template).status() == 201 }
}

// Calls

pub data Call { app: Text, customer: Text, path: Text, fields: List<Text>, at: Text? }
pub data Batch is Json { calls: List<Call> }

// `fields` are separated by spaces. Without a date, the call is made now.
pub fn call(app: Str, customer: Str, path: Str, fields: Str, date: Str? = none) -> Call {
  at = date.map(text => "{text}T12:00:00Z")
  Call { app, customer, path, fields: fields.words().map(field => Text(field)), at }
}

pub fn date_ago(days: Int) -> Text { "{time.date(Clock.now() - day * days)}" }

// Today's call is made now, since noon is still to come.
pub fn call_ago(days: Int, app: Str, customer: Str, path: Str, fields: Str = "") -> Call {
  date = date_ago(days)
  call(app, customer, path, fields, if days == 0 { none } else { some(date) })
}

pub fn post_calls(calls: [Call], client: TestClient = gateway()) -> Reply {
  client.post("/calls", json.encode(Batch { calls }))
}

pub fn call_invoice(days: Int, app: Str, customer: Str, fields: Str) {
  expect post_calls([call_ago(days, app, customer, "/invoices/1", fields)]).status() == 200
}

// Billy named `contact.fax` for ann on each of 30 days, of which the last was 61 days ago.
pub fn make_usual_calls() {
  _ = post_calls(
    List.filled_by(30, at => call_ago(61 + at, "billy", "ann", "/invoices/1", "contact.fax"))
  )
}

// `app` calls /reports/vat on each of these days ago, and then that gets a template of its own.
pub fn add_vat_after(runs: [Int], app: Str = "billy", fields: Str = "") {
  _ = add_template(`/reports/{name}`)
  _ = post_calls(runs.map(days => call_ago(days, app, "ann", "/reports/vat", fields)))
  _ = add_template("/reports/vat")
}

pub fn call_report(name: Str, runs: [Int], fields: Str = "") {
  calls = runs.map(days => call_ago(days, "billy", "ann", "/reports/{name}", fields))
  expect post_calls(calls).status() == 200
}

pub fn post_batch(number: Int) -> Reply {
  calls = [call("a", "c", "/x", "f"), call("a", "c{number}", "/x", "g")]
  post_calls(calls, gateway().with_header("idempotency-key", "batch-{number}"))
}

pub fn total_calls() -> Int { staff().get("/usage").int_at("templates.0.usage.calls") }

// Retirements

pub data Replacement { template: Text, field: Text? }
pub data Target is Json { template: Text, field: Text?, replacement: Replacement? = none }
pub data Proposal is Json { targets: List<Target>, announced: Bool, removal_date: Text? }

pub fn target(template: Str, field: Str? = none) -> Target { Target { template, field } }

pub fn invoice(field: Str) -> Target { target(invoices, field) }

pub fn Target.replaced_by(self, new: Target) -> Target {
  Target { ..self, replacement: Replacement { template: new.template, field: new.field } }
}

pub fn inline_contact() -> Target { invoice("contact").replaced_by(target(contacts)) }

// Saves a retirement, and returns its report.
pub fn retire(name: Str, targets: [Target], date: Str? = none, announced: Bool = true) -> Reply {
  proposal = Proposal { targets, announced, removal_date: date }
  staff().put("/retirements/{name}", json.encode(proposal))
}

pub fn announce_contacts() {
  add_invoices_and_contacts()
  _ = retire("contacts", [inline_contact()])
}

// What staff and partners are shown

// Part of staff's report on the retirement r, as JSON.
pub fn staff_see(name: Str) -> Text { staff().get("/retirements/r").json_at(name) }

// What a partner is told of its first retirement, as JSON.
pub fn told(partner: TestClient, name: Str) -> Text {
  partner.get("/progress").json_at("retirements.0.{name}")
}

// Staff's report on a retirement, their list of them, and the partner's progress.
pub fn all_shown(partner: TestClient, name: Str) -> List<Text> {
  replies = [
    staff().get("/retirements/{name}"),
    staff().get("/retirements"),
    partner.get("/progress"),
  ]
  expect replies.all(reply => reply.status() == 200)
  replies.map(reply => copy reply.body)
}

pub fn has_no_date(body: Str) -> Bool {
  not body.contains("removal_date") and not body.contains("deadline")
}

pub fn expect_parents(acme: TestClient, report: Reply, apps: Str) {
  expect report.int_at("impact.app_count") == 0
  expect report.json_at("impact.apps_using_parents") == apps
  is_listed = apps.contains("billy")
  expect told(acme, "apps_using_parents") == if is_listed { `["billy"]` } else { "[]" }
  expect told(acme, "remaining_apps") == "[]" and told(acme, "is_done") == "{not is_listed}"
}

pub fn expect_broader(acme: TestClient, apps: Str) {
  report = staff().get("/retirements/r")
  expect report.json_at("impact.apps_using_parents") == "[]"
    and told(acme, "apps_using_parents") == "[]"
  expect report.json_at("impact.apps_under_broader_templates") == apps
  is_listed = apps.contains("billy")
  expect told(acme, "apps_under_broader_templates") == if is_listed { `["billy"]` } else { "[]" }
  expect told(acme, "is_done") == "{not is_listed}"
}

// Sign-offs

pub fn since(days: Int) -> Text { json.object().put("since", date_ago(days)).finish() }

pub fn sign(client: TestClient, app: Str, days: Int) -> Reply {
  client.put("/retirements/r/sign-offs/{app}", since(days))
}

pub fn unsign(client: TestClient, app: Str) -> Reply {
  client.delete("/retirements/r/sign-offs/{app}")
}

// A sign-off's row, as JSON. Its dates are given as days ago.
pub fn row(app: Str, days: Int, state: Str, last_used: Int?) -> Text {
  last = if last_used is some(ago) { "\"{date_ago(ago)}\"" } else { "null" }
  "\{\"app\":\"{app}\",\"since\":\"{date_ago(days)}\",\"state\":\"{state}\",\"last_used\":{last}}"
}

// A readiness as JSON, from what staff would be shown of it. A partner isn't shown the names.
pub fn readiness(rows: [Text], apps: [Text], customers: [Text], has_names: Bool = true) -> Text {
  is_ready = apps.is_empty() and customers.is_empty()
  names = if has_names { ",\"outstanding_customers\":{json.encode(customers)}" } else { "" }
  "\{\"sign_offs\":[{rows.join(",")}],\"outstanding_apps\":{json.encode(apps)},"
    + "\"outstanding_customer_count\":{customers.size},\"is_ready\":{is_ready}{names}}"
}

// Staff and the partner are shown this same readiness.
pub fn expect_both(partner: TestClient, rows: [Text], apps: [Text], customers: [Text]) {
  expect staff_see("readiness") == readiness(rows, apps, customers)
  expect told(partner, "readiness") == readiness(rows, apps, customers, has_names: false)
}
