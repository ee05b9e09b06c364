// Partners' apps and keys, and their progress.
import tasks
import server/scenarios
import ./helpers {
  add_invoices_and_contacts, call, gateway, inline_contact, issue_key, post_calls, retire, set_apps,
  staff, with_acme, with_server,
}

with scenarios

// A key that signs in gets 403 from a staff route, and one that doesn't gets 401.
test "a partner's key works until it's replaced, or the partner is removed" {
  with_server(() => {
    expect staff().post("/partners/acme/key", "").status() == 404
    expect set_apps("acme", ["b", "a", "b"]).status() == 201
    first = issue_key("acme")
    expect set_apps("acme", ["a"]).body == `{"name":"acme","apps":["a"],"has_key":true}`
    expect first.get("/partners").status() == 403

    second = issue_key("acme")
    expect first.get("/partners").status() == 401 and second.get("/partners").status() == 403
    expect staff().delete("/partners/acme").status() == 204
    _ = set_apps("acme", ["a"])
    expect second.get("/partners").status() == 401
  })
}

test "a partner has at most 1,000 apps" {
  with_acme(_ => {
    apps = List.filled_by(1001, number => "app{number}")
    expect set_apps("big", apps[..1000]).status() == 201
    reply = set_apps("big", apps)
    expect reply.status() == 400 and reply.text_at("field") == "apps"
    expect staff().get("/partners").int_at("partners.1.apps.size") == 1000
  })
}

test "an app can't be taken from its partner, but is free once that's removed" {
  with_acme(_ => {
    _ = set_apps("other", ["rival"])
    reply = set_apps("other", ["billy", "third"])
    expect reply.status() == 409 and reply.text_at("error") == "app_taken"
    expect staff().get("/partners").json_at("partners.1.apps") == `["rival"]`

    for status in [204, 404] { expect staff().delete("/partners/acme").status() == status }
    expect staff().get("/partners/acme/progress").status() == 404
    expect set_apps("other", ["billy", "third"]).status() == 200
  })
}

test "when two partners are given the same app, only one gets it" {
  with_server(() => {
    statuses = simulate(only: [], () => tasks.map_index(2, i => set_apps("p{i}", ["a"]).status()))
    expect statuses.sorted() == [201, 409]
    expect staff().get("/partners").int_at("partners.size") == 1
  })
}

test "a partner sees only its own progress, and only once the retirement is announced" {
  with_server(() => {
    add_invoices_and_contacts()
    _ = (set_apps("acme", ["acme-app"]), set_apps("rival", ["rival-app"]))
    acme = issue_key("acme")
    _ = post_calls([call("acme-app", "ann", "/invoices/1", "contact.name")])
    _ = retire("contacts", [inline_contact()], announced: false)
    expect acme.get("/progress").body == `{"partner":"acme","retirements":[]}`

    _ = retire("contacts", [inline_contact()])
    alone = acme.get("/progress")
    expect alone.text_at("retirements.0.targets.0.apps.0.stage") == "not_started"
    _ = post_calls([
      call("rival-app", "ann", "/contacts/1", ""),
      call("rival-app", "bo", "/invoices/1", "contact"),
    ])
    expect acme.get("/progress").body == alone.body
    expect staff().get("/partners/acme/progress").body == alone.body
    expect acme.get("/partners/rival/progress").status() == 403
    expect staff().get("/progress").status() == 403 and gateway().get("/progress").status() == 403

    _ = set_apps("acme", [])
    expect not acme.get("/progress").contains("acme-app")
  })
}
