// That a partner learns nothing of another's apps, or of a draft.
import server/access_test { Customer }
import server/request_search
import server/scenarios { TestClient, anonymous }
import server/two_worlds
import ./helpers {
  add_partner, add_template, announce_contacts, call, call_invoice, gateway, inline_contact,
  invoices, post_calls, retire, since, staff, target, with_server,
}

with scenarios

// The next two tests add their own partners, and take a server in this form.
fn with_contacts_announced(scene: fn()) {
  with_server(() => {
    announce_contacts()
    scene()
  })
}

// A partner with one app, which uses a field that's being retired. The next two tests find each
// route by themselves, including any that's added later. A partner has just one key, so there's no
// spare to list as a leaver, and a scene tests that removing a partner ends its key.
fn set_up_partner(name: Str) -> Customer {
  partner = add_partner(name, ["{name}-app"])
  _ = post_calls([call("{name}-app", "{name}-customer", "/invoices/1", "contact.name")])
  _ = partner.put("/retirements/contacts/sign-offs/{name}-app", since(30))
  _ = add_template("/{name}-export")
  _ = retire("{name}-draft", [inline_contact()], announced: false)
  _ = retire("{name}-withdrawn", [inline_contact()], announced: false)
  _ = staff().delete("/retirements/{name}-withdrawn")
  Customer {
    people: [partner],
    staff: [staff(), gateway()],
    staff_only: [
      "/calls", "/templates", "/usage", "/unmatched", "/retirements", "/retirements/:name",
      "/partners/*",
    ],
  }
}

test "each route keeps partners apart" {
  set_time_limit(5m)
  access_test.run(with_contacts_announced, set_up_partner)
}

test "no sequence of requests breaks a rule" (seed: request_search.Seed) {
  request_search.run(with_contacts_announced, seed, set_up_partner)
}

// two_worlds can't make up these requests, but it compares their replies.
fn try_to_change(outsiders: [TestClient], retirement: Str) {
  for outsider in outsiders {
    _ = (outsider.delete("/retirements/{retirement}"), outsider.delete("/partners/rival"))
    for app in ["app", "ap"] {
      url = "/retirements/{retirement}/sign-offs/{app}"
      _ = (outsider.delete(url), outsider.put(url, since(30)))
    }
  }
}

// Acme's one call is a year after the rival's first, so that pooling them would make a yearly
// habit. They share a customer, and /late gets its template after its calls.
test "a partner can't tell what another's apps have called" {
  set_time_limit(5m)
  path = each("/invoices/1", "/late")
  two_worlds.run(with_server, worlds => {
    announce_contacts()
    (acme, rival) = (add_partner("acme", ["app"]), add_partner("rival", ["ap", "app2"]))
    _ = post_calls([call("app", "ann", path, "contact.name", "2026-06-01")])
    _ = worlds.secretly(owner: rival, outsiders: [acme, anonymous()], () => post_calls([
      call("ap", "ann", path, "contact.name", "2025-06-01"),
      call("app2", "bo", path, "contact"),
      call("app2", "ann", "/contacts/1", ""),
    ]))

    _ = add_template("/late")
    _ = retire("late", [target("/late")])
    try_to_change([acme, anonymous()], "late")
  })
}

test "a partner can't tell that a proposal has been drafted" {
  set_time_limit(5m)
  date = each(none, some("2027-03-01"))
  two_worlds.run(with_server, worlds => {
    announce_contacts()
    acme = add_partner("acme", ["app"])
    _ = post_calls([call("app", "ann", "/invoices/1", "contact.name total")])
    _ = worlds.secretly(owner: staff(), outsiders: [acme, anonymous()], () => {
      retire("a-draft", [target(invoices)], date, announced: false)
    })

    try_to_change([acme, anonymous()], "a-draft")
  })
}

test "a partner can't tell that another's app has been signed off" {
  set_time_limit(5m)
  two_worlds.run(with_server, worlds => {
    announce_contacts()
    (acme, rival) = (add_partner("acme", ["app"]), add_partner("rival", ["ap"]))
    call_invoice(565, "app", "ann", "contact")
    call_invoice(200, "ap", "ann", "contact")
    _ = worlds.secretly(owner: rival, outsiders: [acme, anonymous()], () => {
      rival.put("/retirements/contacts/sign-offs/ap", since(30))
    })

    try_to_change([acme, anonymous()], "contacts")
  })
}
