// The routes by which staff say which apps each partner has, and give it a key.
import codec
import error
import json { Json }
import server/auth
import server/http { Request, Response, Staff }
import server/verbs { Verbs }
import ./state { database, Name, Partner }

pub fn add_routes(edit router: http.Router<Text>) {
  router.read("GET /partners", list)
  router.write("PUT /partners/:name", set_apps)
  router.write("DELETE /partners/:name", remove)
  router.write("POST /partners/:name/key", issue_key)
}

data ShownPartner is Json { name: Text, apps: List<Text>, has_key: Bool }
data PartnerList is Json { partners: List<ShownPartner> }

fn shown(name: Str, partner: Partner) -> ShownPartner {
  ShownPartner { name, apps: partner.apps, has_key: partner.key_hash is not none }
}

fn list(_: Staff<Text>, request: Request) -> PartnerList {
  database.read(request, state => {
    PartnerList { partners: state.partners.all().map(row => shown(row.key(), row.value())) }
  })
}

type AppList = List<Name> where it.size <= 1000, "may have at most 1,000 apps"
data OwnedApps is Json { apps: AppList }

fn set_apps(caller: Staff<Text>, request: Request, name: Name, owned: OwnedApps) -> Response {
  apps = Set.of(owned.apps.map(app => Text(app))).keys().sorted()
  database.write(request, caller, (state, _) => {
    earlier = state.partners.get(name)
    partner = Partner { apps, key_hash: earlier?.key_hash }
    if state.partners.has_conflict(name, partner) {
      fail error.conflict("One of those apps belongs to another partner.", code: "app_taken")
    }

    state.partners.put(name, partner)
    http.json_of(if earlier is none { 201 } else { 200 }, shown(name, partner))
  })
}

// The usage of its apps stays, since that's still needed to predict who'd be affected.
fn remove(caller: Staff<Text>, request: Request, name: Name) -> Response {
  database.write(request, caller, (state, _) => {
    if not state.partners.has(name) { fail error.not_found() }
    state.partners.remove(name)
    http.empty(204)
  })
}

// A partner has one key, so this also revokes the one before.
fn issue_key(caller: Staff<Text>, request: Request, name: Name) -> Response {
  key = auth.new_token()
  hash = codec.hex(key.hash)
  response = database.write(request, caller, (state, _) => {
    if not state.partners.update(name, partner => { partner.key_hash = hash }) {
      fail error.not_found()
    }

    http.json(201, json.object().put("name", name).finish())
  })

  response.with_token("key", key)
}
