// Who is calling. Each kind of caller has a type, which a handler takes as its first parameter.
import codec
import error
import settings
import server/auth
import server/config
import server/http { SignedIn }
import server/verbs { NoDatabase }
import ./state { database, State }

const partner_role = 0
const gateway_role = 1
pub const staff_role = 2

// A report can take much memory, so one person or partner may have only a few requests open. A
// gateway may have `gateway_share` times as many.
pub const open_requests = 8
const gateway_share = 64

// Keeps partners' ids apart from the names of staff and gateways.
const partner_prefix = "partner:"

// The tokens that the operator gives the server when it starts.
pub type Tokens { staff: config.Tokens, gateways: config.Tokens }

pub fn Tokens.from_settings() -> Tokens {
  staff = config.tokens_from_env("STAFF_TOKENS")
  gateways = config.tokens_from_env("GATEWAY_TOKENS")
  if staff.overlaps(gateways) {
    fail settings.invalid("GATEWAY_TOKENS", "must have no token that STAFF_TOKENS has")
  }

  Tokens { staff, gateways }
}

pub fn sign_in(tokens: Tokens, request: http.SignInRequest) -> auth.SignIn<Text> {
  if auth.verify_token(request.bearer(), tokens.gateways) is some(proof) {
    return auth.by_proof(proof, gateway_role).with_tenant_size(_ => gateway_share)
  }

  if auth.verify_token(request.bearer(), tokens.staff) is some(proof) {
    return auth.by_proof(proof, staff_role)
  }

  auth.by_hash(request.bearer(), hash => {
    (name, _) =
      database.state().partners.find(it => it.key_hash, codec.hex(hash)) else return :unknown
    :found("{partner_prefix}{name}", partner_role)
  })
}

pub check Gateway { pub readonly caller: SignedIn<Text> }

pub Gateway is verbs.Caller<Text> {
  checks = ["gateway"]
  fn admit(take by: SignedIn<Text>, _given: (), edit _tx: NoDatabase) -> Gateway {
    if by.role != gateway_role { fail error.forbidden() }
    Gateway { caller: by }
  }
}

pub check SignedInPartner { pub readonly name: Text }

pub SignedInPartner is verbs.Caller<Text> {
  checks = ["partner"]
  may_write = false
  fn admit(take by: SignedIn<Text>, _given: (), edit _tx: NoDatabase) -> SignedInPartner {
    if by.role != partner_role { fail error.forbidden() }
    SignedInPartner {
      name: by.id.strip_prefix(partner_prefix) else panic("sign_in adds the prefix"),
    }
  }
}

// Staff or a partner. `may_sign_for` says for which apps.
pub check Signer { pub readonly caller: SignedIn<Text> }

pub Signer is verbs.Caller<Text> {
  checks = ["staff or partner"]
  fn admit(take by: SignedIn<Text>, _given: (), edit _tx: NoDatabase) -> Signer {
    if by.role != staff_role and by.role != partner_role { fail error.forbidden() }
    Signer { caller: by }
  }
}

// Whether the caller with this id and role may change the app's sign-offs.
pub fn may_sign_for(state: State, id: Str, role: Int, app: Str) -> Bool {
  name = partner_name(id, role) else return role == staff_role
  state.partners.get(name) is some(partner) and partner.apps.has(app)
}

// The name of the partner who has this id and role, if it's a partner's.
pub fn partner_name(id: Str, role: Int) -> Str? {
  if role == partner_role { id.strip_prefix(partner_prefix) } else { none }
}
