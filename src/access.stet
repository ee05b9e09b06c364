// Who is calling. Each kind of caller has a type, which a handler takes as its first parameter.
import error
import settings
import server/auth
import server/config
import server/http { SignedIn }
import server/verbs { NoDatabase }

const gateway_role = 1
pub const staff_role = 2

// The tokens that the operator gives the server when it starts.
pub type Tokens { staff: config.Tokens, gateways: config.Tokens }

pub fn Tokens.from_settings() -> Tokens {
  staff = config.tokens_from_env("STAFF_TOKENS")
  gateways = config.tokens_from_env("GATEWAY_TOKENS")
  if staff.overlaps(gateways) {
    fail settings.invalid("GATEWAY_TOKENS", "must have no token that STAFF_TOKENS has")
  }

  Tokens { staff, gateways }
}

pub fn sign_in(tokens: Tokens, request: http.SignInRequest) -> auth.SignIn<Text> {
  if auth.verify_token(request.bearer(), tokens.gateways) is some(proof) {
    return auth.by_proof(proof, gateway_role)
  }

  auth.by_proof(auth.verify_token(request.bearer(), tokens.staff), staff_role)
}

pub check Gateway { pub readonly caller: SignedIn<Text> }

pub Gateway is verbs.Caller<Text> {
  checks = ["gateway"]
  fn admit(take by: SignedIn<Text>, _given: (), edit _tx: NoDatabase) -> Gateway {
    if by.role != gateway_role { fail error.forbidden() }
    Gateway { caller: by }
  }
}
