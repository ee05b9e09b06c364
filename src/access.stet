// Who is calling. Each kind of caller has a type, which a handler takes as its first parameter.
import server/auth
import server/config
import server/http

pub const staff_role = 2

// The tokens that the operator gives the server when it starts.
pub type Tokens { staff: config.Tokens }

pub fn Tokens.from_settings() -> Tokens { Tokens { staff: config.tokens_from_env("STAFF_TOKENS") } }

pub fn sign_in(tokens: Tokens, request: http.SignInRequest) -> auth.SignIn<Text> {
  auth.by_proof(auth.verify_token(request.bearer(), tokens.staff), staff_role)
}
