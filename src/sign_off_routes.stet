// The routes by which staff or a partner sign an app off as ready for a retirement. They ignore
// idempotency keys, since a kept reply could be stale, or go to a partner that has lost the app.
import error
import json { Json }
import time { Date }
import server/http { Request, Response, WithSlashes }
import server/rules
import server/verbs { Verbs }
import ./access { Signer }
import ./days
import ./readiness
import ./reports
import ./retirement { Retirement }
import ./sign_off { SignOff }
import ./state { database, Name, State }

// An app's name comes from the gateway, and may have slashes.
pub fn add_routes(edit router: http.Router<Text>) {
  router.write("DELETE /retirements/:name/sign-offs/:app*", withdraw)
  router.with(reports.options, group => group.write("PUT /retirements/:name/sign-offs/:app*", sign))
}

data SentSignOff is Json { since: Date }

// The row is made before the change, so that other writers don't wait for it. What's signed for is
// the targets that it was made from, even if staff edit them meanwhile.
fn sign(
  signer: Signer,
  request: Request,
  name: Name,
  app: WithSlashes,
  sent: SentSignOff,
) -> Response {
  today = days.today()
  since = error.check_field(
    "since",
    sign_off.first_day(sent.since, today),
    "must be from 2000-01-01 to tomorrow",
  )

  (signed, row) = database.read(request, state => {
    targets = to_sign(state, signer, name, app.text).targets
    new = SignOff { since, parts: targets.map(target => copy target.part) }
    (copy new, readiness.row_for(state, app.text, new, targets, today))
  })

  database.write(request, rules.caller(signer.caller).ignore_idempotency_key(), (state, _) => {
    _ = to_sign(state, signer, name, app.text)
    status: u16 = if state.sign_offs.has((name, app.text)) { 200 } else { 201 }
    state.sign_offs.put((name, app.text), signed)
    http.json_of(status, row)
  })
}

fn withdraw(signer: Signer, request: Request, name: Name, app: WithSlashes) -> Response {
  database.write(request, rules.caller(signer.caller).ignore_idempotency_key(), (state, _) => {
    _ = to_sign(state, signer, name, app.text)
    if not state.sign_offs.has((name, app.text)) { fail error.not_found() }
    state.sign_offs.remove((name, app.text))
    http.empty(204)
  })
}

// The retirement, if the caller may change the app's sign-off for it. Every refusal is the
// same 404.
fn to_sign(state: State, signer: Signer, name: Str, app: Str) -> Retirement {
  may_sign = access.may_sign_for(state, signer.caller.id, signer.caller.role, app)
  if not may_sign or Name.of(app) is none or not state.is_announced(name) { fail error.not_found() }
  state.retirements.get(name) else panic("it's announced")
}
