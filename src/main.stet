// Who Still Uses This: totals which fields of an interface apps use, and predicts who would be
// affected by retiring some. NOTES.md has the rules that must always hold, and README.md says what
// checks each of them.

import cores
import settings
import system
import server/config
import server/http
import server/saved_state
import ./access
import ./call_routes
import ./partner_routes
import ./progress_routes
import ./retirement_routes
import ./sign_off_routes
import ./state { database }
import ./template_routes
import ./usage_routes

fn add_routes(edit router: http.Router<Text>) {
  template_routes.add_routes(edit router)
  call_routes.add_routes(edit router)
  usage_routes.add_routes(edit router)
  retirement_routes.add_routes(edit router)
  sign_off_routes.add_routes(edit router)
  partner_routes.add_routes(edit router)
  progress_routes.add_routes(edit router)
  router.health("/healthz", () => true)
}

fn main() {
  system.private_file_modes()  // so that this machine's other users can't read what it saves
  host = settings.host("HOST") else "127.0.0.1"
  port = settings.port("PORT") else 8080
  tokens = access.Tokens.from_settings()
  http_config = http.Config {
    staff_role: access.staff_role,
    calls_per_tenant: access.open_requests,
    cpu: 2s,  // Even a small write may have to do the store's upkeep for the large batch before it.
  }

  // A gateway may send any number of batches in a day, each under its own key. No keys are kept for
  // partners, since their writes ignore them.
  store_options = saved_state.Options {
    max_idempotency_keys_per_caller: system.no_limit,
    max_change_bytes: call_routes.max_saved_bytes,
  }

  // Check the settings first, since opening the data may upgrade it, and that can't be undone.
  http_config.validate(host)
  with saved_state.Store = database.open(store_options) {
    cores.each(config.core_count(port), _ => {
      http.serve(
        host,
        port,
        http_config,
        request => access.sign_in(tokens, request),
        http.coded_errors,
        add_routes,
        store: database.upkeep(),
      )
    })
  }
}
