// A service that rebuilds software use from license logs, and replays it with other seat counts.
// NOTES.md lists the rules that must always hold.

import codec
import cores
import settings
import system
import server/auth
import server/config
import server/http
import server/saved_state
import server/slots
import ./event_routes
import ./key_routes
import ./long_reads
import ./privacy
import ./replay_routes
import ./report_routes
import ./setting_routes
import ./state { admin_role, database }

fn add_routes(edit router: http.Router<Text>) {
  key_routes.add_routes(edit router)
  setting_routes.add_routes(edit router)
  event_routes.add_routes(edit router)
  router.with(long_reads.options, group => {
    report_routes.add_routes(edit group)
    replay_routes.add_routes(edit group)
  })

  router.health("/healthz", () => true)
}

// IT staff sign in by a token from the settings, and everyone else by a key that IT issued.
fn sign_in(admins: config.Tokens, request: http.SignInRequest) -> auth.SignIn<Text> {
  if auth.verify_token(request.bearer(), admins) is some(admin) {
    return auth.by_proof(admin, admin_role)
  }

  auth.by_hash(request.bearer(), hash => {
    (id, _) = database.state().keys.find(it => it.hash, codec.hex(hash)) else return :unknown
    :found(id, 0)
  })
}

fn main() {
  system.private_file_modes()  // so that this machine's other users can't read what it saves
  host = settings.host("HOST") else "127.0.0.1"
  port = settings.port("PORT") else 8080
  admins = config.tokens_from_env("ADMIN_TOKENS")
  http_config = http.Config { max_body: 65_536, staff_role: admin_role, logged_params: ["id"] }

  // Check the settings first, since opening the data may upgrade it, and that can't be undone.
  http_config.validate(host)
  with saved_state.Store = database.open(), slots.Slots = slots.SlotTable.new() {
    cores.each(config.core_count(port), _ => {
      http.serve(
        host,
        port,
        http_config,
        request => sign_in(admins, request),
        http.coded_errors,
        add_routes,
        store: database.upkeep(),
      )
    })
  }
}
