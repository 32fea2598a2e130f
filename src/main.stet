// Rebuilds calls from a phone system's events, and reports answering speed and staffing by each
// client's definitions. NOTES.md lists the rules that must always hold, and README.md says what
// checks each.

import cores
import settings
import system
import server/config
import server/http
import server/saved_state
import server/saved_state_disk
import ./access
import ./call_id { DotsOnlyInCallIds }
import ./call_routes
import ./event_routes
import ./key_routes
import ./report_routes
import ./setup_routes
import ./state { database }

fn add_routes(edit router: http.Router<Text>) {
  call_routes.add_routes(edit router)
  event_routes.add_routes(edit router)
  key_routes.add_routes(edit router)
  report_routes.add_routes(edit router)
  setup_routes.add_routes(edit router)
  router.health("/healthz", () => true)
}

fn main() {
  system.private_file_modes()  // so that this machine's other users can't read what it saves
  host = settings.host("HOST") else "127.0.0.1"
  port = settings.port("PORT") else 8080
  admins = config.tokens_from_env("ADMIN_TOKENS")

  // A call's id may look like a dot segment, as `..;7` does, and can still be looked up.
  // `DotsOnlyInCallIds` refuses those in the rest of a path.
  http_config = http.Config { max_body: 65_536, dot_segments: http.allow_dot_segments() }

  // Check the settings first, since opening the data may upgrade it, and that can't be undone.
  http_config.validate(host)
  with saved_state.Store = saved_state_disk.open(database) {
    cores.each(config.core_count(port), _ => {
      http.serve(
        host,
        port,
        http_config,
        request => access.sign_in(admins, request),
        http.coded_errors,
        add_routes,
        store: database.upkeep(),
        order: DotsOnlyInCallIds {},
      )
    })
  }
}
