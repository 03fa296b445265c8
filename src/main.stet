// An HTTP service that sets listening schedules for moored sound recorders. NOTES.md lists the
// rules that must always hold, and README.md says what checks each of them.

import cores
import settings
import system
import server/config
import server/http
import server/saved_state
import ./access
import ./areas
import ./check_ins
import ./coverage
import ./delays
import ./events
import ./outlook
import ./priorities
import ./recorders
import ./schedules
import ./state { database }
import ./visits

fn add_routes(edit router: http.Router<Text>) {
  areas.add_routes(edit router)
  priorities.add_routes(edit router)
  events.add_routes(edit router)
  visits.add_routes(edit router)
  recorders.add_routes(edit router)
  check_ins.add_routes(edit router)
  schedules.add_routes(edit router)
  coverage.add_routes(edit router)
  outlook.add_routes(edit router)
  delays.add_routes(edit router)
  router.health("/healthz", () => true)
}

fn main() {
  system.private_file_modes()  // so that this machine's other users can't read what it saves
  host = settings.host("HOST") else "127.0.0.1"
  port = settings.port("PORT") else 8080
  scientists = config.tokens_from_env("SCIENTIST_TOKENS")
  http_config = http.Config {
    max_body: 65_536,
    staff_role: access.scientist_role,
    logged_params: ["area", "visit", "id"],
  }

  // Check the settings first, since opening the data may upgrade it, and that can't be undone.
  http_config.validate(host)
  with saved_state.Store = database.open() {
    cores.each(config.core_count(port), _ => {
      http.serve(
        host,
        port,
        http_config,
        request => access.sign_in(scientists, request),
        http.coded_errors,
        add_routes,
        store: database.upkeep(),
      )
    })
  }
}
