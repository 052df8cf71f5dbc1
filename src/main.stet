// The Turbine Lockout Board, which records technicians' safety locks and decides when a turbine may
// restart. NOTES.md lists what must always hold, and `State.rules` in rules.stet enforces it.

import cores
import keys
import settings
import system
import server/config
import server/http
import server/saved_state
import ./lapses
import ./locks
import ./notices
import ./overrides
import ./people
import ./privacy  // Nothing calls it, but importing it makes its claim one of the program's.
import ./restarts
import ./state { admin_level }
import ./storage { database, store_options }
import ./turbines
import ./upgrade

fn add_routes_and_tasks(edit router: http.Router<Text>) {
  people.add_routes(edit router)
  turbines.add_routes(edit router)
  locks.add_routes(edit router)
  overrides.add_routes(edit router)
  notices.add_routes(edit router)
  restarts.add_routes(edit router)
  router.health("/healthz", () => true)

  router.background(lapses.watch)
}

fn read_admin_token() -> keys.Key {
  token = Keys.get("ADMIN_TOKEN") else fail settings.invalid("ADMIN_TOKEN", "is required")
  if not keys.has_min_size(token, 16) {
    fail settings.invalid("ADMIN_TOKEN", "must be at least 16 bytes long")
  }

  token
}

fn main() {
  system.private_file_modes()  // so that this machine's other users can't read what it saves
  host = settings.host("HOST") else "127.0.0.1"
  port = settings.port("PORT") else 8080
  admin_token = read_admin_token()
  http_config = http.Config { max_body: 65_536, staff_role: admin_level }

  // Check the settings first, since opening the data may upgrade it, and that can't be undone.
  http_config.validate(host)
  with saved_state.Store = database.open(store_options) {
    upgrade.open_old_notices()
    cores.each(config.core_count(port), _ => {
      http.serve(
        host,
        port,
        http_config,
        request => people.sign_in(request, admin_token),
        http.coded_errors,
        add_routes_and_tasks,
        store: database.upkeep(),
      )
    })
  }
}
