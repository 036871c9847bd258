// A register service that tries new constraints silently, and tightens them one client at a time.
// NOTES.md lists what must always hold, and README.md says how each of those is checked.

import cores
import settings
import system
import server/config
import server/http
import server/saved_state
import ./access
import ./routes/clients
import ./routes/constraints
import ./routes/debts
import ./routes/history
import ./routes/record_types
import ./routes/records
import ./routes/standings
import ./silence
import ./state { database }

// Clients have no quota, and an import may use a key for each of millions of writes. When memory
// runs short, the store stops taking new keys from busy clients before it refuses other writes.
const store_options = saved_state.Options { max_idempotency_keys_per_caller: system.no_limit }

fn add_routes(edit router: http.Router<Text>) {
  record_types.add_routes(edit router)
  clients.add_routes(edit router)
  records.add_routes(edit router)
  constraints.add_routes(edit router)
  debts.add_routes(edit router)
  standings.add_routes(edit router)
  history.add_routes(edit router)
  router.health("/healthz", () => true)
}

pub fn main() {
  system.private_file_modes()
  host = settings.host("HOST") else "127.0.0.1"
  port = settings.port("PORT") else 8080
  tokens = access.staff_tokens()
  http_config = http.Config { max_body: 1 << 20, staff_role: access.auditor_role }

  // Check the settings first, since opening the data may upgrade it, and that can't be undone.
  http_config.validate(host)
  with saved_state.Store = database.open(store_options) {
    // If there's no room for this yet, the server still starts, and tries again in the background.
    debts.start_recounts() catch e { Log.line("couldn't start counting outdated debts: {e}") }
    cores.each(config.core_count(port), _ => {
      http.serve(
        host,
        port,
        http_config,
        request => access.sign_in(tokens, request),
        http.coded_errors,
        add_routes,
        store: database.upkeep(),
      )
    })
  }
}
