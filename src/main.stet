// An auto club's dispatch service, which offers roadside jobs to tow trucks. routes/ has the HTTP
// API, access.stet says who may do what, and state.stet and its parts have the data and what can
// happen to it.
//
// NOTES.md lists the rules that must always hold.

import cores
import settings
import system
import server/config
import server/http
import server/saved_state
import ./access { Role }
import ./privacy
import ./routes/desk
import ./routes/drivers
import ./routes/jobs
import ./routes/members
import ./routes/offers
import ./routes/tokens
import ./routes/trucks
import ./state { database }

fn add_routes(edit router: http.Router<Text>) {
  members.add_routes(edit router)
  drivers.add_routes(edit router)
  tokens.add_routes(edit router)
  trucks.add_routes(edit router)
  jobs.add_routes(edit router)
  offers.add_routes(edit router)
  desk.add_routes(edit router)
  router.health("/healthz", () => true)
}

fn main() {
  system.private_file_modes()  // so that this machine's other users can't read what it saves
  host = settings.host("HOST") else "127.0.0.1"
  port = settings.port("PORT") else 8080
  dispatchers = config.tokens_from_env("DISPATCHER_TOKENS")
  http_config = http.Config { max_body: 65_536, staff_role: Role.dispatcher.rank }

  // Each key keeps its reply in memory for a day.
  store_options = saved_state.Options { max_idempotency_keys_per_caller: 5000 }

  // Check the settings first, since opening the data may upgrade it, and that can't be undone.
  http_config.validate(host)
  with saved_state.Store = database.open(store_options) {
    state.end_stale_offers()
    cores.each(config.core_count(port), _ => {
      http.serve(
        host,
        port,
        http_config,
        request => access.sign_in(request, dispatchers),
        http.coded_errors,
        add_routes,
        store: database.upkeep(),
      )
    })
  }
}
