// A service that records who may see an exchange's price feeds, and counts the chargeable users for
// each month. NOTES.md lists what must always hold, and README.md says what checks each rule.

import cores
import settings
import system
import server/auth
import server/config
import server/http
import server/members
import server/saved_state
import ./accounts
import ./api { counting_memory }
import ./catalog_routes
import ./firm_routes
import ./login_routes
import ./people_routes
import ./grant_routes
import ./list_routes
import ./month_routes
import ./declaration_routes
import ./state { database, staff_role }

fn add_routes(edit router: http.Router<Text>) {
  accounts.add_routes(edit router)
  firm_routes.add_routes(edit router)
  people_routes.add_routes(edit router)

  // A late correction recounts its users in each closed month, while other writers wait.
  router.with(http.Options { cpu: 1s }, group => {
    login_routes.add_routes(edit group)
    grant_routes.add_routes(edit group)
  })

  // A vendor's list is saved in one change, so other writers wait for all of it.
  router.with(http.Options { cpu: 10s, memory: counting_memory }, group => {
    list_routes.add_routes(edit group)
  })

  // These go through a whole firm or rulebook, and take turns with other requests as they do.
  router.with(http.Options { cpu: 10s, memory: counting_memory }, group => {
    catalog_routes.add_routes(edit group)
    month_routes.add_routes(edit group)
    declaration_routes.add_routes(edit group)
  })

  router.health("/healthz", () => true)
}

fn sign_in(request: http.SignInRequest) -> auth.SignIn<Text> {
  members.identify_caller(request, database.members())
}

fn main() {
  system.private_file_modes()  // so that this machine's other users can't read what it saves
  host = settings.host("HOST") else "127.0.0.1"
  port = settings.port("PORT") else 8080
  http_config = http.Config {
    max_body: 65_536,
    staff_role,
    logged_params: ["firm", "member", "login", "grant", "vendor", "month", "day"],
  }

  // Check the settings first, since opening the data may upgrade it, and that can't be undone.
  http_config.validate(host)
  with saved_state.Store = database.open() {
    accounts.add_staff_from_env()
    cores.each(config.core_count(port), _ => {
      http.serve(
        host,
        port,
        http_config,
        sign_in,
        http.coded_errors,
        add_routes,
        store: database.upkeep(),
      )
    })
  }
}
