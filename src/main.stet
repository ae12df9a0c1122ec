// A service that records who may see an exchange's price feeds, and counts the chargeable users for
// each month. NOTES.md lists what must always hold, and README.md says what checks each rule.

import cores
import settings
import system
import server/auth
import server/config
import server/http
import server/members
import server/saved_state
import ./accounts
import ./catalog_routes
import ./firm_routes
import ./login_routes
import ./people_routes
import ./grant_routes
import ./month_routes
import ./declaration_routes
import ./state { database, staff_role }

fn add_routes(edit router: http.Router<Text>) {
  accounts.add_routes(edit router)
  catalog_routes.add_routes(edit router)
  firm_routes.add_routes(edit router)
  login_routes.add_routes(edit router)
  people_routes.add_routes(edit router)
  grant_routes.add_routes(edit router)
  month_routes.add_routes(edit router)
  declaration_routes.add_routes(edit router)
  router.health("/healthz", () => true)
}

fn sign_in(request: http.SignInRequest) -> auth.SignIn<Text> {
  members.identify_caller(request, database.members())
}

fn main() {
  system.private_file_modes()  // so that this machine's other users can't read what it saves
  host = settings.host("HOST") else "127.0.0.1"
  port = settings.port("PORT") else 8080
  http_config = http.Config { max_body: 65_536, staff_role }

  // Check the settings first, since opening the data may upgrade it, and that can't be undone.
  http_config.validate(host)
  with saved_state.Store = database.open() {
    members.add_admin_from_env("STAFF_NAME", "STAFF_PASSWORD", database, role: staff_role)
    cores.each(config.core_count(port), _ => {
      http.serve(
        host,
        port,
        http_config,
        sign_in,
        http.coded_errors,
        add_routes,
        store: database.upkeep(),
      )
    })
  }
}
