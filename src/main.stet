// A service for blind odd-cup-out coffee tastings. NOTES.md lists the rules that must always hold,
// and README.md says what checks each one.

import cores
import settings
import system
import server/auth
import server/config
import server/http
import server/members
import server/saved_state
import ./accounts
import ./admin
import ./advice_routes
import ./coffee_routes
import ./comparison_routes
import ./panel_routes
import ./privacy
import ./state { admin_role, database }
import ./tray_routes

fn add_routes(edit router: http.Router<Text>) {
  accounts.add_routes(edit router)
  advice_routes.add_routes(edit router)
  coffee_routes.add_routes(edit router)
  comparison_routes.add_routes(edit router)
  panel_routes.add_routes(edit router)
  tray_routes.add_routes(edit router)
  router.health("/healthz", () => true)
}

fn sign_in(request: http.SignInRequest) -> auth.SignIn<Text> {
  members.identify_caller(request, database.members())
}

fn main() {
  system.private_file_modes()  // The data has the trays' keys in it.
  host = settings.host("HOST") else "127.0.0.1"
  port = settings.port("PORT") else 8080
  http_config = http.Config { max_body: 65_536, logged_params: ["id"], staff_role: admin_role }

  // Check the settings first, since opening the data may upgrade it, and that can't be undone.
  http_config.validate(host)
  with saved_state.Store = database.open() {
    admin.apply_settings()
    cores.each(config.core_count(port), _ => {
      http.serve(
        host,
        port,
        http_config,
        sign_in,
        http.coded_errors,
        add_routes,
        store: database.upkeep(),
      )
    })
  }
}
