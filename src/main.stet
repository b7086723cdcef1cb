// A service that assembles and releases reading collections for computers that are rarely online.
// NOTES.md lists the rules that must always hold.
//
// Settings: HOST, PORT, HOSTS (the names that it answers to), DATA (its folder), ADMIN_NAME and
// ADMIN_PASSWORD to add an admin, and REMOVE_ADMIN to remove one.

import cores
import settings
import system
import server/auth
import server/config
import server/http
import server/members
import server/saved_state
import ./access { Role }
import ./admins
import ./edition_routes
import ./item_routes
import ./loading_routes
import ./school_routes
import ./staff_routes
import ./state { database }

fn add_routes(edit router: http.Router<Text>) {
  staff_routes.add_routes(edit router)
  school_routes.add_routes(edit router)
  item_routes.add_routes(edit router)
  edition_routes.add_routes(edit router)
  loading_routes.add_routes(edit router)
  router.health("/healthz", () => true)
}

fn sign_in(request: http.SignInRequest) -> auth.SignIn<Text> {
  members.identify_caller(request, database.members())
}

fn main() {
  system.private_file_modes()  // so that this machine's other users can't read what it saves
  host = settings.host("HOST") else "127.0.0.1"
  port = settings.port("PORT") else 8080
  leaving_admin = settings.text("REMOVE_ADMIN")
  http_config = http.Config { max_body: 65_536, logged_params: ["id"], staff_role: Role.admin.rank }

  // Check the settings first, since opening the data may upgrade it, and that can't be undone.
  http_config.validate(host)
  with saved_state.Store = database.open() {
    members.add_admin_from_env("ADMIN_NAME", "ADMIN_PASSWORD", database, role: Role.admin.rank)
    if leaving_admin is some(name) { admins.remove(name) }

    cores.each(config.core_count(port), _ => {
      http.serve(
        host,
        port,
        http_config,
        sign_in,
        http.coded_errors,
        add_routes,
        store: database.upkeep(),
      )
    })
  }
}
