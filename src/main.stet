// Wind tunnel quantity tables: an HTTP service that checks the dimensions of measurements and
// formulas, and finds comparable runs across tunnels. NOTES.md lists what must always hold.
import cores
import settings
import system
import server/auth
import server/config
import server/http
import server/members
import server/saved_state
import ./access
import ./accounts
import ./facilities
import ./groups_route
import ./match_route
import ./passwords
import ./quantities
import ./refusal
import ./runs
import ./search_route
import ./state { admin_role, database }
import ./units

// Every direct read of the State goes through the one function that asks for a role.
claim never uses saved_state.Database.read except [access.read]

fn add_routes(edit router: http.Router<Text>) {
  accounts.add_routes(edit router)
  passwords.add_routes(edit router)
  facilities.add_routes(edit router)
  units.add_routes(edit router)
  quantities.add_routes(edit router)
  runs.add_routes(edit router)
  groups_route.add_routes(edit router)
  search_route.add_routes(edit router)
  match_route.add_routes(edit router)
  router.health("/healthz", () => true)
}

fn sign_in(request: http.SignInRequest) -> auth.SignIn<Text> {
  members.identify_caller(request, database.members())
}

fn main() {
  system.private_file_modes()  // so that this machine's other users can't read what it saves
  host = settings.host("HOST") else "127.0.0.1"
  port = settings.port("PORT") else 8080
  http_config = http.Config { max_body: 65_536, staff_role: admin_role }

  // Check the settings first, since opening the data may upgrade it, and that can't be undone.
  http_config.validate(host)
  with saved_state.Store = database.open() {
    members.add_admin_from_env("ADMIN_NAME", "ADMIN_PASSWORD", database, role: admin_role)
    cores.each(config.core_count(port), _ => {
      http.serve(
        host,
        port,
        http_config,
        sign_in,
        refusal.respond,
        add_routes,
        store: database.upkeep(),
      )
    })
  }
}
