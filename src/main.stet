// Bills the members of an energy cooperative by time-of-use tariffs, from their meters' readings.
// NOTES.md lists the rules that must always hold, and README.md says what checks each of them.

import cores
import settings
import system
import tzdata
import server/auth
import server/config
import server/http
import server/members
import server/saved_state
import server/saved_state_disk
import ./accounts
import ./closing
import ./gap_routes
import ./limits
import ./meters
import ./privacy
import ./readings
import ./state { database, staff_role }
import ./statement_routes
import ./tariffs

fn add_routes(edit router: http.Router<Text>) {
  accounts.add_routes(edit router)
  closing.add_routes(edit router)
  gap_routes.add_routes(edit router)
  meters.add_routes(edit router)
  readings.add_routes(edit router)
  statement_routes.add_routes(edit router)
  tariffs.add_routes(edit router)
  router.health("/healthz", () => true)
}

fn sign_in(request: http.SignInRequest) -> auth.SignIn<Text> {
  members.identify_caller(request, database.members())
}

fn main() {
  system.private_file_modes()  // so that this machine's other users can't read what it saves
  host = settings.host("HOST") else "127.0.0.1"
  port = settings.port("PORT") else 8080

  // This has no default, since forgetting it at a restart would silently move every window.
  local_zone = settings.parsed("TIME_ZONE", tzdata.load, "a time zone, such as Europe/Berlin")
    else fail settings.invalid("TIME_ZONE", "must be set, as to Europe/Berlin or UTC")

  former_staff = settings.text("FORMER_STAFF")

  http_config = http.Config {
    max_body: 65_536,
    staff_role,
    logged_params: ["member", "meter", "tariff", "starts", "month"],
  }

  store_options = saved_state.Options { max_change_bytes: limits.saved_bytes }

  // Check the settings first, since opening the data may upgrade it, and that can't be undone.
  http_config.validate(host)
  with saved_state.Store = saved_state_disk.open(database, store_options),
      settings.Given = settings.give(local_zone) {
    members.add_admin_from_env("STAFF_NAME", "STAFF_PASSWORD", database, staff_role)

    // This comes second, so that someone who's named by both settings isn't left on the staff.
    if former_staff is some(name) { accounts.remove_from_staff(name) }
    cores.each(config.core_count(port), _ => {
      http.serve(
        host,
        port,
        http_config,
        sign_in,
        http.coded_errors,
        add_routes,
        store: database.upkeep(),
      )
    })
  }
}
