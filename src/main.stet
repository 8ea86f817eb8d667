// A service that publishes payroll lookup tables from drafted formulas. NOTES.md has its rules.

import cores
import settings
import system
import tzdata
import zone { Zone }
import server/auth
import server/config
import server/http
import server/members
import server/saved_state
import ./access { Role }
import ./privacy
import ./routes/accounts
import ./routes/corrections
import ./routes/drafts
import ./routes/examples
import ./routes/releases
import ./routes/tables
import ./state { database }

fn add_routes(edit router: http.Router<Text>) {
  accounts.add_routes(edit router)
  drafts.add_routes(edit router)
  examples.add_routes(edit router)
  releases.add_routes(edit router)
  tables.add_routes(edit router)
  corrections.add_routes(edit router)
  router.health("/healthz", () => true)
}

fn sign_in(request: http.SignInRequest) -> auth.SignIn<Text> {
  members.identify_caller(request, database.members())
}

// An account that already has the name is left as it is. The library logs a warning if that's below
// the rank that it's given, so any admin's has to do.
fn add_admin() {
  staff = database.members()
  is_taken = settings.text("ADMIN_NAME") is some(name) and staff.by_name(name) is not none
  rank = if is_taken { Role.admin.rank } else { access.rank_for_new_admin(staff.list().items) }
  members.add_admin_from_env("ADMIN_NAME", "ADMIN_PASSWORD", database, role: rank)
}

// HOSTS lists the names that the server answers to, and DATA is the folder for its data.
fn main() {
  system.private_file_modes()  // so that this machine's other users can't read what it saves
  host = settings.host("HOST") else "127.0.0.1"
  port = settings.port("PORT") else 8080
  time_zone =
    settings.parsed("TIME_ZONE", tzdata.load, "a name such as Europe/Dublin") else Zone.new_utc()

  http_config = http.Config {
    max_body: 65_536,
    staff_role: Role.manager.rank,
    logged_params: ["id"],  // The log shows each write's :id, so it mustn't be a secret.
  }

  // Check the settings first, since opening the data may upgrade it, and that can't be undone.
  http_config.validate(host)
  with settings.Given = settings.give(time_zone), saved_state.Store = database.open() {
    add_admin()
    cores.each(config.core_count(port), _ => {
      http.serve(
        host,
        port,
        http_config,
        sign_in,
        http.coded_errors,
        add_routes,
        store: database.upkeep(),
      )
    })
  }
}
