// A law firm's conflict check for new clients. NOTES.md has the rules that must always hold.

import cores
import settings
import system
import server/auth
import server/config
import server/http
import server/members
import server/saved_state
import ./access
import ./accounts
import ./compliance
import ./fraction { Fraction, Share }
import ./intakes
import ./matters
import ./privacy
import ./staff
import ./state { database }

fn add_routes(edit router: http.Router<Text>) {
  accounts.add_routes(edit router)
  staff.add_routes(edit router)
  matters.add_routes(edit router)
  intakes.add_routes(edit router)
  compliance.add_routes(edit router)
  router.health("/healthz", () => true)
}

fn sign_in(request: http.SignInRequest) -> auth.SignIn<Text> {
  members.identify_caller(request, database.members())
}

fn main() {
  system.private_file_modes()  // so that this machine's other users can't read what it saves
  host = settings.host("HOST") else "127.0.0.1"
  port = settings.port("PORT") else 8080
  admin_name = settings.text("ADMIN_NAME") else ""  // No account has an empty name.
  significant =
    settings.parsed("SIGNIFICANT_STAKE", text => Share.read(text), "a share such as 10% or 1/3")
  threshold = intakes.Threshold { stake: significant?.fraction else Fraction(1, 4) }
  http_config = http.Config { staff_role: access.admin_role, logged_params: ["id"] }

  // Check the settings first, since opening the data may upgrade it, and that can't be undone.
  http_config.validate(host)
  with saved_state.Store = database.open(), settings.Given = settings.give(threshold) {
    members.add_admin_from_env("ADMIN_NAME", "ADMIN_PASSWORD", database, role: access.admin_role)
    named = access.NamedAdministrator { id: database.members().by_name(admin_name)?.id }
    with settings.Given = settings.give(named) {
      cores.each(config.core_count(port), _ => {
        http.serve(
          host,
          port,
          http_config,
          sign_in,
          http.coded_errors,
          add_routes,
          store: database.upkeep(),
        )
      })
    }
  }
}
