// A pitch board for street promoters. NOTES.md lists what must never happen, and `State.rules` in
// state_rules.stet refuses any change that would let it.

import cores
import settings
import system
import server/auth
import server/config
import server/http
import server/members
import server/saved_state
import ./accounts
import ./board
import ./office
import ./payroll
import ./pitches
import ./promoters
import ./results
import ./sign_ups
import ./spots
import ./state { database, office_role }

fn add_routes(edit router: http.Router<Text>) {
  accounts.add_routes(edit router)
  board.add_routes(edit router)
  payroll.add_routes(edit router)
  pitches.add_routes(edit router)
  promoters.add_routes(edit router)
  results.add_routes(edit router)
  sign_ups.add_routes(edit router)
  spots.add_routes(edit router)
  router.health("/healthz", () => true)
}

fn sign_in(request: http.SignInRequest) -> auth.SignIn<Text> {
  members.identify_caller(request, database.members())
}

// HOSTS lists the names that the server answers to, and DATA is the folder for its data.
pub fn main() {
  system.private_file_modes()  // so that this machine's other users can't read what it saves
  host = settings.host("HOST") else "127.0.0.1"
  port = settings.port("PORT") else 8080

  http_config = http.Config {
    max_body: 65_536,
    staff_role: office_role,
    logged_params: ["id"],  // The log shows each write's :id, so it mustn't be a secret.
  }

  // Check the settings first, since opening the data may upgrade it, and that can't be undone.
  http_config.validate(host)
  with saved_state.Store = database.open() {
    office.set_up_account()
    cores.each(config.core_count(port), _ => {
      http.serve(
        host,
        port,
        http_config,
        sign_in,
        http.coded_errors,
        add_routes,
        store: database.upkeep(),
      )
    })
  }
}
