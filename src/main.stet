// The attempt order desk: an HTTP service that runs the lifting order at a weightlifting meet.
// NOTES.md lists what must always hold, and README.md says how each rule is checked.

import cores
import settings
import system
import server/auth
import server/config
import server/http
import server/members
import server/saved_state
import ./accounts
import ./health { SaveRecord, Saves }
import ./lifting
import ./organizing
import ./secrecy
import ./state { database }

fn add_routes(edit router: http.Router<Text>) {
  accounts.add_routes(edit router)
  organizing.add_routes(edit router)
  lifting.add_routes(edit router)
  router.health("/healthz", () => Saves.are_working())
}

fn sign_in(request: http.SignInRequest) -> auth.SignIn<Text> {
  members.identify_caller(request, database.members())
}

// The reply to a write with an idempotency key is kept for a day, unless it's larger than this. One
// about a single lifter always fits, but one that lists a meet's lifters can take 300 KB.
const max_kept_response = 4_096

fn main() {
  system.private_file_modes()  // so that this machine's other users can't read what it saves
  host = settings.host("HOST") else "127.0.0.1"
  port = settings.port("PORT") else 8080
  http_config = http.Config { max_body: 65_536, max_kept_response, logged_params: ["id"] }

  // Check the settings first, since opening the data may upgrade it, and that can't be undone.
  http_config.validate(host)
  with saved_state.Store = database.open(), Saves = SaveRecord() {
    cores.each(config.core_count(port), _ => {
      http.serve(
        host,
        port,
        http_config,
        sign_in,
        http.coded_errors,
        add_routes,
        store: database.upkeep(),
      )
    })
  }
}
