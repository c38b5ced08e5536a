// A service where translators define layers of notes over poems, and search them. NOTES.md lists
// the rules that must always hold, and README.md says what checks each one.

import cores
import settings
import system
import server/account
import server/auth
import server/config
import server/http
import server/members
import server/private_rows
import server/saved_state
import ./access
import ./accounts
import ./layers
import ./links
import ./notes
import ./poems
import ./progress
import ./projects
import ./removal
import ./review
import ./revisions
import ./search
import ./state { database }

// A project's rows can only be read for its members, whichever route asks. That takes this claim
// and those in access.stet. It trusts sign-in, and doesn't hide keys or counts.
claim never uses private_rows.read_as except [
  access.to_read,
  access.to_change,
  state.State.role,
  state.State.rules,
]

// Nobody gets an account unless their request was admitted, whichever route it came to.
claim before members.sign_up_by_name(joining, _) {
  accounts.SignUp.admits(_, joining) returned true
}

// These are the library's other ways for a request to make one.
claim never uses account.sign_up_with_rules except [members.sign_up_by_name]
claim never uses members.add_account except [members.sign_up_by_name]
claim never uses members.sign_up_as_guest
claim never uses members.sign_up_with_identity

fn add_routes(edit router: http.Router<Text>) {
  accounts.add_routes(edit router)
  projects.add_routes(edit router)
  layers.add_routes(edit router)
  poems.add_routes(edit router)
  notes.add_routes(edit router)
  progress.add_routes(edit router)
  revisions.add_routes(edit router)
  review.add_routes(edit router)
  links.add_routes(edit router)
  search.add_routes(edit router)
  removal.add_routes(edit router)
  router.health("/healthz", () => true)
}

fn sign_in(request: http.SignInRequest) -> auth.SignIn<Text> {
  members.identify_caller(request, database.members())
}

// HOSTS lists the names that the server answers to, DATA is the folder for its data, and JOIN_CODE
// closes sign-up to those who don't know it.
pub fn main() {
  system.private_file_modes()  // so that this machine's other users can't read what it saves
  host = settings.host("HOST") else "127.0.0.1"
  port = settings.port("PORT") else 8080
  http_config = http.Config { max_body: 65_536 }

  // Check the settings first, since opening the data may upgrade it, and that can't be undone.
  http_config.validate(host)
  sign_up = accounts.SignUp.from_settings()
  with saved_state.Store = database.open(), settings.Given = settings.give(sign_up) {
    cores.each(config.core_count(port), _ => {
      http.serve(
        host,
        port,
        http_config,
        sign_in,
        http.coded_errors,
        add_routes,
        store: database.upkeep(),
      )
    })
  }
}
