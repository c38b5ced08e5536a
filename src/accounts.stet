// Signing up, and logging in and out.
import error
import settings
import sha256
import server/account
import server/http { Anyone, NoLimit, Request, Response, SignedIn }
import server/members
import server/verbs { Verbs }
import ./state { database }

pub fn add_routes(edit router: http.Router<Text>) {
  router.write("POST /logout", log_out)

  // These hash a password, so they get a longer time limit.
  router.with(members.slow, group => {
    group.write("POST /join", join)
    group.write("POST /login", log_in)
  })
}

// Who may sign up. Hashes are compared, so that timing doesn't give away even the code's length.
pub type SignUp { code_hash: [u8; 32]? }

pub fn SignUp.from_settings() -> SignUp {
  SignUp { code_hash: settings.secret("JOIN_CODE").map(code => sha256.sha256(code.expose())) }
}

fn SignUp.admits(self, request: Request) -> Bool {
  wanted = @code_hash else return true

  // A code that can't be read, such as a number or one with a NUL, is just a wrong one.
  sent = account.text_in(request, "code") catch error.Error { status: 400, .. } { return false }
  sha256.constant_time_eq(sha256.sha256(sent), wanted)
}

// server/members limits the rate of these two itself, but it never sees a wrong code.
fn join(_: Anyone<NoLimit>, request: Request) -> Response {
  if not settings.Given<SignUp>.get().admits(request) {
    fail error.forbidden("joining this server takes its code", code: "wrong_code")
  }

  members.sign_up_by_name(request, database)
}

fn log_in(_: Anyone<NoLimit>, request: Request) -> Response {
  members.log_in_by_name(request, database)
}

fn log_out(caller: SignedIn<Text>, request: Request) -> Response {
  members.log_out(request, caller, database)
}
