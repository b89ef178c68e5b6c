// Signing up, logging in and logging out. An account has no role of its own: each meet says who
// its organizer, officials and coaches are.
import error
import server/http { Anyone, NoLimit, Request, Response, SignedIn }
import server/members
import server/verbs { Verbs }
import ./health
import ./state { database }

pub fn add_routes(edit router: http.Router<Text>) {
  router.write("POST /logout", log_out)

  // These hash a password, so they get a longer time limit.
  router.with(members.slow, group => {
    group.write("POST /join", join)
    group.write("POST /login", log_in)
  })
}

// server/members limits the rate of these two itself.
fn join(_: Anyone<NoLimit>, request: Request) -> Response {
  login = members.login_in(request, "name")
  health.watch(() => members.sign_up_and_log_in(request, login, database, (_, member) => {
    // An address isn't found by name until it's confirmed, and the desk sends no mail. So no
    // organizer could give this account a part.
    if member.unconfirmed {
      fail error.bad_request("A name can only have an @ at its start.", code: "bad_name")
    }

    member.to_member().to_response()
  }))
}

fn log_in(_: Anyone<NoLimit>, request: Request) -> Response {
  health.watch(() => members.log_in_by_name(request, database))
}

fn log_out(caller: SignedIn<Text>, request: Request) -> Response {
  health.watch(() => members.log_out(request, caller, database))
}
