// The routes that run a meet. Each write checks and acts in one change, so requests that arrive
// together take effect one after another.
import error
import json { Json }
import server/http { Request, Response, SignedIn }
import server/verbs { Verbs }
import ./ballots { Verdict }
import ./card { AttemptNumber, Kg, max_declared_kg }
import ./meet { AttemptId, Lift }
import ./order { Lot }
import ./replies
import ./results { Results }
import ./state { database, write_meet }
import ./views { Board }

pub fn add_routes(edit router: http.Router<Text>) {
  router.read("GET /meets/:id/order", show_order)
  router.read("GET /meets/:id/results", show_results)
  router.write("POST /meets/:id/calls", call_next)
  router.write("POST /meets/:id/lifters/:lot/:lift/:number/start", report_start)
  router.write("PUT /meets/:id/lifters/:lot/:lift/:number/weight", declare)
  router.write("PUT /meets/:id/lifters/:lot/:lift/:number/verdict", judge)
  router.write("POST /meets/:id/lifters/:lot/:lift/withdrawal", withdraw)
  router.write("DELETE /meets/:id/lifters/:lot/:lift/withdrawal", reinstate)
}

fn show_order(caller: SignedIn<Text>, request: Request, id: Str) -> Board {
  now = Clock.now()
  database.read(request, state => replies.show_order(state, caller, id, now))
}

fn show_results(caller: SignedIn<Text>, request: Request, id: Str) -> Results {
  database.read(request, state => replies.show_results(state, caller, id))
}

fn call_next(caller: SignedIn<Text>, request: Request, id: Str) -> Response {
  write_meet(request, caller, id, (state, tx) => replies.call_next(edit state, tx, id))
}

data Report is Json { kg: Kg? }

// The body is read by hand, since a report may have any body, or none, and a typed input would
// refuse those that aren't JSON. But one such as `kg=100` or `{"kg":100,}` is trying to name a
// weight, and ignoring it would skip the check for a wrong one. It has no fields to look at, so
// only its bytes can show that.
fn reported_kg(body: http.Body) -> Kg? {
  report = json.decode<Report>(body.bytes) catch _ {
    if not body.bytes.contains("kg") { return none }
    fail error.with_field(error.bad_request("has to be a whole number from 1, in JSON"), "kg")
  }

  report.kg
}

fn report_start(
  caller: SignedIn<Text>,
  request: Request,
  id: Str,
  lot: Lot,
  lift: Lift,
  number: AttemptNumber,
  body: http.Body,
) -> Response {
  attempt = AttemptId { lot, lift, number }
  kg = reported_kg(body)
  write_meet(
    request,
    caller,
    id,
    (state, tx) => replies.report_start(edit state, tx, id, attempt, kg),
  )
}

type DeclaredKg = Int where 1 <= it <= max_declared_kg
data Declaration is Json { kg: DeclaredKg }

fn declare(
  caller: SignedIn<Text>,
  request: Request,
  id: Str,
  lot: Lot,
  lift: Lift,
  number: AttemptNumber,
  declaration: Declaration,
) -> Response {
  attempt = AttemptId { lot, lift, number }
  write_meet(
    request,
    caller,
    id,
    (state, tx) => replies.declare(edit state, tx, id, attempt, declaration.kg),
  )
}

data Judgment is Json { verdict: Verdict, kg: Kg? }

fn judge(
  caller: SignedIn<Text>,
  request: Request,
  id: Str,
  lot: Lot,
  lift: Lift,
  number: AttemptNumber,
  judgment: Judgment,
) -> Response {
  attempt = AttemptId { lot, lift, number }
  write_meet(
    request,
    caller,
    id,
    (state, tx) => replies.judge(edit state, tx, id, attempt, judgment.verdict, judgment.kg),
  )
}

fn withdraw(caller: SignedIn<Text>, request: Request, id: Str, lot: Lot, lift: Lift) -> Response {
  write_meet(request, caller, id, (state, tx) => replies.withdraw(edit state, tx, id, lot, lift))
}

fn reinstate(caller: SignedIn<Text>, request: Request, id: Str, lot: Lot, lift: Lift) -> Response {
  write_meet(request, caller, id, (state, tx) => replies.reinstate(edit state, tx, id, lot, lift))
}
