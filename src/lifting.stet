// The routes that run a meet. Each write checks and acts in one change, so requests that arrive
// together take effect one after another.
import json { Json }
import server/http { Created, Reply, Request, Response, SignedIn }
import server/verbs { Verbs }
import ./ballots { Verdict }
import ./card { AttemptNumber }
import ./meet { AttemptId, Lift }
import ./order { Lot }
import ./state { database }
import ./views { Board }

pub fn add_routes(edit router: http.Router<Text>) {
  router.read("GET /meets/:id/order", show_order)
  router.write("POST /meets/:id/calls", call_next)
  router.write("PUT /meets/:id/lifters/:lot/:lift/:number/weight", declare)
  router.write("PUT /meets/:id/lifters/:lot/:lift/:number/verdict", judge)
  router.write("POST /meets/:id/lifters/:lot/:lift/withdrawal", withdraw)
}

fn show_order(caller: SignedIn<Text>, request: Request, id: Str) -> Board {
  now = Clock.now()
  database.read(request, state => views.board(state.meet(caller, id), now))
}

fn call_next(caller: SignedIn<Text>, request: Request, id: Str) -> Response {
  database.write(request, caller, (state, tx) => {
    meet = state.change_meet(tx, id, meet => meet.call_next(tx.user_id, tx.now))
    Created(views.board(meet, tx.now)).respond()
  })
}

type DeclaredKg = Int where 1 <= it <= 1_000
data Declaration is Json { kg: DeclaredKg }

fn declare(
  caller: SignedIn<Text>,
  request: Request,
  id: Str,
  lot: Lot,
  lift: Lift,
  number: AttemptNumber,
  declaration: Declaration,
) -> Response {
  database.write(request, caller, (state, tx) => {
    attempt = AttemptId { lot, lift, number }
    meet =
      state.change_meet(tx, id, meet => meet.declare(tx.user_id, attempt, declaration.kg, tx.now))
    http.json_of(200, views.of_card(meet, lift, lot))
  })
}

data Judgment is Json { verdict: Verdict }

fn judge(
  caller: SignedIn<Text>,
  request: Request,
  id: Str,
  lot: Lot,
  lift: Lift,
  number: AttemptNumber,
  judgment: Judgment,
) -> Response {
  database.write(request, caller, (state, tx) => {
    attempt = AttemptId { lot, lift, number }
    meet = state.change_meet(tx, id, meet => meet.judge(tx.user_id, attempt, judgment.verdict))
    http.json_of(200, views.of_card(meet, lift, lot))
  })
}

fn withdraw(caller: SignedIn<Text>, request: Request, id: Str, lot: Lot, lift: Lift) -> Response {
  database.write(request, caller, (state, tx) => {
    meet = state.change_meet(tx, id, meet => meet.withdraw(tx.user_id, lot, lift))
    http.json_of(200, views.of_card(meet, lift, lot))
  })
}
