// Proves that no reply depends on what its caller mustn't know. Nothing calls this code.
import error
import server/http { Response, SignedIn }
import server/saved_state { Tx }
import ./ballots { Verdict }
import ./card { Kg }
import ./meet { AttemptId, Lift, Meet, Name }
import ./order { Lot }
import ./replies { OfficialNames }
import ./state { State }

// Each function of replies.stet, with its inputs. Add a case for each new one.
pub type Request =
  | show_meet
  | show_order(now: Moment)
  | delete_meet
  | appoint_officials(OfficialNames)
  | enter_lifter(Lot, Name, coach: Text)
  | correct_entry(Lot, Name, coach: Text)
  | remove_entry(Lot)
  | call_next
  | declare(AttemptId, Kg)
  | judge(AttemptId, Verdict)
  | withdraw(Lot, Lift)

fn reply_to(
  edit state: State,
  caller: SignedIn<Text>,
  tx: Tx,
  id: Str,
  request: Request,
) -> Response {
  match request {
    :show_meet => http.json_of(200, replies.show_meet(state, caller, id))
    :show_order(now) => http.json_of(200, replies.show_order(state, caller, id, now))
    :delete_meet => replies.delete_meet(edit state, tx, id)
    :appoint_officials(names) => replies.appoint_officials(edit state, tx, id, names)
    :enter_lifter(lot, name, coach) => replies.enter_lifter(edit state, tx, id, lot, name, coach)
    :correct_entry(lot, name, coach) => replies.correct_entry(edit state, tx, id, lot, name, coach)
    :remove_entry(lot) => replies.remove_entry(edit state, tx, id, lot)
    :call_next => replies.call_next(edit state, tx, id)
    :declare(attempt, kg) => replies.declare(edit state, tx, id, attempt, kg)
    :judge(attempt, verdict) => replies.judge(edit state, tx, id, attempt, verdict)
    :withdraw(lot, lift) => replies.withdraw(edit state, tx, id, lot, lift)
  }
}

type Outcome = replied(Response) | refused(error.Error)

fn outcome_of(
  edit state: State,
  caller: SignedIn<Text>,
  tx: Tx,
  id: Str,
  request: Request,
) -> Outcome {
  :replied(reply_to(edit state, caller, tx, id, request) catch refusal { return :refused(refusal) })
}

// Whatever someone asks of a meet that they have no part in, they get the plain 404 that an id
// which was never used gets.
pub fn hidden_meet_is_not_found(
  edit state: State,
  caller: SignedIn<Text>,
  tx: Tx,
  id: Str,
  request: Request,
) -> ProofOnly<Bool> fails nothing {
  proved require tx.user_id == caller.id
  proved require if state.stored(id) is some(meet) { not meet.gives_a_part_to(caller.id) }
  claim result

  outcome = outcome_of(edit state, caller, tx, id, request)
  proof_only(outcome is :refused(refusal) and identical(refusal, error.not_found()))
}

// A reply about one meet doesn't depend on any other.
pub fn other_meets_change_no_reply(
  edit one: State,
  edit other: State,
  caller: SignedIn<Text>,
  tx: Tx,
  id: Str,
  request: Request,
) -> ProofOnly<Bool> fails nothing {
  proved require identical(one.stored(id), other.stored(id))
  claim result

  first = outcome_of(edit one, caller, tx, id, request)
  second = outcome_of(edit other, caller, tx, id, request)
  proof_only(identical(first, second))
}
