// Proves that no reply depends on what its caller mustn't know. Nothing calls this code.
part secrecy_lemmas

import error
import server/http { Response, SignedIn }
import server/saved_state { Tx }
import ./ballots { Ballot, Verdict }
import ./card { Card, Kg }
import ./meet { AttemptId, Lift, Meet }
import ./order { Lot }
import ./refusal { Refusal }
import ./replies { CorrectedEntry, NewEntry, OfficialNames }
import ./results
import ./views
import ./state { State }

// Each function of replies.stet, with its inputs. Add a case for each new one.
pub type Request =
  | show_meet
  | show_order(now: Moment)
  | show_results
  | delete_meet
  | appoint_officials(OfficialNames)
  | enter_lifter(NewEntry)
  | correct_entry(Lot, CorrectedEntry)
  | remove_entry(Lot)
  | call_next
  | report_start(AttemptId, Kg?)
  | declare(AttemptId, Kg)
  | judge(AttemptId, Verdict, Kg?)
  | withdraw(Lot, Lift)
  | reinstate(Lot, Lift)

fn reply_to(
  edit state: State,
  caller: SignedIn<Text>,
  tx: Tx,
  id: Str,
  request: Request,
) -> Response {
  match request {
    :show_meet => http.json_of(200, replies.show_meet(state, caller, id))
    :show_order(now) => http.json_of(200, replies.show_order(state, caller, id, now))
    :show_results => http.json_of(200, replies.show_results(state, caller, id))
    :delete_meet => replies.delete_meet(edit state, tx, id)
    :appoint_officials(names) => replies.appoint_officials(edit state, tx, id, names)
    :enter_lifter(entry) => replies.enter_lifter(edit state, tx, id, entry)
    :correct_entry(lot, entry) => replies.correct_entry(edit state, tx, id, lot, entry)
    :remove_entry(lot) => replies.remove_entry(edit state, tx, id, lot)
    :call_next => replies.call_next(edit state, tx, id)
    :report_start(attempt, kg) => replies.report_start(edit state, tx, id, attempt, kg)
    :declare(attempt, kg) => replies.declare(edit state, tx, id, attempt, kg)
    :judge(attempt, verdict, kg) => replies.judge(edit state, tx, id, attempt, verdict, kg)
    :withdraw(lot, lift) => replies.withdraw(edit state, tx, id, lot, lift)
    :reinstate(lot, lift) => replies.reinstate(edit state, tx, id, lot, lift)
  }
}

type Outcome = replied(Response) | refused(error.Error)

fn outcome(f: fn() -> Response fails error.Error) -> Outcome {
  :replied(f() catch refusal { return :refused(refusal) })
}

fn outcome_of(
  edit state: State,
  caller: SignedIn<Text>,
  tx: Tx,
  id: Str,
  request: Request,
) -> Outcome {
  outcome(() => reply_to(edit state, caller, tx, id, request))
}

// Whatever someone asks of a meet that they have no part in, they get the plain 404 that an id
// which was never used gets.
pub fn hidden_meet_is_not_found(
  edit state: State,
  caller: SignedIn<Text>,
  tx: Tx,
  id: Str,
  request: Request,
) -> ProofOnly<Bool> fails nothing {
  proved require tx.user_id == caller.id
  proved require if state.stored(id) is some(meet) { not meet.gives_a_part_to(caller.id) }
  claim result

  outcome = outcome_of(edit state, caller, tx, id, request)
  proof_only(outcome is :refused(refusal) and identical(refusal, error.not_found()))
}

// Whether this isn't an entry, or its sender has room for another lifter in both or in neither.
spec fn have_same_room(one: State, other: State, by: Str, request: Request) -> Bool {
  request is not :enter_lifter(_) or one.has_room_for_lifter(by) == other.has_room_for_lifter(by)
}

// A reply about one meet doesn't depend on any other, except that an entry's depends on whether
// those that its sender organizes leave room for it.
pub fn other_meets_change_no_reply(
  edit one: State,
  edit other: State,
  caller: SignedIn<Text>,
  tx: Tx,
  id: Str,
  request: Request,
) -> ProofOnly<Bool> fails nothing {
  proved require identical(one.stored(id), other.stored(id))
  proved require have_same_room(one, other, tx.user_id, request)
  claim result

  first = outcome_of(edit one, caller, tx, id, request)
  second = outcome_of(edit other, caller, tx, id, request)
  proof_only(identical(first, second))
}

// Whether two meets are the same, apart from who gave an open call's verdicts and what they were.
spec fn are_alike(meet: Meet, twin: Meet) -> Bool {
  meet.has_same_setup(twin)
    and meet.snatch.looks_like(twin.snatch)
    and meet.clean_and_jerk.looks_like(twin.clean_and_jerk)
}

spec fn look_alike(one: State, other: State, id: Str) -> Bool {
  one.stored(id) is some(meet) and other.stored(id) is some(twin) and are_alike(meet, twin)
}

// Whether this is a referee's verdict, on an attempt that their seat has judged.
spec fn is_from_judged_seat(state: State, by: Str, id: Str, request: Request) -> Bool {
  :judge(attempt, _, _) = request else return false
  meet = state.stored(id) else return false
  ballots = meet.round(attempt.lift).ballots_on(attempt.lot, attempt.number) else return false
  ballots.has_seat(meet.seat_of(by))
}

// Whether this is a referee's verdict on the open call, whose reply has to tell them something of
// what the verdicts were: they've given one already, or theirs counts and completes a majority.
spec fn is_told(state: State, by: Str, id: Str, request: Request) -> Bool {
  :judge(attempt, verdict, _) = request else return false
  meet = state.stored(id) else return false
  round = meet.round(attempt.lift)
  ballots = round.ballots_on(attempt.lot, attempt.number) else return false
  completes_majority = not is_from_judged_seat(state, by, id, request)
    and not round.has_no_verdict_like(attempt.lot, attempt.number, verdict)
  meet.has_referee(by)
    and ballots.decision() is none
    and (ballots.given.any(given => given.referee == by) or completes_majority)
}

// Until an attempt is decided, a reply or a refusal depends only on how many verdicts are in. A
// referee who sends one also learns whether their seat has judged, but not how.
pub fn open_verdicts_change_no_reply(
  edit one: State,
  edit other: State,
  caller: SignedIn<Text>,
  tx: Tx,
  id: Str,
  request: Request,
) -> ProofOnly<Bool> fails nothing {
  proved require look_alike(one, other, id)
  proved require have_same_room(one, other, tx.user_id, request)
  proved require not is_told(one, tx.user_id, id, request)
  proved require not is_told(other, tx.user_id, id, request)
  proved require is_from_judged_seat(one, tx.user_id, id, request)
    == is_from_judged_seat(other, tx.user_id, id, request)
  claim result

  match request {
    :appoint_officials(names) => appointments_agree(edit one, edit other, tx, id, names)
    :declare(attempt, kg) => declarations_agree(edit one, edit other, tx, id, attempt, kg)
    :judge(attempt, verdict, kg) =>
      verdicts_agree(edit one, edit other, tx, id, attempt, verdict, kg)
    :withdraw(lot, lift) => withdrawals_agree(edit one, edit other, tx, id, lot, lift)
    :reinstate(lot, lift) => reinstatements_agree(edit one, edit other, tx, id, lot, lift)
    :call_next => calls_agree(edit one, edit other, tx, id)
    :report_start(attempt, kg) => reports_agree(edit one, edit other, tx, id, attempt, kg)
    else => {
      first = outcome_of(edit one, caller, tx, id, request)
      second = outcome_of(edit other, caller, tx, id, request)
      spec agree = identical(first, second)
      prove if request is :show_meet { agree }
      prove if request is :show_order(_) { agree }
      prove if request is :show_results { agree } by {
        if one.stored(id) is some(meet) and other.stored(id) is some(twin) {
          results_agree(meet, twin)
        }
      }

      prove if request is :enter_lifter(_) { agree }
      prove if request is :correct_entry(_, _) { agree }
      proof_only(agree)
    }
  }
}
