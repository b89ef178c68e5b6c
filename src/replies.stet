// What each route about a meet does and replies, as a function of the stored data and the request.
// The handlers only pass their inputs on to these, so that secrecy.stet can call them too.
// Give each new one a case there.
import error
import json { Json }
import unicode
import server/http { Created, Reply, Response, SignedIn }
import server/saved_state { Tx }
import ./ballots { Verdict }
import ./card { Kg }
import ./meet { AttemptId, Category, Correction, Lift, Lifter, Name, Officials, Person }
import ./order { Lot }
import ./refusal { Refusal }
import ./results { Results }
import ./state { State }
import ./views { Board, MeetView }

pub fn show_meet(state: State, caller: SignedIn<Text>, id: Str) -> MeetView {
  views.of_meet(id, state.meet(caller, id))
}

pub fn show_order(state: State, caller: SignedIn<Text>, id: Str, now: Moment) -> Board {
  views.board(state.meet(caller, id), now)
}

pub fn show_results(state: State, caller: SignedIn<Text>, id: Str) -> Results {
  results.of_meet(state.meet(caller, id))
}

pub fn delete_meet(edit state: State, tx: Tx, id: Str) -> Response {
  state.remove_meet(tx, id)
  http.empty(204)
}

fn person_named(tx: Tx, name: Str) -> Person {
  member = tx.members.by_name(name)
    else fail error.bad_request("Nobody has an account with that name.", code: "no_such_account")
  Person { id: member.id, name: member.name }
}

pub data OfficialNames is Json { marshal: Text, referees: [Text; 3] }

fn officials_named(tx: Tx, names: OfficialNames) -> Officials {
  marshal = person_named(tx, names.marshal)
  [left, center, right] = names.referees
  referees = [person_named(tx, left), person_named(tx, center), person_named(tx, right)]
  Officials { marshal, referees }
}

pub fn appoint_officials(edit state: State, tx: Tx, id: Str, names: OfficialNames) -> Response {
  meet = state.change_meet(tx, id, meet => meet.appoint(tx.user_id, officials_named(tx, names)))
  http.json_of(200, views.of_meet(id, meet))
}

// These are stricter than the stored types, which have to read what earlier versions accepted.
pub type NewName = Name where not unicode.trim(it).is_empty(), "can't be only white space"
pub type NewCategory = Category where unicode.trim(it) == it, "can't begin or end with white space"

pub data NewEntry is Json { lot: Lot, name: NewName, coach: Text, category: NewCategory? }

pub fn enter_lifter(edit state: State, tx: Tx, id: Str, entry: NewEntry) -> Response {
  has_room = state.has_room_for_lifter(tx.user_id)
  meet = state.change_meet(tx, id, meet => {
    coach = person_named(tx, entry.coach)
    meet.enter(tx.user_id, entry.lot, Lifter { name: entry.name, coach, category: entry.category })

    // The meet's own refusals come first.
    if not has_room { fail Refusal.too_many_lifters }
  })

  Created(views.of_lifter(meet, entry.lot)).respond()
}

pub data CorrectedEntry is Json { name: NewName, coach: Text, category: NewCategory? }

pub fn correct_entry(
  edit state: State,
  tx: Tx,
  id: Str,
  lot: Lot,
  entry: CorrectedEntry,
) -> Response {
  meet = state.change_meet(tx, id, meet => {
    coach = person_named(tx, entry.coach)
    correction = Correction { name: entry.name, coach, new_category: entry.category }
    meet.correct_entry(tx.user_id, lot, correction)
  })

  http.json_of(200, views.of_lifter(meet, lot))
}

pub fn remove_entry(edit state: State, tx: Tx, id: Str, lot: Lot) -> Response {
  _ = state.change_meet(tx, id, meet => meet.remove_entry(tx.user_id, lot))
  http.empty(204)
}

pub fn call_next(edit state: State, tx: Tx, id: Str) -> Response {
  meet = state.change_meet(tx, id, meet => meet.call_next(tx.user_id, tx.now))
  Created(views.board(meet, tx.now)).respond()
}

pub fn report_start(edit state: State, tx: Tx, id: Str, attempt: AttemptId, kg: Kg?) -> Response {
  meet = state.change_meet(tx, id, meet => meet.report_start(tx.user_id, attempt, kg))
  http.json_of(200, views.board(meet, tx.now))
}

pub fn declare(edit state: State, tx: Tx, id: Str, attempt: AttemptId, kg: Kg) -> Response {
  meet = state.change_meet(tx, id, meet => meet.declare(tx.user_id, attempt, kg, tx.now))
  http.json_of(200, views.of_card(meet, attempt.lift, attempt.lot))
}

pub fn judge(
  edit state: State,
  tx: Tx,
  id: Str,
  attempt: AttemptId,
  verdict: Verdict,
  kg: Kg?,
) -> Response {
  // A verdict that names a weight is only saved on an attempt at that weight. From then on,
  // `Change.respects_judged_weight` keeps the attempt there.
  claim if succeeds and kg is some(named) {
    state.stored(id) is some(saved)
      and saved.round(attempt.lift).weight_of(attempt.lot, attempt.number) is some(weight)
      and weight == named
  }

  meet = state.change_meet(tx, id, meet => meet.judge(tx.user_id, attempt, verdict, kg))
  http.json_of(200, views.of_card(meet, attempt.lift, attempt.lot))
}

pub fn withdraw(edit state: State, tx: Tx, id: Str, lot: Lot, lift: Lift) -> Response {
  meet = state.change_meet(tx, id, meet => meet.withdraw(tx.user_id, lot, lift, tx.now))
  http.json_of(200, views.of_card(meet, lift, lot))
}

pub fn reinstate(edit state: State, tx: Tx, id: Str, lot: Lot, lift: Lift) -> Response {
  meet = state.change_meet(tx, id, meet => meet.reinstate(tx.user_id, lot, lift))
  http.json_of(200, views.of_card(meet, lift, lot))
}
