// The routes that set a meet up.
import error
import json { Json }
import server/http { Created, Reply, Request, Response, SignedIn }
import server/saved_state { Tx }
import server/verbs { Verbs }
import ./meet { Lifter, Meet, Name, Officials, Person }
import ./order { Lot }
import ./rules { Rules }
import ./state { database }
import ./views { MeetSummary, MeetView }

pub fn add_routes(edit router: http.Router<Text>) {
  router.write("POST /meets", create_meet)
  router.read("GET /meets", list_meets)
  router.read("GET /meets/:id", show_meet)
  router.write("DELETE /meets/:id", delete_meet)
  router.write("PUT /meets/:id/officials", appoint_officials)
  router.write("POST /meets/:id/lifters", enter_lifter)
  router.write("PUT /meets/:id/lifters/:lot", correct_entry)
  router.write("DELETE /meets/:id/lifters/:lot", remove_entry)
}

data NewMeet is Json { name: Name, rules: Rules }

fn create_meet(caller: SignedIn<Text>, request: Request, new: NewMeet) -> Response {
  database.write(request, caller, (state, tx) => {
    member = tx.members.get(tx.user_id) else panic("a signed-in caller has an account")
    id = tx.new_id()
    meet = Meet(new.name, Person { id: tx.user_id, name: member.name }, new.rules)
    state.add_meet(id, meet)
    Created(views.of_meet(id, meet)).respond()
  })
}

data Cursor is http.Query { from: Text = "" }

data MeetList { meets: List<MeetSummary>, next: Text? }
MeetList is Json { writes_null = true }

fn list_meets(caller: SignedIn<Text>, request: Request, cursor: Cursor) -> MeetList {
  database.read(request, state => {
    page = state.meets_of(caller, cursor.from, (id, meet) => MeetSummary { id, name: meet.name })
    MeetList { meets: page.items, next: page.next }
  })
}

fn show_meet(caller: SignedIn<Text>, request: Request, id: Str) -> MeetView {
  database.read(request, state => views.of_meet(id, state.meet(caller, id)))
}

fn delete_meet(caller: SignedIn<Text>, request: Request, id: Str) -> Response {
  database.write(request, caller, (state, tx) => {
    state.remove_meet(tx, id)
    http.empty(204)
  })
}

fn person_named(tx: Tx, name: Str) -> Person {
  member = tx.members.by_name(name)
    else fail error.bad_request("Nobody has an account with that name.", code: "no_such_account")
  Person { id: member.id, name: member.name }
}

data OfficialNames is Json { marshal: Text, referees: [Text; 3] }

fn appoint_officials(
  caller: SignedIn<Text>,
  request: Request,
  id: Str,
  names: OfficialNames,
) -> Response {
  database.write(request, caller, (state, tx) => {
    meet = state.change_meet(tx, id, meet => {
      marshal = person_named(tx, names.marshal)
      [left, center, right] = names.referees
      referees = [person_named(tx, left), person_named(tx, center), person_named(tx, right)]
      meet.appoint(tx.user_id, Officials { marshal, referees })
    })

    http.json_of(200, views.of_meet(id, meet))
  })
}

data NewEntry is Json { lot: Lot, name: Name, coach: Text }

fn enter_lifter(caller: SignedIn<Text>, request: Request, id: Str, entry: NewEntry) -> Response {
  database.write(request, caller, (state, tx) => {
    meet = state.change_meet(tx, id, meet => {
      lifter = Lifter { name: entry.name, coach: person_named(tx, entry.coach) }
      meet.enter(tx.user_id, entry.lot, lifter)
    })

    Created(views.of_lifter(meet, entry.lot)).respond()
  })
}

data Correction is Json { name: Name, coach: Text }

fn correct_entry(
  caller: SignedIn<Text>,
  request: Request,
  id: Str,
  lot: Lot,
  entry: Correction,
) -> Response {
  database.write(request, caller, (state, tx) => {
    meet = state.change_meet(tx, id, meet => {
      lifter = Lifter { name: entry.name, coach: person_named(tx, entry.coach) }
      meet.correct_entry(tx.user_id, lot, lifter)
    })

    http.json_of(200, views.of_lifter(meet, lot))
  })
}

fn remove_entry(caller: SignedIn<Text>, request: Request, id: Str, lot: Lot) -> Response {
  database.write(request, caller, (state, tx) => {
    _ = state.change_meet(tx, id, meet => meet.remove_entry(tx.user_id, lot))
    http.empty(204)
  })
}
