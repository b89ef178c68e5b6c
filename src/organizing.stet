// The routes that set a meet up.
import json { Json }
import server/http { Created, Reply, Request, Response, SignedIn }
import server/verbs { Verbs }
import ./health
import ./meet { Meet, Person }
import ./order { Lot }
import ./replies { CorrectedEntry, NewEntry, NewName, OfficialNames }
import ./rules { Rules }
import ./state { database, write_meet }
import ./views { MeetSummary, MeetView }

pub fn add_routes(edit router: http.Router<Text>) {
  router.write("POST /meets", create_meet)
  router.read("GET /meets", list_meets)
  router.read("GET /meets/:id", show_meet)
  router.write("DELETE /meets/:id", delete_meet)
  router.write("PUT /meets/:id/officials", appoint_officials)
  router.write("POST /meets/:id/lifters", enter_lifter)
  router.write("PUT /meets/:id/lifters/:lot", correct_entry)
  router.write("DELETE /meets/:id/lifters/:lot", remove_entry)
}

data NewMeet is Json { name: NewName, rules: Rules }

fn create_meet(caller: SignedIn<Text>, request: Request, new: NewMeet) -> Response {
  health.watch(() => database.write(request, caller, (state, tx) => {
    member = tx.members.get(tx.user_id) else panic("a signed-in caller has an account")
    id = tx.new_id()
    meet = Meet(new.name, Person { id: tx.user_id, name: member.name }, new.rules)
    state.add_meet(id, meet)
    Created(views.of_meet(id, meet)).respond()
  }))
}

data Cursor is http.Query { from: Text = "" }

data MeetList { meets: List<MeetSummary>, next: Text? }
MeetList is Json { writes_null = true }

fn list_meets(caller: SignedIn<Text>, request: Request, cursor: Cursor) -> MeetList {
  database.read(request, state => {
    page = state.meets_of(caller, cursor.from, (id, meet) => MeetSummary { id, name: meet.name })
    MeetList { meets: page.items, next: page.next }
  })
}

fn show_meet(caller: SignedIn<Text>, request: Request, id: Str) -> MeetView {
  database.read(request, state => replies.show_meet(state, caller, id))
}

// This doesn't use `write_meet`, so that a repeat still gets its 204 once the meet is gone.
fn delete_meet(caller: SignedIn<Text>, request: Request, id: Str) -> Response {
  health.watch(
    () => database.write(request, caller, (state, tx) => replies.delete_meet(edit state, tx, id))
  )
}

fn appoint_officials(
  caller: SignedIn<Text>,
  request: Request,
  id: Str,
  names: OfficialNames,
) -> Response {
  write_meet(
    request,
    caller,
    id,
    (state, tx) => replies.appoint_officials(edit state, tx, id, names),
  )
}

fn enter_lifter(caller: SignedIn<Text>, request: Request, id: Str, entry: NewEntry) -> Response {
  write_meet(request, caller, id, (state, tx) => replies.enter_lifter(edit state, tx, id, entry))
}

fn correct_entry(
  caller: SignedIn<Text>,
  request: Request,
  id: Str,
  lot: Lot,
  entry: CorrectedEntry,
) -> Response {
  write_meet(
    request,
    caller,
    id,
    (state, tx) => replies.correct_entry(edit state, tx, id, lot, entry),
  )
}

fn remove_entry(caller: SignedIn<Text>, request: Request, id: Str, lot: Lot) -> Response {
  write_meet(request, caller, id, (state, tx) => replies.remove_entry(edit state, tx, id, lot))
}
