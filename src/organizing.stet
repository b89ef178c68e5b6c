// The routes that set a meet up.
import json { Json }
import server/http { Created, Reply, Request, Response, SignedIn }
import server/verbs { Verbs }
import ./meet { Meet, Name, Person }
import ./rules { Rules }
import ./state { database }
import ./views

pub fn add_routes(edit router: http.Router<Text>) { router.write("POST /meets", create_meet) }

data NewMeet is Json { name: Name, rules: Rules }

fn create_meet(caller: SignedIn<Text>, request: Request, new: NewMeet) -> Response {
  database.write(request, caller, (state, tx) => {
    member = tx.members.get(tx.user_id) else panic("a signed-in caller has an account")
    id = tx.new_id()
    meet = Meet(new.name, Person { id: tx.user_id, name: member.name }, new.rules)
    state.add_meet(id, meet)
    Created(views.of_meet(id, meet)).respond()
  })
}
