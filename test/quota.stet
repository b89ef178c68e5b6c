// Has one organizer enter all the lifters that they may, with the longest names and categories, on
// a server that's limited to 128 MB. Another's meet has to go on.
import exec
import json { Json }
import tasks
import web
import ./serving { Entry, create_meet, lifter_count, longest_name, put, sign_up, start }

const refused = "409 too_many_lifters"

data Refused is Json { error: Text }

fn start_small() -> exec.Child { start([exec.EnvVar { name: "STET_MEMORY", value: "128M" }]) }

// Returns the status, and the error's code if there is one.
fn enter(organizer: web.Client, id: Str, lot: Int) -> Text {
  longest = "{lot}".pad_start(longest_name, 'n')
  entry = Entry { lot, name: longest, coach: "olga", category: longest }
  request = web.Request { method: "POST", body: :json(json.encode(entry)) }
  :response(reply) = organizer.send("/meets/{id}/lifters", request) else panic("there's no reply")
  if reply.status < 400 { return "{reply.status}" }
  "{reply.status} {json.decode<Refused>(reply.body).error}"
}

fn check(outcome: Str, wanted: Str) {
  if outcome != wanted { panic("an entry got {outcome}, and not {wanted}") }
}

fn delete(organizer: web.Client, path: Url) {
  _ = organizer.request(path, web.Request { method: "DELETE" })
}

// Any request that's refused here fails the script.
fn run_attempt(bo: web.Client, referees: [web.Client]) {
  id = create_meet(bo)
  put(bo, "/meets/{id}/officials", `{"marshal":"bo","referees":["bo","left","right"]}`)
  _ = bo.post("/meets/{id}/lifters", :json(`{"lot":1,"name":"Ana","coach":"bo"}`))
  put(bo, "/meets/{id}/lifters/1/snatch/1/weight", `{"kg":100}`)
  _ = bo.post("/meets/{id}/calls", :json("\{}"))
  for referee in referees {
    put(referee, "/meets/{id}/lifters/1/snatch/1/verdict", `{"verdict":"good_lift","kg":100}`)
  }
}

fn main() {
  var server = start_small()
  (olga, bo) = (sign_up("olga"), sign_up("bo"))
  referees = ["left", "right"].map(name => sign_up(name))
  full = tasks.map_index(50, max_tasks: 8, _ => {
    id = create_meet(olga)
    for lot in 1..=lifter_count { check(enter(olga, id, lot), "201") }
    id
  })

  extra = create_meet(olga)
  check(enter(olga, extra, 1), refused)
  _ = tasks.all(
    () => for lot in 1..=1_000 { check(enter(olga, extra, lot), refused) },
    () => for _ in 0..20 { run_attempt(bo, referees) },
  )

  _ = exec.stop(server, :kill, 0s)
  server = start_small()
  check(enter(olga, extra, 1), refused)
  check(enter(olga, full[0], 201), "409 meet_full")
  check(enter(olga, full[0], 1), "409 lot_taken")
  put(olga, "/meets/{full[0]}/lifters/1", `{"name":"Ana","coach":"bo"}`)

  // It's the organizer who is counted, and not the coach, who is Olga again.
  check(enter(bo, create_meet(bo), 1), "201")

  delete(olga, "/meets/{full[0]}/lifters/2")
  check(enter(olga, extra, 1), "201")
  check(enter(olga, extra, 2), refused)
  delete(olga, "/meets/{full[0]}")
  check(enter(olga, extra, 2), "201")

  // Entries in several meets at once take just the 198 places that are left.
  outcomes = tasks
    .map_index(8, _ => {
      id = create_meet(olga)
      List.filled_by(30, at => enter(olga, id, at + 1))
    })
    .flatten()
  if outcomes.count(it => it == "201") != 198 or outcomes.count(it => it == refused) != 42 {
    panic("entries that raced didn't stop at the limit")
  }

  if exec.stop(server, :term, 10s) is not :exited(0) { panic("the server didn't stop cleanly") }
}
