// Runs the largest meet through the built server, and kills it halfway. It runs in an empty folder,
// with the program's path in PROGRAM, a free port in PORT, and its address in URL.
import exec
import json { Json }
import settings
import web

data Login is Json { name: Text, password: Text }
data Joined is Json { token: Text }

// Starts the server, and waits until it says that it's ready.
fn start() -> exec.Child {
  program = settings.program("PROGRAM") else panic("PROGRAM isn't set")
  options = exec.Start { output: :pipe, error: :inherit, overrides: exec.any_environment() }
  :started(server) = exec.start(program, options) else panic("the server didn't start")
  if Exec.stream(server, :output)?.next() is none { panic("the server didn't start") }
  server
}

fn sign_up(name: Str) -> web.Client {
  url = settings.url("URL") else panic("URL isn't set")
  var client = web.Client { site: web.site(url) }
  login = Login { name, password: "a long password" }
  token = client.post_json<Joined>("/join", json.encode(login)).token
  client.auth = web.bearer_from_secret(copy token, url)
  client
}

fn put(client: web.Client, path: Url, body: json.Whole) {
  _ = client.request(path, web.Request { method: "PUT", body: :json(body) })
}

const lifter_count = 200
const longest_name = 200
const lifts = ["snatch", "clean_and_jerk"]

const new_meet =
  `{"name":"Open","rules":{"changes_allowed":2,"countdown_seconds":60,"change_window_seconds":30}}`

data Created is Json { id: Text }
data Entry is Json { lot: Int, name: Text, coach: Text, category: Text }
data Call is Json { lot: Int, attempt: Int }
data Board is Json { lift: Text?, bar_kg: Int?, call: Call? }
data Standing is Json { place: Int? }
data Ranking is Json { final: Bool, lifters: List<Standing> }
data Rankings is Json { total: Ranking }
data Results is Json { categories: List<Rankings> }

// Olga is the organizer, the marshal and everyone's coach.
data Desk { id: Text, olga: web.Client, referees: List<web.Client> }

fn set_up() -> Desk {
  olga = sign_up("olga")
  referees = ["left", "center", "right"].map(name => sign_up(name))
  id = olga.post_json<Created>("/meets", new_meet).id
  put(olga, "/meets/{id}/officials", `{"marshal":"olga","referees":["left","center","right"]}`)
  for lot in 1..=lifter_count {
    // Half of them share one category, and the rest have one each.
    category = "{if lot % 2 == 0 { 0 } else { lot }}".pad_start(longest_name, 'c')
    entry = Entry { lot, name: "n".repeat(longest_name), coach: "olga", category }
    _ = olga.post("/meets/{id}/lifters", :json(json.encode(entry)))
    opener = json.object().put("kg", 100 + lot % 7).finish()
    for lift in lifts {
      put(olga, "/meets/{id}/lifters/{lot}/{lift}/1/weight", opener)
    }
  }

  Desk { id, olga, referees }
}

fn Desk.run_lift(self, lift: Str) {
  var bar = 0
  for turn in 0..lifter_count * 3 {
    board = @olga.post_json<Board>("/meets/{@id}/calls", "\{}")
    call = board.call else panic("nobody was called")
    kg = board.bar_kg else panic("the bar is empty")
    if board.lift != lift or kg < bar { panic("the call is out of order") }
    bar = kg
    _ = @olga.post("/meets/{@id}/lifters/{call.lot}/{lift}/{call.attempt}/start", :json("\{}"))
    for referee in @referees {
      path: Url = "/meets/{@id}/lifters/{call.lot}/{lift}/{call.attempt}/verdict"
      put(referee, path, `{"verdict":"good_lift"}`)
    }

    if turn % 20 == 0 { _ = @olga.get("/meets/{@id}/results") }
  }
}

// Withdraws everyone from the clean and jerk, or takes that back.
fn Desk.send_withdrawals(self, method: Literal) {
  for lot in 1..=lifter_count {
    _ = @olga.request("/meets/{@id}/lifters/{lot}/clean_and_jerk/withdrawal", web.Request {
      method,
    })
  }
}

fn Desk.check_totals(self) {
  totals = @olga.get_json<Results>("/meets/{@id}/results").categories.map(shown => shown.total)
  if totals.sum(total => total.lifters.size) != lifter_count { panic("a lifter isn't ranked") }
  for total in totals {
    if not total.final { panic("a total isn't final") }
    for at, lifter in total.lifters {
      if lifter.place != at + 1 { panic("a place is wrong") }
    }
  }
}

fn main() {
  var server = start()
  desk = set_up()
  desk.run_lift("snatch")

  with_everyone = desk.olga.get("/meets/{desk.id}").body
  desk.send_withdrawals("POST")
  before = desk.olga.get("/meets/{desk.id}").body
  _ = exec.stop(server, :kill, 0s)
  server = start()
  if desk.olga.get("/meets/{desk.id}").body != before { panic("the meet changed in the restart") }
  desk.send_withdrawals("DELETE")
  if desk.olga.get("/meets/{desk.id}").body != with_everyone { panic("a lifter came back changed") }

  desk.run_lift("clean_and_jerk")
  if desk.olga.get_json<Board>("/meets/{desk.id}/order").lift is not none {
    panic("the meet isn't over")
  }

  desk.check_totals()
  if exec.stop(server, :term, 10s) is not :exited(0) { panic("the server didn't stop cleanly") }
}
