// Runs the largest meet through the built server, and kills it halfway.
import exec
import json { Json }
import web
import ./serving { Entry, create_meet, lifter_count, longest_name, put, sign_up, start }

const lifts = ["snatch", "clean_and_jerk"]

data Call is Json { lot: Int, attempt: Int }
data Board is Json { lift: Text?, bar_kg: Int?, call: Call? }
data Standing is Json { place: Int? }
data Ranking is Json { final: Bool, lifters: List<Standing> }
data Rankings is Json { total: Ranking }
data Results is Json { categories: List<Rankings> }

// Olga is the organizer, the marshal and everyone's coach.
data Desk { id: Text, olga: web.Client, referees: List<web.Client> }

fn set_up() -> Desk {
  olga = sign_up("olga")
  referees = ["left", "center", "right"].map(name => sign_up(name))
  id = create_meet(olga)
  put(olga, "/meets/{id}/officials", `{"marshal":"olga","referees":["left","center","right"]}`)
  for lot in 1..=lifter_count {
    // Half of them share one category, and the rest have one each.
    category = "{if lot % 2 == 0 { 0 } else { lot }}".pad_start(longest_name, 'c')
    entry = Entry { lot, name: "n".repeat(longest_name), coach: "olga", category }
    _ = olga.post("/meets/{id}/lifters", :json(json.encode(entry)))
    opener = json.object().put("kg", 100 + lot % 7).finish()
    for lift in lifts {
      put(olga, "/meets/{id}/lifters/{lot}/{lift}/1/weight", opener)
    }
  }

  Desk { id, olga, referees }
}

fn Desk.run_lift(self, lift: Str) {
  var bar = 0
  for turn in 0..lifter_count * 3 {
    board = @olga.post_json<Board>("/meets/{@id}/calls", "\{}")
    call = board.call else panic("nobody was called")
    kg = board.bar_kg else panic("the bar is empty")
    if board.lift != lift or kg < bar { panic("the call is out of order") }
    bar = kg
    _ = @olga.post("/meets/{@id}/lifters/{call.lot}/{lift}/{call.attempt}/start", :json("\{}"))
    for referee in @referees {
      path: Url = "/meets/{@id}/lifters/{call.lot}/{lift}/{call.attempt}/verdict"
      put(referee, path, `{"verdict":"good_lift"}`)
    }

    if turn % 20 == 0 { _ = @olga.get("/meets/{@id}/results") }
  }
}

// Withdraws everyone from the clean and jerk, or takes that back.
fn Desk.send_withdrawals(self, method: Literal) {
  for lot in 1..=lifter_count {
    _ = @olga.request("/meets/{@id}/lifters/{lot}/clean_and_jerk/withdrawal", web.Request {
      method,
    })
  }
}

fn Desk.check_totals(self) {
  totals = @olga.get_json<Results>("/meets/{@id}/results").categories.map(shown => shown.total)
  if totals.sum(total => total.lifters.size) != lifter_count { panic("a lifter isn't ranked") }
  for total in totals {
    if not total.final { panic("a total isn't final") }
    for at, lifter in total.lifters {
      if lifter.place != at + 1 { panic("a place is wrong") }
    }
  }
}

fn main() {
  var server = start()
  desk = set_up()
  desk.run_lift("snatch")

  with_everyone = desk.olga.get("/meets/{desk.id}").body
  desk.send_withdrawals("POST")
  before = desk.olga.get("/meets/{desk.id}").body
  _ = exec.stop(server, :kill, 0s)
  server = start()
  if desk.olga.get("/meets/{desk.id}").body != before { panic("the meet changed in the restart") }
  desk.send_withdrawals("DELETE")
  if desk.olga.get("/meets/{desk.id}").body != with_everyone { panic("a lifter came back changed") }

  desk.run_lift("clean_and_jerk")
  if desk.olga.get_json<Board>("/meets/{desk.id}/order").lift is not none {
    panic("the meet isn't over")
  }

  desk.check_totals()
  if exec.stop(server, :term, 10s) is not :exited(0) { panic("the server didn't stop cleanly") }
}
