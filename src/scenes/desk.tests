// What the scenes in this folder share. A scene runs the real server on a simulated network, disk
// and clock. `open_desk` sets a meet up, and a Desk has a method for each request about it.
import json
import tasks
import time
import server/scenarios { Reply, TestClient, anonymous, as_user, wait }
import ../main

pub fn with_server(scenario: fn()) { scenarios.run(main.main, scenario) }

pub fn sign_up(name: Str) -> TestClient {
  as_user(name).with_login(anonymous().post("/join", "name={name}&password={name}+password", :form))
}

pub fn log_in(name: Str) -> TestClient {
  as_user(name)
    .with_login(anonymous().post("/login", "name={name}&password={name}+password", :form))
}

// Unlike `sign_up`, this can send any name.
pub fn join_as(name: Str) -> Reply {
  body = json.object().put("name", name).put("password", "a long password").finish()
  anonymous().post("/join", body)
}

pub fn with_key(client: TestClient, key: Str) -> TestClient {
  client.with_header("idempotency-key", key)
}

// The status, and the error's code if there is one.
pub fn outcome(reply: Reply) -> Text {
  if reply.status() < 400 {
    "{reply.status()}"
  } else {
    "{reply.status()} {reply.text_at("error")}"
  }
}

pub const usual_rules = `{"changes_allowed":2,"countdown_seconds":60,"change_window_seconds":30}`

pub fn create_meet(organizer: TestClient, name: Str, rules: Str = usual_rules) -> Reply {
  organizer.post("/meets", "\{\"name\":\"{name}\",\"rules\":{rules}}")
}

pub fn appoint(organizer: TestClient, meet: Str, marshal: Str, referees: List<Text>) -> Reply {
  body = json.object().put("marshal", marshal).put("referees", referees).finish()
  organizer.put("{meet}/officials", body)
}

// A meet's path, and its people. Their accounts are called "organizer", "marshal", "coach", "left",
// "center" and "right".
pub data Desk {
  meet: Text,
  organizer: TestClient,
  marshal: TestClient,
  coach: TestClient,
  referees: List<TestClient>,
}

const lifter_names = ["Ana", "Bea", "Cy", "Di", "Eve", "Fay", "Gia", "Hana"]

// Sets up a meet with the usual rules. Lot 1 is Ana, who has the first of `openers` as her declared
// snatch and the first of `categories`, and so on to the end of the longer list. `prefix` goes
// before every name, so that a scene can have two desks.
pub fn open_desk(openers: [Int] = [], categories: [Text?] = [], prefix: Str = "") -> Desk {
  organizer = sign_up("{prefix}organizer")
  panel: List<Text> = ["{prefix}left", "{prefix}center", "{prefix}right"]
  desk = Desk {
    meet: "/meets/{create_meet(organizer, "{prefix}open").text_at("id")}",
    organizer,
    marshal: sign_up("{prefix}marshal"),
    coach: sign_up("{prefix}coach"),
    referees: panel.map(name => sign_up(name)),
  }

  expect appoint(organizer, desk.meet, "{prefix}marshal", panel).status() == 200
  for at in 0..max(openers.size, categories.size) {
    (name, category) = ("{prefix}{lifter_names[at]}", categories.get(at) else none)
    expect desk.enter(at + 1, name, category, coach: "{prefix}coach").status() == 201
    if openers.get(at) is some(kg) { desk.declare_all([("{at + 1}/snatch/1", kg)]) }
  }

  desk
}

fn entry(name: Str, category: Str?, coach: Str) -> json.Writer {
  body = json.object().put("name", name).put("coach", coach)
  if category is some(given) { body.put("category", given) } else { body }
}

pub fn Desk.enter(self, lot: Int, name: Str, category: Str? = none, coach: Str = "coach") -> Reply {
  @organizer.post("{@meet}/lifters", entry(name, category, coach).put("lot", lot).finish())
}

pub fn Desk.correct(
  self,
  lot: Int,
  name: Str,
  category: Str? = none,
  coach: Str = "coach",
) -> Reply {
  @organizer.put("{@meet}/lifters/{lot}", entry(name, category, coach).finish())
}

// Below, an `attempt` is a lot, a lift and a number, as in "7/snatch/1", and a `card` is a lot and
// a lift. A request comes from the coach or the marshal, unless `by` names someone else.
pub fn Desk.declare(self, attempt: Str, kg: Int, by: TestClient? = none) -> Reply {
  (by else @coach).put("{@meet}/lifters/{attempt}/weight", json.object().put("kg", kg).finish())
}

pub fn Desk.declare_all(self, weights: [(Str, Int)]) {
  for (attempt, kg) in weights { expect @declare(attempt, kg).status() == 200 }
}

pub fn Desk.withdraw(self, card: Str, by: TestClient? = none) -> Reply {
  (by else @coach).post("{@meet}/lifters/{card}/withdrawal", "")
}

pub fn Desk.reinstate(self, card: Str, by: TestClient? = none) -> Reply {
  (by else @marshal).delete("{@meet}/lifters/{card}/withdrawal")
}

pub fn Desk.call_next(self, by: TestClient? = none) -> Reply {
  (by else @marshal).post("{@meet}/calls", "")
}

pub fn Desk.report_start(self, attempt: Str, body: Str = "", by: TestClient? = none) -> Reply {
  (by else @marshal).post("{@meet}/lifters/{attempt}/start", body)
}

// `kg` is in JSON, so that it can be null or malformed.
pub fn Desk.judge(self, referee: TestClient, attempt: Str, verdict: Str, kg: Str? = none) -> Reply {
  field = kg.map(given => ",\"kg\":{given}") else ""
  referee.put("{@meet}/lifters/{attempt}/verdict", "\{\"verdict\":\"{verdict}\"{field}}")
}

pub const split_verdicts = ["good_lift", "no_lift", "good_lift"]

// Has the referees send those verdicts on lot 1's first snatch, all at once.
pub fn Desk.judge_together(self) -> List<Reply> {
  tasks.map_index(3, seat => @judge(@referees[seat], "1/snatch/1", split_verdicts[seat]))
}

// Calls the next lifter, and has two referees agree. Returns the attempt and its weight.
pub fn Desk.lift_next(self, verdict: Str) -> Text {
  board = @call_next()
  attempt = "{board.int_at("call.lot")}/{board.text_at("lift")}/{board.int_at("call.attempt")}"
  for referee in @referees[..2] { expect @judge(referee, attempt, verdict).status() == 200 }
  "{attempt} {board.int_at("bar_kg")}"
}

// Declares this attempt's weight, and has it called in its turn and made.
pub fn Desk.make(self, attempt: Str, kg: Int) {
  expect @declare(attempt, kg).status() == 200
  expect @lift_next("good_lift") == "{attempt} {kg}"
}

// Reading the board.

pub fn Desk.board(self) -> Reply { @marshal.get("{@meet}/order") }

pub fn Desk.waiting_lots(self) -> List<Int> {
  board = @board()
  List.filled_by(board.int_at("waiting.size"), at => board.int_at("waiting.{at}.lot"))
}

pub fn time_in(board: Reply, field: Str) -> Moment {
  time.parse(board.text_at("call.{field}")) else panic("a time is in RFC 3339")
}

// How much of the window and of the countdown a board's call began with.
pub fn time_given(board: Reply) -> (Duration, Duration) {
  called_at = time_in(board, "called_at")
  (time_in(board, "changes_close_at") - called_at, time_in(board, "countdown_ends_at") - called_at)
}

// Waits until exactly this long after a board's call. Saving the call took some of that time.
pub fn wait_into_call(board: Reply, delay: Duration) {
  wait(time_in(board, "called_at") + delay - Clock.now())
}

// Reading the results.

pub fn Desk.results(self) -> Reply { @marshal.get("{@meet}/results") }

pub const rankings = ["snatch", "clean_and_jerk", "total"]

// The JSON of one field of each item in a list, with commas between.
pub fn column(reply: Reply, list: Str, field: Str) -> Text {
  List.filled_by(reply.int_at("{list}.size"), at => reply.json_at("{list}.{at}.{field}")).join(", ")
}

// A ranking's lots in order, each with its result and place. `ranking` is a category's position and
// a ranking's name, as in "0.total".
pub fn Desk.places(self, ranking: Str) -> Text {
  (results, list) = (@results(), "categories.{ranking}.lifters")
  List
    .filled_by(results.int_at("{list}.size"), at => {
      [lot, kg, place] = ["lot", "kg", "place"].map(field => results.json_at("{list}.{at}.{field}"))
        else panic("there are three fields")
      "{lot}: {kg} #{place}"
    })
    .join(", ")
}

// What a ranking's lifters need, in its order.
pub fn Desk.needs(self, ranking: Str) -> Text {
  column(@results(), "categories.{ranking}.lifters", "needs")
}

// The rankings that are final.
pub fn Desk.finals(self) -> Text {
  results = @results()
  List
    .filled_by(results.int_at("categories.size"), at => rankings.map(name => "{at}.{name}"))
    .flatten()
    .filter(ranking => results.json_at("categories.{ranking}.final") == "true")
    .join(", ")
}
