// These tests run the real server on a simulated network, disk and clock.
import json
import tasks
import server/access_test { Customer }
import server/request_search
import server/scenarios { Call, anonymous, as_user, kill, power_loss, set_disk_fault, start, wait }
import server/two_worlds
import ./scenes/desk {
  Desk, appoint, column, create_meet, join_as, log_in, open_desk, outcome, rankings, sign_up,
  split_verdicts, usual_rules, with_key, with_server,
}

test "before any call, each category lists its lifters by lot, for the meet's people alone"
    with scenarios {
  with_server(() => {
    desk = open_desk()
    expect desk.results().body == `{"categories":[]}`
    _ = desk.enter(4, "Di", "M89")
    _ = desk.enter(2, "Bea")
    _ = desk.enter(3, "Cy", "M102")
    _ = desk.enter(1, "Ana", "M89")
    expect column(desk.results(), "categories", "category") == `"M102", "M89", null`
    expect desk.finals() == ""
    for ranking in rankings {
      expect desk.places("1.{ranking}") == "1: null #null, 4: null #null"
    }

    for category, size in [1, 2, 1] {
      for ranking in rankings {
        each_needs = if ranking == "snatch" { "[1,1,1]" } else { "[null,null,null]" }
        expect desk.needs("{category}.{ranking}") == List.filled(size, each_needs).join(", ")
      }
    }

    expect desk.results().json_at("categories.2.snatch")
      == `{"final":false,"lifters":[{"lot":2,"name":"Bea","kg":null,"place":null,"needs":[1,1,1]}]}`
    for person in [desk.organizer, desk.referees[0], desk.coach] {
      expect person.get("{desk.meet}/results").body == desk.results().body
    }

    expect outcome(sign_up("outsider").get("{desk.meet}/results")) == "404 not_found"
  })
}

test "categories are told apart and sorted by their bytes, and show a correction" with scenarios {
  with_server(() => {
    desk = open_desk(categories: ["😀", none, "null", "a", "Ａ", "B 1", "B", "gone"])
    _ = desk.correct(8, "Hal", "a")
    expect column(desk.results(), "categories", "category")
      == `"B", "B 1", "a", "null", "Ａ", "😀", null`
    expect column(desk.results(), "categories.2.total.lifters", "name") == `"Di", "Hal"`
  })
}

test "whoever made a weight first is ahead, even once they've made it again" with scenarios {
  with_server(() => {
    desk = open_desk(categories: [none, none])
    desk.declare_all([("2/snatch/1", 100)])
    desk.make("1/snatch/1", 95)
    desk.declare_all([("1/snatch/2", 100)])
    desk.make("2/snatch/1", 100)
    desk.make("1/snatch/2", 100)
    expect desk.places("0.snatch") == "2: 100 #1, 1: 100 #2"
    expect desk.needs("0.snatch") == "[null,null,null], [101,null,null]"

    before = desk.results().body
    desk.declare_all([("1/snatch/3", 105)])
    desk.make("2/snatch/2", 100)
    expect desk.results().body == before
  })
}

test "a tie in the total goes to the earlier clean and jerk, and results outlast a restart"
    with scenarios {
  with_server(() => {
    desk = open_desk(categories: [none, none, none])
    desk.declare_all([("2/snatch/1", 100), ("3/snatch/1", 105)])
    for (lot, kg) in [(1, 95), (2, 100), (3, 105)] {
      desk.make("{lot}/snatch/1", kg)
      _ = desk.withdraw("{lot}/snatch")
    }

    expect desk.places("0.snatch") == "3: 105 #1, 2: 100 #2, 1: 95 #3"
    expect desk.finals() == "0.snatch"

    desk.declare_all([("1/clean_and_jerk/1", 125), ("2/clean_and_jerk/1", 120)])
    for (lot, kg) in [(3, 115), (2, 120)] {
      desk.make("{lot}/clean_and_jerk/1", kg)
      desk.declare_all([("{lot}/clean_and_jerk/2", 130)])
    }

    expect desk.places("0.total") == "3: 220 #1, 2: 220 #2, 1: null #null"
    expect desk.needs("0.total") == "[null,null,null], [121,null,null], [126,126,120]"
    expect desk.places("0.clean_and_jerk") == "2: 120 #1, 3: 115 #2, 1: null #null"
    expect desk.needs("0.clean_and_jerk") == "[null,null,null], [121,null,null], [121,120,120]"

    desk.make("1/clean_and_jerk/1", 125)
    expect desk.places("0.total") == "3: 220 #1, 2: 220 #2, 1: 220 #3"
    expect desk.needs("0.total") == "[null,null,null], [125,null,null], [126,126,null]"
    desk.make("1/clean_and_jerk/2", 126)
    expect desk.places("0.total") == "1: 221 #1, 3: 220 #2, 2: 220 #3"
    expect desk.finals() == "0.snatch"

    before = desk.results().body
    power_loss()
    start([])
    expect desk.results().body == before
  })
}

test "a lifter who made no snatch has no total, but is placed in the clean and jerk"
    with scenarios {
  with_server(() => {
    desk = open_desk([100, 110])
    desk.declare_all([("1/clean_and_jerk/1", 130)])
    for number in 1..=3 { expect desk.lift_next("no_lift") == "1/snatch/{number} 100" }
    for (lift, kg) in [("snatch", 110), ("clean_and_jerk", 120)] {
      desk.make("2/{lift}/1", kg)
      _ = desk.withdraw("2/{lift}")
    }

    expect desk.needs("0.clean_and_jerk") == "[null,null,null], [121,120,120]"
    expect desk.needs("0.total") == "[null,null,null], [null,null,null]"
    desk.make("1/clean_and_jerk/1", 130)
    expect desk.places("0.clean_and_jerk") == "1: 130 #1, 2: 120 #2"
    expect desk.places("0.total") == "2: 230 #1, 1: null #null"
  })
}

test "a category's ranking is final while others are still lifting" with scenarios {
  with_server(() => {
    desk = open_desk(categories: ["A", "B"])
    desk.declare_all([("2/snatch/1", 100)])
    for number in 1..=3 { desk.make("1/snatch/{number}", 49 + number) }
    expect desk.places("0.snatch") == "1: 52 #1" and desk.finals() == "0.snatch"
    expect desk.needs("1.snatch") == "[52,52,52]"

    // The total waits for the snatch too.
    _ = desk.withdraw("2/clean_and_jerk")
    expect desk.finals() == "0.snatch, 1.clean_and_jerk"

    for card in ["2/snatch", "1/clean_and_jerk"] { _ = desk.withdraw(card) }
    expect desk.finals()
      == "0.snatch, 0.clean_and_jerk, 0.total, 1.snatch, 1.clean_and_jerk, 1.total"
    expect rankings.map(name => desk.places("0.{name}")).join("; ")
      == "1: 52 #1; 1: null #null; 1: null #null"
    for name in rankings { expect desk.places("1.{name}") == "2: null #null" }
  })
}

test "an attempt doesn't show in the results until it's decided" with scenarios {
  with_server(() => {
    desk = open_desk([1_000, 1_000])
    _ = desk.call_next()
    expect desk.places("0.snatch") == "1: null #null, 2: null #null"
    expect desk.needs("0.snatch") == "[1000,1000,1000], [1000,1000,1000]"

    (before, saved) = (desk.results().body, scenarios.stored_rows())
    expect desk.results().body == before and scenarios.stored_rows() == saved
    for seat in 0..2 {
      _ = desk.judge(desk.referees[seat], "1/snatch/1", split_verdicts[seat])
      expect desk.results().body == before
    }

    _ = desk.judge(desk.referees[2], "1/snatch/1", "good_lift")
    expect desk.places("0.snatch") == "1: 1000 #1, 2: null #null"
    expect desk.needs("0.snatch") == "[null,null,null], [null,1000,1000]"
  })
}

test "an automatic weight over 1,000 kg counts, but nobody is told to lift one" with scenarios {
  with_server(() => {
    desk = open_desk([1_000, 1_000])
    for verdict in ["good_lift", "good_lift", "no_lift", "good_lift"] {
      _ = desk.lift_next(verdict)
    }

    expect desk.places("0.snatch") == "2: 1001 #1, 1: 1000 #2"
    expect desk.needs("0.snatch") == "[null,null,null], [null,null,null]"
  })
}

test "the results count a lifter who is back as lifting again" with scenarios {
  with_server(() => {
    desk = open_desk([100, 105, 110])
    desk.make("1/snatch/1", 100)
    _ = desk.withdraw("2/snatch")
    expect desk.needs("0.snatch") == "[null,null,null], [null,null,null], [101,100,100]"
    _ = desk.reinstate("2/snatch")
    expect desk.needs("0.snatch") == "[null,null,null], [101,100,100], [101,100,100]"
    expect desk.places("0.snatch") == "1: 100 #1, 2: null #null, 3: null #null"
  })
}

test "results that are read as a lift is decided are from before it or after it" with scenarios {
  with_server(() => {
    desk = open_desk([100, 105])
    _ = desk.call_next()
    before = desk.results().body
    (_, during) = simulate(
      only: [],
      () => tasks.all(() => desk.judge_together(), () => desk.coach.get("{desk.meet}/results")),
    )
    expect desk.places("0.snatch") == "1: 100 #1, 2: null #null"
    expect during.body == before or during.body == desk.results().body
  })
}

test "a replaced marshal who repeats a call is told that there's no such meet" with scenarios {
  with_server(() => {
    desk = open_desk([100, 105])
    call = with_key(desk.marshal, "first-call").new_request("POST", "{desk.meet}/calls", "")
    expect call.send().status() == 201
    _ = appoint(desk.organizer, desk.meet, "organizer", ["left", "center", "right"])
    expect outcome(call.send()) == "404 not_found"
  })
}

// A request to each route that changes a meet, under a key of its own. They work in this order, on
// a desk with openers. This fails if a route is missing, so add a request for each new one.
fn keyed_writes(desk: Desk) -> List<Call> {
  lifter = "{desk.meet}/lifters/1"
  officials = `{"marshal":"marshal","referees":["left","center","right"]}`
  writes = [
    desk.organizer.new_request("PUT", "{desk.meet}/officials", officials),
    desk.organizer.new_request("DELETE", lifter, ""),
    desk.organizer.new_request(
      "POST",
      "{desk.meet}/lifters",
      `{"lot":1,"name":"Ana","coach":"coach"}`,
    ),
    desk.organizer.new_request("PUT", lifter, `{"name":"Anna","coach":"coach"}`),
    desk.coach.new_request("PUT", "{lifter}/snatch/1/weight", `{"kg":100}`),
    desk.coach.new_request("POST", "{lifter}/clean_and_jerk/withdrawal", ""),
    desk.marshal.new_request("DELETE", "{lifter}/clean_and_jerk/withdrawal", ""),
    desk.marshal.new_request("POST", "{desk.meet}/calls", ""),
    desk.marshal.new_request("POST", "{lifter}/snatch/1/start", ""),
    desk.referees[0].new_request("PUT", "{lifter}/snatch/1/verdict", `{"verdict":"good_lift"}`),
  ]

  values: List<Text> = [desk.meet.trim_prefix("/meets/"), "1", "snatch", "clean_and_jerk"]
  for (method, pattern) in scenarios.served_routes() {
    if method == "GET" or not pattern.starts_with("/meets/:id") { continue }
    if method == "DELETE" and pattern == "/meets/:id" { continue }
    paths = scenarios.fill_in_path(pattern, values)
    expect writes.any(write => write.method == method and paths.has(write.path))
  }

  List.filled_by(writes.size, at => Call {
    ..writes[at],
    headers: writes[at].headers + [("idempotency-key", "write-{at}")],
  })
}

test "a repeated write gets its first reply, for as long as its sender has a part in the meet"
    with scenarios {
  with_server(() => {
    desk = open_desk([100, 105])
    writes = keyed_writes(desk)
    first = writes.map(write => write.send())
    for at, write in writes {
      again = write.send()
      expect again.status() < 300 and again.body == first[at].body
    }

    // Everyone but the organizer is replaced.
    _ = appoint(desk.organizer, desk.meet, "organizer", ["organizer", "center", "right"])
    for lot in 1..=2 { _ = desk.correct(lot, "Cy", coach: "organizer") }

    never_used = desk.coach.get("/meets/unused").body
    for at, write in writes {
      expect write.send().body
        == if write.client == "organizer" { first[at].body } else { never_used }
    }

    // The deletion's own repeat shows nothing, and still says that it worked.
    for _ in 0..2 {
      expect with_key(desk.organizer, "delete").delete(desk.meet).status() == 204
    }

    for write in writes { expect write.send().body == never_used }
  })
}

// The health check's status, a second from now.
fn health() -> Int {
  wait(1s)
  anonymous().get("/healthz").status()
}

test "once a write couldn't be saved, the health check fails until a restart" with scenarios {
  with_server(() => {
    desk = open_desk([100, 130])
    _ = desk.call_next()
    expect health() == 200
    expect outcome(desk.call_next()) == "409 call_open" and health() == 200

    set_disk_fault(:error)
    expect desk.declare("2/snatch/1", 131).status() == 503 and health() == 503
    expect desk.board().status() == 200 and health() == 503

    kill()
    set_disk_fault(:ok)
    start([])
    expect health() == 200
  })
}

// A request to each route that saves anything. They work in this order, on a desk with openers.
fn all_writes(desk: Desk) -> List<Call> {
  login = `{"name":"ann","password":"a long password"}`
  others = [
    anonymous().new_request("POST", "/join", login),
    anonymous().new_request("POST", "/login", login),
    desk.coach.new_request("POST", "/logout", ""),
    desk.organizer.new_request("POST", "/meets", "\{\"name\":\"Open\",\"rules\":{usual_rules}}"),
    desk.organizer.new_request("DELETE", desk.meet, ""),
  ]

  for (method, pattern) in scenarios.served_routes() {
    if method == "GET" or pattern.starts_with("/meets/:id") { continue }
    expect others.any(write => write.method == method and write.path == pattern)
  }

  keyed_writes(desk) + others
}

test "any route's failed write fails the health check, and any route's saved write mends it"
    with scenarios {
  set_time_limit(120s)
  with_server(() => {
    desk = open_desk([100, 105])
    for write in all_writes(desk) {
      set_disk_fault(:error)
      expect write.send().status() == 503 and health() == 503
      set_disk_fault(:ok)
      expect health() == 503
      expect write.send().status() < 300 and health() == 200
    }
  })
}

test "a write that a store which is already down turns away fails the health check" with scenarios {
  with_server(() => {
    desk = open_desk([100, 130])
    _ = desk.call_next()

    // The server notes who was seen, and that's the first write to fail.
    wait(2m)
    set_disk_fault(:error)
    _ = desk.board()
    wait(2m)
    expect health() == 200
    expect outcome(desk.declare("2/snatch/1", 131)) == "503 unavailable" and health() == 503
  })
}

test "a refusal, a repeat or a full disk leaves the health check as it was" with scenarios {
  with_server(() => {
    desk = open_desk([100, 105])
    call = with_key(desk.marshal, "call").new_request("POST", "{desk.meet}/calls", "")
    expect call.send().status() == 201
    for status in [200, 503] {
      expect call.send().status() == 201 and health() == status
      expect outcome(desk.call_next()) == "409 call_open" and health() == status
      expect anonymous().post("/login", "name=coach&password=wrong", :form).status() == 401
      expect health() == status

      set_disk_fault(:full)
      expect desk.declare("2/snatch/1", 110).status() == 507 and health() == status

      set_disk_fault(:error)
      expect desk.declare("2/snatch/1", 110).status() == 503
      set_disk_fault(:ok)
      expect health() == 503
    }
  })
}

test "when the disk fails among several writes, those that were saved first don't hide it"
    with scenarios {
  with_server(() => {
    desk = open_desk([100, 130])
    _ = desk.call_next()
    set_disk_fault(:error_after(1), optional: true)
    replies = simulate(only: [], () => desk.judge_together())
    expect health() == if replies.all(reply => reply.status() == 200) { 200 } else { 503 }
  })
}

// Its other lifters have the names that take the most room in JSON, so showing them takes 40 KB.
fn desk_with_long_names() -> Desk {
  desk = open_desk([100, 105])
  for lot in 3..=32 {
    _ = desk.enter(lot, "\u{1}".repeat(200))
    expect desk.declare("{lot}/snatch/1", 110).status() == 200
  }

  desk
}

fn stored_bytes() -> Int {
  scenarios.stored_rows().sum(row => row.key.size + row.value.size)
}

test "appointing the same officials under new keys doesn't store the meet over and over"
    with scenarios {
  set_time_limit(120s)
  with_server(() => {
    desk = desk_with_long_names()
    before = stored_bytes()
    for key in 0..10 {
      organizer = with_key(desk.organizer, "again-{key}")
      expect appoint(organizer, desk.meet, "marshal", ["left", "center", "right"]).status() == 200
    }

    expect stored_bytes() - before < 10_000
  })
}

test "however large the meet, a write stores little, and its repeat isn't done again"
    with scenarios {
  set_time_limit(120s)
  with_server(() => {
    desk = desk_with_long_names()
    for write in keyed_writes(desk) {
      before = stored_bytes()
      first = write.send()
      expect first.status() < 300 and stored_bytes() - before < 8_000

      saved = scenarios.stored_rows("meets")
      again = write.send()
      expect scenarios.stored_rows("meets") == saved
      if first.body.size > 4_096 {
        expect outcome(again) == "409 already_done"
      } else {
        expect again.status() == first.status() and again.body == first.body
      }
    }
  })
}

test "the longest reply about one lifter is still kept for a repeat" with scenarios {
  with_server(() => {
    (desk, longest, coach_name) = (open_desk(), "\u{1}".repeat(200), "\"".repeat(64))
    coach = as_user("quotes").with_login(join_as(coach_name))
    _ = desk.enter(9_999, longest, longest, coach: coach_name)
    for lift in ["snatch", "clean_and_jerk"] {
      _ = desk.declare("9999/{lift}/1", 1_000, by: coach)
      for number in 1..=3 {
        _ = desk.lift_next("good_lift")
        _ = desk.judge(desk.referees[2], "9999/{lift}/{number}", "good_lift")
      }
    }

    correction = json.object().put("name", longest).put("coach", coach_name).finish()
    write =
      with_key(desk.organizer, "key").new_request("PUT", "{desk.meet}/lifters/9999", correction)
    first = write.send()
    expect first.text_at("category") == longest and write.send().body == first.body
  })
}

// The next two tests find each route by themselves. If they can't make one work, send it a request
// here.
fn set_up_customer(name: Str) -> Customer {
  desk = open_desk([100, 105], prefix: name)
  spare = log_in("{name}organizer")
  _ = desk.enter(3, "{name}Cy", "{name}A", coach: "{name}coach")
  _ = desk.correct(1, "{name}Ana", "{name}B", coach: "{name}coach")
  _ = desk.organizer.delete("{desk.meet}/lifters/3")

  // This passes through both lifts, and ends with a call open.
  _ = desk.lift_next("good_lift")
  _ = desk.withdraw("2/snatch")
  _ = desk.reinstate("2/snatch")
  for lot in 1..=2 {
    _ = desk.withdraw("{lot}/snatch")
    _ = desk.declare("{lot}/clean_and_jerk/1", 120)
  }

  _ = desk.call_next()
  _ = desk.report_start("1/clean_and_jerk/1")
  for referee in desk.referees[..2] { _ = desk.judge(referee, "1/clean_and_jerk/1", "no_lift") }
  _ = desk.call_next()
  Customer {
    people: [desk.organizer, desk.marshal, desk.referees[0], desk.coach],
    leavers: [(spare, spare.new_request("POST", "/logout", ""))],
  }
}

test "each route keeps one meet's people out of another's" with scenarios {
  set_time_limit(5m)

  // An organizer may give any account a part in their own meet, by its name.
  access_test.run(with_server, set_up_customer, [
    :shared_input("PUT /meets/:id/officials", "marshal"),
    :shared_input("PUT /meets/:id/officials", ""),  // the items of `referees`, which have no name
    :shared_input("POST PUT /meets/:id/lifters/*", "coach"),
  ])
}

// This fails if a generated request breaks a rule in state.stet, causes a panic or gets a 500.
test "no sequence of requests breaks a rule" (seed: request_search.Seed) with scenarios {
  set_time_limit(5m)
  request_search.run(with_server, seed, set_up_customer)
}

test "someone with no part in a meet can't tell that it exists" with scenarios {
  set_time_limit(5m)
  two_worlds.run(with_server, worlds => {
    (olga, outsider) = (sign_up("olga"), sign_up("outsider"))
    own = "/meets/{create_meet(outsider, "Own").text_at("id")}"
    _ = outsider.post("{own}/lifters", `{"lot":1,"name":"Ana","coach":"outsider"}`)
    for name in ["left", "center", "right"] { _ = sign_up(name) }
    hidden = worlds.secretly(
      owner: olga,
      outsiders: [outsider, anonymous()],
      () => create_meet(olga, "Open"),
    )
    expect create_meet(outsider, "Later").status() == 201
    panel: List<Text> = ["left", "center", "right"]
    expect appoint(outsider, own, "outsider", panel).status() == 200
    _ = appoint(outsider, "/meets/{hidden.text_at("id")}", "outsider", panel)
  })
}

// The search for these routes' arguments is too large for a test run, so the scene sends them.
const lifting_writes = [
  "POST /meets/:id/lifters/:lot/:lift/:number/start",
  "PUT /meets/:id/lifters/:lot/:lift/:number/weight",
  "PUT /meets/:id/lifters/:lot/:lift/:number/verdict",
  "POST /meets/:id/lifters/:lot/:lift/withdrawal",
  "DELETE /meets/:id/lifters/:lot/:lift/withdrawal",
]

// Every word and person in a scene adds requests, so this one is as small as it can be.
test "until an attempt is decided, the organizer can't tell what a referee said" with scenarios {
  set_time_limit(5m)
  two_worlds.run(with_server, worlds => {
    (olga, left) = (sign_up("olga"), sign_up("left"))
    for name in ["center", "right"] { _ = sign_up(name) }
    meet = "/meets/{create_meet(olga, "Open").text_at("id")}"
    desk = Desk { meet, organizer: olga, marshal: olga, coach: olga, referees: [left] }
    _ = appoint(olga, meet, "olga", ["left", "center", "right"])
    for lot in 1..=2 { _ = desk.enter(lot, "Ana", coach: "olga") }
    _ = olga.delete("{meet}/lifters/2")
    _ = desk.declare("1/snatch/1", 100)
    _ = desk.call_next()
    _ = worlds.secretly_either(
      owner: left,
      outsiders: [olga],
      () => desk.judge(left, "1/snatch/1", "good_lift"),
      () => desk.judge(left, "1/snatch/1", "no_lift"),
    )

    // Only the referee can tell, by which verdict they may send again. They try both, so that the
    // clock moves equally in the two worlds.
    for verdict in ["good_lift", "no_lift"] { _ = desk.judge(left, "1/snatch/1", verdict) }
    expect outcome(desk.declare("1/snatch/1", 101)) == "409 too_late"
    expect desk.declare("1/snatch/1", 100).status() == 200
    expect outcome(desk.judge(olga, "1/snatch/1", "good_lift")) == "403 not_referee"
    expect outcome(desk.withdraw("1/snatch")) == "409 being_judged"
    expect outcome(desk.reinstate("1/snatch")) == "409 not_withdrawn"
    _ = desk.withdraw("1/clean_and_jerk")
    expect desk.reinstate("1/clean_and_jerk").status() == 200
    expect outcome(desk.call_next()) == "409 call_open"
    expect desk.report_start("1/snatch/1").status() == 200
    expect outcome(olga.delete("{meet}/lifters/1")) == "409 entries_closed"
  }, except: lifting_writes)
}
