// Who can reach a meet, and what stays hidden. These try every route by themselves.
import server/access_test { Customer }
import server/request_search
import server/scenarios { anonymous }
import server/two_worlds
import ./desk { Desk, appoint, create_meet, log_in, open_desk, outcome, sign_up, with_server }

with scenarios

// The next two tests find each route by themselves. If they can't make one work, send it a request
// here.
fn set_up_customer(name: Str) -> Customer {
  desk = open_desk([100, 105], prefix: name)
  spare = log_in("{name}organizer")
  _ = desk.enter(3, "{name}Cy", "{name}A", coach: "{name}coach")
  _ = desk.correct(1, "{name}Ana", "{name}B", coach: "{name}coach")
  _ = desk.organizer.delete("{desk.meet}/lifters/3")

  // This passes through both lifts, and ends with a call open.
  _ = desk.lift_next("good_lift")
  _ = desk.withdraw("2/snatch")
  _ = desk.reinstate("2/snatch")
  for lot in 1..=2 {
    _ = desk.withdraw("{lot}/snatch")
    _ = desk.declare("{lot}/clean_and_jerk/1", 120)
  }

  _ = desk.call_next()
  _ = desk.report_start("1/clean_and_jerk/1")
  for referee in desk.referees[..2] { _ = desk.judge(referee, "1/clean_and_jerk/1", "no_lift") }
  _ = desk.call_next()
  Customer {
    people: [desk.organizer, desk.marshal, desk.referees[0], desk.coach],
    leavers: [(spare, spare.new_request("POST", "/logout", ""))],
  }
}

test "each route keeps one meet's people out of another's" {
  set_time_limit(5m)

  // An organizer may give any account a part in their own meet, by its name.
  access_test.run(with_server, set_up_customer, [
    :shared_input("PUT /meets/:id/officials", "marshal"),
    :shared_input("PUT /meets/:id/officials", ""),  // the items of `referees`, which have no name
    :shared_input("POST PUT /meets/:id/lifters/*", "coach"),
  ])
}

// This fails if a generated request breaks a rule in state.stet, causes a panic or gets a 500.
test "no sequence of requests breaks a rule" (seed: request_search.Seed) {
  set_time_limit(5m)
  request_search.run(with_server, seed, set_up_customer)
}

test "someone with no part in a meet can't tell that it exists" {
  set_time_limit(5m)
  two_worlds.run(with_server, worlds => {
    (olga, outsider) = (sign_up("olga"), sign_up("outsider"))
    own = "/meets/{create_meet(outsider, "Own").text_at("id")}"
    _ = outsider.post("{own}/lifters", `{"lot":1,"name":"Ana","coach":"outsider"}`)
    for name in ["left", "center", "right"] { _ = sign_up(name) }
    hidden = worlds.secretly(
      owner: olga,
      outsiders: [outsider, anonymous()],
      () => create_meet(olga, "Open"),
    )
    expect create_meet(outsider, "Later").status() == 201
    panel: List<Text> = ["left", "center", "right"]
    expect appoint(outsider, own, "outsider", panel).status() == 200
    _ = appoint(outsider, "/meets/{hidden.text_at("id")}", "outsider", panel)
  })
}

// The search for these routes' arguments is too large for a test run, so the scene sends them.
const lifting_writes = [
  "POST /meets/:id/lifters/:lot/:lift/:number/start",
  "PUT /meets/:id/lifters/:lot/:lift/:number/weight",
  "PUT /meets/:id/lifters/:lot/:lift/:number/verdict",
  "POST /meets/:id/lifters/:lot/:lift/withdrawal",
  "DELETE /meets/:id/lifters/:lot/:lift/withdrawal",
]

// Every word and person in a scene adds requests, so this one is as small as it can be.
test "until an attempt is decided, the organizer can't tell what a referee said" {
  set_time_limit(5m)
  two_worlds.run(with_server, worlds => {
    (olga, left) = (sign_up("olga"), sign_up("left"))
    for name in ["center", "right"] { _ = sign_up(name) }
    meet = "/meets/{create_meet(olga, "Open").text_at("id")}"
    desk = Desk { meet, organizer: olga, marshal: olga, coach: olga, referees: [left] }
    _ = appoint(olga, meet, "olga", ["left", "center", "right"])
    for lot in 1..=2 { _ = desk.enter(lot, "Ana", coach: "olga") }
    _ = olga.delete("{meet}/lifters/2")
    _ = desk.declare("1/snatch/1", 100)
    _ = desk.call_next()
    _ = worlds.secretly_either(
      owner: left,
      outsiders: [olga],
      () => desk.judge(left, "1/snatch/1", "good_lift"),
      () => desk.judge(left, "1/snatch/1", "no_lift"),
    )

    // Only the referee can tell, by which verdict they may send again. They try both, so that the
    // clock moves equally in the two worlds.
    for verdict in ["good_lift", "no_lift"] { _ = desk.judge(left, "1/snatch/1", verdict) }
    expect outcome(desk.declare("1/snatch/1", 101)) == "409 too_late"
    expect desk.declare("1/snatch/1", 100).status() == 200
    expect outcome(desk.judge(olga, "1/snatch/1", "good_lift")) == "403 not_referee"
    expect outcome(desk.withdraw("1/snatch")) == "409 being_judged"
    expect outcome(desk.reinstate("1/snatch")) == "409 not_withdrawn"
    _ = desk.withdraw("1/clean_and_jerk")
    expect desk.reinstate("1/clean_and_jerk").status() == 200
    expect outcome(desk.call_next()) == "409 call_open"
    expect desk.report_start("1/snatch/1").status() == 200
    expect outcome(olga.delete("{meet}/lifters/1")) == "409 entries_closed"
  }, except: lifting_writes)
}
