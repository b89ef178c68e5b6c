// These tests run the real server on a simulated network, disk and clock.
import json
import server/scenarios { Call, anonymous, as_user, kill, set_disk_fault, start, wait }
import ./scenes/desk {
  Desk, appoint, join_as, open_desk, outcome, usual_rules, with_key, with_server,
}

test "a replaced marshal who repeats a call is told that there's no such meet" with scenarios {
  with_server(() => {
    desk = open_desk([100, 105])
    call = with_key(desk.marshal, "first-call").new_request("POST", "{desk.meet}/calls", "")
    expect call.send().status() == 201
    _ = appoint(desk.organizer, desk.meet, "organizer", ["left", "center", "right"])
    expect outcome(call.send()) == "404 not_found"
  })
}

// A request to each route that changes a meet, under a key of its own. They work in this order, on
// a desk with openers. This fails if a route is missing, so add a request for each new one.
fn keyed_writes(desk: Desk) -> List<Call> {
  lifter = "{desk.meet}/lifters/1"
  officials = `{"marshal":"marshal","referees":["left","center","right"]}`
  writes = [
    desk.organizer.new_request("PUT", "{desk.meet}/officials", officials),
    desk.organizer.new_request("DELETE", lifter, ""),
    desk.organizer.new_request(
      "POST",
      "{desk.meet}/lifters",
      `{"lot":1,"name":"Ana","coach":"coach"}`,
    ),
    desk.organizer.new_request("PUT", lifter, `{"name":"Anna","coach":"coach"}`),
    desk.coach.new_request("PUT", "{lifter}/snatch/1/weight", `{"kg":100}`),
    desk.coach.new_request("POST", "{lifter}/clean_and_jerk/withdrawal", ""),
    desk.marshal.new_request("DELETE", "{lifter}/clean_and_jerk/withdrawal", ""),
    desk.marshal.new_request("POST", "{desk.meet}/calls", ""),
    desk.marshal.new_request("POST", "{lifter}/snatch/1/start", ""),
    desk.referees[0].new_request("PUT", "{lifter}/snatch/1/verdict", `{"verdict":"good_lift"}`),
  ]

  values: List<Text> = [desk.meet.trim_prefix("/meets/"), "1", "snatch", "clean_and_jerk"]
  for (method, pattern) in scenarios.served_routes() {
    if method == "GET" or not pattern.starts_with("/meets/:id") { continue }
    if method == "DELETE" and pattern == "/meets/:id" { continue }
    paths = scenarios.fill_in_path(pattern, values)
    expect writes.any(write => write.method == method and paths.has(write.path))
  }

  List.filled_by(writes.size, at => Call {
    ..writes[at],
    headers: writes[at].headers + [("idempotency-key", "write-{at}")],
  })
}

test "a repeated write gets its first reply, for as long as its sender has a part in the meet"
    with scenarios {
  with_server(() => {
    desk = open_desk([100, 105])
    writes = keyed_writes(desk)
    first = writes.map(write => write.send())
    for at, write in writes {
      again = write.send()
      expect again.status() < 300 and again.body == first[at].body
    }

    // Everyone but the organizer is replaced.
    _ = appoint(desk.organizer, desk.meet, "organizer", ["organizer", "center", "right"])
    for lot in 1..=2 { _ = desk.correct(lot, "Cy", coach: "organizer") }

    never_used = desk.coach.get("/meets/unused").body
    for at, write in writes {
      expect write.send().body
        == if write.client == "organizer" { first[at].body } else { never_used }
    }

    // The deletion's own repeat shows nothing, and still says that it worked.
    for _ in 0..2 {
      expect with_key(desk.organizer, "delete").delete(desk.meet).status() == 204
    }

    for write in writes { expect write.send().body == never_used }
  })
}

// The health check's status, a second from now.
fn health() -> Int {
  wait(1s)
  anonymous().get("/healthz").status()
}

test "once a write couldn't be saved, the health check fails until a restart" with scenarios {
  with_server(() => {
    desk = open_desk([100, 130])
    _ = desk.call_next()
    expect health() == 200
    expect outcome(desk.call_next()) == "409 call_open" and health() == 200

    set_disk_fault(:error)
    expect desk.declare("2/snatch/1", 131).status() == 503 and health() == 503
    expect desk.board().status() == 200 and health() == 503

    kill()
    set_disk_fault(:ok)
    start([])
    expect health() == 200
  })
}

// A request to each route that saves anything. They work in this order, on a desk with openers.
fn all_writes(desk: Desk) -> List<Call> {
  login = `{"name":"ann","password":"a long password"}`
  others = [
    anonymous().new_request("POST", "/join", login),
    anonymous().new_request("POST", "/login", login),
    desk.coach.new_request("POST", "/logout", ""),
    desk.organizer.new_request("POST", "/meets", "\{\"name\":\"Open\",\"rules\":{usual_rules}}"),
    desk.organizer.new_request("DELETE", desk.meet, ""),
  ]

  for (method, pattern) in scenarios.served_routes() {
    if method == "GET" or pattern.starts_with("/meets/:id") { continue }
    expect others.any(write => write.method == method and write.path == pattern)
  }

  keyed_writes(desk) + others
}

test "any route's failed write fails the health check, and any route's saved write mends it"
    with scenarios {
  set_time_limit(120s)
  with_server(() => {
    desk = open_desk([100, 105])
    for write in all_writes(desk) {
      set_disk_fault(:error)
      expect write.send().status() == 503 and health() == 503
      set_disk_fault(:ok)
      expect health() == 503
      expect write.send().status() < 300 and health() == 200
    }
  })
}

test "a write that a store which is already down turns away fails the health check" with scenarios {
  with_server(() => {
    desk = open_desk([100, 130])
    _ = desk.call_next()

    // The server notes who was seen, and that's the first write to fail.
    wait(2m)
    set_disk_fault(:error)
    _ = desk.board()
    wait(2m)
    expect health() == 200
    expect outcome(desk.declare("2/snatch/1", 131)) == "503 unavailable" and health() == 503
  })
}

test "a refusal, a repeat or a full disk leaves the health check as it was" with scenarios {
  with_server(() => {
    desk = open_desk([100, 105])
    call = with_key(desk.marshal, "call").new_request("POST", "{desk.meet}/calls", "")
    expect call.send().status() == 201
    for status in [200, 503] {
      expect call.send().status() == 201 and health() == status
      expect outcome(desk.call_next()) == "409 call_open" and health() == status
      expect anonymous().post("/login", "name=coach&password=wrong", :form).status() == 401
      expect health() == status

      set_disk_fault(:full)
      expect desk.declare("2/snatch/1", 110).status() == 507 and health() == status

      set_disk_fault(:error)
      expect desk.declare("2/snatch/1", 110).status() == 503
      set_disk_fault(:ok)
      expect health() == 503
    }
  })
}

test "when the disk fails among several writes, those that were saved first don't hide it"
    with scenarios {
  with_server(() => {
    desk = open_desk([100, 130])
    _ = desk.call_next()
    set_disk_fault(:error_after(1), optional: true)
    replies = simulate(only: [], () => desk.judge_together())
    expect health() == if replies.all(reply => reply.status() == 200) { 200 } else { 503 }
  })
}

// Its other lifters have the names that take the most room in JSON, so showing them takes 40 KB.
fn desk_with_long_names() -> Desk {
  desk = open_desk([100, 105])
  for lot in 3..=32 {
    _ = desk.enter(lot, "\u{1}".repeat(200))
    expect desk.declare("{lot}/snatch/1", 110).status() == 200
  }

  desk
}

fn stored_bytes() -> Int {
  scenarios.stored_rows().sum(row => row.key.size + row.value.size)
}

test "appointing the same officials under new keys doesn't store the meet over and over"
    with scenarios {
  set_time_limit(120s)
  with_server(() => {
    desk = desk_with_long_names()
    before = stored_bytes()
    for key in 0..10 {
      organizer = with_key(desk.organizer, "again-{key}")
      expect appoint(organizer, desk.meet, "marshal", ["left", "center", "right"]).status() == 200
    }

    expect stored_bytes() - before < 10_000
  })
}

test "however large the meet, a write stores little, and its repeat isn't done again"
    with scenarios {
  set_time_limit(120s)
  with_server(() => {
    desk = desk_with_long_names()
    for write in keyed_writes(desk) {
      before = stored_bytes()
      first = write.send()
      expect first.status() < 300 and stored_bytes() - before < 8_000

      saved = scenarios.stored_rows("meets")
      again = write.send()
      expect scenarios.stored_rows("meets") == saved
      if first.body.size > 4_096 {
        expect outcome(again) == "409 already_done"
      } else {
        expect again.status() == first.status() and again.body == first.body
      }
    }
  })
}

test "the longest reply about one lifter is still kept for a repeat" with scenarios {
  with_server(() => {
    (desk, longest, coach_name) = (open_desk(), "\u{1}".repeat(200), "\"".repeat(64))
    coach = as_user("quotes").with_login(join_as(coach_name))
    _ = desk.enter(9_999, longest, longest, coach: coach_name)
    for lift in ["snatch", "clean_and_jerk"] {
      _ = desk.declare("9999/{lift}/1", 1_000, by: coach)
      for number in 1..=3 {
        _ = desk.lift_next("good_lift")
        _ = desk.judge(desk.referees[2], "9999/{lift}/{number}", "good_lift")
      }
    }

    correction = json.object().put("name", longest).put("coach", coach_name).finish()
    write =
      with_key(desk.organizer, "key").new_request("PUT", "{desk.meet}/lifters/9999", correction)
    first = write.send()
    expect first.text_at("category") == longest and write.send().body == first.body
  })
}
