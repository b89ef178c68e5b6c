// Writes that are repeated under an idempotency key.
import json
import server/scenarios { as_user }
import ./desk { Desk, appoint, join_as, open_desk, outcome, with_key, with_server }
import ./every_write { keyed_writes }

with scenarios

test "a write that was refused is tried afresh under its key, and then only repeated" {
  with_server(() => {
    desk = open_desk([100, 105], ["A", "A"])
    _ = desk.call_next()
    marshal = with_key(desk.marshal, "k")
    expect outcome(desk.call_next(by: marshal)) == "409 call_open"
    for referee in desk.referees[..2] { _ = desk.judge(referee, "1/snatch/1", "good_lift") }

    called = desk.call_next(by: marshal)
    expect called.status() == 201 and called.int_at("bar_kg") == 101
    expect called.int_at("call.lot") == 1 and called.int_at("call.attempt") == 2
    again = desk.call_next(by: marshal)
    expect again.status() == 201 and again.body == called.body
  })
}

test "a replaced marshal who repeats a call is told that there's no such meet" {
  with_server(() => {
    desk = open_desk([100, 105])
    call = with_key(desk.marshal, "first-call").new_request("POST", "{desk.meet}/calls", "")
    expect call.send().status() == 201
    _ = appoint(desk.organizer, desk.meet, "organizer", ["left", "center", "right"])
    expect outcome(call.send()) == "404 not_found"
  })
}

test "a repeated write gets its first reply, for as long as its sender has a part in the meet" {
  with_server(() => {
    desk = open_desk([100, 105])
    writes = keyed_writes(desk)
    first = writes.map(write => write.send())
    for at, write in writes {
      again = write.send()
      expect again.status() < 300 and again.body == first[at].body
    }

    // Everyone but the organizer is replaced.
    _ = appoint(desk.organizer, desk.meet, "organizer", ["organizer", "center", "right"])
    for lot in 1..=2 { _ = desk.correct(lot, "Cy", coach: "organizer") }

    never_used = desk.coach.get("/meets/unused").body
    for at, write in writes {
      expect write.send().body
        == if write.client == "organizer" { first[at].body } else { never_used }
    }

    // The deletion's own repeat shows nothing, and still says that it worked.
    for _ in 0..2 {
      expect with_key(desk.organizer, "delete").delete(desk.meet).status() == 204
    }

    for write in writes { expect write.send().body == never_used }
  })
}

// Its other lifters have the names that take the most room in JSON, so showing them takes 40 KB.
fn desk_with_long_names() -> Desk {
  desk = open_desk([100, 105])
  for lot in 3..=32 {
    _ = desk.enter(lot, "\u{1}".repeat(200))
    expect desk.declare("{lot}/snatch/1", 110).status() == 200
  }

  desk
}

fn stored_bytes() -> Int {
  scenarios.stored_rows().sum(row => row.key.size + row.value.size)
}

test "appointing the same officials under new keys doesn't store the meet over and over" {
  set_time_limit(120s)
  with_server(() => {
    desk = desk_with_long_names()
    before = stored_bytes()
    for key in 0..10 {
      organizer = with_key(desk.organizer, "again-{key}")
      expect appoint(organizer, desk.meet, "marshal", ["left", "center", "right"]).status() == 200
    }

    expect stored_bytes() - before < 10_000
  })
}

test "however large the meet, a write stores little, and its repeat isn't done again" {
  set_time_limit(120s)
  with_server(() => {
    desk = desk_with_long_names()
    for write in keyed_writes(desk) {
      before = stored_bytes()
      first = write.send()
      expect first.status() < 300 and stored_bytes() - before < 8_000

      saved = scenarios.stored_rows("meets")
      again = write.send()
      expect scenarios.stored_rows("meets") == saved
      if first.body.size > 4_096 {
        expect outcome(again) == "409 already_done"
      } else {
        expect again.status() == first.status() and again.body == first.body
      }
    }
  })
}

test "the longest reply about one lifter is still kept for a repeat" {
  with_server(() => {
    (desk, longest, coach_name) = (open_desk(), "\u{1}".repeat(200), "\"".repeat(64))
    coach = as_user("quotes").with_login(join_as(coach_name))
    _ = desk.enter(9_999, longest, longest, coach: coach_name)
    for lift in ["snatch", "clean_and_jerk"] {
      _ = desk.declare("9999/{lift}/1", 1_000, by: coach)
      for number in 1..=3 {
        _ = desk.lift_next("good_lift")
        _ = desk.judge(desk.referees[2], "9999/{lift}/{number}", "good_lift")
      }
    }

    correction = json.object().put("name", longest).put("coach", coach_name).finish()
    write =
      with_key(desk.organizer, "key").new_request("PUT", "{desk.meet}/lifters/9999", correction)
    first = write.send()
    expect first.text_at("category") == longest and write.send().body == first.body
  })
}
