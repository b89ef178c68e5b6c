// The marshal's report that a lift has begun.
import tasks
import server/scenarios { power_loss, start, wait }
import ./desk {
  appoint, open_desk, outcome, sign_up, time_given, time_in, wait_into_call, with_server,
}

with scenarios

test "the marshal's report shows on the call, and neither it nor its repeat moves the times" {
  with_server(() => {
    desk = open_desk([100, 105])
    called = desk.call_next()
    expect called.json_at("call.lift_begun") == "false"
    for _ in 0..2 {
      wait(5s)
      reported = desk.report_start("1/snatch/1")
      expect reported.status() == 200 and reported.json_at("waiting") == called.json_at("waiting")
      expect reported.json_at("call")
        == called.json_at("call").replace(`"lift_begun":false`, `"lift_begun":true`)
    }
  })
}

test "only the marshal reports a lift, and only that of the open call" {
  with_server(() => {
    desk = open_desk([100, 105])
    _ = desk.call_next()
    for other in [desk.coach, desk.organizer, desk.referees[0]] {
      for attempt in ["1/snatch/1", "3/snatch/1"] {
        expect outcome(desk.report_start(attempt, by: other)) == "403 not_marshal"
      }
    }

    expect outcome(desk.report_start("3/snatch/1")) == "404 no_such_lifter"
    for attempt in ["2/snatch/1", "1/snatch/2", "1/clean_and_jerk/1"] {
      expect outcome(desk.report_start(attempt)) == "409 not_called"
    }

    expect desk.declare("1/snatch/1", 101).status() == 200
    expect outcome(desk.report_start("1/snatch/1")) == "409 not_called"

    // Nor does a report that was held up land on the lifter's next attempt.
    _ = desk.lift_next("no_lift")
    _ = desk.call_next()
    expect outcome(desk.report_start("1/snatch/1")) == "409 not_called"
  })
}

test "a new marshal takes over the open call, and the old one can't report it" {
  with_server(() => {
    (desk, relief) = (open_desk([100, 105], ["A", "A"]), sign_up("relief"))
    called = desk.call_next()
    expect appoint(desk.organizer, desk.meet, "relief", ["left", "center", "right"]).status() == 200
    expect outcome(desk.report_start("1/snatch/1")) == "404 not_found"
    expect outcome(desk.call_next(by: relief)) == "409 call_open"

    reported = desk.report_start("1/snatch/1", by: relief)
    expect reported.status() == 200
    expect reported.json_at("call")
      == called.json_at("call").replace(`"lift_begun":false`, `"lift_begun":true`)
  })
}

test "once a lift is reported, it can't be taken back, even after a power failure" {
  with_server(() => {
    desk = open_desk([100, 105])
    wait_into_call(desk.call_next(), 5s)
    reported = desk.report_start("1/snatch/1")
    power_loss()
    start([])

    expect outcome(desk.declare("1/snatch/1", 101)) == "409 too_late"
    for by in [desk.coach, desk.marshal] {
      expect outcome(desk.withdraw("1/snatch", by: by)) == "409 being_judged"
    }

    expect desk.board().json_at("call") == reported.json_at("call")
    expect Clock.now() < time_in(reported, "changes_close_at")

    _ = desk.judge(desk.referees[0], "1/snatch/1", "no_lift")
    expect desk.judge(desk.referees[1], "1/snatch/1", "no_lift").json_at("attempts")
      == `[{"kg":100,"decision":"no_lift","verdicts":["no_lift","no_lift"]}]`
    next = desk.call_next()
    expect next.int_at("call.lot") == 1 and next.int_at("call.attempt") == 2
    expect next.json_at("call.lift_begun") == "false" and time_given(next) == (30s, 60s)
  })
}

test "when the marshal's report races a change, just one of them wins" {
  with_server(() => {
    desk = open_desk([100, 105])
    _ = desk.call_next()
    (reported, changed) = simulate(
      only: [],
      () => tasks.all(() => desk.report_start("1/snatch/1"), () => desk.declare("1/snatch/1", 101)),
    )
    expect (outcome(reported), outcome(changed)) is ("200", "409 too_late")
      | ("409 not_called", "200")
    expect desk.board().json_at("call")
      == if reported.status() == 200 { reported.json_at("call") } else { "null" }
  })
}
