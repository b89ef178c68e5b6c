// The referees' verdicts and their seats.
import tasks
import server/scenarios { TestClient, wait }
import ./desk { Desk, appoint, open_desk, outcome, sign_up, split_verdicts, with_server }

with scenarios

test "two referees decide, and a slow third's verdict doesn't land on the next attempt" {
  with_server(() => {
    desk = open_desk([100, 105])
    _ = desk.call_next()
    expect outcome(desk.judge(desk.coach, "1/snatch/1", "good_lift")) == "403 not_referee"
    expect desk.judge(desk.referees[0], "1/snatch/1", "good_lift").int_at("attempts.size") == 0
    expect desk.board().int_at("call.verdicts_in") == 1 and not desk.board().contains("good_lift")

    wait(2m)  // The end of the countdown decides nothing.
    decided = desk.judge(desk.referees[1], "1/snatch/1", "good_lift")
    expect decided.json_at("next") == `{"attempt":2,"kg":101,"declared":false,"changes_left":2}`

    _ = desk.call_next()
    expect desk.judge(desk.referees[2], "1/snatch/1", "no_lift").json_at("attempts")
      == `[{"kg":100,"decision":"good_lift","verdicts":["good_lift","good_lift","no_lift"]}]`
    expect desk.board().int_at("call.verdicts_in") == 0
  })
}

test "a referee who changes seats has no second vote, and a replacement breaks a tie" {
  with_server(() => {
    desk = open_desk([100, 105])
    _ = desk.call_next()
    _ = desk.judge(desk.referees[0], "1/snatch/1", "good_lift")
    _ = desk.judge(desk.referees[1], "1/snatch/1", "no_lift")
    relief = sign_up("relief")
    _ = appoint(desk.organizer, desk.meet, "marshal", ["relief", "center", "left"])
    expect desk.judge(desk.referees[0], "1/snatch/1", "good_lift").int_at("attempts.size") == 0
    expect desk.judge(desk.referees[2], "1/snatch/1", "good_lift").status() == 404
    expect outcome(desk.judge(desk.referees[0], "1/snatch/1", "no_lift")) == "409 verdict_given"

    // The only seat that hasn't judged is held by someone who has, until the organizer mends that.
    expect outcome(desk.judge(relief, "1/snatch/1", "no_lift")) == "409 seat_judged"
    _ = appoint(desk.organizer, desk.meet, "marshal", ["left", "center", "relief"])
    expect desk.judge(relief, "1/snatch/1", "no_lift").text_at("attempts.0.decision") == "no_lift"
  })
}

// Has a new account, "relief", join, and seats these referees.
fn bring_in_relief(desk: Desk, referees: List<Text>) -> TestClient {
  relief = sign_up("relief")
  expect appoint(desk.organizer, desk.meet, "marshal", referees).status() == 200
  relief
}

test "a replacement has no verdict in a seat that has judged, and isn't told how it did" {
  with_server(() => {
    desk = open_desk([100, 105])
    _ = desk.call_next()
    _ = desk.judge(desk.referees[0], "1/snatch/1", "good_lift")
    relief = bring_in_relief(desk, ["relief", "center", "right"])
    agreeing = desk.judge(relief, "1/snatch/1", "good_lift")
    expect outcome(agreeing) == "409 seat_judged"
    expect desk.judge(relief, "1/snatch/1", "no_lift").body == agreeing.body
    expect desk.board().int_at("call.verdicts_in") == 1

    _ = desk.judge(desk.referees[1], "1/snatch/1", "no_lift")
    expect desk.judge(desk.referees[2], "1/snatch/1", "no_lift").json_at("attempts")
      == `[{"kg":100,"decision":"no_lift","verdicts":["good_lift","no_lift","no_lift"]}]`
  })
}

test "a replacement in a seat that hasn't judged breaks a tie" {
  with_server(() => {
    desk = open_desk([100, 105])
    _ = desk.call_next()
    _ = desk.judge(desk.referees[0], "1/snatch/1", "good_lift")
    _ = desk.judge(desk.referees[1], "1/snatch/1", "no_lift")
    relief = bring_in_relief(desk, ["left", "center", "relief"])
    expect desk.judge(relief, "1/snatch/1", "good_lift").text_at("attempts.0.decision")
      == "good_lift"
  })
}

test "after the decision, the third verdict is still the third seat's" {
  with_server(() => {
    desk = open_desk([100, 105])
    _ = desk.lift_next("good_lift")
    relief = bring_in_relief(desk, ["relief", "center", "right"])
    expect outcome(desk.judge(relief, "1/snatch/1", "no_lift")) == "409 seat_judged"
    expect desk.judge(desk.referees[2], "1/snatch/1", "no_lift").json_at("attempts.0.verdicts")
      == `["good_lift","good_lift","no_lift"]`
    expect outcome(desk.judge(relief, "1/snatch/1", "no_lift")) == "409 all_verdicts_in"
  })
}

test "when a verdict races a change and a withdrawal, it's either refused or kept" {
  with_server(() => {
    desk = open_desk([100, 105])
    _ = desk.call_next()
    (judged, changed, withdrew) = simulate(
      only: [],
      () => tasks.all(
        () => desk.judge(desk.referees[0], "1/snatch/1", "no_lift"),
        () => desk.declare("1/snatch/1", 110),
        () => desk.withdraw("1/snatch", by: desk.marshal),
      ),
    )
    expect (outcome(judged), outcome(changed), outcome(withdrew)) is (
      "200",
      "409 too_late",
      "409 being_judged",
    ) | ("409 not_called", "200" | "409 no_attempts_left", "200")
    if judged.status() == 200 {
      expect desk.board().int_at("call.verdicts_in") == 1
    } else {
      expect desk.board().json_at("call") == "null"
    }
  })
}

test "when a referee's verdict races their replacement's, the seat counts once" {
  with_server(() => {
    desk = open_desk([100, 105])
    relief = sign_up("relief")
    _ = desk.call_next()
    (first, second) = simulate(
      only: [],
      () => tasks.all(
        () => desk.judge(desk.referees[0], "1/snatch/1", "good_lift"),
        () => {
          _ = appoint(desk.organizer, desk.meet, "marshal", ["relief", "center", "right"])
          desk.judge(relief, "1/snatch/1", "good_lift")
        },
      ),
    )
    expect (outcome(first), outcome(second)) is ("200", "409 seat_judged")
      | ("404 not_found", "200")
    expect desk.board().int_at("call.verdicts_in") == 1
  })
}

// This runs many times, each with a different crash, power loss or disk fault inside `simulate`.
test "whatever fails, an acknowledged verdict is kept, and none counts twice" {
  set_time_limit(120s)
  with_server(() => {
    desk = open_desk([100, 105])
    _ = desk.call_next()
    replies = simulate(() => desk.judge_together())

    // A verdict that was kept can't be turned into the opposite one.
    for seat, reply in replies {
      if reply.end is not :status(200) { continue }
      opposite = if split_verdicts[seat] == "good_lift" { "no_lift" } else { "good_lift" }
      expect outcome(desk.judge(desk.referees[seat], "1/snatch/1", opposite)) == "409 verdict_given"
    }

    expect desk.judge_together().all(reply => reply.status() == 200)
    shown = desk.marshal.get(desk.meet)
    expect shown.int_at("lifters.0.snatch.attempts.size") == 1
    expect shown.int_at("lifters.0.snatch.attempts.0.verdicts.size") == 3
    expect shown.text_at("lifters.0.snatch.attempts.0.decision") == "good_lift"
  })
}
