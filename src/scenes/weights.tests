// Declarations and changes, and the order that they make.
import tasks
import server/scenarios
import ./desk { open_desk, outcome, sign_up, with_server }

with scenarios

test "a coach's changes move the order, until the allowance is used up" {
  with_server(() => {
    desk = open_desk([100, 105])
    expect desk.waiting_lots() == [1, 2]
    expect desk.declare("1/snatch/1", 102).int_at("next.changes_left") == 1
    expect desk.declare("1/snatch/1", 106).int_at("next.changes_left") == 0
    expect desk.waiting_lots() == [2, 1]

    before = desk.board().json_at("waiting")
    expect outcome(desk.declare("1/snatch/1", 100)) == "409 no_changes_left"
    expect desk.board().json_at("waiting") == before
  })
}

test "only a lifter's own coach declares, and only a weight that makes sense" {
  with_server(() => {
    desk = open_desk([100, 105])
    rival = sign_up("rival")
    _ = desk.enter(3, "Cy", coach: "rival")
    for other in [rival, desk.organizer, desk.marshal, desk.referees[0]] {
      expect outcome(desk.declare("1/snatch/1", 110, by: other)) == "403 not_coach"
    }

    for kg in [-1, 0, 1_001] { expect desk.declare("1/snatch/1", kg).status() == 400 }
    for attempt in ["4/snatch/1", "1/press/1", "1/snatch/4"] {
      expect desk.declare(attempt, 110).status() == 404
    }
  })
}

test "the clean and jerk follows the snatch, with a bar of its own" {
  with_server(() => {
    desk = open_desk([100, 105])
    _ = desk.declare("2/clean_and_jerk/1", 90)
    expect List.filled_by(6, _ => desk.lift_next("good_lift")).join(", ")
      == "1/snatch/1 100, 1/snatch/2 101, 1/snatch/3 102, 2/snatch/1 105, 2/snatch/2 106, 2/snatch/3 107"
    expect desk.board().text_at("lift") == "clean_and_jerk"
      and desk.board().json_at("bar_kg") == "null"

    expect outcome(desk.call_next()) == "409 openers_missing"
    _ = desk.declare("1/clean_and_jerk/1", 90)
    for number in 1..=3 {
      for lot in 1..=2 {
        expect desk.lift_next("no_lift") == "{lot}/clean_and_jerk/{number} 90"
      }
    }

    expect desk.board().json_at("lift") == "null"
    expect outcome(desk.call_next()) == "409 nobody_to_call"
  })
}

// With `only: []` there are no faults, and just the order of the server's tasks changes.
test "changes that arrive together can't exceed the allowance" {
  with_server(() => {
    desk = open_desk([100, 105])
    outcomes = simulate(
      only: [],
      () => tasks.map_index(3, i => outcome(desk.declare("1/snatch/1", 110 + i))),
    )
    expect outcomes.sorted().join(", ") == "200, 200, 409 no_changes_left"
  })
}

test "when a drop in weight races the call, just one of them wins" {
  with_server(() => {
    desk = open_desk([100, 105])
    (called, dropped) = simulate(
      only: [],
      () => tasks.all(() => desk.call_next(), () => desk.declare("2/snatch/1", 95)),
    )
    expect (outcome(dropped), called.int_at("call.lot"), called.int_at("bar_kg")) is ("200", 2, 95)
      | ("409 below_bar", 1, 100)
  })
}

test "whatever fails, a change is kept or lost whole, and sending it again costs nothing" {
  set_time_limit(120s)
  with_server(() => {
    desk = open_desk([100, 105])
    _ = desk.call_next()
    reply = simulate(() => desk.declare("2/snatch/1", 107))

    shown = desk.marshal.get(desk.meet)
    next =
      (shown.int_at("lifters.1.snatch.next.kg"), shown.int_at("lifters.1.snatch.next.changes_left"))
    expect next == (107, 1) or (next == (105, 2) and reply.end is not :status(200))
    expect desk.declare("2/snatch/1", 107).int_at("next.changes_left") == 1
    expect desk.board().int_at("call.lot") == 1
  })
}
