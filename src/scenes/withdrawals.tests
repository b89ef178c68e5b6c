// Withdrawals, and taking them back.
import tasks
import server/scenarios { power_loss, start, wait }
import ./desk { open_desk, outcome, sign_up, with_server }

with scenarios

test "the marshal withdraws a lifter whose opener is missing, from that lift alone" {
  with_server(() => {
    desk = open_desk([100, 105])
    absent = sign_up("absent")
    _ = desk.enter(3, "Cy", coach: "absent")
    expect outcome(desk.call_next()) == "409 openers_missing"
    expect outcome(desk.withdraw("3/snatch")) == "403 not_coach_or_marshal"
    expect desk.withdraw("3/snatch", by: desk.marshal).json_at("withdrawn") == "true"
    expect desk.call_next().status() == 201
    expect desk.declare("3/clean_and_jerk/1", 120, by: absent).status() == 200
  })
}

test "a lifter whose withdrawal is taken back returns to the order as they were" {
  with_server(() => {
    desk = open_desk([100, 105, 110])
    desk.declare_all([("1/snatch/1", 101)])
    _ = desk.withdraw("1/snatch", by: desk.marshal)
    expect desk.waiting_lots() == [2, 3]

    back = desk.reinstate("1/snatch")
    expect back.status() == 200
    expect back.json_at("attempts") == "[]" and back.json_at("withdrawn") == "false"
    expect back.json_at("next") == `{"attempt":1,"kg":101,"declared":true,"changes_left":1}`
    expect desk.waiting_lots() == [1, 2, 3]
    called = desk.call_next()
    expect called.int_at("call.lot") == 1 and called.int_at("bar_kg") == 101
  })
}

test "an automatic weight comes back as one, so declaring over it is still free" {
  with_server(() => {
    desk = open_desk([100, 105, 110])
    desk.make("1/snatch/1", 100)
    _ = desk.withdraw("1/snatch")
    back = desk.reinstate("1/snatch")
    expect back.json_at("attempts")
      == `[{"kg":100,"decision":"good_lift","verdicts":["good_lift","good_lift"]}]`
    expect back.json_at("next") == `{"attempt":2,"kg":101,"declared":false,"changes_left":2}`
    expect desk.declare("1/snatch/2", 105).int_at("next.changes_left") == 2
    expect desk.waiting_lots() == [2, 1, 3]
  })
}

test "changes that were used stay used, through a withdrawal and restarts" {
  with_server(() => {
    desk = open_desk([100, 105, 110])
    desk.declare_all([("2/snatch/1", 106), ("2/snatch/1", 107)])
    _ = desk.withdraw("2/snatch")
    power_loss()
    start([])
    expect desk.reinstate("2/snatch").json_at("next")
      == `{"attempt":1,"kg":107,"declared":true,"changes_left":0}`
    expect outcome(desk.declare("2/snatch/1", 108)) == "409 no_changes_left"

    power_loss()
    start([])
    expect desk.waiting_lots() == [1, 2, 3]
  })
}

test "taking back a withdrawal leaves someone else's open call alone" {
  with_server(() => {
    desk = open_desk([100, 105, 110])
    _ = desk.withdraw("2/snatch")
    _ = desk.call_next()
    _ = desk.judge(desk.referees[0], "1/snatch/1", "good_lift")
    before = desk.board()
    expect before.int_at("call.lot") == 1 and before.int_at("call.verdicts_in") == 1

    wait(5s)
    expect desk.reinstate("2/snatch").status() == 200
    expect desk.board().json_at("call") == before.json_at("call")
    expect desk.waiting_lots() == [2, 3]
  })
}

test "a withdrawal is taken back from one lift, with or without an opener" {
  with_server(() => {
    desk = open_desk([100, 105, 110])
    for card in ["3/snatch", "3/clean_and_jerk"] { _ = desk.withdraw(card) }
    back = desk.reinstate("3/clean_and_jerk")
    expect back.status() == 200 and back.body == `{"attempts":[],"next":null,"withdrawn":false}`
    expect desk.coach.get(desk.meet).json_at("lifters.2.snatch.withdrawn") == "true"
    expect outcome(desk.reinstate("3/clean_and_jerk")) == "409 not_withdrawn"

    desk.declare_all([("3/clean_and_jerk/1", 130)])
    _ = desk.withdraw("3/clean_and_jerk")
    expect desk.reinstate("3/clean_and_jerk").json_at("next")
      == `{"attempt":1,"kg":130,"declared":true,"changes_left":2}`
  })
}

test "only the marshal takes back a withdrawal, and only one that was made" {
  with_server(() => {
    desk = open_desk([100, 105, 110])
    _ = desk.withdraw("2/snatch")
    for other in [desk.coach, desk.referees[0], desk.organizer] {
      for card in ["2/snatch", "9/snatch"] {
        expect outcome(desk.reinstate(card, by: other)) == "403 not_marshal"
      }
    }

    expect outcome(desk.reinstate("2/snatch", by: sign_up("outsider"))) == "404 not_found"
    expect outcome(desk.reinstate("9/snatch")) == "404 no_such_lifter"
    expect outcome(desk.reinstate("1/snatch")) == "409 not_withdrawn"
    expect desk.coach.get(desk.meet).json_at("lifters.1.snatch.withdrawn") == "true"
  })
}

test "a withdrawal that made a place final stands, and the refusal changes nothing" {
  with_server(() => {
    desk = open_desk([100, 105])
    for _ in 1..=3 { _ = desk.lift_next("good_lift") }
    _ = desk.withdraw("2/snatch")
    expect desk.finals() == "0.snatch"

    saved = scenarios.stored_rows("meets")
    expect outcome(desk.reinstate("2/snatch")) == "409 withdrawal_stands"
    expect outcome(desk.reinstate("1/snatch")) == "409 not_withdrawn"
    expect scenarios.stored_rows("meets") == saved
  })
}

test "when taking back a withdrawal races the call, the lifter is called or stays out" {
  with_server(() => {
    desk = open_desk([100, 105])
    _ = desk.withdraw("1/snatch")
    (called, back) =
      simulate(only: [], () => tasks.all(() => desk.call_next(), () => desk.reinstate("1/snatch")))
    expect (outcome(back), called.int_at("call.lot"), called.int_at("bar_kg")) is ("200", 1, 100)
      | ("409 withdrawal_stands", 2, 105)
  })
}

test "whatever fails, a withdrawal is taken back whole or not at all" {
  set_time_limit(120s)
  with_server(() => {
    desk = open_desk([100, 105])
    before = desk.declare("2/snatch/1", 107)
    _ = desk.withdraw("2/snatch")
    reply = simulate(() => desk.reinstate("2/snatch"))

    again = outcome(desk.reinstate("2/snatch"))
    expect again == "409 not_withdrawn" or (again == "200" and reply.end is not :status(200))
    expect desk.coach.get(desk.meet).json_at("lifters.1.snatch") == before.body
  })
}
