// Verdicts and reports that say which weight their sender saw.
import server/scenarios
import ./desk { open_desk, outcome, with_server }

with scenarios

test "a verdict or a report that was held up doesn't land on a call at another weight" {
  with_server(() => {
    desk = open_desk([100, 130])
    _ = desk.call_next()
    (attempt, referees) = ("1/snatch/1", desk.referees)
    desk.declare_all([(attempt, 120)])
    expect outcome(desk.judge(referees[0], attempt, "good_lift", "100")) == "409 not_called"
    expect outcome(desk.report_start(attempt, `{"kg":100}`)) == "409 not_called"

    _ = desk.call_next()
    expect outcome(desk.judge(referees[0], attempt, "good_lift", "100")) == "409 wrong_weight"
    expect outcome(desk.report_start(attempt, `{"kg":100}`)) == "409 wrong_weight"
    expect desk.board().int_at("call.verdicts_in") == 0
    expect desk.board().json_at("call.lift_begun") == "false"

    for body in [`{"kg":120}`, ""] {
      expect desk.report_start(attempt, body).json_at("call.lift_begun") == "true"
    }

    expect outcome(desk.report_start(attempt, `{"kg":100}`)) == "409 wrong_weight"
    _ = desk.judge(referees[0], attempt, "no_lift", "120")
    expect desk.judge(referees[1], attempt, "no_lift").json_at("attempts")
      == `[{"kg":120,"decision":"no_lift","verdicts":["no_lift","no_lift"]}]`

    expect outcome(desk.judge(referees[2], attempt, "good_lift", "100")) == "409 wrong_weight"
    expect desk.judge(referees[2], attempt, "good_lift", "120").json_at("attempts")
      == `[{"kg":120,"decision":"no_lift","verdicts":["no_lift","no_lift","good_lift"]}]`
  })
}

test "a verdict can name an automatic weight over 1,000 kg, and a decided attempt keeps its own" {
  with_server(() => {
    desk = open_desk(categories: [none])
    desk.make("1/snatch/1", 1_000)
    expect desk.call_next().int_at("bar_kg") == 1_001
    referees = desk.referees
    expect desk.judge(referees[0], "1/snatch/2", "good_lift", "0").status() == 400
    expect outcome(desk.judge(referees[0], "1/snatch/2", "good_lift", "1000")) == "409 wrong_weight"
    expect outcome(desk.judge(referees[2], "1/snatch/1", "good_lift", "1001")) == "409 wrong_weight"
    expect desk.judge(referees[2], "1/snatch/1", "good_lift", "1000").status() == 200

    _ = desk.judge(referees[0], "1/snatch/2", "good_lift", "1001")
    expect desk.judge(referees[1], "1/snatch/2", "good_lift", "1001").json_at("attempts.1")
      == `{"kg":1001,"decision":"good_lift","verdicts":["good_lift","good_lift"]}`
  })
}

test "a named weight is a whole number from 1, or null" {
  with_server(() => {
    desk = open_desk([100, 130])
    called = desk.call_next()
    for kg in ["0", "-100", "100.5", `"100"`, "true", "[100]", "100,", `100,"kg":120`] {
      expect desk.judge(desk.referees[0], "1/snatch/1", "good_lift", kg).status() == 400
      expect desk.report_start("1/snatch/1", "\{\"kg\":{kg}}").status() == 400
    }

    expect desk.board().json_at("call") == called.json_at("call")
    expect desk.judge(desk.referees[0], "1/snatch/1", "good_lift", "null").status() == 200
    for body in [`{"kg":null}`, `{}`, `{"platform":"A"}`, "null", "\n", "go"] {
      expect desk.report_start("1/snatch/1", body).status() == 200
    }
  })
}

test "a report's weight isn't missed for being in a form, or beside other fields" {
  with_server(() => {
    desk = open_desk([100, 105], ["A", "A"])
    _ = desk.call_next()
    expect desk.report_start("1/snatch/1", "kg=100").status() == 400
    expect outcome(desk.report_start("1/snatch/1", `{"kg":99,"platform":"A"}`))
      == "409 wrong_weight"
    expect desk.board().json_at("call.lift_begun") == "false"
    expect desk.report_start("1/snatch/1", `{"kg":100,"platform":"A"}`).status() == 200
  })
}
