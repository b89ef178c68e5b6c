// Joining, logging in and logging out.
import server/scenarios { as_user }
import ./desk { appoint, join_as, log_in, open_desk, outcome, with_server }

with scenarios

test "an email address is refused as a name, since no organizer could give it a part" {
  with_server(() => {
    expect outcome(join_as("ann@example.com")) == "400 bad_name"
    expect outcome(open_desk().enter(7, "Ana", coach: "ann@example.com")) == "400 no_such_account"
  })
}

const name_marks = " !\"#$%&'()*+,-./:;<=>?@[\\]^_`\{|}~ëİß李＠"

test "whoever can join can be given a part, by the name that they chose" {
  set_time_limit(120s)
  with_server(() => {
    desk = open_desk()
    var accepted = List<Text>()
    for mark in name_marks.chars {
      for name in ["{mark}ann", "ann{mark}lee.org", "ann{mark}"] {
        joined = join_as(name)
        if outcome(joined) == "400 bad_name" { continue }
        accepted.push(name)
        expect appoint(desk.organizer, desk.meet, name, [name, "left", "right"]).status() == 200
        expect desk.enter(accepted.size, "Ana", coach: name).status() == 201
        coach = as_user("chosen").with_login(joined)
        expect desk.declare("{accepted.size}/snatch/1", 100, by: coach).status() == 200
      }
    }

    for name in ["ann lee.org", "ann'lee.org", "annë", "李ann", "@ann"] {
      expect accepted.has(name)
    }
  })
}

test "logging out ends a token, and a new login carries on" {
  with_server(() => {
    desk = open_desk([100, 105], ["A", "A"])
    expect desk.coach.post("/logout", "").status() == 204
    expect desk.declare("1/snatch/1", 101).status() == 401
    changed = desk.declare("1/snatch/1", 101, by: log_in("coach"))
    expect changed.status() == 200 and changed.int_at("next.changes_left") == 1
  })
}
