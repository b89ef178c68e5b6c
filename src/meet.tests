import ./results
import ./sample_meet { lift_next, new_meet, person, start }
import ./views

test "a meet takes 200 lifters" {
  var meet = new_meet(List.filled(200, none))
  expect meet.enter("olga", 201, Lifter { name: "Ana", coach: person("olga") }) fails :meet_full
}

test "a meet that has no lifters yet isn't over" { expect new_meet().current_lift() == :snatch }

test "a withdrawal from the snatch stands once a clean and jerk has been called" {
  var meet = new_meet([none], opener: 100)
  meet.withdraw("olga", 1, :snatch, start)
  expect meet.current_lift() == :clean_and_jerk
  meet.reinstate("olga", 1, :snatch)
  expect meet.current_lift() == :snatch

  meet.withdraw("olga", 1, :snatch, start)
  meet.call_next("olga", start)
  expect meet.reinstate("olga", 1, :snatch) fails :withdrawal_stands
}

test "a withdrawal stands once its category has a final place, though others are still lifting" {
  lift = each(Lift.all)
  var meet = new_meet(["A", "A", none, "B"], opener: 100)
  if lift is :clean_and_jerk {
    for lot in 1..=4 { meet.withdraw("olga", lot, :snatch, start) }
  }

  expect lift_next(edit meet, :good_lift) == AttemptId { lot: 1, lift, number: 1 }
  for lot in 1..=3 { meet.withdraw("olga", lot, lift, start) }
  for lot in 1..=2 {
    expect meet.reinstate("olga", lot, lift) fails :withdrawal_stands
  }

  meet.reinstate("olga", 3, lift)
}

test "a final ranking with no places can be reopened, even if the meet was over" {
  var meet = new_meet([none], opener: 100)
  expect lift_next(edit meet, :good_lift).lift == :snatch
  meet.withdraw("olga", 1, :snatch, start)
  expect lift_next(edit meet, :no_lift).lift == :clean_and_jerk
  meet.withdraw("olga", 1, :clean_and_jerk, start)
  expect meet.current_lift() is none
  meet.reinstate("olga", 1, :clean_and_jerk)
  expect meet.current_lift() == :clean_and_jerk
}

// Has the next lifter called at this time. Returns their lot and attempt, and how much of the
// window and of the countdown the board gives them.
fn Meet.call_at(edit self, time: Moment) -> (Int, Int, Duration, Duration) {
  @call_next("olga", time)
  call = views.board(self, time).call else panic("someone was just called")
  expect call.called_at == time
  (call.lot, call.attempt, call.changes_close_at - time, call.countdown_ends_at - time)
}

test "the time used adds up over withdrawals, even past the countdown's end" {
  var meet = new_meet([none, none], opener: 100)
  opener = AttemptId { lot: 1, lift: :snatch, number: 1 }
  meet.declare("olga", AttemptId { ..opener, lot: 2 }, 130, start)
  expect meet.call_at(start) == (1, 1, 30s, 60s)
  meet.withdraw("olga", 1, :snatch, start + 20s)
  meet.reinstate("olga", 1, :snatch)
  meet.declare("olga", opener, 101, start + 80s)
  expect meet.call_at(start + 80s) == (1, 1, 10s, 40s)

  meet.withdraw("olga", 1, :snatch, start + 130s)
  meet.reinstate("olga", 1, :snatch)
  expect meet.call_at(start + 130s) == (1, 1, -40s, -10s)

  for referee in ["left", "center"] { meet.judge(referee, opener, :no_lift, kg: none) }
  expect meet.snatch.cards[1].taken[0].ballots.decision() == :no_lift
  expect meet.call_at(start + 140s) == (1, 2, 30s, 60s)
}

test "names and categories that an earlier version saved with white space still work" {
  var meet = new_meet(["M89", "M89 "], opener: 100)
  meet.correct_entry("olga", 2, Correction { name: " ", coach: person("olga") })
  for lot in 1..=2 { expect lift_next(edit meet, :good_lift).lot == lot }
  meet.correct_entry("olga", 2, Correction { name: "Bea", coach: person("cy") })

  shown = views.of_lifter(meet, 2)
  expect shown.category == "M89 " and shown.coach == "cy"
  ranked = results.of_meet(meet).categories[1]
  expect ranked.category == "M89 " and ranked.snatch.lifters[0].place == 1
}
