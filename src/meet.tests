import ./results
import ./views

fn person(name: Str) -> Person { Person { id: name, name } }

const usual_rules = Rules { changes_allowed: 2, countdown_seconds: 60, change_window_seconds: 30 }

test "a meet takes 200 lifters" {
  var meet = Meet("Open", person("olga"), usual_rules)
  lifter = Lifter { name: "Ana", coach: person("coach") }
  for lot in 1..=200 { meet.enter("olga", lot, lifter) }
  expect meet.enter("olga", 201, lifter) fails :meet_full
}

test "a meet that has no lifters yet isn't over" {
  expect Meet("Open", person("olga"), usual_rules).current_lift() == :snatch
}

const now = Moment.epoch()

// Lot 1 has the first of these categories, and so on. All open both lifts at 100 kg. Olga is the
// organizer, the marshal and everyone's coach.
fn meet_with(categories: [Category?]) -> Meet {
  var meet = Meet("Open", person("olga"), usual_rules)
  referees = [person("left"), person("center"), person("right")]
  meet.appoint("olga", Officials { marshal: person("olga"), referees })
  for at, category in categories {
    meet.enter("olga", at + 1, Lifter { name: "Ana", coach: person("olga"), category })
    for lift in Lift.all {
      meet.declare("olga", AttemptId { lot: at + 1, lift, number: 1 }, 100, now)
    }
  }

  meet
}

fn Meet.take_opener(edit self, lot: Lot, lift: Lift, verdict: Verdict) {
  @call_next("olga", now)
  for referee in ["left", "center"] { @judge(referee, AttemptId { lot, lift, number: 1 }, verdict) }
}

test "a withdrawal from the snatch stands once a clean and jerk has been called" {
  var meet = meet_with([none])
  meet.withdraw("olga", 1, :snatch, now)
  expect meet.current_lift() == :clean_and_jerk
  meet.reinstate("olga", 1, :snatch)
  expect meet.current_lift() == :snatch

  meet.withdraw("olga", 1, :snatch, now)
  meet.call_next("olga", now)
  expect meet.reinstate("olga", 1, :snatch) fails :withdrawal_stands
}

test "a withdrawal stands once its category has a final place, though others are still lifting" {
  lift = each(Lift.all)
  var meet = meet_with(["A", "A", none, "B"])
  if lift is :clean_and_jerk {
    for lot in 1..=4 { meet.withdraw("olga", lot, :snatch, now) }
  }

  meet.take_opener(1, lift, :good_lift)
  for lot in 1..=3 { meet.withdraw("olga", lot, lift, now) }
  for lot in 1..=2 {
    expect meet.reinstate("olga", lot, lift) fails :withdrawal_stands
  }

  meet.reinstate("olga", 3, lift)
}

test "a final ranking with no places can be reopened, even if the meet was over" {
  var meet = meet_with([none])
  meet.take_opener(1, :snatch, :good_lift)
  meet.withdraw("olga", 1, :snatch, now)
  meet.take_opener(1, :clean_and_jerk, :no_lift)
  meet.withdraw("olga", 1, :clean_and_jerk, now)
  expect meet.current_lift() is none
  meet.reinstate("olga", 1, :clean_and_jerk)
  expect meet.current_lift() == :clean_and_jerk
}

// Has the next lifter called at this time. Returns their lot and attempt, and how much of the
// window and of the countdown the board gives them.
fn Meet.call_at(edit self, time: Moment) -> (Int, Int, Duration, Duration) {
  @call_next("olga", time)
  call = views.board(self, time).call else panic("someone was just called")
  expect call.called_at == time
  (call.lot, call.attempt, call.changes_close_at - time, call.countdown_ends_at - time)
}

test "the time used adds up over withdrawals, even past the countdown's end" {
  var meet = meet_with([none, none])
  opener = AttemptId { lot: 1, lift: :snatch, number: 1 }
  meet.declare("olga", AttemptId { ..opener, lot: 2 }, 130, now)
  expect meet.call_at(now) == (1, 1, 30s, 60s)
  meet.withdraw("olga", 1, :snatch, now + 20s)
  meet.reinstate("olga", 1, :snatch)
  meet.declare("olga", opener, 101, now + 80s)
  expect meet.call_at(now + 80s) == (1, 1, 10s, 40s)

  meet.withdraw("olga", 1, :snatch, now + 130s)
  meet.reinstate("olga", 1, :snatch)
  expect meet.call_at(now + 130s) == (1, 1, -40s, -10s)

  for referee in ["left", "center"] { meet.judge(referee, opener, :no_lift) }
  expect meet.snatch.cards[1].taken[0].ballots.decision() == :no_lift
  expect meet.call_at(now + 140s) == (1, 2, 30s, 60s)
}

test "names and categories that an earlier version saved with white space still work" {
  var meet = meet_with(["M89", "M89 "])
  meet.correct_entry("olga", 2, Lifter { name: " ", coach: person("olga") })
  for lot in 1..=2 { meet.take_opener(lot, :snatch, :good_lift) }
  meet.correct_entry("olga", 2, Lifter { name: "Bea", coach: person("cy") })

  shown = views.of_lifter(meet, 2)
  expect shown.category == "M89 " and shown.coach == "cy"
  ranked = results.of_meet(meet).categories[1]
  expect ranked.category == "M89 " and ranked.snatch.lifters[0].place == 1
}
