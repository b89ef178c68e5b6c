fn person(name: Str) -> Person { Person { id: name, name } }

const usual_rules = Rules { changes_allowed: 2, countdown_seconds: 60, change_window_seconds: 30 }

test "a meet takes 200 lifters" {
  var meet = Meet("Open", person("olga"), usual_rules)
  lifter = Lifter { name: "Ana", coach: person("coach") }
  for lot in 1..=200 { meet.enter("olga", lot, lifter) }
  expect meet.enter("olga", 201, lifter) fails :meet_full
}

test "a meet that has no lifters yet isn't over" {
  expect Meet("Open", person("olga"), usual_rules).current_lift() == :snatch
}

const now = Moment.epoch()

// Lot 1 has the first of these categories, and so on. All open both lifts at 100 kg. Olga is the
// organizer, the marshal and everyone's coach.
fn meet_with(categories: [Category?]) -> Meet {
  var meet = Meet("Open", person("olga"), usual_rules)
  referees = [person("left"), person("center"), person("right")]
  meet.appoint("olga", Officials { marshal: person("olga"), referees })
  for at, category in categories {
    meet.enter("olga", at + 1, Lifter { name: "Ana", coach: person("olga"), category })
    for lift in Lift.all {
      meet.declare("olga", AttemptId { lot: at + 1, lift, number: 1 }, 100, now)
    }
  }

  meet
}

fn Meet.take_opener(edit self, lot: Lot, lift: Lift, verdict: Verdict) {
  @call_next("olga", now)
  for referee in ["left", "center"] { @judge(referee, AttemptId { lot, lift, number: 1 }, verdict) }
}

test "a withdrawal from the snatch stands once a clean and jerk has been called" {
  var meet = meet_with([none])
  meet.withdraw("olga", 1, :snatch)
  expect meet.current_lift() == :clean_and_jerk
  meet.reinstate("olga", 1, :snatch)
  expect meet.current_lift() == :snatch

  meet.withdraw("olga", 1, :snatch)
  meet.call_next("olga", now)
  expect meet.reinstate("olga", 1, :snatch) fails :withdrawal_stands
}

test "a withdrawal stands once its category has a final place, though others are still lifting" {
  lift = each(Lift.all)
  var meet = meet_with(["A", "A", none, "B"])
  if lift is :clean_and_jerk {
    for lot in 1..=4 { meet.withdraw("olga", lot, :snatch) }
  }

  meet.take_opener(1, lift, :good_lift)
  for lot in 1..=3 { meet.withdraw("olga", lot, lift) }
  for lot in 1..=2 {
    expect meet.reinstate("olga", lot, lift) fails :withdrawal_stands
  }

  meet.reinstate("olga", 3, lift)
}

test "a final ranking with no places can be reopened, even if the meet was over" {
  var meet = meet_with([none])
  meet.take_opener(1, :snatch, :good_lift)
  meet.withdraw("olga", 1, :snatch)
  meet.take_opener(1, :clean_and_jerk, :no_lift)
  meet.withdraw("olga", 1, :clean_and_jerk)
  expect meet.current_lift() is none
  meet.reinstate("olga", 1, :clean_and_jerk)
  expect meet.current_lift() == :clean_and_jerk
}
