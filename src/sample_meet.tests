// Sets up a meet, for the tests that call `Meet` without a server.
import ./ballots { Verdict }
import ./card { Kg }
import ./meet { AttemptId, Category, Lift, Lifter, Meet, Officials, Person }
import ./order { Lot }
import ./rules { Rules }

pub const start = Moment.epoch()

pub const usual_rules = Rules {
  changes_allowed: 2,
  countdown_seconds: 60,
  change_window_seconds: 30,
}

pub fn person(name: Str) -> Person { Person { id: name, name } }

// Its organizer is also its marshal, and its referees are "left", "center" and "right". Lot 1 has
// the first of `categories`, and so on. With an `opener`, they all open both lifts at that weight.
pub fn new_meet(
  categories: [Category?] = [],
  opener: Kg? = none,
  rules: Rules = usual_rules,
  organizer: Str = "olga",
  coach: Str = "olga",
) -> Meet {
  var meet = Meet("Open", person(organizer), rules)
  referees = [person("left"), person("center"), person("right")]
  meet.appoint(organizer, Officials { marshal: person(organizer), referees })
  for at, category in categories {
    lot = at + 1
    meet.enter(organizer, lot, Lifter { name: "{lot}", coach: person(coach), category })
    if opener is some(kg) {
      for lift in Lift.all { declare_next(edit meet, lift, lot, kg) }
    }
  }

  meet
}

// Has a lifter's coach set the weight of their next attempt.
pub fn declare_next(edit meet: Meet, lift: Lift, lot: Lot, kg: Kg) {
  number = meet.round(lift).cards[lot].next_number()
  meet.declare(meet.lifters[lot].coach.id, AttemptId { lot, lift, number }, kg, start)
}

// Has the next lifter called, and two referees agree. Returns the attempt.
pub fn lift_next(edit meet: Meet, verdict: Verdict) -> AttemptId {
  lift = meet.current_lift() else panic("the meet isn't over")
  meet.call_next(meet.organizer.id, start)
  lot = meet.round(lift).countdown?.lot else panic("someone was just called")
  attempt = AttemptId { lot, lift, number: meet.round(lift).cards[lot].next_number() }
  for referee in ["left", "center"] { meet.judge(referee, attempt, verdict, kg: none) }
  attempt
}
