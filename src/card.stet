// One lifter's attempts at one lift.
part card_v1

import server/store
import ./ballots { Ballots }

pub const attempts_per_lift = 3

// Only an automatic weight can be heavier.
pub const max_declared_kg = 1_000

pub type AttemptNumber = Int where 1 <= it <= attempts_per_lift
pub type Kg = Int where it >= 1

// `turn` counts the attempts of a lift from 1, in the order that they were taken. Unlike a time, it
// has no ties, and doesn't depend on the machine's clock.
pub data Attempt { kg: Kg, turn: Size, ballots: Ballots }

// The weight that a lifter wants for their next attempt, and how often it has been changed since it
// was declared. Until then it's an automatic weight, which follows from their previous attempt.
pub data Ask { kg: Kg, is_declared: Bool = true, changes: Size = 0 }

// Only a first attempt can be undeclared, since each later one has an automatic weight.
pub type Next = undeclared | asking(Ask) | finished | withdrawn(GivenUp)

// What was next when the lifter withdrew. Earlier versions didn't keep it.
pub type GivenUp = undeclared | asking(Ask) | not_kept

// It's saved, and card_v1.stet reads its earlier shape.
pub data Card { taken: List<Attempt> = [], next: Next = :undeclared }

// What's next for this lifter, with any withdrawal set aside. The claims use this, and the code
// doesn't.
pub spec fn Card.next_if_reinstated(self) -> Next {
  match @next {
    :withdrawn(:undeclared) => :undeclared
    :withdrawn(:asking(ask)) => :asking(ask)
    else => @next
  }
}

pub fn Card.ask(self) -> Ask? {
  if @next is :asking(ask) { ask } else { none }
}

pub fn Card.has_attempts_left(self) -> Bool { @next is :undeclared | :asking(_) }

pub fn Card.next_number(self) -> Int { @taken.size + 1 }

// The heaviest good lift. If that weight was made more than once, it's the first.
pub fn Card.best(self) -> Attempt? {
  claim never panics
  claim (result is none) == @taken.all(attempt => attempt.ballots.decision() != :good_lift)
  claim if result is some(best) {
    @taken.has(best) and best.ballots.decision() == :good_lift and every other in @taken {
      if other.ballots.decision() == :good_lift {
        other.kg < best.kg or (other.kg == best.kg and best.turn <= other.turn)
      }
    }
  }

  @taken
    .filter(attempt => attempt.ballots.decision() == :good_lift)
    .min_by(attempt => (-attempt.kg, attempt.turn))
}

// Adds a decided attempt. Until their coach declares, the lifter then asks for 1 kg more after a
// good lift, and for the same again after a miss.
pub fn Card.record(edit self, take attempt: Attempt) {
  kg = if attempt.ballots.decision() == :good_lift { attempt.kg + 1 } else { attempt.kg }
  @taken.push(attempt)
  @next = if @taken.size < attempts_per_lift {
    :asking(Ask { kg, is_declared: false })
  } else {
    :finished
  }
}
