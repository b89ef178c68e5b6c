// One lifter's attempts at one lift.

pub const attempts_per_lift = 3

pub type AttemptNumber = Int where 1 <= it <= attempts_per_lift
pub type Kg = Int where it >= 1

// `turn` counts the attempts of a lift from 1, in the order that they were taken. Unlike a time, it
// has no ties, and doesn't depend on the machine's clock.
pub data Attempt { kg: Kg, turn: Size }

// The weight that a lifter wants for their next attempt, and how often it has been changed since it
// was declared.
pub data Ask { kg: Kg, changes: Size = 0 }

pub type Next = undeclared | asking(Ask)

pub data Card { taken: List<Attempt> = [], next: Next = :undeclared }

pub fn Card.ask(self) -> Ask? {
  if @next is :asking(ask) { ask } else { none }
}

pub fn Card.next_number(self) -> Int { @taken.size + 1 }
