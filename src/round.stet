// One lift of a meet, as it stands.
import server/store
import ./card { Ask, AttemptNumber, Card, Kg }
import ./order { Lot, Place }
import ./refusal { Refusal }
import ./rules { Rules }

pub type Round { pub readonly rules: Rules, pub readonly cards: Map<Lot, Card> = Map() }
  // No attempt has had more changes than the organizer allows.
  claim every _, card in @cards {
    if card.next is :asking(ask) { ask.changes <= @rules.changes_allowed }
  }

pub Round is store.Row

pub fn Round.new(rules: Rules) -> Round { Round { rules } }

pub fn Round.add_lifter(edit self, lot: Lot) {
  require not @cards.has(lot)

  @cards[lot] = Card {}
}

pub fn Round.remove_lifter(edit self, lot: Lot) { @cards.swap_remove(lot) }

// The lifters who are still to be called, with the next one first.
pub fn Round.waiting(self) -> List<Place> { order.of_cards(@cards) }

// Sets the weight of a lifter's next attempt. The first time is its declaration, and each different
// weight after that is a change. The attempt is named, so that a request which was held up can't
// land on the following one.
pub fn Round.declare(edit self, lot: Lot, attempt: AttemptNumber, kg: Kg) {
  claim if fails { identical(self, old self) }

  card = @cards.get(lot) else fail Refusal.no_such_lifter
  if attempt != card.next_number() { fail Refusal.not_next_attempt }

  var changes = 0
  if card.ask() is some(ask) {
    // A coach who is unsure whether it arrived can safely send it again.
    if ask.kg == kg { return }
    if ask.changes >= @rules.changes_allowed { fail Refusal.no_changes_left }
    changes = ask.changes + 1
  }

  @cards[lot].next = :asking(Ask { kg, changes })
}
