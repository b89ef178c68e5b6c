// The calling order.
import ./card { Card, Kg }

// The number that a lifter drew before the meet. It also identifies them.
pub type Lot = Int where 1 <= it <= 9_999

// A lifter's next attempt, as it waits to be called. These compare field by field, so the order of
// the fields is the order of the tie-breaks.
pub data QueuedAttempt { kg: Kg, attempt: Int, previous_turn: Size, lot: Lot }
pub QueuedAttempt is Ordered

// The rule in the specification's words. The claims use this, and the code doesn't.
pub spec fn goes_before(lot: Int, card: Card, other_lot: Int, other: Card) -> Bool {
  :asking(ask) = card.next else return false
  :asking(other_ask) = other.next else return true
  if ask.kg != other_ask.kg { return ask.kg < other_ask.kg }
  if card.taken.size != other.taken.size { return card.taken.size < other.taken.size }
  if card.taken.last() is some(previous)
      and other.taken.last() is some(other_previous)
      and previous.turn != other_previous.turn {
    return previous.turn < other_previous.turn
  }

  lot < other_lot
}

fn queued_attempt(lot: Lot, card: Card) -> QueuedAttempt? {
  ask = try card.ask()
  QueuedAttempt {
    kg: ask.kg,
    attempt: card.next_number(),
    previous_turn: card.taken.last()?.turn else 0,
    lot,
  }
}

// Returns the attempt of each lifter who is asking for a weight, with the next to lift first.
pub fn of_cards(cards: Map<Lot, Card>) -> List<QueuedAttempt> {
  claim every queued in result {
    cards.get(queued.lot) is some(card)
      and card.next is :asking(ask)
      and ask.kg == queued.kg
      and queued.attempt == card.taken.size + 1
  }

  claim every lot, card in cards {
    if card.next is :asking(_) {
      any queued in result { queued.lot == lot }
    }
  }

  claim every later in 0..result.size {
    every earlier in 0..later {
      (a, b) = (result[earlier].lot, result[later].lot)
      goes_before(a, cards[a], b, cards[b])
    }
  }

  cards.filter_map((lot, card) => queued_attempt(lot, card)).sorted()
}
