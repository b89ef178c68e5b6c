// One lift of a meet, as it stands.
import server/store
import ./card { Card }
import ./order { Lot }

pub type Round { pub readonly cards: Map<Lot, Card> = Map() }
pub Round is store.Row

pub fn Round.new() -> Round { Round {} }

pub fn Round.add_lifter(edit self, lot: Lot) {
  require not @cards.has(lot)

  @cards[lot] = Card {}
}

pub fn Round.remove_lifter(edit self, lot: Lot) { @cards.swap_remove(lot) }
