// A Card as earlier versions saved it. It's upgraded as it's read, so leave these types as they
// are.
part of card

type NextV1 = undeclared | asking(Ask) | finished | withdrawn

// Only a withdrawn lifter had `given_up`, and at first not even they did.
data CardV1 { taken: List<Attempt> = [], next: NextV1 = :undeclared, given_up: NextV1? = none }
pub CardV1 is store.Row

pub Card is store.Row {
  version = 2

  fn upgrade(take saved: CardV1) -> Card {
    next: Next = match (saved.next, saved.given_up) {
      (:undeclared, _) => :undeclared
      (:asking(ask), _) => :asking(ask)
      (:finished, _) => :finished
      (:withdrawn, some(:undeclared)) => :withdrawn(:undeclared)
      (:withdrawn, some(:asking(ask))) => :withdrawn(:asking(ask))
      (:withdrawn, _) => :withdrawn(:not_kept)
    }

    Card { taken: saved.taken, next }
  }
}
