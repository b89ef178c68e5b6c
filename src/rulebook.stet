// When each request is accepted, and what it then does to a lift, as SPEC.md and NOTES.md have it.
// The claims of Round and of Meet both use these, and the code doesn't. A `follows_` function says
// whether a lift is what `was` should have become.
part of round

pub spec fn Round.is_ready_for_call(self) -> Bool {
  @call is none
    and not @cards.any((_, card) => card.next is :undeclared)
    and @cards.any((_, card) => card.next is :asking(_))
}

pub spec fn Round.follows_call(self, was: Round, now: Moment) -> Bool {
  call = @call else return false
  called = was.cards.get(call.lot) else return false
  is_in_turn = every lot, card in was.cards {
    lot == call.lot or order.goes_before(call.lot, called, lot, card)
  }

  is_in_turn
    and (called.next is :asking(ask) and ask.kg == @bar)
    and call.at == now
    and call.ballots.given.size == 0
    and identical(@cards, was.cards)
}

spec fn Round.keeps_other_cards(self, was: Round, lot: Lot) -> Bool {
  every other: Lot { other == lot or @cards.get(other) == was.cards.get(other) }
}

// Whether the specification lets this lifter's attempt go to a new weight.
pub spec fn Round.allows(self, lot: Lot, attempt: Int, kg: Int, now: Moment) -> Bool {
  card = @cards.get(lot) else return false
  is_in_time = if @call is some(call) and call.lot == lot {
    now - call.at < Duration.from_seconds(@rules.change_window_seconds)
      and call.ballots.given.size == 0
  } else {
    true
  }

  is_within_allowance = match card.next {
    :undeclared => true
    :asking(ask) => not ask.is_declared or ask.changes + 1 <= @rules.changes_allowed
    :finished | :withdrawn => false
  }

  attempt == card.taken.size + 1 and kg >= @bar and is_in_time and is_within_allowance
}

pub spec fn Round.follows_declaration(self, was: Round, lot: Lot, kg: Int) -> Bool {
  before = was.cards.get(lot) else return false
  card = @cards.get(lot) else return false
  :asking(ask) = card.next else return false

  // Every change is counted.
  is_counted = if before.next is :asking(earlier) and earlier.is_declared {
    ask.changes == earlier.changes + if kg == earlier.kg { 0 } else { 1 }
  } else {
    true
  }

  ask.kg == kg and ask.is_declared and is_counted and @keeps_other_cards(was, lot)
}

// The verdicts on one of a lifter's attempts, or none if it has been neither taken nor called.
pub spec fn Round.ballots_on(self, lot: Lot, attempt: Int) -> Ballots? {
  card = try @cards.get(lot)
  if 1 <= attempt <= card.taken.size { return card.taken[attempt - 1].ballots }
  call = try @call
  if call.lot == lot and attempt == card.taken.size + 1 { call.ballots } else { none }
}

pub spec fn Round.follows_verdict(
  self,
  was: Round,
  lot: Lot,
  attempt: Int,
  ballot: Ballot,
) -> Bool {
  before = was.cards.get(lot) else return false
  card = @cards.get(lot) else return false
  earlier = was.ballots_on(lot, attempt) else return false
  ballots = @ballots_on(lot, attempt) else return false
  is_kept = ballots.given
    == if earlier.given.has(ballot) { earlier.given } else { earlier.given + [ballot] }

  // An attempt is recorded at the weight that was called, and after every attempt before it.
  is_recorded = card.taken.size == before.taken.size
    or (was.call?.lot == lot
      and card.taken.size == attempt == before.taken.size + 1
      and card.taken.last() is some(taken)
      and taken.kg == was.bar
      and taken.turn > was.turns)

  is_kept and is_recorded and @keeps_other_cards(was, lot)
}

pub spec fn Round.follows_withdrawal(self, was: Round, lot: Lot) -> Bool {
  @cards.get(lot)?.next is some(:withdrawn) and @keeps_other_cards(was, lot)
}
