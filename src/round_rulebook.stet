// When each request is accepted, and what it then does to a lift, as SPEC.md, README.md and
// NOTES.md have it. The claims of Round and of Meet both use these, and the code doesn't. A
// `follows_` function says whether a lift is what `was` should have become.
part of round

pub spec fn Round.open_call(self) -> Call? { @countdown?.call }

// Whose call is open, if anyone's is.
pub spec fn Round.called_lot(self) -> Lot? {
  if @open_call() is none { none } else { @countdown?.lot }
}

pub spec fn Round.is_ready_for_call(self) -> Bool {
  @open_call() is none
    and not @cards.any((_, card) => card.next is :undeclared)
    and @cards.any((_, card) => card.next is :asking(_))
}

// How much of their countdown a lifter has used by `now`, whether it's running or stopped.
pub spec fn Round.time_used(self, lot: Lot, now: Moment) -> Duration {
  last = @countdown else return 0s
  if last.lot != lot { return 0s }
  if last.call is some(call) and now >= call.at { last.used + (now - call.at) } else { last.used }
}

// Whether a lifter's clock, running or stopped, has used up their window.
pub spec fn Round.is_late(self, lot: Lot, now: Moment) -> Bool {
  @countdown?.lot == lot
    and @time_used(lot, now) >= Duration.from_seconds(@rules.change_window_seconds)
}

pub spec fn Round.follows_call(self, was: Round, now: Moment) -> Bool {
  running = @countdown else return false
  call = running.call else return false
  called = was.cards.get(running.lot) else return false
  is_in_turn = every lot, card in was.cards {
    lot == running.lot or order.goes_before(running.lot, called, lot, card)
  }

  is_in_turn
    and (called.next is :asking(ask) and ask.kg == @bar)
    and call.at == now
    and running.used == was.time_used(running.lot, now)
    and not call.lift_begun
    and call.ballots.given.size == 0
    and identical(@cards, was.cards)
}

pub spec fn Round.is_open_call(self, lot: Lot, attempt: Int) -> Bool {
  @called_lot() == lot and @cards.get(lot) is some(card) and attempt == card.taken.size + 1
}

// The weight of one of a lifter's attempts, or none if it has been neither taken nor called.
pub spec fn Round.weight_of(self, lot: Lot, attempt: Int) -> Int? {
  card = try @cards.get(lot)
  if 1 <= attempt <= card.taken.size { return card.taken[attempt - 1].kg }
  if @is_open_call(lot, attempt) { @bar } else { none }
}

// Whether a verdict or a report gives this attempt's weight, or none at all.
pub spec fn Round.fits_weight(self, lot: Lot, attempt: Int, kg: Kg?) -> Bool {
  named = kg else return true
  @weight_of(lot, attempt) is some(weight) and weight == named
}

pub spec fn Round.follows_report(self, was: Round) -> Bool {
  running = was.countdown else return false
  call = running.call else return false
  reported = Countdown { ..running, call: Call { ..call, lift_begun: true } }
  identical(self, Round { ..was, countdown: reported })
}

// Whether the call that was open in `was`, if any, has been left to run, with its countdown and its
// verdicts. It may end only if the attempt is decided, or if the lifter withdraws or changes weight
// before the marshal's report and before any verdict.
pub spec fn Round.keeps_call_of(self, was: Round) -> Bool {
  lot = was.called_lot() else return true
  before = was.open_call() else return true
  if @open_call() is some(call) {
    return @called_lot() == lot
      and call.at == before.at
      and @countdown?.used == was.countdown?.used
      and (call.lift_begun or not before.lift_begun)
      and @bar == was.bar
      and before.ballots.given.is_prefix_of(call.ballots.given)
  }

  card = @cards.get(lot) else return false
  taken_before = was.cards.get(lot)?.taken.size else return false
  if card.taken.get(taken_before) is some(attempt) {
    return attempt.kg == was.bar and before.ballots.given.is_prefix_of(attempt.ballots.given)
  }

  not before.lift_begun
    and before.ballots.given.size == 0
    and (card.next is :withdrawn(_) or (card.next is :asking(ask) and ask.kg != was.bar))
}

pub spec fn Round.keeps_other_cards(self, was: Round, lot: Lot) -> Bool {
  every other: Lot { other == lot or @cards.get(other) == was.cards.get(other) }
}

// Whether the specification lets this lifter's attempt go to a new weight.
pub spec fn Round.allows_new_weight(self, lot: Lot, attempt: Int, kg: Int, now: Moment) -> Bool {
  card = @cards.get(lot) else return false
  is_in_time = not @is_late(lot, now)
    and if @called_lot() == lot and @open_call() is some(call) {
      not call.lift_begun and call.ballots.given.size == 0
    }

  is_within_allowance = match card.next {
    :undeclared => true
    :asking(ask) => not ask.is_declared or ask.changes + 1 <= @rules.changes_allowed
    :finished | :withdrawn(_) => false
  }

  attempt == card.taken.size + 1 and kg >= @bar and is_in_time and is_within_allowance
}

// Whether this weight is already the declared one, so that sending it again is harmless.
pub spec fn Round.has_declared(self, lot: Lot, attempt: Int, kg: Int) -> Bool {
  card = @cards.get(lot) else return false
  attempt == card.taken.size + 1 and card.next is :asking(ask) and ask.is_declared and ask.kg == kg
}

// Whether this lifter's call has ended, with their clock stopped at the time that they had used.
spec fn Round.follows_stop(self, was: Round, lot: Lot, now: Moment) -> Bool {
  @countdown is some(stopped)
    and stopped.call is none
    and stopped.lot == lot
    and stopped.used == was.time_used(lot, now)
}

pub spec fn Round.follows_declaration(self, was: Round, lot: Lot, kg: Int, now: Moment) -> Bool {
  before = was.cards.get(lot) else return false
  card = @cards.get(lot) else return false
  :asking(ask) = card.next else return false

  // Every change is counted, and a declaration leaves the whole allowance.
  is_counted = if before.next is :asking(earlier) and earlier.is_declared {
    ask.changes == earlier.changes + if kg == earlier.kg { 0 } else { 1 }
  } else {
    ask.changes == 0
  }

  // Only a new weight for the called lifter touches the call, and that ends it and stops their
  // clock.
  is_call_right = if was.called_lot() == lot and kg != was.bar {
    @follows_stop(was, lot, now)
  } else {
    @countdown == was.countdown
  }

  ask.kg == kg
    and ask.is_declared
    and is_counted
    and is_call_right
    and @bar == was.bar
    and card.taken == before.taken
    and @keeps_other_cards(was, lot)
}

// The verdicts on one of a lifter's attempts, or none if it has been neither taken nor called.
pub spec fn Round.ballots_on(self, lot: Lot, attempt: Int) -> Ballots? {
  card = try @cards.get(lot)
  if 1 <= attempt <= card.taken.size { return card.taken[attempt - 1].ballots }
  call = try @open_call()
  if @called_lot() == lot and attempt == card.taken.size + 1 { call.ballots } else { none }
}

pub spec fn Round.accepts_verdict(self, lot: Lot, attempt: Int, ballot: Ballot) -> Bool {
  ballots = @ballots_on(lot, attempt) else return false
  is_their_first = every given in ballots.given { given.referee != ballot.referee }
  ballots.is_repeat(ballot)
    or (is_their_first and not ballots.has_seat(ballot.seat) and ballots.given.size < 3)
}

// Whether this attempt is undecided, and no verdict so far agrees with this one.
pub spec fn Round.has_no_verdict_like(self, lot: Lot, attempt: Int, verdict: Verdict) -> Bool {
  @ballots_on(lot, attempt) is some(ballots)
    and ballots.decision() is none
    and ballots.given.count(given => given.verdict == verdict) == 0
}

// Whether a lifter who has just taken an attempt asks for what they should, until their coach
// declares.
pub spec fn Round.has_automatic_weight(self, lot: Lot) -> Bool {
  card = @cards.get(lot) else return false
  if card.taken.size == 3 { return card.next is :finished }
  taken = card.taken.last() else return false
  :asking(ask) = card.next else return false
  rise = if taken.ballots.decision() is some(:good_lift) { 1 } else { 0 }
  ask.kg == taken.kg + rise and not ask.is_declared and ask.changes == 0
}

pub spec fn Round.follows_verdict(
  self,
  was: Round,
  lot: Lot,
  attempt: Int,
  ballot: Ballot,
) -> Bool {
  before = was.cards.get(lot) else return false
  card = @cards.get(lot) else return false
  earlier = was.ballots_on(lot, attempt) else return false
  ballots = @ballots_on(lot, attempt) else return false
  is_kept = ballots.given
    == if earlier.is_repeat(ballot) { earlier.given } else { earlier.given + [ballot] }

  is_call_right = if attempt <= before.taken.size {
    // A verdict that comes after the decision doesn't touch whoever is called by then.
    @countdown == was.countdown
      and card.next == before.next
      and card.taken.size == before.taken.size
      and card.taken[attempt - 1].kg == before.taken[attempt - 1].kg
      and card.taken[attempt - 1].turn == before.taken[attempt - 1].turn
      and every at, other in before.taken { at == attempt - 1 or card.taken[at] == other }
  } else if ballots.decision() is none {
    was.countdown is some(running)
      and running.call is some(call)
      and @countdown == Countdown { ..running, call: Call { ..call, ballots } }
      and card == before
  } else {
    // An attempt is recorded at the weight that was called, and after every attempt before it.
    @countdown is none
      and card.taken.last() is some(taken)
      and card.taken == before.taken + [taken]
      and taken.kg == was.bar
      and taken.turn > was.turns
      and (every _, other in was.cards { other.taken.all(it => it.turn < taken.turn) })
      and @has_automatic_weight(lot)
  }

  is_kept and is_call_right and @bar == was.bar and @keeps_other_cards(was, lot)
}

pub spec fn Round.accepts_withdrawal(self, lot: Lot) -> Bool {
  card = @cards.get(lot) else return false
  verdicts_in = @ballots_on(lot, card.taken.size + 1)?.given.size else 0
  is_reported = @called_lot() == lot and @open_call() is some(call) and call.lift_begun
  card.taken.size < 3 and verdicts_in == 0 and not is_reported
}

pub spec fn Round.follows_withdrawal(self, was: Round, lot: Lot, now: Moment) -> Bool {
  before = was.cards.get(lot) else return false
  card = @cards.get(lot) else return false
  is_call_right = if was.called_lot() == lot {
    @follows_stop(was, lot, now)
  } else {
    @countdown == was.countdown
  }

  card.next is :withdrawn(_)
    and card.next_if_reinstated() == before.next_if_reinstated()
    and is_call_right
    and @bar == was.bar
    and card.taken == before.taken
    and @keeps_other_cards(was, lot)
}

// Whether the attempt that this lifter gave up was kept, and the bar still allows it.
pub spec fn Round.accepts_reinstatement(self, lot: Lot) -> Bool {
  card = @cards.get(lot) else return false
  match card.next {
    :withdrawn(:undeclared) => true
    :withdrawn(:asking(ask)) => ask.kg >= @bar
    else => false
  }
}

pub spec fn Round.follows_reinstatement(self, was: Round, lot: Lot) -> Bool {
  before = was.cards.get(lot) else return false
  card = @cards.get(lot) else return false
  before.next is :withdrawn(:undeclared | :asking(_))
    and card.next == before.next_if_reinstated()
    and card.taken == before.taken
    and identical(self, Round { ..was, cards: @cards })
    and @keeps_other_cards(was, lot)
}

// Whether two lifts are the same, apart from who gave the open call's verdicts and what they were.
pub spec fn Round.looks_like(self, other: Round) -> Bool {
  identical(self, Round { ..other, countdown: @countdown })
    and @countdown?.lot == other.countdown?.lot
    and @countdown?.used == other.countdown?.used
    and @open_call()?.at == other.open_call()?.at
    and @open_call()?.lift_begun == other.open_call()?.lift_begun
    and @open_call()?.ballots.given.size == other.open_call()?.ballots.given.size
}
