// One lift of a meet, as it stands.
part round_rulebook

import server/store
import ./ballots { Ballot, Ballots, Verdict }
import ./card { Ask, Attempt, AttemptNumber, Card, GivenUp, Kg, Next }
import ./order { Lot, QueuedAttempt }
import ./refusal { Refusal }
import ./rules { Rules }

pub type TimeUsed = Duration where it >= 0s

// A lifter who has been called to the platform, and the verdicts so far.
pub data Call {
  lot: Lot,
  at: Moment,

  // How much of their countdown had already gone when this call was made.
  used: TimeUsed = 0s,

  // Whether the marshal has reported that they've begun to lift.
  lift_begun: Bool = false,
  ballots: Ballots = Ballots(),
}

// If the server's clock has been set back to before the call, that mustn't refund any time.
fn Call.used_by(self, now: Moment) -> TimeUsed { @used + max(now - @at, 0s) }

// The countdown of a lifter whose call was ended by a new weight or a withdrawal.
pub data StoppedClock { lot: Lot, used: TimeUsed }

pub type Round {
  pub readonly rules: Rules,
  pub readonly cards: Map<Lot, Card> = Map(),

  // The weight that was last called, or 0 before the first call.
  pub readonly bar: Int = 0,
  pub readonly call: Call? = none,

  // This only lasts until the next call, so it's always about its lifter's next attempt.
  pub readonly stopped: StoppedClock? = none,

  // How many attempts have been taken.
  turns: Size = 0,
}
  // The bar never drops, and nobody is left asking for less than is on it.
  claim every method { @bar >= old @bar }
  claim every _, card in @cards {
    if card.next is :asking(ask) { ask.kg >= @bar }
  }

  // The called lifter has the weight that they asked for.
  claim if @call is some(call) {
    @bar > 0 and @cards.get(call.lot)?.next is some(:asking(ask)) and ask.kg == @bar
  }

  // An attempt is open until it has a majority, and is only recorded once it does.
  claim if @call is some(call) { call.ballots.decision() is none }
  claim every _, card in @cards {
    card.taken.all(attempt => attempt.ballots.decision() is not none)
  }

  // Nothing restarts a countdown, undoes the marshal's report, or drops a verdict that's in.
  claim every method { @keeps_call_of(old self) }

  // A clock is only stopped between calls.
  claim @call is none or @stopped is none

  // A result stands.
  claim every method {
    every lot, was in old @cards {
      every at, attempt in was.taken {
        @cards.get(lot) is some(card)
          and card.taken.get(at) is some(kept)
          and kept.kg == attempt.kg
          and kept.turn == attempt.turn
          and kept.ballots.decision() == attempt.ballots.decision()
      }
    }
  }

  // No attempt was heavier than the bar is now, or has a later turn than the next one will get.
  claim every _, card in @cards {
    card.taken.all(attempt => attempt.kg <= @bar and attempt.turn <= @turns)
  }

  // Everyone gets three attempts, unless they withdraw.
  claim every _, card in @cards {
    match card.next {
      :undeclared | :withdrawn(:undeclared) => card.taken.is_empty()
      :asking(_) | :withdrawn(_) => card.taken.size < 3
      :finished => card.taken.size == 3
    }
  }

  // No attempt has had more changes than the organizer allows.
  claim every _, card in @cards {
    if card.next is :asking(ask) | :withdrawn(:asking(ask)) {
      ask.changes <= @rules.changes_allowed
    }
  }

pub Round is store.Row

pub fn Round.new(rules: Rules) -> Round { Round { rules } }

pub fn Round.add_lifter(edit self, lot: Lot) {
  require not @cards.has(lot)

  @cards[lot] = Card {}
}

pub fn Round.remove_lifter(edit self, lot: Lot) {
  require not @has_begun()

  @cards.swap_remove(lot)
}

pub fn Round.has_begun(self) -> Bool {
  claim if @call is not none or @cards.any((_, card) => card.taken.size > 0) { result }

  @bar > 0
}

pub fn Round.is_over(self) -> Bool {
  claim result == every _, card in @cards { card.taken.size == 3 or card.next is :withdrawn(_) }

  @cards.all((_, card) => not card.has_attempts_left())
}

// The lifters who are still to be called, with the next one first.
pub fn Round.waiting(self) -> List<QueuedAttempt> {
  called = @call?.lot
  order.of_cards(@cards).filter(queued => queued.lot != called)
}

// Calls the next lifter, which loads the bar and starts their countdown. If the last call was
// theirs and their clock was stopped, the countdown runs on from there.
pub fn Round.call_next(edit self, now: Moment) {
  claim succeeds == (old self).is_ready_for_call()
  claim if fails { identical(self, old self) } else { @follows_call(old self, now) }

  if @call is not none { fail Refusal.call_open }
  if @cards.any((_, card) => card.next is :undeclared) { fail Refusal.openers_missing }
  next = order.of_cards(@cards).first() else fail Refusal.nobody_to_call
  used = if @stopped is some(clock) and clock.lot == next.lot { clock.used } else { 0s }
  @bar = next.kg
  @call = Call { lot: next.lot, at: now, used }
  @stopped = none
}

// An attempt can be called at one weight and then at another, so a verdict or a report may name the
// one that its sender saw.
fn check_weight(named: Kg?, weight: Int) {
  if named is some(kg) and kg != weight { fail Refusal.wrong_weight }
}

// Takes the marshal's report that the called lifter has begun. The attempt is named, so that a
// report which was held up can't land on the next one.
pub fn Round.report_start(edit self, lot: Lot, attempt: AttemptNumber, kg: Kg?) {
  claim succeeds
    == ((old self).is_open_call(lot, attempt) and (old self).fits_weight(lot, attempt, kg))
  claim if fails { identical(self, old self) } else { @follows_report(old self) }

  card = @cards.get(lot) else fail Refusal.no_such_lifter
  call = @call else fail Refusal.not_called
  if call.lot != lot or attempt != card.next_number() { fail Refusal.not_called }
  check_weight(kg, @bar)
  @call = Call { ..call, lift_begun: true }
}

// The marshal's report or a verdict shows that the lifter has begun, however early in the countdown
// it comes. From then on the attempt is in the referees' hands.
fn Round.is_being_judged(self, lot: Lot) -> Bool {
  @call is some(call) and call.lot == lot and (call.lift_begun or not call.ballots.given.is_empty())
}

fn Round.is_past_deadline(self, lot: Lot, now: Moment) -> Bool {
  if @call is some(call) {
    return call.lot == lot and call.used_by(now) >= @rules.change_window()
  }

  @stopped is some(clock) and clock.lot == lot and clock.used >= @rules.change_window()
}

// Sets the weight of a lifter's next attempt. The first time is its declaration, and each different
// weight after that is a change. The attempt is named, so that a request which was held up can't
// land on the following one.
pub fn Round.declare(edit self, lot: Lot, attempt: AttemptNumber, kg: Kg, now: Moment) {
  claim if (old self).allows_new_weight(lot, attempt, kg, now) {
    succeeds
  } else {
    identical(self, old self) and succeeds == (old self).has_declared(lot, attempt, kg)
  }

  claim if fails { identical(self, old self) } else { @follows_declaration(old self, lot, kg, now) }

  card = @cards.get(lot) else fail Refusal.no_such_lifter
  if not card.has_attempts_left() { fail Refusal.no_attempts_left }
  if attempt != card.next_number() { fail Refusal.not_next_attempt }

  var changes = 0
  if card.ask() is some(ask) and ask.is_declared {
    // A coach who is unsure whether a request arrived can safely send it again.
    if ask.kg == kg { return }
    changes = ask.changes + 1
  }

  if @is_past_deadline(lot, now) or @is_being_judged(lot) { fail Refusal.too_late }
  if changes > @rules.changes_allowed { fail Refusal.no_changes_left }
  if kg < @bar { fail Refusal.below_bar }

  // Someone else may be next now, so the marshal has to call again.
  if @call is some(call) and call.lot == lot and kg != @bar {
    @stopped = StoppedClock { lot, used: call.used_by(now) }
    @call = none
  }

  @cards[lot].next = :asking(Ask { kg, changes })
}

// Takes a referee's verdict. The one that makes a majority ends the call, and the third referee's
// is still recorded after that. The attempt is named, so that it can't land on the next lifter.
pub fn Round.judge(edit self, lot: Lot, attempt: AttemptNumber, ballot: Ballot, kg: Kg?) {
  claim succeeds
    == ((old self).accepts_verdict(lot, attempt, ballot)
      and (old self).fits_weight(lot, attempt, kg))
  claim if (old self).has_no_verdict_like(lot, attempt, ballot.verdict) {
    identical(@cards, old @cards)
  }

  claim if fails {
    identical(self, old self)
  } else {
    @follows_verdict(old self, lot, attempt, ballot)
  }

  card = @cards.get(lot) else fail Refusal.no_such_lifter
  if attempt <= card.taken.size {
    check_weight(kg, card.taken[attempt - 1].kg)
    return @cards[lot].taken[attempt - 1].ballots.add(ballot)
  }

  var call = @call else fail Refusal.not_called
  if call.lot != lot or attempt != card.next_number() { fail Refusal.not_called }
  check_weight(kg, @bar)
  call.ballots.add(ballot)
  if call.ballots.decision() is none {
    @call = call
  } else {
    @call = none
    @turns += 1
    @cards[lot].record(Attempt { kg: @bar, turn: @turns, ballots: call.ballots })
  }
}

// Gives up a lifter's remaining attempts. The ones that they've taken stand.
pub fn Round.withdraw(edit self, lot: Lot, now: Moment) {
  claim succeeds == (old self).accepts_withdrawal(lot)
  claim if fails { identical(self, old self) } else { @follows_withdrawal(old self, lot, now) }

  card = @cards.get(lot) else fail Refusal.no_such_lifter
  given_up: GivenUp = match card.next {
    :undeclared => :undeclared
    :asking(ask) => :asking(ask)
    :finished => fail Refusal.no_attempts_left
    :withdrawn(_) => return  // A repeat changes nothing.
  }

  if @is_being_judged(lot) { fail Refusal.being_judged }
  if @call is some(call) and call.lot == lot {
    @stopped = StoppedClock { lot, used: call.used_by(now) }
    @call = none
  }

  @cards[lot].next = :withdrawn(given_up)
}

// Gives a withdrawn lifter back the attempt that they gave up, unless the bar has gone past it.
pub fn Round.reinstate(edit self, lot: Lot) {
  claim succeeds == (old self).accepts_reinstatement(lot)
  claim if fails { identical(self, old self) } else { @follows_reinstatement(old self, lot) }

  next: Next = match @cards.get(lot)?.next {
    some(:withdrawn(:undeclared)) => :undeclared
    some(:withdrawn(:asking(ask))) if ask.kg >= @bar => :asking(ask)
    else => fail Refusal.withdrawal_stands
  }

  @cards[lot].next = next
}
