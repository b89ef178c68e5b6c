// One lift of a meet, as it stands.
part round_rulebook, round_v1

import server/store
import ./ballots { Ballot, Ballots, Verdict }
import ./card { Ask, Attempt, AttemptNumber, Card, GivenUp, Kg, Next }
import ./countdown { Call, Countdown, TimeUsed }
import ./order { Lot, QueuedAttempt }
import ./refusal { Refusal }
import ./rules { Rules }

// It's saved, and round_v1.stet reads its earlier shape.
pub type Round {
  pub readonly rules: Rules,
  pub readonly cards: Map<Lot, Card> = Map(),

  // The weight that was last called, or 0 before the first call.
  pub readonly bar: Int = 0,

  // This lasts until its attempt is decided or someone else is called, so it's always about its
  // lifter's next attempt.
  pub readonly countdown: Countdown? = none,

  // How many attempts have been taken.
  turns: Size = 0,
}
  // The bar never drops, and nobody is left asking for less than is on it.
  claim every method { @bar >= old @bar }
  claim every _, card in @cards {
    if card.next is :asking(ask) { ask.kg >= @bar }
  }

  // The called lifter has the weight that they asked for.
  claim if @countdown is some(last) and last.call is not none {
    @bar > 0 and @cards.get(last.lot)?.next is some(:asking(ask)) and ask.kg == @bar
  }

  // An attempt is open until it has a majority, and is only recorded once it does.
  claim if @countdown?.call is some(call) { call.ballots.decision() is none }
  claim every _, card in @cards {
    card.taken.all(attempt => attempt.ballots.decision() is not none)
  }

  // Nothing restarts a countdown, undoes the marshal's report, or drops a verdict that's in.
  claim every method { @keeps_call_of(old self) }

  // A result stands.
  claim every method {
    every lot, was in old @cards {
      every at, attempt in was.taken {
        @cards.get(lot) is some(card)
          and card.taken.get(at) is some(kept)
          and kept.kg == attempt.kg
          and kept.turn == attempt.turn
          and kept.ballots.decision() == attempt.ballots.decision()
      }
    }
  }

  // No attempt was heavier than the bar is now, or has a later turn than the next one will get.
  claim every _, card in @cards {
    card.taken.all(attempt => attempt.kg <= @bar and attempt.turn <= @turns)
  }

  // Everyone gets three attempts, unless they withdraw.
  claim every _, card in @cards {
    match card.next {
      :undeclared | :withdrawn(:undeclared) => card.taken.is_empty()
      :asking(_) | :withdrawn(_) => card.taken.size < 3
      :finished => card.taken.size == 3
    }
  }

  // No attempt has had more changes than the organizer allows.
  claim every _, card in @cards {
    if card.next is :asking(ask) | :withdrawn(:asking(ask)) {
      ask.changes <= @rules.changes_allowed
    }
  }

pub fn Round.new(rules: Rules) -> Round { Round { rules } }

pub fn Round.add_lifter(edit self, lot: Lot) {
  require not @cards.has(lot)

  @cards[lot] = Card {}
}

pub fn Round.remove_lifter(edit self, lot: Lot) {
  require not @has_begun()

  @cards.swap_remove(lot)
}

pub fn Round.has_begun(self) -> Bool {
  claim if @countdown?.call is not none or @cards.any((_, card) => card.taken.size > 0) { result }

  @bar > 0
}

pub fn Round.is_over(self) -> Bool {
  claim result == every _, card in @cards { card.taken.size == 3 or card.next is :withdrawn(_) }

  @cards.all((_, card) => not card.has_attempts_left())
}

// The open call, if it's of this lifter.
fn Round.call_of(self, lot: Lot) -> Call? {
  if @countdown is some(last) and last.lot == lot { last.call } else { none }
}

// The lifters who are still to be called, with the next one first.
pub fn Round.waiting(self) -> List<QueuedAttempt> {
  called = if @countdown?.call is none { none } else { @countdown?.lot }
  order.of_cards(@cards).filter(queued => queued.lot != called)
}

// Calls the next lifter, which loads the bar and starts their countdown.
pub fn Round.call_next(edit self, now: Moment) {
  claim succeeds == (old self).is_ready_for_call()
  claim if fails { identical(self, old self) } else { @follows_call(old self, now) }

  if @countdown?.call is not none { fail Refusal.call_open }
  if @cards.any((_, card) => card.next is :undeclared) { fail Refusal.openers_missing }
  next = order.of_cards(@cards).first() else fail Refusal.nobody_to_call
  @bar = next.kg
  @countdown = countdown.start(next.lot, @countdown, now)
}

// An attempt can be called at one weight and then at another, so a verdict or a report may name the
// one that its sender saw.
fn check_weight(named: Kg?, weight: Int) {
  if named is some(kg) and kg != weight { fail Refusal.wrong_weight }
}

// Returns the countdown and its call, and fails unless that's open for this attempt and weight.
fn Round.named_call(self, lot: Lot, attempt: AttemptNumber, kg: Kg?) -> (Countdown, Call) {
  card = @cards.get(lot) else fail Refusal.no_such_lifter
  last = @countdown else fail Refusal.not_called
  call = last.call else fail Refusal.not_called
  if last.lot != lot or attempt != card.next_number() { fail Refusal.not_called }
  check_weight(kg, @bar)
  (last, call)
}

// Takes the marshal's report that the called lifter has begun. The attempt is named, so that a
// report which was held up can't land on the next one.
pub fn Round.report_start(edit self, lot: Lot, attempt: AttemptNumber, kg: Kg?) {
  claim succeeds
    == ((old self).is_open_call(lot, attempt) and (old self).fits_weight(lot, attempt, kg))
  claim if fails { identical(self, old self) } else { @follows_report(old self) }

  (running, call) = @named_call(lot, attempt, kg)
  @countdown = Countdown { ..running, call: Call { ..call, lift_begun: true } }
}

// The marshal's report or a verdict shows that the lifter has begun, however early in the countdown
// it comes. From then on the attempt is in the referees' hands.
fn Round.is_being_judged(self, lot: Lot) -> Bool {
  @call_of(lot) is some(call) and (call.lift_begun or not call.ballots.given.is_empty())
}

fn Round.is_past_deadline(self, lot: Lot, now: Moment) -> Bool {
  @countdown is some(last) and last.lot == lot and last.is_past_deadline(@rules, now)
}

// Sets the weight of a lifter's next attempt. The first time is its declaration, and each different
// weight after that is a change. The attempt is named, so that a request which was held up can't
// land on the following one.
pub fn Round.declare(edit self, lot: Lot, attempt: AttemptNumber, kg: Kg, now: Moment) {
  claim if (old self).allows_new_weight(lot, attempt, kg, now) {
    succeeds
  } else {
    identical(self, old self) and succeeds == (old self).has_declared(lot, attempt, kg)
  }

  claim if fails { identical(self, old self) } else { @follows_declaration(old self, lot, kg, now) }

  card = @cards.get(lot) else fail Refusal.no_such_lifter
  if not card.has_attempts_left() { fail Refusal.no_attempts_left }
  if attempt != card.next_number() { fail Refusal.not_next_attempt }

  var changes = 0
  if card.ask() is some(ask) and ask.is_declared {
    // A coach who is unsure whether a request arrived can safely send it again.
    if ask.kg == kg { return }
    changes = ask.changes + 1
  }

  if @is_past_deadline(lot, now) or @is_being_judged(lot) { fail Refusal.too_late }
  if changes > @rules.changes_allowed { fail Refusal.no_changes_left }
  if kg < @bar { fail Refusal.below_bar }

  // Someone else may be next now, so the marshal has to call again.
  if kg != @bar { countdown.stop(edit @countdown, lot, now) }
  @cards[lot].next = :asking(Ask { kg, changes })
}

// Takes a referee's verdict. The one that makes a majority ends the call, and the third referee's
// is still recorded after that. The attempt is named, so that it can't land on the next lifter.
pub fn Round.judge(edit self, lot: Lot, attempt: AttemptNumber, ballot: Ballot, kg: Kg?) {
  claim succeeds
    == ((old self).accepts_verdict(lot, attempt, ballot)
      and (old self).fits_weight(lot, attempt, kg))
  claim if (old self).has_no_verdict_like(lot, attempt, ballot.verdict) {
    identical(@cards, old @cards)
  }

  claim if fails {
    identical(self, old self)
  } else {
    @follows_verdict(old self, lot, attempt, ballot)
  }

  if @cards.get(lot)?.taken.get(attempt - 1) is some(decided) {
    check_weight(kg, decided.kg)
    return @cards[lot].taken[attempt - 1].ballots.add(ballot)
  }

  (running, call) = @named_call(lot, attempt, kg)
  var ballots = call.ballots
  ballots.add(ballot)
  if ballots.decision() is none {
    @countdown = Countdown { ..running, call: Call { ..call, ballots } }
  } else {
    @countdown = none
    @turns += 1
    @cards[lot].record(Attempt { kg: @bar, turn: @turns, ballots })
  }
}

// Gives up a lifter's remaining attempts. The ones that they've taken stand.
pub fn Round.withdraw(edit self, lot: Lot, now: Moment) {
  claim succeeds == (old self).accepts_withdrawal(lot)
  claim if fails { identical(self, old self) } else { @follows_withdrawal(old self, lot, now) }

  card = @cards.get(lot) else fail Refusal.no_such_lifter
  given_up: GivenUp = match card.next {
    :undeclared => :undeclared
    :asking(ask) => :asking(ask)
    :finished => fail Refusal.no_attempts_left
    :withdrawn(_) => return  // A repeat changes nothing.
  }

  if @is_being_judged(lot) { fail Refusal.being_judged }
  countdown.stop(edit @countdown, lot, now)
  @cards[lot].next = :withdrawn(given_up)
}

// Gives a withdrawn lifter back the attempt that they gave up, unless the bar has gone past it.
pub fn Round.reinstate(edit self, lot: Lot) {
  claim succeeds == (old self).accepts_reinstatement(lot)
  claim if fails { identical(self, old self) } else { @follows_reinstatement(old self, lot) }

  next: Next = match @cards.get(lot)?.next {
    some(:withdrawn(:undeclared)) => :undeclared
    some(:withdrawn(:asking(ask))) if ask.kg >= @bar => :asking(ask)
    else => fail Refusal.withdrawal_stands
  }

  @cards[lot].next = next
}
