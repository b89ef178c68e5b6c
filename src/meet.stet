// A meet, and who may do what in it. Nothing here does any input or output. A method's `by` is the
// id of whoever is asking.
part meet_rulebook

import json { Json }
import server/store
import ./ballots { Ballot, Seat, Verdict }
import ./card { AttemptNumber, Kg }
import ./order { Lot }
import ./refusal { Refusal }
import ./round { Round }
import ./rules { Rules }

const max_lifters = 200

pub type Lift = snatch | clean_and_jerk
pub Lift is Json

pub type Name = Text where 1 <= it.size <= 200

// Lifters of every category share the bar, but are only ranked against their own.
pub type Category = Text where 1 <= it.size <= 200

// Someone with an account. The id says who they are, and the name is only for showing.
pub data Person { id: Text, name: Text }

pub data Officials { marshal: Person, referees: [Person; 3] }
pub data Lifter { name: Name, coach: Person, category: Category? = none }

pub type Meet {
  pub readonly name: Name,
  pub readonly organizer: Person,
  pub readonly rules: Rules,
  pub readonly officials: Officials? = none,
  pub readonly lifters: Map<Lot, Lifter> = Map(),
  pub readonly snatch: Round,
  pub readonly clean_and_jerk: Round,
}
  claim @snatch.rules == @rules and @clean_and_jerk.rules == @rules
  claim every lot, _ in @lifters { @snatch.cards.has(lot) and @clean_and_jerk.cards.has(lot) }
  claim every lot, _ in @snatch.cards { @lifters.has(lot) }
  claim every lot, _ in @clean_and_jerk.cards { @lifters.has(lot) }
  claim if @officials is some(officials) { are_different(officials.referees) }
  claim every method except [round_to_edit] {
    @name == old @name and @organizer == old @organizer and @rules == old @rules
  }

  // The clean and jerk doesn't begin while anyone has a snatch left.
  claim if @clean_and_jerk.has_begun() { @snatch.is_over() }

pub Meet is store.Row

fn are_different(referees: [Person; 3]) -> Bool {
  claim result == every later in 0..3 {
    every earlier in 0..later { referees[earlier].id != referees[later].id }
  }

  [first, second, third] = referees
  first.id != second.id and first.id != third.id and second.id != third.id
}

pub fn Meet.new(take name: Name, take organizer: Person, rules: Rules) -> Meet {
  Meet { name, organizer, rules, snatch: Round(rules), clean_and_jerk: Round(rules) }
}

pub fn Meet.round(self, lift: Lift) -> read Round {
  if lift is :snatch { @snatch } else { @clean_and_jerk }
}

fn Meet.round_to_edit(self, lift: Lift) -> edit Round {
  if lift is :snatch { @snatch } else { @clean_and_jerk }
}

fn Meet.has_begun(self) -> Bool { @snatch.has_begun() or @clean_and_jerk.has_begun() }

// The lift that's under way or about to begin, or none once the meet is over.
pub fn Meet.current_lift(self) -> Lift? {
  claim (result is none) == (@lifters.size > 0 and @snatch.is_over() and @clean_and_jerk.is_over())
  claim every lift: Lift {
    if @round(lift).open_call() is not none { result == lift }
  }

  if @lifters.is_empty() or not @snatch.is_over() { return :snatch }
  if @clean_and_jerk.is_over() { none } else { :clean_and_jerk }
}

// The ids of everyone who has a part in the meet, and so may see it.
pub fn Meet.people(self) -> Set<Text> {
  claim every id: Text { result.has(id) == @gives_a_part_to(id) }

  var ids = Set<Text>()
  ids.add(@organizer.id)
  for _, lifter in @lifters { ids.add(lifter.coach.id) }
  if @officials is some(officials) {
    ids.add(officials.marshal.id)
    for referee in officials.referees { ids.add(referee.id) }
  }

  ids
}

pub fn Meet.check_organizer(self, by: Str) {
  claim succeeds == (by == @organizer.id)

  if by != @organizer.id { fail Refusal.not_organizer }
}

// Officials can be replaced at any time, so that one who is absent can't hold up the meet.
pub fn Meet.appoint(edit self, by: Str, take officials: Officials) {
  claim succeeds == (by == @organizer.id and are_different(old officials.referees))
  claim if fails { identical(self, old self) } else { @officials == old officials }
  claim @has_same_lifts(old self) and identical(@lifters, old @lifters)

  @check_organizer(by)
  if not are_different(officials.referees) { fail Refusal.same_referee }
  @officials = officials
}

pub fn Meet.enter(edit self, by: Str, lot: Lot, take lifter: Lifter) {
  spec has_room = not (old @lifters).has(lot) and (old @lifters).size < 200
  claim succeeds == (by == @organizer.id and (old self).has_had_no_call() and has_room)
  claim if fails { identical(self, old self) } else { @lifters.get(lot) == old lifter }
  claim if succeeds {
    every lift: Lift { @round(lift).cards.get(lot)?.next is some(:undeclared) }
  }

  claim @differs_only_for(old self, lot)

  @check_organizer(by)
  if @has_begun() { fail Refusal.entries_closed }
  if @lifters.has(lot) { fail Refusal.lot_taken }
  if @lifters.size >= max_lifters { fail Refusal.meet_full }
  @lifters[lot] = lifter
  @snatch.add_lifter(lot)
  @clean_and_jerk.add_lifter(lot)
}

// What the organizer changes in an entry. With no `new_category`, the lifter keeps the one that
// they have.
pub data Correction { name: Name, coach: Person, new_category: Category? = none }

// The lifter's attempts stay as they are.
pub fn Meet.correct_entry(edit self, by: Str, lot: Lot, correction: Correction) {
  spec earlier = (old @lifters).get(lot)?.category
  spec corrected = Lifter {
    name: correction.name,
    coach: correction.coach,
    category: correction.new_category else earlier,
  }

  spec is_in_time = corrected.category == earlier or (old self).has_had_no_call()
  claim succeeds == (by == @organizer.id and (old @lifters).has(lot) and is_in_time)
  claim if fails { identical(self, old self) } else { @lifters.get(lot) == corrected }
  claim @has_same_lifts(old self) and @differs_only_for(old self, lot)

  @check_organizer(by)
  entered = @lifters.get(lot) else fail Refusal.no_such_lifter
  category = correction.new_category else entered.category
  if category != entered.category and @has_begun() { fail Refusal.entries_closed }
  @lifters[lot] = Lifter { name: correction.name, coach: correction.coach, category }
}

pub fn Meet.remove_entry(edit self, by: Str, lot: Lot) {
  claim succeeds
    == (by == @organizer.id and (old self).has_had_no_call() and (old @lifters).has(lot))
  claim if fails { identical(self, old self) } else { not @lifters.has(lot) }
  claim @differs_only_for(old self, lot)

  @check_organizer(by)
  if not @lifters.has(lot) { fail Refusal.no_such_lifter }
  if @has_begun() { fail Refusal.entries_closed }
  @lifters.swap_remove(lot)
  @snatch.remove_lifter(lot)
  @clean_and_jerk.remove_lifter(lot)
}

// Names one attempt of a meet.
pub data AttemptId { lot: Lot, lift: Lift, number: AttemptNumber }

fn Meet.coach_id(self, lot: Lot) -> Str {
  lifter = @lifters.get(lot) else fail Refusal.no_such_lifter
  lifter.coach.id
}

pub fn Meet.declare(edit self, by: Str, attempt: AttemptId, kg: Kg, now: Moment) {
  spec was = (old self).round(attempt.lift)
  spec is_allowed = was.allows_new_weight(attempt.lot, attempt.number, kg, now)

  // The coach's valid change is accepted, and any other leaves the meet as it was.
  claim succeeds
    == (@lifters.get(attempt.lot)?.coach.id == by
      and (is_allowed or was.has_declared(attempt.lot, attempt.number, kg)))
  claim is_allowed or identical(self, old self)
  claim @differs_only_in(old self, attempt.lift)
  claim if fails {
    identical(self, old self)
  } else {
    @round(attempt.lift).follows_declaration(was, attempt.lot, kg, now)
  }

  if by != @coach_id(attempt.lot) { fail Refusal.not_coach }
  @round_to_edit(attempt.lift).declare(attempt.lot, attempt.number, kg, now)
}

fn Meet.is_marshal(self, id: Str) -> Bool {
  @officials is some(officials) and officials.marshal.id == id
}

pub fn Meet.call_next(edit self, by: Str, now: Moment) {
  spec due = if (old @snatch).is_over() { Lift.clean_and_jerk } else { Lift.snatch }
  claim succeeds == (@officials?.marshal.id == by and (old self).round(due).is_ready_for_call())
  claim @differs_only_in(old self, due)
  claim if fails {
    identical(self, old self)
  } else {
    @round(due).follows_call((old self).round(due), now)
  }

  if not @is_marshal(by) { fail Refusal.not_marshal }
  lift = @current_lift() else fail Refusal.nobody_to_call
  @round_to_edit(lift).call_next(now)
}

pub fn Meet.report_start(edit self, by: Str, attempt: AttemptId, kg: Kg?) {
  spec was = (old self).round(attempt.lift)
  claim succeeds
    == (@officials?.marshal.id == by
      and was.is_open_call(attempt.lot, attempt.number)
      and was.fits_weight(attempt.lot, attempt.number, kg))
  claim @differs_only_in(old self, attempt.lift)
  claim if fails { identical(self, old self) } else { @round(attempt.lift).follows_report(was) }

  if not @is_marshal(by) { fail Refusal.not_marshal }
  @round_to_edit(attempt.lift).report_start(attempt.lot, attempt.number, kg)
}

pub fn Meet.seat_of(self, id: Str) -> Seat? {
  claim (result is not none) == @has_referee(id)
  claim if result is some(seat) { @officials?.referees[seat].id == id }

  officials = try @officials
  officials.referees.find_where(referee => referee.id == id)
}

pub fn Meet.judge(edit self, by: Str, attempt: AttemptId, verdict: Verdict, kg: Kg?) {
  spec was = (old self).round(attempt.lift)
  spec ballot = Ballot { referee: by, seat: (old self).seat_of(by), verdict }

  claim if (old self).refusal_of_verdict(by, attempt, verdict, kg) is some(refusal) {
    fails Refusal(given) and given == refusal
  } else {
    succeeds
  }

  // One referee alone decides nothing.
  claim if was.has_no_verdict_like(attempt.lot, attempt.number, verdict) {
    identical(@round(attempt.lift).cards, was.cards)
  }

  // The verdict is kept under its sender's id and seat, on the attempt that they named.
  claim if fails {
    identical(self, old self)
  } else {
    @round(attempt.lift).follows_verdict(was, attempt.lot, attempt.number, ballot)
  }

  claim @differs_only_in(old self, attempt.lift)

  seat = @seat_of(by) else fail Refusal.not_referee
  @round_to_edit(attempt.lift)
    .judge(attempt.lot, attempt.number, Ballot { referee: by, seat, verdict }, kg)
}

// The marshal may do this too, so that a coach who never declares can't hold up the meet.
pub fn Meet.withdraw(edit self, by: Str, lot: Lot, lift: Lift, now: Moment) {
  spec may_withdraw = (old @lifters).get(lot)?.coach.id == by or (old @officials)?.marshal.id == by
  claim succeeds == (may_withdraw and (old self).round(lift).accepts_withdrawal(lot))
  claim @differs_only_in(old self, lift)
  claim if fails {
    identical(self, old self)
  } else {
    @round(lift).follows_withdrawal((old self).round(lift), lot, now)
  }

  // It moves nobody's deadline.
  claim every anyone: Lot {
    @round(lift).is_late(anyone, now) == (old self).round(lift).is_late(anyone, now)
  }

  if by != @coach_id(lot) and not @is_marshal(by) { fail Refusal.not_coach_or_marshal }
  @round_to_edit(lift).withdraw(lot, now)
}

// Whether a category's ranking at this lift is final, and gives anyone a place. Its total can't be
// like that unless both of its lifts are.
fn Meet.has_final_places(self, category: Category?, lift: Lift) -> Bool {
  claim result == @is_settled(category, lift)

  cards = @round(lift).cards
  lots = @lifters.keys().filter(lot => @lifters[lot].category == category)
  lots.all(lot => not cards[lot].has_attempts_left())
    and lots.any(lot => cards[lot].best() is not none)
}

// Takes back a lifter's withdrawal from one lift, unless the meet has moved on without them.
pub fn Meet.reinstate(edit self, by: Str, lot: Lot, lift: Lift) {
  claim succeeds == (@officials?.marshal.id == by and (old self).accepts_reinstatement(lot, lift))
  claim @differs_only_in(old self, lift)
  claim if fails {
    identical(self, old self)
  } else {
    @round(lift).follows_reinstatement((old self).round(lift), lot)
  }

  if not @is_marshal(by) { fail Refusal.not_marshal }
  lifter = @lifters.get(lot) else fail Refusal.no_such_lifter
  if @round(lift).cards[lot].next is not :withdrawn(_) { fail Refusal.not_withdrawn }
  if lift is :snatch and @clean_and_jerk.has_begun() { fail Refusal.withdrawal_stands }
  if @has_final_places(lifter.category, lift) { fail Refusal.withdrawal_stands }
  @round_to_edit(lift).reinstate(lot)
}
