// Who has a part in a meet, what a request leaves alone, and the rules that look beyond one lift,
// as SPEC.md, README.md and NOTES.md have them. The claims use these, and the code doesn't.
part of meet

pub spec fn Meet.gives_a_part_to(self, id: Str) -> Bool {
  id == @organizer.id
    or @officials?.marshal.id == id
    or @has_referee(id)
    or any _, lifter in @lifters { lifter.coach.id == id }
}

pub spec fn Meet.has_referee(self, id: Str) -> Bool {
  @officials is some(officials) and any referee in officials.referees { id == referee.id }
}

pub spec fn Meet.has_had_no_call(self) -> Bool { @snatch.bar <= 0 and @clean_and_jerk.bar <= 0 }

pub spec fn Meet.has_same_setup(self, was: Meet) -> Bool {
  @name == was.name
    and @organizer == was.organizer
    and @rules == was.rules
    and @officials == was.officials
    and identical(@lifters, was.lifters)
}

spec fn Meet.has_same_lifts(self, was: Meet) -> Bool {
  identical(@snatch, was.snatch) and identical(@clean_and_jerk, was.clean_and_jerk)
}

// Whether this is `was`, apart from one of its lifts.
pub spec fn Meet.differs_only_in(self, was: Meet, lift: Lift) -> Bool {
  is_other_lift_alike = match lift {
    :snatch => identical(@clean_and_jerk, was.clean_and_jerk)
    :clean_and_jerk => identical(@snatch, was.snatch)
  }

  is_other_lift_alike and @has_same_setup(was)
}

// Whether the officials, and every lifter but this one, are as they were in `was`.
spec fn Meet.differs_only_for(self, was: Meet, lot: Lot) -> Bool {
  @officials == was.officials
    and (every other: Lot {
      other == lot or @lifters.get(other) == was.lifters.get(other)
    })
    and @snatch.keeps_other_cards(was.snatch, lot)
    and @clean_and_jerk.keeps_other_cards(was.clean_and_jerk, lot)
}

// Why a verdict is refused, if it is.
pub spec fn Meet.refusal_of_verdict(
  self,
  by: Str,
  attempt: AttemptId,
  verdict: Verdict,
  kg: Kg?,
) -> Refusal? {
  if not @has_referee(by) { return :not_referee }
  round = @round(attempt.lift)
  if not round.cards.has(attempt.lot) { return :no_such_lifter }
  ballots = round.ballots_on(attempt.lot, attempt.number) else return :not_called
  if not round.fits_weight(attempt.lot, attempt.number, kg) { return :wrong_weight }
  if ballots.is_repeat(Ballot { referee: by, verdict }) { return none }
  if any given in ballots.given { given.referee == by } { return :verdict_given }
  if ballots.given.size == 3 { return :all_verdicts_in }
  if ballots.has_seat(@seat_of(by)) { :seat_judged } else { none }
}

// Whether everyone in a category is done with this lift, and one of them has a result.
pub spec fn Meet.is_settled(self, category: Category?, lift: Lift) -> Bool {
  cards = @round(lift).cards
  is_done = every lot, lifter in @lifters {
    lifter.category != category or cards[lot].taken.size == 3 or cards[lot].next is :withdrawn(_)
  }

  is_done and any lot, lifter in @lifters {
    lifter.category == category and cards[lot].best() is not none
  }
}

// Whether this withdrawal can be taken back.
pub spec fn Meet.accepts_reinstatement(self, lot: Lot, lift: Lift) -> Bool {
  lifter = @lifters.get(lot) else return false
  @round(lift).accepts_reinstatement(lot)
    and (lift is :clean_and_jerk or @clean_and_jerk.bar <= 0)
    and not @is_settled(lifter.category, lift)
}
