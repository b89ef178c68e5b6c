// What one saved change may do to a meet, given who made it and when. `State.rules` has these
// proved for every route, including one that's added later, and they never run. So they catch a
// handler that passes the wrong caller or time, and code that replaces a whole lift or a whole
// meet.
import unicode
import ./card { Card }
import ./meet { Lift, Meet }
import ./order { Lot }

// The rules come in groups, since they're too much for the prover all at once.
pub type Subject = setup | calls | weights | verdicts | results

// Whether a save that takes one stored meet from `before` to `after` keeps a subject's rules.
// Either is none if there's no such meet then.
pub spec fn is_proper(subject: Subject, before: Meet?, after: Meet?, by: Str, now: Moment) -> Bool {
  match (before, after) {
    (some(was), some(meet)) => Change { was, meet, by, now }.respects(subject)
    (none, some(meet)) if subject is :setup => is_proper_creation(meet)
    (some(was), none) if subject is :setup => is_proper_deletion(was, by)
    else => true
  }
}

// A new meet has no lifters, and so no results. Its name isn't just white space.
spec fn is_proper_creation(meet: Meet) -> Bool {
  meet.lifters.size == 0 and not unicode.trim(meet.name).is_empty()
}

// Only its organizer deletes a meet.
spec fn is_proper_deletion(meet: Meet, by: Str) -> Bool { meet.organizer.id == by }

pub spec data Change { was: Meet, meet: Meet, by: Str, now: Moment }

// List each new rule here.
pub spec fn Change.respects(self, subject: Subject) -> Bool {
  match subject {
    :setup => @respects_setup() and @respects_name() and every lot: Lot { @respects_spelling(lot) }
    :calls => (every lift: Lift { @respects_order(lift) }) and every lift: Lift, lot: Lot {
      @respects_clock(lift, lot) and @respects_deadline(lift, lot)
    }
    :weights => every lift: Lift, lot: Lot {
      @respects_weights(lift, lot) and @respects_allowance(lift, lot)
    }
    :verdicts => every lift: Lift, lot: Lot, attempt: Int {
      @respects_verdicts(lift, lot, attempt) and @respects_judged_weight(lift, lot, attempt)
    }
    :results => every lift: Lift, lot: Lot {
      @respects_turns(lift, lot) and @respects_results(lift, lot)
    }
  }
}

// Only the organizer changes the officials or the entries, and nobody changes the rules. Once a
// lifter has been called, nobody is entered, removed or moved to another category.
pub spec fn Change.respects_setup(self) -> Bool {
  has_same_entries = every lot: Lot {
    @meet.lifters.has(lot) == @was.lifters.has(lot)
      and @meet.lifters.get(lot)?.category == @was.lifters.get(lot)?.category
  }

  @meet.organizer == @was.organizer
    and @meet.rules == @was.rules
    and (@by == @was.organizer.id or @meet.has_same_setup(@was))
    and (has_same_entries or @was.has_had_no_call())
}

// A meet's new name isn't just white space.
pub spec fn Change.respects_name(self) -> Bool {
  @meet.name == @was.name or not unicode.trim(@meet.name).is_empty()
}

// A lifter's new name isn't just white space, and their new category has none at either end, where
// it couldn't be seen.
pub spec fn Change.respects_spelling(self, lot: Lot) -> Bool {
  lifter = @meet.lifters.get(lot) else return true
  before = @was.lifters.get(lot)
  (before?.name == lifter.name or not unicode.trim(lifter.name).is_empty())
    and if lifter.category is some(category) and before?.category != category {
      unicode.trim(category) == category
    }
}

// Only the marshal's call loads the bar or starts a countdown, and it's of whoever is next. Only
// the marshal reports that a lift has begun.
pub spec fn Change.respects_order(self, lift: Lift) -> Bool {
  (was, round) = (@was.round(lift), @meet.round(lift))
  if was.open_call() is none and round.open_call() is not none {
    @was.officials?.marshal.id == @by and was.is_ready_for_call() and round.follows_call(was, @now)
  } else {
    is_report = round.open_call()?.lift_begun == true and was.open_call()?.lift_begun == false
    round.bar == was.bar
      and round.keeps_call_of(was)
      and (not is_report or @was.officials?.marshal.id == @by)
  }
}

// Unless a lifter has just taken an attempt, what they ask for changes only by their coach's valid
// declaration or change, by a withdrawal, or by the marshal's taking one back, which does no more.
pub spec fn Change.respects_weights(self, lift: Lift, lot: Lot) -> Bool {
  (was, round) = (@was.round(lift), @meet.round(lift))
  card = round.cards.get(lot) else return true
  before = was.cards.get(lot) else return card.next is :undeclared  // They've just been entered.
  if card.taken.size != before.taken.size {
    return card.taken.size == before.taken.size + 1
      and was.called_lot() == lot
      and round.has_automatic_weight(lot)
      and card.taken.last()?.kg == was.bar
  }

  if card.next == before.next { return true }
  is_marshal = @was.officials?.marshal.id == @by
  if before.next is :withdrawn(_) {
    return is_marshal
      and @was.accepts_reinstatement(lot, lift)
      and round.follows_reinstatement(was, lot)
      and @meet.differs_only_in(@was, lift)
  }

  is_coach = @was.lifters.get(lot)?.coach.id == @by
  match card.next {
    :asking(ask) => is_coach
      and was.allows_new_weight(lot, before.taken.size + 1, ask.kg, @now)
      and round.follows_declaration(was, lot, ask.kg, @now)
    :withdrawn(_) => (is_coach or is_marshal)
      and was.accepts_withdrawal(lot)
      and card.next_if_reinstated() == before.next
    :undeclared | :finished => false
  }
}

// How many weights a coach has set for a lifter's next attempt, even if it has been given up.
spec fn weights_set(card: Card) -> Int {
  if card.next_if_reinstated() is :asking(ask) and ask.is_declared { 1 + ask.changes } else { 0 }
}

// Nothing gives a lifter back an attempt, or a declaration or a change on the one that's next.
pub spec fn Change.respects_allowance(self, lift: Lift, lot: Lot) -> Bool {
  before = @was.round(lift).cards.get(lot) else return true
  card = @meet.round(lift).cards.get(lot) else return true
  card.taken.size > before.taken.size
    or (card.taken.size == before.taken.size and weights_set(card) >= weights_set(before))
}

// Nothing gives a lifter back any time on an attempt that they have yet to take, unless someone
// else is called.
pub spec fn Change.respects_clock(self, lift: Lift, lot: Lot) -> Bool {
  (was, round) = (@was.round(lift), @meet.round(lift))
  before = was.cards.get(lot) else return true
  card = round.cards.get(lot) else return true
  card.taken.size > before.taken.size
    or (round.called_lot() is some(called) and called != lot)
    or round.time_used(lot, @now) >= was.time_used(lot, @now)
}

// Once a lifter's deadline has passed, that attempt keeps its weight and they stay late, until
// they've taken it or someone else is called.
pub spec fn Change.respects_deadline(self, lift: Lift, lot: Lot) -> Bool {
  (was, round) = (@was.round(lift), @meet.round(lift))
  before = was.cards.get(lot) else return true
  card = round.cards.get(lot) else return true
  if not was.is_late(lot, @now) or card.taken.size > before.taken.size { return true }
  card.next_if_reinstated() == before.next_if_reinstated()
    and (round.is_late(lot, @now) or (round.called_lot() is some(called) and called != lot))
}

// An attempt's verdicts stay as they are, except that a referee may add one in their own name,
// for the seat that they hold.
pub spec fn Change.respects_verdicts(self, lift: Lift, lot: Lot, attempt: Int) -> Bool {
  earlier = @was.round(lift).ballots_on(lot, attempt)?.given else []
  given = @meet.round(lift).ballots_on(lot, attempt)?.given else []
  given == earlier
    or (given.last() is some(added)
      and added.referee == @by
      and added.seat is some(seat)
      and @was.officials?.referees[seat].id == @by
      and given == earlier + [added])
}

// Once an attempt has a verdict, it keeps its weight. So no verdict is carried to another.
pub spec fn Change.respects_judged_weight(self, lift: Lift, lot: Lot, attempt: Int) -> Bool {
  (was, round) = (@was.round(lift), @meet.round(lift))
  earlier = was.ballots_on(lot, attempt) else return true
  earlier.given.size == 0 or round.weight_of(lot, attempt) == was.weight_of(lot, attempt)
}

// A new attempt comes after every earlier one, since that order breaks ties.
pub spec fn Change.respects_turns(self, lift: Lift, lot: Lot) -> Bool {
  was = @was.round(lift)
  before = was.cards.get(lot) else return true
  card = @meet.round(lift).cards.get(lot) else return true
  added = card.taken.get(before.taken.size) else return true
  every _, other in was.cards { other.taken.all(attempt => attempt.turn < added.turn) }
}

// An attempt that was taken keeps its weight and its place in the order of lifting.
pub spec fn Change.respects_results(self, lift: Lift, lot: Lot) -> Bool {
  before = @was.round(lift).cards.get(lot) else return true
  every at, attempt in before.taken {
    @meet.round(lift).cards.get(lot) is some(card)
      and card.taken.get(at) is some(kept)
      and kept.kg == attempt.kg
      and kept.turn == attempt.turn
  }
}
