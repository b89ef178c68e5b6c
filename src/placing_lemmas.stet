// The steps of the proofs in results.stet and promises.stet.
part of results

// Whether `lots` has each of a category's lifters once, in order.
spec fn are_entries(meet: Meet, category: Category?, lots: [Lot]) -> Bool {
  (every lot: Lot { lots.has(lot) == is_in(meet, category, lot) }) and every later in 0..lots.size {
    every earlier in 0..later { lots[earlier] < lots[later] }
  }
}

// Whether `marks` has each of a category's results once, with the best first.
spec fn is_table(meet: Meet, category: Category?, contest: Contest, marks: [Mark]) -> Bool {
  (every mark in marks {
    is_in(meet, category, mark.lot)
      and score(meet, contest, mark.lot) == Score { kg: mark.kg, turn: mark.turn }
  })
    and (every lot: Lot {
      if is_in(meet, category, lot) and score(meet, contest, lot) is not none {
        any mark in marks { mark.lot == lot }
      }
    })
    and every later in 0..marks.size {
      every earlier in 0..later {
        is_ahead(meet, contest, marks[earlier].lot, marks[later].lot)
      }
    }
}

proof fn placed_come_first(
  meet: Meet,
  category: Category?,
  contest: Contest,
  marks: [Mark],
  rest: [Lot],
) {
  require is_table(meet, category, contest, marks)
  require every lot: Lot {
    rest.has(lot) == (is_in(meet, category, lot) and score(meet, contest, lot) is none)
  }

  require every later in 0..rest.size {
    every earlier in 0..later { rest[earlier] < rest[later] }
  }

  claim is_listing(meet, category, contest, marks.map(mark => mark.lot) + rest)
}

proof fn position_is_place(
  meet: Meet,
  category: Category?,
  contest: Contest,
  marks: [Mark],
  at: Int,
) {
  require is_table(meet, category, contest, marks), 0 <= at < marks.size
  claim place_of(meet, category, contest, marks[at].lot) == at + 1

  ahead = those_ahead(meet, category, contest, marks[at].lot)
  pigeonhole(marks[..at], mark => mark.lot, ahead)
  pigeonhole(ahead, lot => lot, marks[..at].map(mark => mark.lot))
}

// A new result takes a place just when it's heavier than that of whoever holds it.
proof fn holder_decides(
  meet: Meet,
  category: Category?,
  contest: Contest,
  marks: [Mark],
  place: Int,
  kg: Int,
) {
  require is_table(meet, category, contest, marks), place >= 1
  claim (those_with(meet, category, contest, kg).size < place)
    == (marks.size < place or marks[place - 1].kg < kg)

  rivals = those_with(meet, category, contest, kg)
  if marks.size < place {
    pigeonhole(rivals, lot => lot, marks.map(mark => mark.lot))
  } else if marks[place - 1].kg < kg {
    pigeonhole(rivals, lot => lot, marks[..place - 1].map(mark => mark.lot))
  } else {
    pigeonhole(marks[..place], mark => mark.lot, rivals)
  }
}

proof fn top_marks_hold_places(
  meet: Meet,
  category: Category?,
  contest: Contest,
  marks: [Mark],
  lot: Lot,
  place: Int,
) {
  require is_table(meet, category, contest, marks), is_in(meet, category, lot), place >= 1
  claim holds(meet, category, contest, lot, place)
    == marks.first_items(place).any(mark => mark.lot == lot)

  if marks.find_where(mark => mark.lot == lot) is some(at) {
    position_is_place(meet, category, contest, marks, at)
  }
}

proof fn same_attempts_have_same_best(card: Card, was: Card) {
  require card.taken.size == was.taken.size, starts_alike(card, was)
  claim card.best()?.kg == was.best()?.kg and card.best()?.turn == was.best()?.turn
}

proof fn best_after_good_lift(card: Card, was: Card, made: Attempt) {
  require card.taken.size == was.taken.size + 1, starts_alike(card, was), card.taken.last() == made
  require made.ballots.decision() == :good_lift, was.taken.all(attempt => attempt.turn < made.turn)
  claim if was.best() is some(earlier) and earlier.kg >= made.kg {
    card.best()?.kg == earlier.kg and card.best()?.turn == earlier.turn
  } else {
    card.best()?.kg == made.kg and card.best()?.turn == made.turn
  }
}

proof fn same_attempts_score_alike(meet: Meet, was: Meet, contest: Contest, lot: Lot) {
  require contest is :clean_and_jerk or has_same_attempts(meet, was, :snatch, lot)
  require contest is :snatch or has_same_attempts(meet, was, :clean_and_jerk, lot)
  claim score(meet, contest, lot) == score(was, contest, lot)

  if contest is not :clean_and_jerk
      and meet.snatch.cards.get(lot) is some(card)
      and was.snatch.cards.get(lot) is some(before) {
    same_attempts_have_same_best(card, before)
  }

  // The clean and jerk is the same case again.
  if contest is not :snatch
      and meet.clean_and_jerk.cards.get(lot) is some(card)
      and was.clean_and_jerk.cards.get(lot) is some(before) {
    same_attempts_have_same_best(card, before)
  }
}

// A good lift that improves a result comes after everyone else's.
proof fn score_after_good_lift(meet: Meet, was: Meet, contest: Contest, lot: Lot, kg: Int) {
  require has_made(meet, was, lift_for(contest), lot, kg)
  claim if result_of_making(was, contest, lot, kg) is some(made)
      and not (score(was, contest, lot) is some(earlier) and earlier.kg >= made) {
    score(meet, contest, lot) is some(own) and own.kg == made and every other: Lot {
      if score(was, contest, other) is some(rival) { rival.turn < own.turn }
    }
  } else {
    score(meet, contest, lot) == score(was, contest, lot)
  }

  if contest is :total { same_attempts_score_alike(meet, was, :snatch, lot) }
  if meet.round(lift_for(contest)).cards.get(lot) is some(card)
      and was.round(lift_for(contest)).cards.get(lot) is some(before)
      and card.taken.last() is some(made) {
    best_after_good_lift(card, before, made)
  }
}

proof fn would_win_is_right(
  meet: Meet,
  was: Meet,
  category: Category?,
  contest: Contest,
  lot: Lot,
  kg: Int,
  place: Int,
) {
  require has_made(meet, was, lift_for(contest), lot, kg), is_in(was, category, lot)
  require not holds(was, category, contest, lot, place)
  claim holds(meet, category, contest, lot, place)
    == would_win(was, category, contest, lot, kg, place)

  score_after_good_lift(meet, was, contest, lot, kg)
  prove every other: Lot {
    other == lot or score(meet, contest, other) == score(was, contest, other)
  } by {
    if other != lot { same_attempts_score_alike(meet, was, contest, other) }
  }

  prove every other: Lot { is_in(meet, category, other) == is_in(was, category, other) }
  made = result_of_making(was, contest, lot, kg) else return
  rivals = those_with(was, category, contest, made)
  ahead = those_ahead(meet, category, contest, lot)
  if score(was, contest, lot) is some(earlier) and earlier.kg >= made {
    ahead_before = those_ahead(was, category, contest, lot)
    pigeonhole(ahead_before, it => it, ahead)
    pigeonhole(ahead_before, it => it, rivals)
  } else {
    pigeonhole(ahead, it => it, rivals)
    pigeonhole(rivals, it => it, ahead)
  }
}

proof fn last_attempts_stand(change: Change, lift: Lift, lot: Lot) {
  require change.respects_weights(lift, lot), change.respects_results(lift, lot)
  require every attempt: Int { change.respects_verdicts(lift, lot, attempt) }
  require change.was.lifters.has(lot),
    change.meet.lifters.has(lot),
    not can_lift(change.was, lift, lot)
  require not change.was.accepts_reinstatement(lot, lift)
  claim not can_lift(change.meet, lift, lot)
    and has_same_attempts(change.meet, change.was, lift, lot)

  before = change.was.round(lift).cards[lot]
  card = change.meet.round(lift).cards[lot]
  prove card.taken.size == before.taken.size
  prove every at in 0..before.taken.size {
    card.taken[at].ballots.decision() == before.taken[at].ballots.decision()
  } by {
    prove change.respects_verdicts(lift, lot, at + 1)
  }
}

proof fn last_score_stands(change: Change, contest: Contest, lot: Lot) {
  require every lift: Lift {
    change.respects_weights(lift, lot) and change.respects_results(lift, lot)
  }

  require every lift: Lift, attempt: Int { change.respects_verdicts(lift, lot, attempt) }
  require change.was.lifters.has(lot),
    change.meet.lifters.has(lot),
    is_done_in(change.was, contest, lot)
  require contest is :clean_and_jerk or not change.was.accepts_reinstatement(lot, :snatch)
  require contest is :snatch or not change.was.accepts_reinstatement(lot, :clean_and_jerk)
  claim is_done_in(change.meet, contest, lot)
  claim score(change.meet, contest, lot) == score(change.was, contest, lot)

  if contest is not :clean_and_jerk { last_attempts_stand(change, :snatch, lot) }

  // The clean and jerk is the same case again.
  if contest is not :snatch { last_attempts_stand(change, :clean_and_jerk, lot) }
  same_attempts_score_alike(change.meet, change.was, contest, lot)
}
