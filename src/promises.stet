// Proves the three rules in NOTES.md that must always hold of the results. Nothing calls this code.
// `of_meet` is proved to show just what `place_of`, `is_final` and `is_need` say.
part of results

// Nobody is placed below someone in their category who lifted less, or who reached the same result
// later. No place is shared.
pub proof fn better_result_is_placed_higher(
  meet: Meet,
  category: Category?,
  contest: Contest,
  lot: Lot,
  other: Lot,
) {
  require is_in(meet, category, lot), is_in(meet, category, other), lot != other
  claim if score(meet, contest, lot) is some(own) and score(meet, contest, other) is some(rival) {
    place_of(meet, category, contest, lot) is some(place)
      and place_of(meet, category, contest, other) is some(rival_place)
      and place != rival_place
      and if own.kg > rival.kg or (own.kg == rival.kg and own.turn < rival.turn) {
        place < rival_place
      }
  }

  ahead = those_ahead(meet, category, contest, lot)
  ahead_of_other = those_ahead(meet, category, contest, other)
  if is_ahead(meet, contest, lot, other) { pigeonhole(ahead + [lot], it => it, ahead_of_other) }
  if is_ahead(meet, contest, other, lot) { pigeonhole(ahead_of_other + [other], it => it, ahead) }
}

// Whether `card` begins with the attempts of `was`. A third verdict may have been added to them.
spec fn starts_alike(card: Card, was: Card) -> Bool {
  every at, attempt in was.taken {
    card.taken.get(at) is some(kept)
      and kept.kg == attempt.kg
      and kept.turn == attempt.turn
      and kept.ballots.decision() == attempt.ballots.decision()
  }
}

spec fn has_same_attempts(meet: Meet, was: Meet, lift: Lift, lot: Lot) -> Bool {
  before = was.round(lift).cards.get(lot) else return not meet.round(lift).cards.has(lot)
  card = meet.round(lift).cards.get(lot) else return false
  card.taken.size == before.taken.size and starts_alike(card, before)
}

spec fn has_same_entries(meet: Meet, was: Meet) -> Bool {
  every lot: Lot {
    meet.lifters.has(lot) == was.lifters.has(lot)
      and meet.lifters.get(lot)?.category == was.lifters.get(lot)?.category
  }
}

// Whether the only attempt that's been taken since `was` is this lifter's good lift of `kg`.
spec fn has_made(meet: Meet, was: Meet, lift: Lift, lot: Lot, kg: Int) -> Bool {
  before = was.round(lift).cards.get(lot) else return false
  card = meet.round(lift).cards.get(lot) else return false
  made = card.taken.last() else return false
  card.taken.size == before.taken.size + 1
    and starts_alike(card, before)
    and made.kg == kg
    and made.ballots.decision() == :good_lift
    and (every _, other in was.round(lift).cards {
      other.taken.all(attempt => attempt.turn < made.turn)
    })
    and has_same_entries(meet, was)
    and every other_lift: Lift, other: Lot {
      (other_lift == lift and other == lot) or has_same_attempts(meet, was, other_lift, other)
    }
}

// If I make the weight that I'm told I need, before anyone else lifts, I get that place or a better
// one. No lighter weight that the bar allows would do it.
pub proof fn needed_weight_is_exact(
  meet: Meet,
  was: Meet,
  category: Category?,
  contest: Contest,
  lot: Lot,
  place: Int,
  need: Kg,
  kg: Kg,
) {
  require is_in(was, category, lot), is_need(was, category, contest, lot, place, need)
  require has_made(meet, was, lift_for(contest), lot, kg),
    was.round(lift_for(contest)).bar <= kg <= need
  claim holds(meet, category, contest, lot, place) == (kg == need)

  would_win_is_right(meet, was, category, contest, lot, kg, place)
}

// Whether a place that was final is still the same, and still final.
pub spec fn keeps_final_place(
  change: Change,
  category: Category?,
  contest: Contest,
  lot: Lot,
) -> Bool {
  place = place_of(change.was, category, contest, lot) else return true
  if is_in(change.was, category, lot) and is_final(change.was, category, contest) {
    is_in(change.meet, category, lot)
      and is_final(change.meet, category, contest)
      and place_of(change.meet, category, contest, lot) == place
  }
}

// Once a place is shown as final, it never changes. `State.rules` has what this requires proved of
// every saved change.
pub proof fn final_place_stands(change: Change, category: Category?, contest: Contest, lot: Lot) {
  require every subject: Subject { change.respects(subject) }
  claim keeps_final_place(change, category, contest, lot)

  prove change.respects(:setup) and change.respects(:weights)
  prove change.respects(:verdicts) and change.respects(:results)

  (was, meet) = (change.was, change.meet)
  if not is_in(was, category, lot) or not is_final(was, category, contest) { return }
  if score(was, contest, lot) is none { return }

  // Someone has a result, so the entries are closed.
  prove not was.has_had_no_call()
  prove every other: Lot { is_in(meet, category, other) == is_in(was, category, other) }

  // And the category's withdrawals stand.
  prove contest is :clean_and_jerk or was.is_settled(category, :snatch)
  prove contest is :snatch or was.is_settled(category, :clean_and_jerk)
  prove every other: Lot {
    if is_in(was, category, other) {
      is_done_in(meet, contest, other) and score(meet, contest, other) == score(was, contest, other)
    }
  } by {
    if is_in(was, category, other) { last_score_stands(change, contest, other) }
  }

  ahead_before = those_ahead(was, category, contest, lot)
  ahead = those_ahead(meet, category, contest, lot)
  pigeonhole(ahead_before, it => it, ahead)
  pigeonhole(ahead, it => it, ahead_before)
}

// The results only keep a withdrawal from being taken back if they do show a final place.
pub proof fn settled_lift_has_final_place(meet: Meet, category: Category?, contest: Contest) {
  require contest is not :total, meet.is_settled(category, lift_for(contest))
  claim is_final(meet, category, contest)
  claim any lot, _ in meet.lifters {
    is_in(meet, category, lot) and place_of(meet, category, contest, lot) is not none
  }
}
