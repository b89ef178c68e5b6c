// What the results mean, as README.md and NOTES.md have it. The claims use these, and the code
// doesn't.
part of results

pub spec data Score { kg: Int, turn: Int }

// A lifter's result, and the turn at which they reached it.
pub spec fn score(meet: Meet, contest: Contest, lot: Lot) -> Score? {
  snatch = meet.snatch.cards.get(lot)?.best()
  jerk = meet.clean_and_jerk.cards.get(lot)?.best()
  match contest {
    :snatch => Score { kg: try snatch?.kg, turn: try snatch?.turn }
    :clean_and_jerk => Score { kg: try jerk?.kg, turn: try jerk?.turn }
    :total => Score { kg: (try snatch?.kg) + (try jerk?.kg), turn: try jerk?.turn }
  }
}

pub spec fn is_in(meet: Meet, category: Category?, lot: Lot) -> Bool {
  meet.lifters.get(lot) is some(lifter) and lifter.category == category
}

// No two attempts of a lift have the same turn, so the lot never decides.
pub spec fn is_ahead(meet: Meet, contest: Contest, lot: Lot, other: Lot) -> Bool {
  own = score(meet, contest, lot) else return false
  rival = score(meet, contest, other) else return false
  if own.kg != rival.kg { return own.kg > rival.kg }
  if own.turn != rival.turn { own.turn < rival.turn } else { lot < other }
}

pub spec fn those_ahead(meet: Meet, category: Category?, contest: Contest, lot: Lot) -> [Lot] {
  claim result.all_distinct(other => other)
  claim every other: Lot {
    result.has(other) == (is_in(meet, category, other) and is_ahead(meet, contest, other, lot))
  }

  meet.lifters.keys()
    .filter(other => is_in(meet, category, other) and is_ahead(meet, contest, other, lot))
}

pub spec fn place_of(meet: Meet, category: Category?, contest: Contest, lot: Lot) -> Int? {
  if score(meet, contest, lot) is none { return none }
  1 + those_ahead(meet, category, contest, lot).size
}

spec fn can_lift(meet: Meet, lift: Lift, lot: Lot) -> Bool {
  meet.round(lift).cards.get(lot) is some(card)
    and card.taken.size < 3
    and card.next is not :withdrawn(_)
}

spec fn is_done_in(meet: Meet, contest: Contest, lot: Lot) -> Bool {
  match contest {
    :snatch => not can_lift(meet, :snatch, lot)
    :clean_and_jerk => not can_lift(meet, :clean_and_jerk, lot)
    :total => not can_lift(meet, :snatch, lot) and not can_lift(meet, :clean_and_jerk, lot)
  }
}

pub spec fn is_final(meet: Meet, category: Category?, contest: Contest) -> Bool {
  every lot, lifter in meet.lifters {
    lifter.category != category or is_done_in(meet, contest, lot)
  }
}

pub spec fn holds(meet: Meet, category: Category?, contest: Contest, lot: Lot, place: Int) -> Bool {
  place_of(meet, category, contest, lot) is some(held) and held <= place
}

// Those whose result is at least `kg`.
spec fn those_with(meet: Meet, category: Category?, contest: Contest, kg: Int) -> [Lot] {
  claim result.all_distinct(lot => lot)
  claim every lot: Lot {
    result.has(lot)
      == (is_in(meet, category, lot) and score(meet, contest, lot) is some(own) and own.kg >= kg)
  }

  meet.lifters.keys().filter(
    lot => is_in(meet, category, lot) and score(meet, contest, lot) is some(own) and own.kg >= kg
  )
}

spec fn lift_for(contest: Contest) -> Lift {
  match contest {
    :snatch => :snatch
    :clean_and_jerk | :total => :clean_and_jerk
  }
}

spec fn result_of_making(meet: Meet, contest: Contest, lot: Lot, kg: Int) -> Int? {
  if contest is :total { (try score(meet, :snatch, lot)).kg + kg } else { kg }
}

// Whether making `kg` now would win a place that the lifter doesn't hold yet.
spec fn would_win(
  meet: Meet,
  category: Category?,
  contest: Contest,
  lot: Lot,
  kg: Int,
  place: Int,
) -> Bool {
  result_of_making(meet, contest, lot, kg) is some(made)
    and those_with(meet, category, contest, made).size < place
}

pub spec fn is_need(
  meet: Meet,
  category: Category?,
  contest: Contest,
  lot: Lot,
  place: Int,
  need: Kg?,
) -> Bool {
  lift = lift_for(contest)
  is_lifting = meet.current_lift() == lift and can_lift(meet, lift, lot)
  if not is_lifting or holds(meet, category, contest, lot, place) { return need is none }
  lightest = max(meet.round(lift).bar, 1)
  (if need is some(kg) { lightest <= kg <= 1_000 }) and every kg in lightest..=1_000 {
    would_win(meet, category, contest, lot, kg, place) == (need is some(least) and least <= kg)
  }
}

pub spec fn Standing.is_true_of(self, meet: Meet, category: Category?, contest: Contest) -> Bool {
  is_in(meet, category, @lot)
    and @kg == score(meet, contest, @lot)?.kg
    and @place == place_of(meet, category, contest, @lot)
    and @needs.size == 3
    and every at, need in @needs { is_need(meet, category, contest, @lot, at + 1, need) }
}

// Whether one lifter is listed above another: those with a result by place, and the rest by lot.
spec fn is_above(meet: Meet, contest: Contest, lot: Lot, other: Lot) -> Bool {
  if score(meet, contest, other) is not none { return is_ahead(meet, contest, lot, other) }
  score(meet, contest, lot) is not none or lot < other
}

// Whether `lots` has each of a category's lifters once, in the order of their ranking.
spec fn is_listing(meet: Meet, category: Category?, contest: Contest, lots: [Lot]) -> Bool {
  (every lot: Lot { lots.has(lot) == is_in(meet, category, lot) }) and every later in 0..lots.size {
    every earlier in 0..later { is_above(meet, contest, lots[earlier], lots[later]) }
  }
}

pub spec fn Ranking.is_true_of(self, meet: Meet, category: Category?, contest: Contest) -> Bool {
  @final == is_final(meet, category, contest)
    and (every standing in @lifters { standing.is_true_of(meet, category, contest) })
    and is_listing(meet, category, contest, @lifters.map(standing => standing.lot))
}

pub spec fn CategoryResults.is_true_of(self, meet: Meet) -> Bool {
  @snatch.is_true_of(meet, @category, :snatch)
    and @clean_and_jerk.is_true_of(meet, @category, :clean_and_jerk)
    and @total.is_true_of(meet, @category, :total)
}
