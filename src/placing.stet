// What the results mean, as NOTES.md has it. The claims use these, and the code doesn't.
part of results

pub spec data Score { kg: Int, turn: Int }

// A lifter's result, and the turn at which they reached it.
pub spec fn score(meet: Meet, contest: Contest, lot: Lot) -> Score? {
  snatch = meet.snatch.cards.get(lot)?.best()
  jerk = meet.clean_and_jerk.cards.get(lot)?.best()
  match contest {
    :snatch => Score { kg: try snatch?.kg, turn: try snatch?.turn }
    :clean_and_jerk => Score { kg: try jerk?.kg, turn: try jerk?.turn }
    :total => Score { kg: (try snatch?.kg) + (try jerk?.kg), turn: try jerk?.turn }
  }
}

pub spec fn is_in(meet: Meet, category: Category?, lot: Lot) -> Bool {
  meet.lifters.get(lot) is some(lifter) and lifter.category == category
}

// No two attempts of a lift have the same turn, so the lot never decides.
pub spec fn is_ahead(meet: Meet, contest: Contest, lot: Lot, other: Lot) -> Bool {
  own = score(meet, contest, lot) else return false
  rival = score(meet, contest, other) else return false
  if own.kg != rival.kg { return own.kg > rival.kg }
  if own.turn != rival.turn { own.turn < rival.turn } else { lot < other }
}

pub spec fn those_ahead(meet: Meet, category: Category?, contest: Contest, lot: Lot) -> [Lot] {
  claim result.all_distinct(other => other)
  claim every other: Lot {
    result.has(other) == (is_in(meet, category, other) and is_ahead(meet, contest, other, lot))
  }

  meet.lifters.keys()
    .filter(other => is_in(meet, category, other) and is_ahead(meet, contest, other, lot))
}

pub spec fn place_of(meet: Meet, category: Category?, contest: Contest, lot: Lot) -> Int? {
  if score(meet, contest, lot) is none { return none }
  1 + those_ahead(meet, category, contest, lot).size
}

spec fn can_lift(meet: Meet, lift: Lift, lot: Lot) -> Bool {
  meet.round(lift).cards.get(lot) is some(card)
    and card.taken.size < 3
    and card.next is not :withdrawn
}

pub spec fn is_final(meet: Meet, category: Category?, contest: Contest) -> Bool {
  every lot, lifter in meet.lifters {
    lifter.category != category or match contest {
      :snatch => not can_lift(meet, :snatch, lot)
      :clean_and_jerk => not can_lift(meet, :clean_and_jerk, lot)
      :total => not can_lift(meet, :snatch, lot) and not can_lift(meet, :clean_and_jerk, lot)
    }
  }
}

pub spec fn Standing.is_true_of(self, meet: Meet, category: Category?, contest: Contest) -> Bool {
  is_in(meet, category, @lot)
    and @kg == score(meet, contest, @lot)?.kg
    and @place == place_of(meet, category, contest, @lot)
}

// Whether one lifter is listed above another: those with a result by place, and the rest by lot.
spec fn is_above(meet: Meet, contest: Contest, lot: Lot, other: Lot) -> Bool {
  if score(meet, contest, other) is not none { return is_ahead(meet, contest, lot, other) }
  score(meet, contest, lot) is not none or lot < other
}

// Whether `lots` has each of a category's lifters once, in the order of their ranking.
spec fn is_listing(meet: Meet, category: Category?, contest: Contest, lots: [Lot]) -> Bool {
  (every lot: Lot { lots.has(lot) == is_in(meet, category, lot) }) and every later in 0..lots.size {
    every earlier in 0..later { is_above(meet, contest, lots[earlier], lots[later]) }
  }
}

pub spec fn Ranking.is_true_of(self, meet: Meet, category: Category?, contest: Contest) -> Bool {
  @final == is_final(meet, category, contest)
    and (every standing in @lifters { standing.is_true_of(meet, category, contest) })
    and is_listing(meet, category, contest, @lifters.map(standing => standing.lot))
}

pub spec fn CategoryResults.is_true_of(self, meet: Meet) -> Bool {
  @snatch.is_true_of(meet, @category, :snatch)
    and @clean_and_jerk.is_true_of(meet, @category, :clean_and_jerk)
    and @total.is_true_of(meet, @category, :total)
}

// Whether `lots` has each of a category's lifters once, in order.
spec fn are_entries(meet: Meet, category: Category?, lots: [Lot]) -> Bool {
  (every lot: Lot { lots.has(lot) == is_in(meet, category, lot) }) and every later in 0..lots.size {
    every earlier in 0..later { lots[earlier] < lots[later] }
  }
}

// Whether `marks` has each of a category's results once, with the best first.
spec fn is_table(meet: Meet, category: Category?, contest: Contest, marks: [Mark]) -> Bool {
  (every mark in marks {
    is_in(meet, category, mark.lot)
      and score(meet, contest, mark.lot) == Score { kg: mark.kg, turn: mark.turn }
  })
    and (every lot: Lot {
      if is_in(meet, category, lot) and score(meet, contest, lot) is not none {
        any mark in marks { mark.lot == lot }
      }
    })
    and every later in 0..marks.size {
      every earlier in 0..later {
        is_ahead(meet, contest, marks[earlier].lot, marks[later].lot)
      }
    }
}

proof fn placed_come_first(
  meet: Meet,
  category: Category?,
  contest: Contest,
  marks: [Mark],
  rest: [Lot],
) {
  require is_table(meet, category, contest, marks)
  require every lot: Lot {
    rest.has(lot) == (is_in(meet, category, lot) and score(meet, contest, lot) is none)
  }

  require every later in 0..rest.size {
    every earlier in 0..later { rest[earlier] < rest[later] }
  }

  claim is_listing(meet, category, contest, marks.map(mark => mark.lot) + rest)
}

proof fn position_is_place(
  meet: Meet,
  category: Category?,
  contest: Contest,
  marks: [Mark],
  at: Int,
) {
  require is_table(meet, category, contest, marks), 0 <= at < marks.size
  claim place_of(meet, category, contest, marks[at].lot) == at + 1

  ahead = those_ahead(meet, category, contest, marks[at].lot)
  pigeonhole(marks[..at], mark => mark.lot, ahead)
  pigeonhole(ahead, lot => lot, marks[..at].map(mark => mark.lot))
}

// Nobody is placed below someone in their category who lifted less, or who reached the same result
// later. No place is shared.
pub proof fn better_result_is_placed_higher(
  meet: Meet,
  category: Category?,
  contest: Contest,
  lot: Lot,
  other: Lot,
) {
  require is_in(meet, category, lot), is_in(meet, category, other), lot != other
  claim if score(meet, contest, lot) is some(own) and score(meet, contest, other) is some(rival) {
    place_of(meet, category, contest, lot) is some(place)
      and place_of(meet, category, contest, other) is some(rival_place)
      and place != rival_place
      and if own.kg > rival.kg or (own.kg == rival.kg and own.turn < rival.turn) {
        place < rival_place
      }
  }

  ahead = those_ahead(meet, category, contest, lot)
  ahead_of_other = those_ahead(meet, category, contest, other)
  if is_ahead(meet, contest, lot, other) { pigeonhole(ahead + [lot], it => it, ahead_of_other) }
  if is_ahead(meet, contest, other, lot) { pigeonhole(ahead_of_other + [other], it => it, ahead) }
}
