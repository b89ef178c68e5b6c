// Plays meets with more lifters than there are medals, at weights that often tie, and holds the
// results to their word.
import random
import ./rules { Rules }
import ./sample_meet { declare_next, lift_next, new_meet, start, usual_rules }

const lifter_count = 7

fn random_meet(edit rng: random.Rng) -> Meet {
  categories: List<Category?> =
    List.filled_by(lifter_count, _ => if rng.below(4) == 0 { none } else { "A" })
  var meet = new_meet(categories, rules: Rules { ..usual_rules, changes_allowed: 1_000 })
  for lot in 1..=lifter_count {
    for lift in Lift.all { declare_next(edit meet, lift, lot, 100 + rng.below(4)) }
  }

  meet
}

fn ranking_of(meet: Meet, contest: Contest, lot: Lot) -> Ranking {
  shown = of_meet(meet).categories.first_where(it => it.category == meet.lifters[lot].category)
    else panic("every lifter's category is listed")
  match contest {
    :snatch => shown.snatch
    :clean_and_jerk => shown.clean_and_jerk
    :total => shown.total
  }
}

fn shown_for(meet: Meet, contest: Contest, lot: Lot) -> Standing {
  ranking_of(meet, contest, lot).lifters.first_where(standing => standing.lot == lot)
    else panic("every lifter is listed")
}

// Has the others ask for more, so that this lifter is called next, and makes `kg`.
fn wins_place(take before: Meet, contest: Contest, lot: Lot, kg: Kg, place: Int) -> Bool {
  var meet = before
  lift = contest.lift()
  for waiting in meet.round(lift).waiting() {
    declare_next(edit meet, lift, waiting.lot, if waiting.lot == lot { kg } else { kg + 1 })
  }

  expect lift_next(edit meet, :good_lift).lot == lot
  shown_for(meet, contest, lot).place is some(won) and won <= place
}

fn expect_needs_are_exact(meet: Meet, contest: Contest, lot: Lot) {
  for at, need in shown_for(meet, contest, lot).needs {
    kg = need else continue
    expect wins_place(meet, contest, lot, kg, at + 1)
    if kg > max(meet.round(contest.lift()).bar, 1) {
      expect not wins_place(meet, contest, lot, kg - 1, at + 1)
    }
  }
}

test "a needed weight wins its place, a lighter one doesn't, and a final ranking stands" (
  seed: u64,
) {
  set_time_limit(120s)
  var rng = random.new(seed)
  var meet = random_meet(edit rng), finals = Map<(Contest, Lot), Ranking>()
  while meet.current_lift() is some(lift) {
    waiting = rng.choice(meet.round(lift).waiting()) else panic("the lift isn't over")
    match rng.below(20) {
      0 => meet.withdraw("olga", waiting.lot, lift, start)
      1..=6 =>
        declare_next(edit meet, lift, waiting.lot, max(meet.round(lift).bar, 100) + rng.below(4))
      7..=10 => _ = lift_next(edit meet, :no_lift)
      else => _ = lift_next(edit meet, :good_lift)
    }

    for contest in Contest.all {
      expect_needs_are_exact(meet, contest, 1 + rng.below(lifter_count))
      for lot in 1..=lifter_count {
        ranking = ranking_of(meet, contest, lot)
        if finals.get((contest, lot)) is some(earlier) { expect ranking == earlier }
        if ranking.final { finals[(contest, lot)] = ranking }
      }
    }
  }

  expect finals.size == 3 * lifter_count
}
