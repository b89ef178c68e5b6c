// Who is placed where in each category, and what it would take to move up. It's worked out afresh
// from the decided attempts, so none of it is stored.
part placing, placing_lemmas, promises

import json { Json }
import ./card { Attempt, Card, Kg, max_declared_kg }
import ./conduct { Change, Subject }
import ./meet { Category, Lift, Meet }
import ./order { Lot }

pub data Results is Json { categories: List<CategoryResults> }

pub data CategoryResults {
  category: Category?,
  snatch: Ranking,
  clean_and_jerk: Ranking,
  total: Ranking,
}

pub CategoryResults is Json { writes_null = true }

pub data Ranking is Json { final: Bool, lifters: List<Standing> }

// `needs` has the weights for first, second and third place.
pub data Standing { lot: Lot, name: Text, kg: Kg?, place: Int?, needs: List<Kg?> }
pub Standing is Json { writes_null = true }

// What a ranking goes by.
pub type Contest = snatch | clean_and_jerk | total

// The lift at which a result is reached.
fn Contest.lift(self) -> Lift {
  if self is :snatch { :snatch } else { :clean_and_jerk }
}

// These two don't use `Meet.round`, so that secrecy.stet can tell that no open call is read.
fn card_of(meet: Meet, contest: Contest, lot: Lot) -> read Card {
  if contest.lift() is :snatch { meet.snatch.cards[lot] } else { meet.clean_and_jerk.cards[lot] }
}

fn bar_of(meet: Meet, contest: Contest) -> Int {
  if contest.lift() is :snatch { meet.snatch.bar } else { meet.clean_and_jerk.bar }
}

// A lifter's result, and the turn at which they reached it.
data Mark { lot: Lot, kg: Kg, turn: Size }

// What a lifter brings to a contest from an earlier lift, or none if they can't have a result in
// it.
fn carried_kg(meet: Meet, contest: Contest, lot: Lot) -> Int? {
  if contest is :total { meet.snatch.cards[lot].best()?.kg } else { 0 }
}

fn mark_of(meet: Meet, contest: Contest, lot: Lot) -> Mark? {
  claim (result is none) == (score(meet, contest, lot) is none)
  claim if result is some(mark) {
    mark.lot == lot and score(meet, contest, lot) == Score { kg: mark.kg, turn: mark.turn }
  }

  carried = try carried_kg(meet, contest, lot)
  best = try card_of(meet, contest, lot).best()
  Mark { lot, kg: carried + best.kg, turn: best.turn }
}

fn is_done(meet: Meet, contest: Contest, lot: Lot) -> Bool {
  not card_of(meet, contest, lot).has_attempts_left()
    and not (contest is :total and meet.snatch.cards[lot].has_attempts_left())
}

// The lightest weight that would give a lifter `place` or a better one, if they made it now.
// `marks` has their category's results by place.
fn kg_needed(
  meet: Meet,
  category: Category?,
  contest: Contest,
  marks: [Mark],
  lot: Lot,
  place: Int,
) -> Kg? {
  proved require is_table(meet, category, contest, marks)
    and is_in(meet, category, lot)
    and place >= 1
  claim is_need(meet, category, contest, lot, place, result)

  proof top_marks_hold_places(meet, category, contest, marks, lot, place)
  if marks.first_items(place).any(mark => mark.lot == lot) { return none }
  if not card_of(meet, contest, lot).has_attempts_left() or meet.current_lift() != contest.lift() {
    return none
  }

  carried = try carried_kg(meet, contest, lot)

  // Equaling the holder's result isn't enough, since they reached it first.
  to_pass = if marks.get(place - 1) is some(holder) { holder.kg + 1 - carried } else { 1 }
  prove every made in 1..=1_000 {
    would_win(meet, category, contest, lot, made, place) == (made >= to_pass)
  } by {
    holder_decides(meet, category, contest, marks, place, carried + made)
  }

  kg = max(to_pass, max(bar_of(meet, contest), 1))
  if kg <= max_declared_kg { kg } else { none }
}

fn standing_of(
  meet: Meet,
  category: Category?,
  contest: Contest,
  marks: [Mark],
  lot: Lot,
) -> Standing {
  proved require is_table(meet, category, contest, marks) and is_in(meet, category, lot)
  claim result.lot == lot and result.is_true_of(meet, category, contest)

  at = marks.find_where(mark => mark.lot == lot)
  prove if at is some(found) { place_of(meet, category, contest, lot) == found + 1 } by {
    if at is some(found) { position_is_place(meet, category, contest, marks, found) }
  }

  Standing {
    lot,
    name: meet.lifters[lot].name,
    kg: at.map(found => marks[found].kg),
    place: at.map(found => found + 1),
    needs: [1, 2, 3].map(place => kg_needed(meet, category, contest, marks, lot, place)),
  }
}

// A category's results, with the best first. No two have the same turn, so the lot never decides.
fn marks_of(meet: Meet, category: Category?, contest: Contest, lots: [Lot]) -> List<Mark> {
  proved require are_entries(meet, category, lots)
  claim is_table(meet, category, contest, result)

  marks = lots.filter_map(lot => mark_of(meet, contest, lot))
  prove marks.all_distinct(mark => mark.lot)
  sorted = marks.sorted_by(mark => (-mark.kg, mark.turn, mark.lot))
  prove sorted.all_distinct(mark => mark.lot)
  sorted
}

fn rank(meet: Meet, category: Category?, contest: Contest, lots: [Lot]) -> Ranking {
  proved require are_entries(meet, category, lots)
  claim result.is_true_of(meet, category, contest)

  marks = marks_of(meet, category, contest, lots)
  unplaced = lots.filter(lot => mark_of(meet, contest, lot) is none)
  proof placed_come_first(meet, category, contest, marks, unplaced)
  listed = marks.map(mark => mark.lot) + unplaced
  lifters = listed.map(lot => standing_of(meet, category, contest, marks, lot))
  prove lifters.map(standing => standing.lot) == listed
  Ranking { final: lots.all(lot => is_done(meet, contest, lot)), lifters }
}

// The categories that have a lifter, by their bytes, with none last.
fn categories_of(meet: Meet) -> List<Category?> {
  claim every _, lifter in meet.lifters { result.has(lifter.category) }

  var named = meet.lifters.filter_map((_, lifter) => lifter.category).sorted()
  prove every _, lifter in meet.lifters {
    if lifter.category is some(name) { named.has(name) }
  }

  named.dedup()
  var categories = named.map(category => some(category))
  prove every name in named { categories.has(some(name)) }
  if meet.lifters.any((_, lifter) => lifter.category is none) { categories.push(none) }
  categories
}

fn of_category(meet: Meet, category: Category?) -> CategoryResults {
  claim result.category == category and result.is_true_of(meet)

  lots = meet.lifters.keys().filter(lot => meet.lifters[lot].category == category).sorted()
  CategoryResults {
    category,
    snatch: rank(meet, category, :snatch, lots),
    clean_and_jerk: rank(meet, category, :clean_and_jerk, lots),
    total: rank(meet, category, :total, lots),
  }
}

pub fn of_meet(meet: Meet) -> Results {
  claim every shown in result.categories { shown.is_true_of(meet) }
  claim every _, lifter in meet.lifters {
    any shown in result.categories { shown.category == lifter.category }
  }

  Results { categories: categories_of(meet).map(category => of_category(meet, category)) }
}
