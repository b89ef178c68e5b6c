// Who is placed where in each category, and what it would take to move up. It's worked out afresh
// from the decided attempts, so none of it is stored.
import json { Json }
import ./card { Kg, max_declared_kg }
import ./meet { Category, Lift, Meet }
import ./order { Lot }

pub data Results is Json { categories: List<CategoryResults> }

pub data CategoryResults {
  category: Category?,
  snatch: Ranking,
  clean_and_jerk: Ranking,
  total: Ranking,
}

pub CategoryResults is Json { writes_null = true }

pub data Ranking is Json { final: Bool, lifters: List<Standing> }

// `needs` has the weights for first, second and third place.
pub data Standing { lot: Lot, name: Text, kg: Kg?, place: Int?, needs: List<Kg?> }
pub Standing is Json { writes_null = true }

// What a ranking goes by.
pub type Contest = snatch | clean_and_jerk | total

// The lift at which a result is reached.
fn Contest.lift(self) -> Lift {
  if self is :snatch { :snatch } else { :clean_and_jerk }
}

// A lifter's result, and the turn at which they reached it.
data Mark { lot: Lot, kg: Kg, turn: Size }

// What a lifter brings to a contest from an earlier lift, or none if they can't have a result in
// it.
fn carried_kg(meet: Meet, contest: Contest, lot: Lot) -> Int? {
  if contest is :total { meet.snatch.cards[lot].best()?.kg } else { 0 }
}

fn mark_of(meet: Meet, contest: Contest, lot: Lot) -> Mark? {
  carried = try carried_kg(meet, contest, lot)
  best = try meet.round(contest.lift()).cards[lot].best()
  Mark { lot, kg: carried + best.kg, turn: best.turn }
}

fn is_done(meet: Meet, contest: Contest, lot: Lot) -> Bool {
  not meet.round(contest.lift()).cards[lot].has_attempts_left()
    and not (contest is :total and meet.snatch.cards[lot].has_attempts_left())
}

// The lightest weight that would give a lifter `place` or a better one, if they made it now.
// `marks` has their category's results by place.
fn kg_needed(meet: Meet, contest: Contest, marks: [Mark], lot: Lot, place: Int) -> Kg? {
  round = meet.round(contest.lift())
  if marks.first_items(place).any(mark => mark.lot == lot) { return none }
  if not round.cards[lot].has_attempts_left() or meet.current_lift() != contest.lift() {
    return none
  }

  carried = try carried_kg(meet, contest, lot)

  // Equaling the holder's result isn't enough, since they reached it first.
  to_pass = if marks.get(place - 1) is some(holder) { holder.kg + 1 - carried } else { 1 }
  kg = max(to_pass, max(round.bar, 1))
  if kg <= max_declared_kg { kg } else { none }
}

fn standing_of(meet: Meet, contest: Contest, marks: [Mark], lot: Lot) -> Standing {
  at = marks.find_where(mark => mark.lot == lot)
  Standing {
    lot,
    name: meet.lifters[lot].name,
    kg: at.map(found => marks[found].kg),
    place: at.map(found => found + 1),
    needs: [1, 2, 3].map(place => kg_needed(meet, contest, marks, lot, place)),
  }
}

// `lots` has one category's lifters, in order.
fn rank(meet: Meet, contest: Contest, lots: [Lot]) -> Ranking {
  marks =
    lots.filter_map(lot => mark_of(meet, contest, lot)).sorted_by(mark => (-mark.kg, mark.turn))
  listed = marks.map(mark => mark.lot) + lots.filter(lot => mark_of(meet, contest, lot) is none)
  Ranking {
    final: lots.all(lot => is_done(meet, contest, lot)),
    lifters: listed.map(lot => standing_of(meet, contest, marks, lot)),
  }
}

// The categories that have a lifter, by their bytes, with none last.
fn categories_of(meet: Meet) -> List<Category?> {
  var named = meet.lifters.filter_map((_, lifter) => lifter.category).sorted()
  named.dedup()
  var categories = named.map(category => some(category))
  if meet.lifters.any((_, lifter) => lifter.category is none) { categories.push(none) }
  categories
}

fn of_category(meet: Meet, category: Category?) -> CategoryResults {
  lots = meet.lifters.keys().filter(lot => meet.lifters[lot].category == category).sorted()
  CategoryResults {
    category,
    snatch: rank(meet, :snatch, lots),
    clean_and_jerk: rank(meet, :clean_and_jerk, lots),
    total: rank(meet, :total, lots),
  }
}

pub fn of_meet(meet: Meet) -> Results {
  Results { categories: categories_of(meet).map(category => of_category(meet, category)) }
}
