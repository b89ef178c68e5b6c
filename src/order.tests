import ./ballots { Ballots }
import ./card { Ask, Attempt }

// A card that asks for `kg`, whose earlier attempts were taken on those turns.
fn asking(kg: Kg, turns: [Size] = []) -> Card {
  Card {
    taken: turns.map(turn => Attempt { kg: 1, turn, ballots: Ballots() }),
    next: :asking(Ask { kg }),
  }
}

fn lots(take cards: List<(Lot, Card)>) -> List<Int> {
  of_cards(Map.of_pairs(cards)).map(queued => Int(queued.lot))
}

test "the lightest weight goes first, whatever its attempt or lot" {
  expect lots([(1, asking(101)), (2, asking(100, [1, 2]))]) == [2, 1]
}

test "at one weight, the lower attempt number goes first" {
  expect lots([(1, asking(100, [1, 2])), (2, asking(100, [3])), (3, asking(100))]) == [3, 2, 1]
}

test "then whoever took their previous attempt earlier, and not their first" {
  expect lots([(1, asking(100, [1, 4])), (2, asking(100, [2, 3]))]) == [2, 1]
}

test "then the lower lot" {
  expect lots([(10, asking(100)), (9, asking(100)), (11, asking(100))]) == [9, 10, 11]
}

test "a lifter who has asked for nothing isn't in the queue" {
  expect lots([(1, Card {})]).is_empty() and lots([]).is_empty()
}
