const usual_rules = Rules { changes_allowed: 2, countdown_seconds: 60, change_window_seconds: 30 }

// A round whose lifters have the lots 1, 2 and so on, and have declared these first attempts.
fn opening_at(openers: [Kg], rules: Rules = usual_rules) -> Round {
  var round = Round(rules)
  for index, kg in openers {
    round.add_lifter(index + 1)
    round.declare(index + 1, 1, kg)
  }

  round
}

test "a declaration is free, and each change after it counts" {
  allowed = each(0..4)
  var round = opening_at([100], Rules { ..usual_rules, changes_allowed: allowed })
  for change in 1..=allowed { round.declare(1, 1, 100 + change) }
  expect round.declare(1, 1, 99) fails :no_changes_left
  expect round.waiting()[0].kg == 100 + allowed
}

test "sending the same weight again isn't a change" {
  var round = opening_at([100], Rules { ..usual_rules, changes_allowed: 1 })
  for kg in [100, 101, 101] { round.declare(1, 1, kg) }
  expect round.cards[1].ask()?.changes == 1
}

test "only the next attempt can be declared" {
  var round = opening_at([100])
  expect round.declare(1, 2, 105) fails :not_next_attempt
}
