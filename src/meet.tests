fn person(name: Str) -> Person { Person { id: name, name } }

const usual_rules = Rules { changes_allowed: 2, countdown_seconds: 60, change_window_seconds: 30 }

test "a meet takes 200 lifters" {
  var meet = Meet("Open", person("olga"), usual_rules)
  lifter = Lifter { name: "Ana", coach: person("coach") }
  for lot in 1..=200 { meet.enter("olga", lot, lifter) }
  expect meet.enter("olga", 201, lifter) fails :meet_full
}

test "a meet that has no lifters yet isn't over" {
  expect Meet("Open", person("olga"), usual_rules).current_lift() == :snatch
}
