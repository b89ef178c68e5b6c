fn from(referee: Str, verdict: Verdict) -> Ballot { Ballot { referee, verdict } }

test "two that agree decide, and otherwise the third does" {
  (first, second, third) = (each(Verdict.all), each(Verdict.all), each(Verdict.all))
  var ballots = Ballots()
  ballots.add(from("left", first))
  expect ballots.decision() is none
  ballots.add(from("center", second))
  expect ballots.decision() == if first == second { some(first) } else { none }
  ballots.add(from("right", third))
  expect ballots.decision() == if first == second { first } else { third }
}

test "a referee counts once, and can't take a verdict back" {
  var ballots = Ballots()
  for _ in 0..2 { ballots.add(from("left", :good_lift)) }
  expect ballots.decision() is none
  expect ballots.add(from("left", :no_lift)) fails :verdict_given
}

test "a replacement referee can't add a fourth verdict" {
  var ballots = Ballots()
  for referee in ["left", "center", "right"] { ballots.add(from(referee, :good_lift)) }
  expect ballots.add(from("relief", :no_lift)) fails :all_verdicts_in
}

test "a verdict that was saved with no seat holds none, and its referee still counts once" {
  var ballots = Ballots()
  ballots.add(from("left", :good_lift))
  ballots.add(Ballot { referee: "left", seat: 0, verdict: :good_lift })
  expect ballots.given.size == 1
  ballots.add(Ballot { referee: "relief", seat: 0, verdict: :no_lift })
  expect ballots.given.size == 2
}
