import ./ballots { Verdict }
import ./sample_meet { start, usual_rules }

// A round whose lifters have the lots 1, 2 and so on, and have declared these first attempts.
fn opening_at(openers: [Kg], rules: Rules = usual_rules) -> Round {
  var round = Round(rules)
  for index, kg in openers {
    round.add_lifter(index + 1)
    round.declare(index + 1, 1, kg, start)
  }

  round
}

test "a declaration is free, and each change after it counts" {
  allowed = each(0..4)
  var round = opening_at([100], Rules { ..usual_rules, changes_allowed: allowed })
  for change in 1..=allowed { round.declare(1, 1, 100 + change, start) }
  expect round.declare(1, 1, 99, start) fails :no_changes_left
  expect round.waiting()[0].kg == 100 + allowed
}

test "sending the same weight again isn't a change" {
  var round = opening_at([100], Rules { ..usual_rules, changes_allowed: 1 })
  for kg in [100, 101, 101] { round.declare(1, 1, kg, start) }
  expect round.cards[1].ask()?.changes == 1
}

test "only the next attempt can be declared" {
  var round = opening_at([100])
  expect round.declare(1, 2, 105, start) fails :not_next_attempt
}

test "nobody is called until everyone has declared, or while a call is open" {
  var round = opening_at([])
  expect round.call_next(start) fails :nobody_to_call

  round = opening_at([100])
  round.add_lifter(2)
  expect round.call_next(start) fails :openers_missing
  round.declare(2, 1, 90, start)
  round.call_next(start)
  expect round.countdown == Countdown { lot: 2, call: Call { at: start } } and round.bar == 90
  expect round.call_next(start) fails :call_open
}

test "the called lifter's change is late from the instant that the window closes" {
  var round = opening_at([100, 105])
  round.call_next(start)
  for late in [30s, 61s, 24h * 3650] {
    expect round.declare(1, 1, 110, start + late) fails :too_late
  }

  round.declare(1, 1, 110, start + 29_999ms)
  expect round.countdown?.call is none and round.waiting().map(queued => Int(queued.lot)) == [2, 1]
}

test "with a window of 0, a call fixes the weight" {
  var round = opening_at([100], Rules { ..usual_rules, change_window_seconds: 0 })
  round.call_next(start)
  expect round.declare(1, 1, 101, start) fails :too_late
}

test "a waiting lifter has no deadline, and can't take the call away" {
  var round = opening_at([105, 100])
  round.call_next(start)
  round.declare(1, 1, 100, start + 50s)
  expect round.countdown == Countdown { lot: 2, call: Call { at: start } }
}

test "a weight that was called holds the bar up, even if nobody lifted it" {
  var round = opening_at([100, 105])
  round.call_next(start)
  round.declare(1, 1, 110, start)
  expect round.declare(2, 1, 99, start) fails :below_bar
  round.declare(2, 1, 100, start)
}

// Calls the next lifter and has two referees agree. Returns who lifted, and the weight.
fn Round.lift_next(edit self, verdict: Verdict) -> (Int, Int) {
  @call_next(start)
  lot = @countdown?.lot else panic("someone was just called")
  attempt = @cards[lot].next_number()
  for referee in ["left", "right"] { @judge(lot, attempt, Ballot { referee, verdict }, kg: none) }
  (lot, @bar)
}

test "without declarations, a good lift adds 1 kg and a miss is repeated, for three attempts" {
  var round = opening_at([100])
  expect round.lift_next(:good_lift) == (1, 100)
  expect round.lift_next(:no_lift) == (1, 101)
  expect round.lift_next(:no_lift) == (1, 101)
  expect round.call_next(start) fails :nobody_to_call
}

test "whoever lifted earlier goes first at the same weight, despite their lot" {
  var round = opening_at([101, 100])
  expect round.lift_next(:good_lift) == (2, 100)
  expect round.lift_next(:no_lift) == (1, 101)
  expect round.lift_next(:no_lift) == (2, 101)
}

test "declaring over an automatic weight isn't a change, but has the same deadline" {
  var round = opening_at([100], Rules { ..usual_rules, changes_allowed: 0 })
  _ = round.lift_next(:good_lift)
  round.call_next(start)
  expect round.declare(1, 2, 105, start + 30s) fails :too_late
  round.declare(1, 2, 105, start + 29s)
  expect round.declare(1, 2, 106, start + 29s) fails :no_changes_left
}

test "confirming an automatic weight doesn't restart the countdown" {
  var round = opening_at([100])
  _ = round.lift_next(:good_lift)
  round.call_next(start)
  round.declare(1, 2, 101, start + 10s)
  expect round.countdown?.call?.at == start
}

test "a change can't wipe out a verdict" {
  var round = opening_at([100])
  round.call_next(start)
  round.judge(1, 1, Ballot { referee: "left", verdict: :no_lift }, kg: none)
  expect round.declare(1, 1, 101, start) fails :too_late
}

test "only an attempt that was called can be judged" {
  var round = opening_at([100, 105])
  ballot = Ballot { referee: "left", verdict: :good_lift }
  expect round.judge(1, 1, ballot, kg: none) fails :not_called
  round.call_next(start)
  expect round.judge(2, 1, ballot, kg: none) fails :not_called
  expect round.judge(1, 2, ballot, kg: none) fails :not_called
}

test "a withdrawal ends the lifter's call, keeps their attempts, and leaves them no more" {
  var round = opening_at([100, 105])
  _ = round.lift_next(:good_lift)
  round.call_next(start)
  for _ in 0..2 { round.withdraw(1, start) }
  expect round.countdown?.call is none and round.cards[1].taken.size == 1 and round.bar == 101
  expect round.declare(1, 2, 110, start) fails :no_attempts_left
  expect round.lift_next(:good_lift) == (2, 105)
}

test "a withdrawal keeps the attempt that was given up, even if it's repeated" {
  var round = opening_at([100])
  round.declare(1, 1, 101, start)
  round.add_lifter(2)
  for lot in [1, 2, 1, 2] { round.withdraw(lot, start) }
  expect round.cards[1].next == :withdrawn(:asking(Ask { kg: 101, changes: 1 }))
  expect round.cards[2].next == :withdrawn(:undeclared)
}

test "a withdrawal can't wipe out a verdict" {
  var round = opening_at([100])
  round.call_next(start)
  round.judge(1, 1, Ballot { referee: "left", verdict: :no_lift }, kg: none)
  expect round.withdraw(1, start) fails :being_judged
}

test "a repeated weight, a first verdict and a rival's requests leave the countdown alone" {
  var round = opening_at([100, 105, 110])
  round.call_next(start)
  round.declare(1, 1, 100, start + 40s)
  round.judge(1, 1, Ballot { referee: "left", verdict: :no_lift }, kg: none)
  round.declare(1, 1, 100, start + 41s)
  round.declare(2, 1, 100, start + 42s)
  round.withdraw(3, start)
  expect round.countdown?.call?.at == start and round.countdown?.call?.ballots.given.size == 1
}

test "a change between calls uses no time, however long the wait" {
  var round = opening_at([100])
  round.call_next(start)
  round.declare(1, 1, 101, start + 20s)
  round.declare(1, 1, 102, start + 1h)
  round.call_next(start + 2h)
  expect round.countdown == Countdown { lot: 1, used: 20s, call: Call { at: start + 2h } }
}

test "declaring over an automatic weight stops the clock, and the next attempt has its own" {
  var round = opening_at([100])
  _ = round.lift_next(:good_lift)
  round.call_next(start)
  round.declare(1, 2, 105, start + 20s)
  round.call_next(start + 25s)
  expect round.declare(1, 2, 106, start + 35s) fails :too_late

  for referee in ["left", "right"] {
    round.judge(1, 2, Ballot { referee, verdict: :no_lift }, kg: none)
  }

  round.call_next(start + 40s)
  expect round.countdown?.used == 0s
}

test "a rival's change or withdrawal between calls gives no time back" {
  var round = opening_at([100, 105, 110])
  round.call_next(start)
  round.declare(1, 1, 106, start + 20s)
  round.declare(2, 1, 107, start + 21s)
  round.withdraw(3, start)
  round.call_next(start + 22s)
  expect round.countdown == Countdown { lot: 1, used: 20s, call: Call { at: start + 22s } }
}

test "a change after the server's clock is set back refunds no time" {
  var round = opening_at([100])
  round.call_next(start)
  round.declare(1, 1, 101, start + 20s)
  round.call_next(start + 30s)
  round.declare(1, 1, 102, start - 1h)
  round.call_next(start - 1h)
  expect round.countdown?.used == 20s
}

test "a report fixes the lifter's weight just as a verdict does, and nobody else's" {
  var round = opening_at([100, 105, 110])
  round.call_next(start)
  round.report_start(1, 1, kg: none)
  round.declare(1, 1, 100, start)
  round.declare(2, 1, 100, start)
  round.withdraw(3, start)
  expect round.countdown == Countdown { lot: 1, call: Call { at: start, lift_begun: true } }

  round = opening_at([100])
  _ = round.lift_next(:good_lift)
  round.call_next(start)
  round.report_start(1, 2, kg: none)
  for kg in [101, 102] { expect round.declare(1, 2, kg, start) fails :too_late }
}

test "a withdrawal can be taken back until the bar has gone past the lifter's weight" {
  var round = opening_at([100, 100, 100])
  for lot in 2..=3 { round.withdraw(lot, start) }
  expect round.lift_next(:good_lift) == (1, 100)
  round.reinstate(2)
  expect round.lift_next(:good_lift) == (2, 100)
  round.call_next(start)
  expect round.reinstate(3) fails :withdrawal_stands
}

test "a withdrawal that an earlier version saved stands, even once it has been repeated" {
  cards: Map<Lot, Card> = Map.of_pairs([(1, Card { next: :withdrawn(:not_kept) })])
  var round = Round { rules: usual_rules, cards }
  expect round.reinstate(1) fails :withdrawal_stands
  round.withdraw(1, start)
  expect round.reinstate(1) fails :withdrawal_stands
}

test "a lifter who comes back without an opener holds up the next call" {
  var round = opening_at([100])
  round.add_lifter(2)
  round.withdraw(2, start)
  _ = round.lift_next(:good_lift)
  round.reinstate(2)
  expect round.call_next(start) fails :openers_missing
  expect round.declare(2, 1, 99, start) fails :below_bar
  round.declare(2, 1, 100, start)
  expect round.lift_next(:good_lift) == (2, 100)
}

test "a stopped clock outlasts a withdrawal, and one that ends a call stops the clock" {
  var round = opening_at([100])
  round.call_next(start)
  round.declare(1, 1, 101, start + 20s)
  for _ in 0..2 {
    round.withdraw(1, start + 1m)
    round.reinstate(1)
    round.call_next(start + 1m)
    expect round.countdown == Countdown { lot: 1, used: 20s, call: Call { at: start + 1m } }
  }
}

test "a window that was used up stays shut for an automatic weight, and for nobody else" {
  window = each(0, 30)
  var round = opening_at([100, 105], Rules { ..usual_rules, change_window_seconds: window })
  _ = round.lift_next(:good_lift)
  round.call_next(start)
  round.withdraw(1, start + window * 1s)
  round.reinstate(1)
  for kg in [101, 102] { expect round.declare(1, 2, kg, start + 1m) fails :too_late }
  round.declare(2, 1, 106, start + 1m)
}

test "setting the server's clock back doesn't reopen a window that an earlier call used up" {
  var round = opening_at([100])
  round.call_next(start)
  round.withdraw(1, start + 35s)
  round.reinstate(1)
  round.call_next(start + 1m)
  expect round.declare(1, 1, 101, start - 1h) fails :too_late
  round.withdraw(1, start - 1h)
  expect round.countdown == Countdown { lot: 1, used: 35s }
}

test "a call that an earlier version saved keeps its time used, its report and its verdicts" {
  var round = opening_at([100])
  _ = round.lift_next(:no_lift)
  var ballots = Ballots()
  ballots.add(Ballot { referee: "left", verdict: :no_lift })
  call = CallV1 { lot: 1, at: start, used: 20s, lift_begun: true, ballots }
  saved = RoundV1 { rules: usual_rules, cards: round.cards, bar: 100, call, turns: 1 }

  running = Countdown { lot: 1, used: 20s, call: Call { at: start, lift_begun: true, ballots } }
  expect Round.upgrade(saved) == Round { ..round, countdown: running }
}
