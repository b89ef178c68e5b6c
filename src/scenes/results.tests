// The places, and the weights that lifters need.
import tasks
import server/scenarios { power_loss, start }
import ./desk { column, open_desk, outcome, rankings, sign_up, split_verdicts, with_server }

with scenarios

test "before any call, each category lists its lifters by lot, for the meet's people alone" {
  with_server(() => {
    desk = open_desk()
    expect desk.results().body == `{"categories":[]}`
    _ = desk.enter(4, "Di", "M89")
    _ = desk.enter(2, "Bea")
    _ = desk.enter(3, "Cy", "M102")
    _ = desk.enter(1, "Ana", "M89")
    expect column(desk.results(), "categories", "category") == `"M102", "M89", null`
    expect desk.finals() == ""
    for ranking in rankings {
      expect desk.places("1.{ranking}") == "1: null #null, 4: null #null"
    }

    for category, size in [1, 2, 1] {
      for ranking in rankings {
        each_needs = if ranking == "snatch" { "[1,1,1]" } else { "[null,null,null]" }
        expect desk.needs("{category}.{ranking}") == List.filled(size, each_needs).join(", ")
      }
    }

    expect desk.results().json_at("categories.2.snatch")
      == `{"final":false,"lifters":[{"lot":2,"name":"Bea","kg":null,"place":null,"needs":[1,1,1]}]}`
    for person in [desk.organizer, desk.referees[0], desk.coach] {
      expect person.get("{desk.meet}/results").body == desk.results().body
    }

    expect outcome(sign_up("outsider").get("{desk.meet}/results")) == "404 not_found"
  })
}

test "categories are told apart and sorted by their bytes, and show a correction" {
  with_server(() => {
    desk = open_desk(categories: ["😀", none, "null", "a", "Ａ", "B 1", "B", "gone"])
    _ = desk.correct(8, "Hal", "a")
    expect column(desk.results(), "categories", "category")
      == `"B", "B 1", "a", "null", "Ａ", "😀", null`
    expect column(desk.results(), "categories.2.total.lifters", "name") == `"Di", "Hal"`
  })
}

test "whoever made a weight first is ahead, even once they've made it again" {
  with_server(() => {
    desk = open_desk(categories: [none, none])
    desk.declare_all([("2/snatch/1", 100)])
    desk.make("1/snatch/1", 95)
    desk.declare_all([("1/snatch/2", 100)])
    desk.make("2/snatch/1", 100)
    desk.make("1/snatch/2", 100)
    expect desk.places("0.snatch") == "2: 100 #1, 1: 100 #2"
    expect desk.needs("0.snatch") == "[null,null,null], [101,null,null]"

    before = desk.results().body
    desk.declare_all([("1/snatch/3", 105)])
    desk.make("2/snatch/2", 100)
    expect desk.results().body == before
  })
}

test "a tie in the total goes to the earlier clean and jerk, and results outlast a restart" {
  with_server(() => {
    desk = open_desk(categories: [none, none, none])
    desk.declare_all([("2/snatch/1", 100), ("3/snatch/1", 105)])
    for (lot, kg) in [(1, 95), (2, 100), (3, 105)] {
      desk.make("{lot}/snatch/1", kg)
      _ = desk.withdraw("{lot}/snatch")
    }

    expect desk.places("0.snatch") == "3: 105 #1, 2: 100 #2, 1: 95 #3"
    expect desk.finals() == "0.snatch"

    desk.declare_all([("1/clean_and_jerk/1", 125), ("2/clean_and_jerk/1", 120)])
    for (lot, kg) in [(3, 115), (2, 120)] {
      desk.make("{lot}/clean_and_jerk/1", kg)
      desk.declare_all([("{lot}/clean_and_jerk/2", 130)])
    }

    expect desk.places("0.total") == "3: 220 #1, 2: 220 #2, 1: null #null"
    expect desk.needs("0.total") == "[null,null,null], [121,null,null], [126,126,120]"
    expect desk.places("0.clean_and_jerk") == "2: 120 #1, 3: 115 #2, 1: null #null"
    expect desk.needs("0.clean_and_jerk") == "[null,null,null], [121,null,null], [121,120,120]"

    desk.make("1/clean_and_jerk/1", 125)
    expect desk.places("0.total") == "3: 220 #1, 2: 220 #2, 1: 220 #3"
    expect desk.needs("0.total") == "[null,null,null], [125,null,null], [126,126,null]"
    desk.make("1/clean_and_jerk/2", 126)
    expect desk.places("0.total") == "1: 221 #1, 3: 220 #2, 2: 220 #3"
    expect desk.finals() == "0.snatch"

    before = desk.results().body
    power_loss()
    start([])
    expect desk.results().body == before
  })
}

test "a lifter who made no snatch has no total, but is placed in the clean and jerk" {
  with_server(() => {
    desk = open_desk([100, 110])
    desk.declare_all([("1/clean_and_jerk/1", 130)])
    for number in 1..=3 { expect desk.lift_next("no_lift") == "1/snatch/{number} 100" }
    for (lift, kg) in [("snatch", 110), ("clean_and_jerk", 120)] {
      desk.make("2/{lift}/1", kg)
      _ = desk.withdraw("2/{lift}")
    }

    expect desk.needs("0.clean_and_jerk") == "[null,null,null], [121,120,120]"
    expect desk.needs("0.total") == "[null,null,null], [null,null,null]"
    desk.make("1/clean_and_jerk/1", 130)
    expect desk.places("0.clean_and_jerk") == "1: 130 #1, 2: 120 #2"
    expect desk.places("0.total") == "2: 230 #1, 1: null #null"
  })
}

test "a category's ranking is final while others are still lifting" {
  with_server(() => {
    desk = open_desk(categories: ["A", "B"])
    desk.declare_all([("2/snatch/1", 100)])
    for number in 1..=3 { desk.make("1/snatch/{number}", 49 + number) }
    expect desk.places("0.snatch") == "1: 52 #1" and desk.finals() == "0.snatch"
    expect desk.needs("1.snatch") == "[52,52,52]"

    // The total waits for the snatch too.
    _ = desk.withdraw("2/clean_and_jerk")
    expect desk.finals() == "0.snatch, 1.clean_and_jerk"

    for card in ["2/snatch", "1/clean_and_jerk"] { _ = desk.withdraw(card) }
    expect desk.finals()
      == "0.snatch, 0.clean_and_jerk, 0.total, 1.snatch, 1.clean_and_jerk, 1.total"
    expect rankings.map(name => desk.places("0.{name}")).join("; ")
      == "1: 52 #1; 1: null #null; 1: null #null"
    for name in rankings { expect desk.places("1.{name}") == "2: null #null" }
  })
}

test "an attempt doesn't show in the results until it's decided" {
  with_server(() => {
    desk = open_desk([1_000, 1_000])
    _ = desk.call_next()
    expect desk.places("0.snatch") == "1: null #null, 2: null #null"
    expect desk.needs("0.snatch") == "[1000,1000,1000], [1000,1000,1000]"

    (before, saved) = (desk.results().body, scenarios.stored_rows())
    expect desk.results().body == before and scenarios.stored_rows() == saved
    for seat in 0..2 {
      _ = desk.judge(desk.referees[seat], "1/snatch/1", split_verdicts[seat])
      expect desk.results().body == before
    }

    _ = desk.judge(desk.referees[2], "1/snatch/1", "good_lift")
    expect desk.places("0.snatch") == "1: 1000 #1, 2: null #null"
    expect desk.needs("0.snatch") == "[null,null,null], [null,1000,1000]"
  })
}

test "an automatic weight over 1,000 kg counts, but nobody is told to lift one" {
  with_server(() => {
    desk = open_desk([1_000, 1_000])
    for verdict in ["good_lift", "good_lift", "no_lift", "good_lift"] {
      _ = desk.lift_next(verdict)
    }

    expect desk.places("0.snatch") == "2: 1001 #1, 1: 1000 #2"
    expect desk.needs("0.snatch") == "[null,null,null], [null,null,null]"
  })
}

test "the results count a lifter who is back as lifting again" {
  with_server(() => {
    desk = open_desk([100, 105, 110])
    desk.make("1/snatch/1", 100)
    _ = desk.withdraw("2/snatch")
    expect desk.needs("0.snatch") == "[null,null,null], [null,null,null], [101,100,100]"
    _ = desk.reinstate("2/snatch")
    expect desk.needs("0.snatch") == "[null,null,null], [101,100,100], [101,100,100]"
    expect desk.places("0.snatch") == "1: 100 #1, 2: null #null, 3: null #null"
  })
}

test "results that are read as a lift is decided are from before it or after it" {
  with_server(() => {
    desk = open_desk([100, 105])
    _ = desk.call_next()
    before = desk.results().body
    (_, during) = simulate(
      only: [],
      () => tasks.all(() => desk.judge_together(), () => desk.coach.get("{desk.meet}/results")),
    )
    expect desk.places("0.snatch") == "1: 100 #1, 2: null #null"
    expect during.body == before or during.body == desk.results().body
  })
}
