// Plays whole meets at random, on the real code and on a plain model, and compares the board, the
// results and the lifter's card after every step. The model keeps only a log of what was accepted,
// and works everything out from that. It's written from SPEC.md, README.md and NOTES.md, and has to
// stay clear of the code that it checks.
import random
import ./card { Kg }
import ./meet { AttemptId, Category, Lift, Lifter, Meet, Officials }
import ./results { Ranking }
import ./rules { Rules }
import ./sample_meet { new_meet, person }
import ./views

type Event =
  | declared(lot: Int, attempt: Int, kg: Int, second: Int)
  | called(lot: Int, attempt: Int, kg: Int, second: Int)
  | began(lot: Int, attempt: Int)
  | judged(lot: Int, attempt: Int, referee: Text, is_good: Bool, seat: Int)
  | withdrew(lot: Int, second: Int)
  | reinstated(lot: Int)

const lots = [3, 1, 2]

// The first three are seated at the start.
const referees = ["left", "center", "right", "relief", "reserve"]

// One lift.
data Model { rules: Rules, log: List<Event> = [] }

fn Model.votes(self, lot: Int, attempt: Int) -> List<(Text, Bool, Int)> {
  @log.filter_map(event => match event {
    :judged(who, number, referee, is_good, seat) if who == lot and number == attempt =>
      some((copy referee, is_good, seat))
    else => none
  })
}

fn Model.has_majority(self, lot: Int, attempt: Int, is_good: Bool) -> Bool {
  @votes(lot, attempt).count(vote => vote.1 == is_good) >= 2
}

fn Model.attempt(self, lot: Int) -> Int {
  1 + [1, 2, 3].count(
    number => @has_majority(lot, number, true) or @has_majority(lot, number, false)
  )
}

fn Model.is_withdrawn(self, lot: Int) -> Bool {
  at = @log.find_last_where(event => event is :withdrew(who, _) and who == lot) else return false
  not @log[at..].has(:reinstated(lot))
}

fn Model.is_in(self, lot: Int) -> Bool { @attempt(lot) <= 3 and not @is_withdrawn(lot) }

fn Model.is_reported(self, lot: Int) -> Bool { @log.has(:began(lot, @attempt(lot))) }

fn Model.has_lifted(self, lot: Int) -> Bool {
  @is_reported(lot) or not @votes(lot, @attempt(lot)).is_empty()
}

fn Model.declarations(self, lot: Int, attempt: Int) -> List<Int> {
  @log.filter_map(event => match event {
    :declared(who, number, kg, _) if who == lot and number == attempt => some(kg)
    else => none
  })
}

fn Model.weight(self, lot: Int, attempt: Int) -> Int? {
  if @declarations(lot, attempt).last() is some(kg) { return kg }
  if attempt == 1 { return none }
  previous = try @weight(lot, attempt - 1)
  if @has_majority(lot, attempt - 1, true) { previous + 1 } else { previous }
}

fn Model.heaviest_called(self) -> Int? {
  @log.filter_map(event => if event is :called(_, _, kg, _) { some(kg) } else { none }).max()
}

// The lot and the second of the last call, unless something has ended it since.
fn Model.open_call(self) -> (Int, Int)? {
  at = try @log.find_last_where(event => event is :called(_, _, _, _))
  :called(lot, attempt, kg, second) = @log[at] else panic("that was a call")
  was_changed =
    @log[at..].any(event => event is :declared(who, _, new_kg, _) and who == lot and new_kg != kg)
  was_withdrawn = @log[at..].any(event => event is :withdrew(who, _) and who == lot)
  if was_changed or was_withdrawn or @attempt(lot) != attempt { none } else { (lot, second) }
}

// The seconds that the last call's attempt has used, apart from a call that's still open. They're
// from the unbroken run of its calls, each of which lasted until a new weight or a withdrawal.
fn Model.seconds_used(self) -> Int {
  var used = 0, last_called: (Int, Int)? = none, running: (Int, Int)? = none
  for event in @log {
    if event is :called(lot, attempt, kg, second) {
      if last_called != (lot, attempt) { used = 0 }
      last_called = (lot, attempt)
      running = (kg, second)
    } else if event is :declared(lot, attempt, kg, second)
        and last_called == (lot, attempt)
        and running is some((called_kg, since))
        and kg != called_kg {
      used += second - since
      running = none
    } else if event is :withdrew(lot, second)
        and last_called?.0 == lot
        and running is some((_, since)) {
      used += second - since
      running = none
    }
  }

  used
}

// Each waiting lifter's weight, attempt, previous call's position in the log and lot, in order.
fn Model.waiting(self) -> List<(Int, Int, Int, Int)> {
  lots
    .filter_map(lot => {
      if not @is_in(lot) or @open_call()?.0 == lot { return none }
      attempt = @attempt(lot)
      previous = @log.find_last_where(
        event => event is :called(who, number, _, _) and who == lot and number == attempt - 1
      )
      some((try @weight(lot, attempt), attempt, previous else -1, lot))
    })
    .sorted()
}

// The lot and the weight of each good lift, in the order that they were made.
fn Model.good_lifts(self) -> List<(Int, Int)> {
  var made = List<(Int, Int)>()
  for at, event in @log {
    :called(lot, attempt, kg, _) = event else continue
    is_called_again = @log[at + 1..].any(
      later => later is :called(who, number, _, _) and (who, number) == (lot, attempt)
    )
    if not is_called_again and @has_majority(lot, attempt, true) { made.push((lot, kg)) }
  }

  made
}

// Replays good lifts onto a list of lots and results, which is in order of place. `start` has what
// is added to each lifter's weights, and leaves out those who can't be placed.
fn placed_after(made: [(Int, Int)], start: Map<Int, Int>) -> List<(Int, Int)> {
  var placed = List<(Int, Int)>()
  for (lot, kg) in made {
    reached = kg + (start.get(lot) else continue)
    if placed.any(((who, held)) => who == lot and held >= reached) { continue }
    placed.retain(((who, _)) => who != lot)
    placed.insert(placed.count(((_, held)) => held >= reached), (lot, reached))
  }

  placed
}

// Tries each weight in turn.
fn lightest_for(made: [(Int, Int)], start: Map<Int, Int>, lot: Int, place: Int, bar: Int) -> Int? {
  if not start.has(lot) or is_within(placed_after(made, start), lot, place) { return none }
  for kg in bar..=1_000 {
    if is_within(placed_after(made + [(lot, kg)], start), lot, place) { return kg }
  }

  none
}

fn is_within(placed: [(Int, Int)], lot: Int, place: Int) -> Bool {
  placed.find_where(((who, _)) => who == lot) is some(at) and at < place
}

fn Model.is_other_weight(self, lot: Int, attempt: Int, kg: Kg?) -> Bool {
  kg is some(named) and @weight(lot, attempt) != Int(named)
}

// Each of the next six returns whether the request is accepted.
fn Model.declare(edit self, lot: Int, attempt: Int, kg: Int, second: Int) -> Bool {
  if not @is_in(lot) or attempt != @attempt(lot) { return false }
  earlier = @declarations(lot, attempt)
  if earlier.last() == kg { return true }
  if earlier.size > @rules.changes_allowed or kg < (@heaviest_called() else 0) { return false }
  if @open_call() is some((called, since)) and called == lot {
    if @seconds_used() + second - since >= @rules.change_window_seconds { return false }
    if @has_lifted(lot) { return false }
  } else if @log.last_where(event => event is :called(_, _, _, _))
        is some(:called(who, number, _, _))
      and (who, number) == (lot, attempt) {
    if @seconds_used() >= @rules.change_window_seconds { return false }
  }

  @log.push(:declared(lot, attempt, kg, second))
  true
}

fn Model.call_next(edit self, second: Int) -> Bool {
  if @open_call() is not none { return false }
  if lots.any(lot => @is_in(lot) and @weight(lot, 1) is none) { return false }
  (kg, attempt, _, lot) = @waiting().first() else return false
  @log.push(:called(lot, attempt, kg, second))
  true
}

fn Model.report_start(edit self, lot: Int, attempt: Int, kg: Kg?) -> Bool {
  if @open_call()?.0 != lot or attempt != @attempt(lot) { return false }
  if @is_other_weight(lot, attempt, kg) { return false }
  @log.push(:began(lot, attempt))
  true
}

fn Model.judge(
  edit self,
  lot: Int,
  attempt: Int,
  referee: Str,
  is_good: Bool,
  seat: Int,
  kg: Kg?,
) -> Bool {
  is_called = @open_call()?.0 == lot and attempt == @attempt(lot)
  if not is_called and attempt >= @attempt(lot) { return false }
  if @is_other_weight(lot, attempt, kg) { return false }
  if @votes(lot, attempt).first_where(vote => vote.0 == referee) is some(vote) {
    return vote.1 == is_good
  }

  if @votes(lot, attempt).any(vote => vote.2 == seat) { return false }
  @log.push(:judged(lot, attempt, referee, is_good, seat))
  true
}

fn Model.withdraw(edit self, lot: Int, second: Int) -> Bool {
  if @attempt(lot) > 3 { return false }
  if @open_call()?.0 == lot and @has_lifted(lot) { return false }
  @log.push(:withdrew(lot, second))
  true
}

// `rivals` has everyone in the lifter's category.
fn Model.reinstate(edit self, lot: Int, rivals: [Int], is_next_lift_called: Bool) -> Bool {
  if not @is_withdrawn(lot) or is_next_lift_called { return false }
  if @weight(lot, @attempt(lot)) is some(kg) and kg < (@heaviest_called() else 0) { return false }
  is_anyone_placed = @good_lifts().any(((who, _)) => rivals.has(who))
  if is_anyone_placed and not rivals.any(rival => @is_in(rival)) { return false }
  @log.push(:reinstated(lot))
  true
}

fn seat_first_three(edit meet: Meet, names: [Str]) {
  panel = [person(names[0]), person(names[1]), person(names[2])]
  meet.appoint("olga", Officials { marshal: person("marshal"), referees: panel })
}

// The lots are entered out of order, and the marshal and the coach have no other part.
fn meet_to_play(rules: Rules, categories: Map<Int, Category?>) -> Meet {
  var meet = new_meet(rules: rules)
  seat_first_three(edit meet, referees)
  for lot in lots {
    meet.enter("olga", lot, Lifter {
      name: "{lot}",
      coach: person("coach"),
      category: categories[lot],
    })
  }

  meet
}

fn is_accepted<E>(request: fn() fails E) -> Bool {
  request() catch _ { return false }
  true
}

fn lift_under_way(models: [Model]) -> Lift? {
  Lift.all.first_where(lift => lots.any(lot => models[Int(lift)].is_in(lot)))
}

fn expect_same_board(meet: Meet, models: [Model], now: Moment) {
  board = views.board(meet, now)
  expect board.lift == lift_under_way(models)
  model = models[Int(board.lift else return)]
  expect board.bar_kg == model.heaviest_called()
  expect board.call?.lot == model.open_call()?.0
  if board.call is some(call) and model.open_call() is some((lot, second)) {
    expect call.attempt == model.attempt(lot) and call.called_at == Moment.from_seconds(second)
    began = Moment.from_seconds(second - model.seconds_used())
    expect call.changes_close_at == began + model.rules.change_window_seconds * 1s
    expect call.countdown_ends_at == began + model.rules.countdown_seconds * 1s
    expect call.lift_begun == model.is_reported(lot)
    expect call.verdicts_in == model.votes(lot, model.attempt(lot)).size
  }

  expect board.waiting.map(queued => (Int(queued.kg), queued.attempt, Int(queued.lot)))
    == model.waiting().map(((kg, attempt, _, lot)) => (kg, attempt, lot))
}

fn expect_same_card(meet: Meet, lift: Lift, model: Model, lot: Int) {
  card = views.of_card(meet, lift, lot)
  number = model.attempt(lot)
  expect card.attempts.size == number - 1 and card.withdrawn == model.is_withdrawn(lot)
  for at, shown in card.attempts {
    expect model.weight(lot, at + 1) == Int(shown.kg)
    expect model.has_majority(lot, at + 1, shown.decision is :good_lift)
    expect shown.verdicts.map(verdict => verdict is :good_lift)
      == model.votes(lot, at + 1).map(vote => vote.1)
  }

  expect card.next.map(ask => Int(ask.kg))
    == if model.is_in(lot) { model.weight(lot, number) } else { none }
  ask = card.next else return
  declarations = model.declarations(lot, number).size
  expect ask.attempt == number and ask.declared == (declarations > 0)
  expect ask.changes_left == model.rules.changes_allowed - max(declarations - 1, 0)
}

fn expect_same_ranking(
  shown: Ranking,
  models: [Model],
  lift: Lift,
  start: Map<Int, Int>,
  members: [Int],
) {
  model = models[Int(lift)]
  (made, bar) = (model.good_lifts(), model.heaviest_called() else 1)
  placed = placed_after(made, start)
  rest = members.filter(lot => not is_within(placed, lot, placed.size))
  expect shown.lifters.map(lifter => Int(lifter.lot)) == placed.map(((lot, _)) => lot) + rest
  for at, lifter in shown.lifters {
    expect lifter.name == "{lifter.lot}" and lifter.kg.map(kg => Int(kg)) == placed.get(at)?.1
    expect lifter.place == if at < placed.size { some(at + 1) } else { none }
    may_lift = lift_under_way(models) == lift and model.is_in(lifter.lot)
    expect lifter.needs.map(need => need.map(kg => Int(kg))) == [1, 2, 3].map(place => if may_lift {
      lightest_for(made, start, lifter.lot, place, bar)
    } else {
      none
    })
  }
}

// In the order that the results list them.
const category_names: List<Category?> = ["M102", "M89", none]

fn expect_same_results(meet: Meet, models: [Model], categories: Map<Int, Category?>) {
  shown = results.of_meet(meet).categories
  expect shown.map(each_one => copy each_one.category)
    == category_names.filter(name => categories.values().has(name))
  for rankings in shown {
    members = lots.filter(lot => categories[lot] == rankings.category).sorted()
    from_zero = Map.of(members, lot => (lot, 0))
    from_snatch = Map.of_pairs(placed_after(models[0].good_lifts(), from_zero))
    expect_same_ranking(rankings.snatch, models, :snatch, from_zero, members)
    expect_same_ranking(rankings.clean_and_jerk, models, :clean_and_jerk, from_zero, members)
    expect_same_ranking(rankings.total, models, :clean_and_jerk, from_snatch, members)

    is_over = models.map(model => not members.any(lot => model.is_in(lot)))
    expect [rankings.snatch.final, rankings.clean_and_jerk.final, rankings.total.final]
      == [is_over[0], is_over[1], is_over[0] and is_over[1]]
  }
}

// What an official says is on the bar: nothing, the attempt's weight, or that of any earlier call.
fn named_weight(edit rng: random.Rng, model: Model, lot: Int, attempt: Int) -> Kg? {
  called =
    model.log.filter_map(event => if event is :called(_, _, kg, _) { some(kg) } else { none })
  match rng.below(5) {
    0 | 1 => none
    2 | 3 => Kg.of(try model.weight(lot, attempt))
    else => Kg.of(try rng.choice(called))
  }
}

// With `has_mistakes`, withdrawals are common, and the marshal often tries to take one back.
fn play_meet(edit rng: random.Rng, rules: Rules, has_mistakes: Bool) {
  // Most lifters share a category, so that there are places to compete for.
  usual = rng.below(3)
  categories = Map.of(
    lots,
    lot => (lot, copy category_names[if rng.below(4) == 0 { rng.below(3) } else { usual }]),
  )
  var second = 0
  var meet = meet_to_play(rules, categories)
  var models = [Model { rules }, Model { rules }]
  var panel = referees
  while lift_under_way(models) is some(current) {
    second += rng.below(2)
    now = Moment.from_seconds(second)

    // Most requests are about the lift, the lifter and the attempt that are up, at close weights.
    lift = if rng.below(10) == 0 { Lift.all[rng.below(2)] } else { current }
    is_next_lift_called = lift is :snatch and models[1].heaviest_called() is not none
    edit model = models[Int(lift)]
    lot = if model.open_call() is some((called, _)) and rng.below(2) == 0 {
      called
    } else {
      lots[rng.below(3)]
    }

    number = if rng.below(5) == 0 { 1 + rng.below(3) } else { min(model.attempt(lot), 3) }
    attempt = AttemptId { lot, lift, number }
    match rng.below(if has_mistakes { 250 } else { 200 }) {
      0 | 200..=209 => expect is_accepted(() => meet.withdraw("coach", lot, lift, now))
        == model.withdraw(lot, second)
      1..=80 => {
        // A few go well above the bar, so that someone else can change and still be next.
        kg = (model.heaviest_called() else 100)
          - 1
          + rng.below(if rng.below(4) == 0 { 20 } else { 4 })
        expect is_accepted(() => meet.declare("coach", attempt, kg, now))
          == model.declare(lot, number, kg, second)
      }
      81..=110 => {
        expect is_accepted(() => meet.call_next("marshal", now))
          == models[Int(current)].call_next(second)
      }
      111..=125 => {
        panel.swap(rng.below(3), rng.below(panel.size))
        seat_first_three(edit meet, panel)
      }
      126..=140 => {
        kg = named_weight(edit rng, model, lot, number)
        expect is_accepted(() => meet.report_start("marshal", attempt, kg))
          == model.report_start(lot, number, kg)
      }
      210..=249 => {
        rivals = lots.filter(other => categories[other] == categories[lot])
        expect is_accepted(() => meet.reinstate("marshal", lot, lift))
          == model.reinstate(lot, rivals, is_next_lift_called)
      }
      else => {
        (seat, is_good) = (rng.below(3), rng.below(2) == 0)
        referee = panel[seat]
        kg = named_weight(edit rng, model, lot, number)
        expect is_accepted(
          () => meet.judge(referee, attempt, if is_good { :good_lift } else { :no_lift }, kg)
        ) == model.judge(lot, number, referee, is_good, seat, kg)
      }
    }

    expect_same_card(meet, lift, models[Int(lift)], lot)
    expect_same_board(meet, models, now)
    expect_same_results(meet, models, categories)
  }
}

test "a whole meet agrees with the model" (seed: u64) {
  set_time_limit(120s)
  var rng = random.new(seed)
  for changes_allowed in 0..=3 {
    for change_window_seconds in [rng.below(6), 20] {
      rules = Rules { changes_allowed, countdown_seconds: 20, change_window_seconds }
      for has_mistakes in [false, true] { play_meet(edit rng, rules, has_mistakes) }
    }
  }
}
