// These tests break each rule in `State.rules` on purpose. The routes never do, so nothing else
// would notice if a rule were weakened or removed.
import ./sample_meet { new_meet, start }

fn meet_called_at(kg: Int) -> Meet {
  var meet = new_meet([none], opener: kg)
  meet.call_next("olga", start)
  meet
}

// Returns whether the rules let `user_id` make this edit, starting from a State in which Olga
// organizes the meet "0", and its first lifter has been called.
fn is_allowed(user_id: Str, make_edit: fn(edit State)) -> Bool {
  var before = State {}
  before.meets.put("0", meet_called_at(100))
  is_allowed_from(before, user_id, make_edit)
}

fn is_allowed_from(before: State, user_id: Str, make_edit: fn(edit State)) -> Bool {
  var after = copy before, tx = saved_state.fake_tx(user_id, start)
  make_edit(edit after)
  saved_state.run_rules(before, after, edit tx)
  tx.broken_rule is none
}

test "a meet's organizer is whoever created it" {
  expect is_allowed("bo", state => state.meets.put("1", new_meet(organizer: "bo")))
  expect not is_allowed("bo", state => state.meets.put("1", new_meet()))
}

test "only someone with a part in a meet can change it" {
  expect is_allowed("olga", state => state.meets.remove("0"))
  expect not is_allowed("bo", state => state.meets.remove("0"))
}

test "within a lift, the bar never drops" {
  (heavier, lighter) = (meet_called_at(101), meet_called_at(99))
  expect is_allowed("olga", state => state.meets.put("0", heavier))
  expect not is_allowed("olga", state => state.meets.put("0", lighter))
}

test "an organizer has at most 1,000 meets" {
  expect is_allowed("olga", state => for i in 1..1_000 { state.meets.put("{i}", new_meet()) })
  expect not is_allowed("olga", state => for i in 1..1_001 { state.meets.put("{i}", new_meet()) })
}

// Bo coaches them all.
fn meet_with_lifters(organizer: Str, count: Int) -> Meet {
  new_meet(List.filled(count, none), organizer: organizer, coach: "bo")
}

// Olga has this many lifters in all, of whom one is in the meet "0". The rest fill other meets.
fn state_with_lifters(count: Int) -> State {
  var state = State {}
  state.meets.put("0", meet_with_lifters("olga", 1))
  for first in 1..count by 200 {
    state.meets.put("{first}", meet_with_lifters("olga", min(count - first, 200)))
  }

  state
}

test "no entry takes an organizer past 10,000 lifters, and nothing else is held to that" {
  count = each(9_999, 10_000, 10_002)
  before = state_with_lifters(count)
  for (size, is_right) in [(0, true), (1, true), (2, count < 10_000), (3, false)] {
    meet = meet_with_lifters("olga", size)
    expect is_allowed_from(before, "olga", state => state.meets.put("0", meet)) == is_right
  }

  expect is_allowed_from(before, "olga", state => state.meets.put("new", new_meet()))
  own = meet_with_lifters("bo", 1)
  expect is_allowed_from(before, "bo", state => state.meets.put("new", own))
}
