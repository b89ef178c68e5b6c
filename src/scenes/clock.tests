// The countdown, and the deadline for changes.
import time
import server/scenarios { power_loss, start, wait }
import ./desk { open_desk, outcome, time_given, wait_into_call, with_server }

with scenarios

test "the marshal's call starts a countdown, and a late change leaves the order alone" {
  with_server(() => {
    desk = open_desk([100, 105])
    expect outcome(desk.call_next(by: desk.coach)) == "403 not_marshal"
    called = desk.call_next()
    expect called.text_at("call.name") == "Ana" and called.int_at("bar_kg") == 100
    called_at = time.parse(called.text_at("call.called_at")) else panic("a time is in RFC 3339")
    expect time.parse(called.text_at("call.changes_close_at")) == called_at + 30s
    expect time.parse(called.text_at("call.countdown_ends_at")) == called_at + 60s

    wait(30s)
    expect outcome(desk.declare("1/snatch/1", 110)) == "409 too_late"
    expect desk.board().json_at("call") == called.json_at("call")
    expect desk.board().json_at("waiting") == called.json_at("waiting")
  })
}

test "a change in time ends the call" {
  with_server(() => {
    desk = open_desk([100, 105])
    _ = desk.call_next()
    wait(29s)
    expect desk.declare("1/snatch/1", 110).status() == 200
    expect desk.call_next().text_at("call.name") == "Bea"
  })
}

test "after a change, the same lifter's call has only the time that was left" {
  with_server(() => {
    desk = open_desk([100, 105])
    wait_into_call(desk.call_next(), 20s)
    expect desk.declare("1/snatch/1", 101).status() == 200
    wait(30s)
    called = desk.call_next()
    expect called.int_at("call.lot") == 1 and time_given(called) == (10s, 40s)
    expect called.text_at("call.called_at") == called.text_at("now")

    wait_into_call(called, 10s)
    expect outcome(desk.declare("1/snatch/1", 102)) == "409 too_late"
    expect desk.board().json_at("call") == called.json_at("call")
    expect desk.board().json_at("waiting") == called.json_at("waiting")
  })
}

test "the time used adds up over changes, and outlasts a power failure" {
  with_server(() => {
    desk = open_desk([100, 105])
    for (delay, kg) in [(20s, 101), (5s, 102)] {
      wait_into_call(desk.call_next(), delay)
      expect desk.declare("1/snatch/1", kg).status() == 200
    }

    power_loss()
    start([])
    called = desk.call_next()
    expect called.int_at("call.lot") == 1 and time_given(called) == (5s, 35s)
  })
}

test "once someone else has been called, a lifter has the full time again" {
  with_server(() => {
    desk = open_desk([100, 105])
    _ = desk.call_next()
    for (delay, attempt, kg, next) in [(20s, "1/snatch/1", 111, 2), (10s, "2/snatch/1", 115, 1)] {
      wait(delay)
      expect desk.declare(attempt, kg).status() == 200
      called = desk.call_next()
      expect called.int_at("call.lot") == next and time_given(called) == (30s, 60s)
    }
  })
}

test "a deadline that has passed outlasts a withdrawal and a restart" {
  with_server(() => {
    desk = open_desk([100, 130])
    first = desk.call_next()
    wait_into_call(first, 35s)
    _ = desk.withdraw("1/snatch")
    wait_into_call(first, 50s)
    _ = desk.reinstate("1/snatch")
    power_loss()
    start([])

    expect outcome(desk.declare("1/snatch/1", 103)) == "409 too_late"
    expect desk.coach.get(desk.meet).json_at("lifters.0.snatch.next")
      == `{"attempt":1,"kg":100,"declared":true,"changes_left":2}`
    expect desk.declare("1/snatch/1", 100).status() == 200

    called = desk.call_next()
    expect called.int_at("call.lot") == 1 and called.int_at("bar_kg") == 100
    expect time_given(called) == (-5s, 25s)
    expect outcome(desk.declare("1/snatch/1", 103)) == "409 too_late"
  })
}

test "a lifter who comes back after someone else's call has the full time" {
  with_server(() => {
    desk = open_desk([100, 130])
    first = desk.call_next()
    desk.declare_all([("2/snatch/1", 100)])
    wait_into_call(first, 35s)
    _ = desk.withdraw("1/snatch")
    other = desk.call_next()
    expect other.int_at("call.lot") == 2 and time_given(other) == (30s, 60s)

    _ = desk.reinstate("1/snatch")
    desk.declare_all([("1/snatch/1", 101)])
    for referee in desk.referees[..2] { _ = desk.judge(referee, "2/snatch/1", "good_lift") }
    called = desk.call_next()
    expect called.int_at("call.lot") == 1 and called.int_at("bar_kg") == 101
    expect time_given(called) == (30s, 60s)
  })
}

test "a call, its deadline and the changes used outlast a power failure" {
  with_server(() => {
    desk = open_desk([100, 105])
    for kg in [106, 107] { _ = desk.declare("2/snatch/1", kg) }
    called = desk.call_next()
    power_loss()
    wait(30s)
    start([])
    expect desk.board().json_at("call") == called.json_at("call")
    expect outcome(desk.declare("1/snatch/1", 110)) == "409 too_late"
    expect outcome(desk.declare("2/snatch/1", 110)) == "409 no_changes_left"
  })
}
