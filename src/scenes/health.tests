// The health check.
import server/scenarios { anonymous, kill, set_disk_fault, start, wait }
import ./desk { open_desk, outcome, with_key, with_server }
import ./every_write { all_writes }

with scenarios

// The health check's status, a second from now.
fn health() -> Int {
  wait(1s)
  anonymous().get("/healthz").status()
}

test "once a write couldn't be saved, the health check fails until a restart" {
  with_server(() => {
    desk = open_desk([100, 130])
    _ = desk.call_next()
    expect health() == 200
    expect outcome(desk.call_next()) == "409 call_open" and health() == 200

    set_disk_fault(:error)
    expect desk.declare("2/snatch/1", 131).status() == 503 and health() == 503
    expect desk.board().status() == 200 and health() == 503

    kill()
    set_disk_fault(:ok)
    start([])
    expect health() == 200
  })
}

test "any route's failed write fails the health check, and any route's saved write mends it" {
  set_time_limit(120s)
  with_server(() => {
    desk = open_desk([100, 105])
    for write in all_writes(desk) {
      set_disk_fault(:error)
      expect write.send().status() == 503 and health() == 503
      set_disk_fault(:ok)
      expect health() == 503
      expect write.send().status() < 300 and health() == 200
    }
  })
}

test "a write that a store which is already down turns away fails the health check" {
  with_server(() => {
    desk = open_desk([100, 130])
    _ = desk.call_next()

    // The server notes who was seen, and that's the first write to fail.
    wait(2m)
    set_disk_fault(:error)
    _ = desk.board()
    wait(2m)
    expect health() == 200
    expect outcome(desk.declare("2/snatch/1", 131)) == "503 unavailable" and health() == 503
  })
}

test "a refusal, a repeat or a full disk leaves the health check as it was" {
  with_server(() => {
    desk = open_desk([100, 105])
    call = with_key(desk.marshal, "call").new_request("POST", "{desk.meet}/calls", "")
    expect call.send().status() == 201
    for status in [200, 503] {
      expect call.send().status() == 201 and health() == status
      expect outcome(desk.call_next()) == "409 call_open" and health() == status
      expect anonymous().post("/login", "name=coach&password=wrong", :form).status() == 401
      expect health() == status

      set_disk_fault(:full)
      expect desk.declare("2/snatch/1", 110).status() == 507 and health() == status

      set_disk_fault(:error)
      expect desk.declare("2/snatch/1", 110).status() == 503
      set_disk_fault(:ok)
      expect health() == 503
    }
  })
}

test "when the disk fails among several writes, those that were saved first don't hide it" {
  with_server(() => {
    desk = open_desk([100, 130])
    _ = desk.call_next()
    set_disk_fault(:error_after(1), optional: true)
    replies = simulate(only: [], () => desk.judge_together())
    expect health() == if replies.all(reply => reply.status() == 200) { 200 } else { 503 }
  })
}
