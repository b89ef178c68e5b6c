// Starts the server on data that earlier versions saved. Each journal in old_data/ is the file
// data/state.1 from a scene of that version, without the zeros at its end. Never regenerate one.
import server/scenarios { wait }
import ../main
import ./desk { Desk, log_in, outcome, time_given }

with scenarios

// Runs `scene` with a desk for each of the organizer's meets, oldest first.
fn with_journal(journal: [u8], scene: fn([Desk])) {
  scenarios.run(main.main, files: [("data/state.1", journal)], () => {
    wait(5s)  // Every scene starts at the same time, so this passes the journal's last write.
    (organizer, marshal, coach) = (log_in("organizer"), log_in("marshal"), log_in("coach"))
    referees = ["left", "center", "right"].map(name => log_in(name))
    listed = organizer.get("/meets")
    paths =
      List.filled_by(listed.int_at("meets.size"), at => "/meets/{listed.text_at("meets.{at}.id")}")
    scene(paths.reversed().map(meet => Desk { meet, organizer, marshal, coach, referees }))
  })
}

// Two meets, from commit 4faff71, whose lots 1 and 2 opened at 100 and 105 kg. In the first, lot 1
// changed to 101, and was withdrawn 2 seconds into their call. In the second, lot 1 was called, and
// has a good lift from the left referee.
const withdrawal_and_verdict: [u8] = embed "old_data/withdrawal_and_verdict.journal"

// What that version showed of each: the meet, its order with `now` left blank, and its results.
const shown_then: [u8] = embed "old_data/withdrawal_and_verdict.replies"

test "a saved withdrawal, stopped clock and open call are shown as before, and carry on" {
  with_journal(withdrawal_and_verdict, desks => {
    var shown = ""
    for desk in desks {
      board = desk.board()
      shown.add("{desk.marshal.get(desk.meet).body}\n")
      shown.add("{board.body.replace("\"now\":{board.json_at("now")}", `"now":""`)}\n")
      shown.add("{desk.results().body}\n")
    }

    expect shown == shown_then.utf8_lossy()

    [withdrawn, judged] = desks else panic("two meets were saved")
    expect withdrawn.reinstate("1/snatch").json_at("next")
      == `{"attempt":1,"kg":101,"declared":true,"changes_left":1}`
    called = withdrawn.call_next()
    expect called.int_at("call.lot") == 1 and time_given(called) == (28s, 58s)

    expect judged.judge(judged.referees[1], "1/snatch/1", "good_lift").json_at("attempts")
      == `[{"kg":100,"decision":"good_lift","verdicts":["good_lift","good_lift"]}]`
  })
}

// One meet with the same openers, from commit 30bcbbe, which had no seats, categories or stopped
// clocks. Lot 2 was withdrawn. Then lot 1 was called, and has a good lift from the left referee.
const first_release: [u8] = embed "old_data/first_release.journal"

test "in the first release's data, a call carries on and a withdrawal stands" {
  with_journal(first_release, desks => {
    [desk] = desks else panic("one meet was saved")
    board = desk.board()
    expect board.int_at("call.lot") == 1 and board.int_at("call.verdicts_in") == 1
    expect time_given(board) == (30s, 60s) and board.json_at("call.lift_begun") == "false"

    for _ in 0..2 {
      expect outcome(desk.reinstate("2/snatch")) == "409 withdrawal_stands"
      expect desk.withdraw("2/snatch").json_at("withdrawn") == "true"
    }

    expect desk.judge(desk.referees[1], "1/snatch/1", "good_lift").int_at("next.kg") == 101
  })
}
