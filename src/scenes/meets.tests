// Creating, listing and deleting meets, and appointing their officials.
import server/scenarios { anonymous }
import ./desk { Desk, appoint, create_meet, open_desk, outcome, sign_up, usual_rules, with_server }

with scenarios

test "whoever creates a meet organizes it, and sets its rules" {
  with_server(() => {
    created = create_meet(sign_up("olga"), "Open")
    expect created.status() == 201
    expect created.text_at("organizer") == "olga" and created.json_at("rules") == usual_rules
    expect create_meet(anonymous(), "Open").status() == 401
  })
}

test "rules that make no sense are refused" {
  with_server(() => {
    olga = sign_up("olga")
    for rules in [
      `{"changes_allowed":-1,"countdown_seconds":60,"change_window_seconds":30}`,
      `{"changes_allowed":2,"countdown_seconds":0,"change_window_seconds":0}`,
      `{"changes_allowed":2,"countdown_seconds":60,"change_window_seconds":61}`,
      `{"changes_allowed":2,"countdown_seconds":60}`,
    ] {
      expect create_meet(olga, "Open", rules).status() == 400
    }
  })
}

test "only the organizer appoints officials, and the referees are three people" {
  with_server(() => {
    Desk { meet, organizer, marshal, .. } = open_desk()
    expect outcome(appoint(marshal, meet, "marshal", ["marshal", "left", "right"]))
      == "403 not_organizer"
    expect outcome(appoint(organizer, meet, "marshal", ["left", "LEFT", "right"]))
      == "400 same_referee"
    expect outcome(appoint(organizer, meet, "nobody", ["left", "center", "right"]))
      == "400 no_such_account"
    expect appoint(organizer, meet, "marshal", ["left", "right"]).status() == 400
    expect marshal.get(meet).json_at("officials")
      == `{"marshal":"marshal","referees":["left","center","right"]}`
  })
}

test "a meet is seen by those who have a part in it, for as long as they do" {
  with_server(() => {
    Desk { meet, organizer, marshal, .. } = open_desk()
    relief = sign_up("relief")
    expect marshal.get("/meets").text_at("meets.0.name") == "open"
    expect relief.get(meet).status() == 404 and relief.get("/meets").int_at("meets.size") == 0

    _ = appoint(organizer, meet, "relief", ["left", "center", "right"])
    expect relief.get(meet).status() == 200
    expect marshal.get(meet).status() == 404 and marshal.get("/meets").int_at("meets.size") == 0
  })
}

test "meets are listed in pages, newest first" {
  with_server(() => {
    olga = sign_up("olga")
    for number in 0..=100 { _ = create_meet(olga, "{number}") }
    first = olga.get("/meets")
    expect first.int_at("meets.size") == 100 and first.text_at("meets.0.name") == "100"
    last = olga.get("/meets?from={first.text_at("next")}")
    expect last.text_at("meets.0.name") == "0" and last.json_at("next") == "null"
  })
}

test "only the organizer deletes a meet" {
  with_server(() => {
    Desk { meet, organizer, marshal, .. } = open_desk()
    expect outcome(marshal.delete(meet)) == "403 not_organizer"
    expect organizer.delete(meet).status() == 204
    expect organizer.get(meet).status() == 404
  })
}

test "an organizer with 1,000 meets can't create another until they've deleted one" {
  set_time_limit(120s)
  with_server(() => {
    olga = sign_up("olga")
    ids = List.filled_by(1_000, _ => create_meet(olga, "Open").text_at("id"))
    refused = create_meet(olga, "Open")
    expect refused.status() == 409
    expect refused.body == `{"error":"conflict","message":"You have too many meets."}`

    expect olga.delete("/meets/{ids[0]}").status() == 204
    expect create_meet(olga, "Open").status() == 201
  })
}
