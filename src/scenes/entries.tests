// Entering lifters, correcting their entries, and their categories.
import json
import tasks
import server/scenarios
import ./desk { Desk, column, create_meet, open_desk, outcome, sign_up, with_server }

with scenarios

test "the organizer enters each lifter with their own lot, and a coach" {
  with_server(() => {
    desk = open_desk()
    expect desk.enter(7, "Ana").status() == 201
    expect desk.enter(3, "Bea").status() == 201
    expect outcome(desk.enter(7, "Cy")) == "409 lot_taken"
    expect outcome(desk.enter(8, "Cy", coach: "nobody")) == "400 no_such_account"
    expect desk.enter(0, "Cy").status() == 400
    entry = `{"lot":8,"name":"Cy","coach":"coach"}`
    expect outcome(desk.coach.post("{desk.meet}/lifters", entry)) == "403 not_organizer"

    shown = desk.coach.get(desk.meet)
    expect shown.int_at("lifters.size") == 2
    expect shown.text_at("lifters.0.name") == "Bea" and shown.int_at("lifters.1.lot") == 7
  })
}

test "the organizer corrects or removes an entry" {
  with_server(() => {
    desk = open_desk()
    _ = desk.enter(7, "Ana")
    (entry, correction) = ("{desk.meet}/lifters/7", `{"name":"Anna","coach":"organizer"}`)
    expect outcome(desk.coach.put(entry, correction)) == "403 not_organizer"
    expect outcome(desk.coach.delete(entry)) == "403 not_organizer"

    expect desk.organizer.put(entry, correction).text_at("name") == "Anna"
    expect desk.coach.get(desk.meet).status() == 404

    expect desk.organizer.delete(entry).status() == 204
    expect outcome(desk.organizer.delete(entry)) == "404 no_such_lifter"
    expect outcome(desk.organizer.put(entry, correction)) == "404 no_such_lifter"
    expect desk.enter(7, "Bea").status() == 201
  })
}

test "a lifter who is removed and entered again starts afresh" {
  with_server(() => {
    desk = open_desk([100, 105], ["A", "A"])
    desk.declare_all([("1/snatch/1", 101), ("1/snatch/1", 102)])
    expect desk.withdraw("1/clean_and_jerk").status() == 200
    expect desk.organizer.delete("{desk.meet}/lifters/1").status() == 204

    entered = desk.enter(1, "Ana")
    expect entered.status() == 201 and entered.json_at("category") == "null"
    for lift in ["snatch", "clean_and_jerk"] {
      expect entered.json_at(lift) == `{"attempts":[],"next":null,"withdrawn":false}`
    }

    expect outcome(desk.call_next()) == "409 openers_missing"
    expect desk.declare("1/snatch/1", 100).int_at("next.changes_left") == 2
  })
}

test "a new coach takes over during a call, which runs on with the changes that were left" {
  with_server(() => {
    (desk, relief) = (open_desk([100, 105], ["A", "A"]), sign_up("relief"))
    desk.declare_all([("1/snatch/1", 101)])
    called = desk.call_next()
    expect desk.correct(1, "Ana", coach: "relief").text_at("category") == "A"
    expect desk.board().json_at("call") == called.json_at("call")

    expect outcome(desk.declare("1/snatch/1", 102)) == "403 not_coach"
    changed = desk.declare("1/snatch/1", 102, by: relief)
    expect changed.status() == 200 and changed.int_at("next.changes_left") == 0
    expect desk.board().json_at("call") == "null"
  })
}

test "entries close at the first call" {
  with_server(() => {
    desk = open_desk([100, 105])
    _ = desk.call_next()
    expect outcome(desk.enter(3, "Cy")) == "409 entries_closed"
    expect outcome(desk.organizer.delete("{desk.meet}/lifters/2")) == "409 entries_closed"
  })
}

test "a lifter shows their category, which has 1 to 200 bytes, or null" {
  with_server(() => {
    desk = open_desk()
    expect desk.enter(1, "Ana", "é".repeat(100), coach: "marshal").text_at("category")
      == "é".repeat(100)
    expect desk.enter(2, "Bea", coach: "marshal").json_at("category") == "null"
    for category in ["", "é".repeat(100) + "e"] {
      expect desk.enter(3, "Cy", category, coach: "marshal").status() == 400
      expect desk.correct(1, "Ana", category).status() == 400
    }

    shown = desk.marshal.get(desk.meet)
    expect shown.text_at("lifters.0.category") == "é".repeat(100)
    expect shown.json_at("lifters.1.category") == "null" and shown.int_at("lifters.size") == 2
  })
}

test "a category can be corrected until the first call, and a name after it too" {
  with_server(() => {
    desk = open_desk()
    _ = desk.enter(1, "Ana", "A")
    expect desk.correct(1, "Ana", "B").text_at("category") == "B"
    expect desk.correct(1, "Ana").text_at("category") == "B"
    _ = desk.declare("1/snatch/1", 100)
    _ = desk.call_next()

    before = desk.coach.get(desk.meet).body
    for category in ["A", "b", "B."] {
      expect outcome(desk.correct(1, "Anna", category)) == "409 entries_closed"
    }

    expect desk.coach.get(desk.meet).body == before
    expect desk.correct(1, "Anna").text_at("category") == "B"
    with_null = `{"name":"Anne","coach":"coach","category":null}`
    expect desk.organizer.put("{desk.meet}/lifters/1", with_null).text_at("category") == "B"
    expect desk.correct(1, "Annie", "B").text_at("category") == "B"
    expect desk.coach.get(desk.meet).text_at("lifters.0.name") == "Annie"
    expect desk.results().text_at("categories.0.category") == "B"
    expect desk.results().text_at("categories.0.snatch.lifters.0.name") == "Annie"
  })
}

test "a first category is too late after a call too, and the other refusals come first" {
  with_server(() => {
    desk = open_desk([100, 105])
    _ = desk.call_next()
    expect outcome(desk.correct(2, "Bea", "A")) == "409 entries_closed"
    expect outcome(desk.correct(3, "Cy", "A")) == "404 no_such_lifter"
    (entry, correction) = ("{desk.meet}/lifters/2", `{"name":"Bea","coach":"coach","category":"A"}`)
    expect outcome(desk.coach.put(entry, correction)) == "403 not_organizer"
    expect outcome(desk.organizer.put(entry, correction.replace(`:"coach"`, `:"nobody"`)))
      == "400 no_such_account"
  })
}

test "a category with white space at either end is refused, and so is a name that's only that" {
  with_server(() => {
    desk = open_desk()
    for category in ["M89 ", " M89", " ", "M89\t", "M89\u{a0}"] {
      expect desk.enter(1, "Ana", category).status() == 400
    }

    expect desk.enter(1, " ").status() == 400
    expect create_meet(desk.organizer, " ").status() == 400
    expect desk.enter(1, "Ana", "Men 89").status() == 201

    before = desk.organizer.get(desk.meet).body
    expect desk.correct(1, "Anna", "Men 89 ").status() == 400
    expect desk.correct(1, " ").status() == 400
    expect desk.organizer.get(desk.meet).body == before
  })
}

// Unicode's White_Space property.
const white_space = "\t\n\u{b}\u{c}\r \u{85}\u{a0}\u{1680}\u{2028}\u{2029}\u{202f}\u{205f}\u{3000}"
  + "\u{2000}\u{2001}\u{2002}\u{2003}\u{2004}\u{2005}\u{2006}\u{2007}\u{2008}\u{2009}\u{200a}"

// These can't be seen either, or are white space in some other list.
const near_white_space = "\u{1c}\u{1f}\u{ad}\u{180e}\u{200b}\u{2060}\u{feff}"

test "white space is just what Unicode calls so, and is only refused where it would mislead" {
  set_time_limit(120s)
  with_server(() => {
    desk = open_desk(categories: [none])
    for mark in "{white_space}{near_white_space}".chars {
      is_space = white_space.contains("{mark}")
      for (text, is_name, is_category) in [
        ("{mark}{mark}", not is_space, not is_space),
        ("{mark}é", true, not is_space),
        ("é{mark}", true, not is_space),
        ("é{mark}é", true, true),
      ] {
        expect create_meet(desk.organizer, json.quote(text).trim_chars("\"")).status()
          == if is_name { 201 } else { 400 }
        expect_entry(desk, text, "A", is_name)
        expect_entry(desk, "Ana", text, is_category)
      }
    }
  })
}

// Tries these in a new entry and in lot 1's correction. They're kept as they are, or get 400.
fn expect_entry(desk: Desk, name: Str, category: Str, is_right: Bool) {
  for reply in [desk.correct(1, name, category), desk.enter(2, name, category)] {
    if is_right {
      expect reply.text_at("name") == name and reply.text_at("category") == category
    } else {
      expect reply.status() == 400
    }
  }

  if is_right { _ = desk.organizer.delete("{desk.meet}/lifters/2") }
}

test "when a new category races the first call, it's either in time or refused" {
  with_server(() => {
    desk = open_desk([100, 105])
    (corrected, shown) = simulate(
      only: [],
      () => tasks.all(
        () => desk.correct(2, "Bea", "A"),
        () => {
          expect desk.call_next().status() == 201
          desk.results()
        },
      ),
    )
    expect (outcome(corrected), column(shown, "categories", "category")) is ("200", `"A", null`)
      | ("409 entries_closed", "null")
    expect desk.results().body == shown.body
  })
}
