# Attempt Order Desk

An HTTP service that runs the lifting order at a weightlifting meet. Coaches declare weights, a
marshal calls the next lifter, and three referees give verdicts. A meet is the snatch and then the
clean and jerk, with three attempts at each. SPEC.md is the brief, and NOTES.md has the finer rules
and the open questions.

## Running it

    stet build
    tmp/main

It listens on 127.0.0.1:8080 and keeps its data in data/. `HOST`, `PORT` and `DATA` change those,
and `HOSTS` lists the names that it answers to.

This runs one attempt. Olga is the organizer, the marshal and the coach.

```sh
field() { sed -E "s/.*\"$1\":\"([^\"]*)\".*/\1/"; }
join() { curl -s 127.0.0.1:8080/join --json "{\"name\":\"$1\",\"password\":\"a long password\"}" | field token; }
send() { curl -s -H "Authorization: Bearer $1" -X "$2" "127.0.0.1:8080$3" --json "$4"; echo; }

olga=$(join olga) lee=$(join lee) cam=$(join cam) ray=$(join ray)
meet=/meets/$(send $olga POST /meets '{"name":"Winter Open",
  "rules":{"changes_allowed":2,"countdown_seconds":60,"change_window_seconds":30}}' | field id)
send $olga PUT $meet/officials '{"marshal":"olga","referees":["lee","cam","ray"]}'
send $olga POST $meet/lifters '{"lot":7,"name":"Ana","coach":"olga"}'
send $olga PUT $meet/lifters/7/snatch/1/weight '{"kg":100}'
send $olga POST $meet/calls '{}'
send $lee PUT $meet/lifters/7/snatch/1/verdict '{"verdict":"good_lift"}'
send $cam PUT $meet/lifters/7/snatch/1/verdict '{"verdict":"good_lift"}'
```

## Routes

`POST /join` and `POST /login` take a `name` and a `password`, and return a bearer `token`, which
`POST /logout` ends. The routes below need one. A `:lift` is `snatch` or `clean_and_jerk`, and an
attempt's `:number` is 1 to 3.

| Route | Who | Body, or what it does |
|-|-|-|
| `POST /meets` | Anyone, who becomes its organizer | `name`, `rules` |
| `GET /meets` | Anyone | Lists their meets. Pass `next` as `?from=` for more |
| `GET /meets/:id` | The meet's people | The officials, the lifters and their attempts |
| `GET /meets/:id/order` | The meet's people | The lift, the bar, the open call and who is waiting |
| `DELETE /meets/:id` | Organizer | Deletes it, even if it's under way |
| `PUT /meets/:id/officials` | Organizer | `marshal`, and three `referees` |
| `POST /meets/:id/lifters` | Organizer | `lot`, `name`, `coach` |
| `PUT /meets/:id/lifters/:lot` | Organizer | `name`, `coach` |
| `DELETE /meets/:id/lifters/:lot` | Organizer | Removes an entry |
| `PUT /meets/:id/lifters/:lot/:lift/:number/weight` | The lifter's coach | `kg` |
| `POST /meets/:id/calls` | Marshal | Calls the next lifter, and starts the countdown |
| `PUT /meets/:id/lifters/:lot/:lift/:number/verdict` | Referee | `verdict`: `good_lift` or `no_lift` |
| `POST /meets/:id/lifters/:lot/:lift/withdrawal` | The lifter's coach, or the marshal | Gives up the rest of that lift |

In `rules`, `changes_allowed` is how many changes each attempt gets after its declaration, and
`change_window_seconds` is how far into the `countdown_seconds` the called lifter's weight can still
be set. A refusal looks like `{"error":"too_late","message":"…"}`, and src/refusal.stet lists the
desk's codes.

**Missing declarations.** A lift can't begin until each lifter has declared a first attempt or been
withdrawn from it. After that, a lifter with no declaration asks for 1 kg more after a good lift,
and for the same weight after a miss.

**Limits.** Weights are whole kilograms up to 1,000, lots are 1 to 9,999, and a meet's or a lifter's
name has up to 200 bytes. A meet takes 200 lifters, and an organizer can have 1,000 meets. The rules
can allow up to 1,000 changes, and a countdown of up to a day.

## What's proved, and what's tested

Proved, for all inputs:
- The lifter who is called goes before every other by the tie rules, and gets the weight that they
  asked for. A lift refuses a call only if one is open, an opener is missing or nobody is left.
- Within a lift the bar never drops, and nobody is left asking for less than is on it.
- A lift accepts a new weight if it's for the lifter's next attempt, in time, within the allowance and
  not below the bar. Any other leaves the meet exactly as it was. Every change is counted.
- An attempt is decided when two of at most three verdicts agree. No referee counts twice, and a
  result never changes.
- Nobody takes a fourth attempt, and nobody is finished with fewer than three unless withdrawn. The
  clean and jerk doesn't begin while anyone has a snatch left.
- Only the organizer appoints officials or changes entries, only a lifter's coach sets their weight,
  only the marshal calls, only a referee judges, and only the coach or the marshal withdraws.

Those proofs are about the meet's logic. These are only tested: that the routes pass it the right
caller, time and attempt, that the right people aren't turned away, that the replies show it
correctly, the automatic weights, who can see or delete a meet, and that nothing accepted is lost
or counted twice in a race, a crash or a disk fault. Random whole meets are compared with a plain
model, and test/run.stet runs a meet of 200 lifters through the built server.

Checked at run time, on every saved change: the bar hasn't dropped, the caller has a part in the
meet, and the organizer is within their quota.
