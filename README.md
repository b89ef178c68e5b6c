# Attempt Order Desk

This is an HTTP service that runs the lifting order at a weightlifting meet. A meet is the snatch
and then the clean and jerk, and each lifter has three attempts at each. An organizer sets the meet
up, and coaches declare and change their lifters' weights. A marshal calls whoever is asking for the
lightest weight, which starts a countdown, and three referees judge the lift. The desk keeps the
order, refuses changes that are late or too many, and works out the places.

SPEC.md is the owner's brief, and NOTES.md has the finer rules.

## Running a meet

Build the server and start it. It listens on 127.0.0.1:8080, and keeps its data in data/.

    stet build
    tmp/main

Then run the four blocks below in another shell. They need curl 7.82 or later, and a server on which
these names aren't taken yet.

First, five people join, and Olga sets up a meet with herself as its marshal. Cleo coaches both
lifters, and declares a first snatch of 100 kg for Ana and 105 kg for Bea. This prints nothing.

```sh
field() { sed -E "s/.*\"$1\":\"([^\"]*)\".*/\1/"; }
join() { curl -s 127.0.0.1:8080/join --json "{\"name\":\"$1\",\"password\":\"a long password\"}" | field token; }
send() { curl -s -H "Authorization: Bearer $1" -X "$2" "127.0.0.1:8080$3" ${4:+--json} ${4:+"$4"}; echo; }

olga=$(join olga) cleo=$(join cleo) lee=$(join lee) cam=$(join cam) ray=$(join ray)
meet=/meets/$(send $olga POST /meets '{"name":"Winter Open",
  "rules":{"changes_allowed":2,"countdown_seconds":60,"change_window_seconds":30}}' | field id)
{
  send $olga PUT $meet/officials '{"marshal":"olga","referees":["lee","cam","ray"]}'
  send $olga POST $meet/lifters '{"lot":1,"name":"Ana","coach":"cleo"}'
  send $olga POST $meet/lifters '{"lot":2,"name":"Bea","coach":"cleo"}'
  send $cleo PUT $meet/lifters/1/snatch/1/weight '{"kg":100}'
  send $cleo PUT $meet/lifters/2/snatch/1/weight '{"kg":105}'
} > /dev/null
```

Next, Cleo reads the order, changes Ana's weight to 107 kg, and reads the order again.

```sh
send $cleo GET $meet/order
send $cleo PUT $meet/lifters/1/snatch/1/weight '{"kg":107}'
send $cleo GET $meet/order
```

You'll see three replies, which are shortened here. Ana was first in `waiting`. The new weight
uses one of her two changes, and puts Bea first.

    {…,"waiting":[{"lot":1,"name":"Ana","attempt":1,"kg":100},{"lot":2,"name":"Bea","attempt":1,"kg":105}]}
    {…,"next":{"attempt":1,"kg":107,"declared":true,"changes_left":1},…}
    {…,"waiting":[{"lot":2,"name":"Bea","attempt":1,"kg":105},{"lot":1,"name":"Ana","attempt":1,"kg":107}]}

Now Olga calls the next lifter and reports that the lift has begun, and two referees pass it.

```sh
send $olga POST $meet/calls
send $olga POST $meet/lifters/2/snatch/1/start '{"kg":105}'
send $lee PUT $meet/lifters/2/snatch/1/verdict '{"verdict":"good_lift","kg":105}'
send $cam PUT $meet/lifters/2/snatch/1/verdict '{"verdict":"good_lift","kg":105}'
```

The call is of Bea, with 105 kg on the bar. One verdict decides nothing, and the second makes it a
good lift. Bea then asks for 106 kg, until Cleo declares something else.

    {…,"bar_kg":105,"call":{"lot":2,"name":"Bea","attempt":1,…,"lift_begun":false,"verdicts_in":0},…}
    {…,"bar_kg":105,"call":{"lot":2,"name":"Bea","attempt":1,…,"lift_begun":true,"verdicts_in":0},…}
    {"attempts":[],…}
    {"attempts":[{"kg":105,"decision":"good_lift",…}],"next":{"attempt":2,"kg":106,"declared":false,…},…}

Last, Cleo reads the results.

```sh
send $cleo GET $meet/results
```

The snatch's ranking has these two `lifters`. Bea is first with 105 kg. Ana has no result yet, and
needs 106 kg for first place, or 105 kg for second or third.

    {"lot":2,"name":"Bea","kg":105,"place":1,"needs":[null,null,null]}
    {"lot":1,"name":"Ana","kg":null,"place":null,"needs":[106,105,105]}

## Routes

`POST /join` and `POST /login` take a `name` and a `password`, and return a bearer `token`, which
`POST /logout` ends. A name can't be an email address. The routes below need a token. A `:lift` is
`snatch` or `clean_and_jerk`, and an attempt's `:number` is 1 to 3.

| Route | Who | Body, or what it does |
|-|-|-|
| `POST /meets` | Anyone, who becomes its organizer | `name`, `rules` |
| `GET /meets` | Anyone | Lists their meets. Pass `next` as `?from=` for more |
| `GET /meets/:id` | The meet's people | The officials, the lifters and their attempts |
| `GET /meets/:id/order` | The meet's people | The lift, the bar, the open call and who is waiting |
| `GET /meets/:id/results` | The meet's people | Each category's rankings, and what each lifter needs |
| `DELETE /meets/:id` | Organizer | Deletes it for good, even if it's under way |
| `PUT /meets/:id/officials` | Organizer | `marshal`, and three `referees` |
| `POST /meets/:id/lifters` | Organizer | `lot`, `name`, `coach`, and an optional `category` |
| `PUT /meets/:id/lifters/:lot` | Organizer | `name`, `coach`, and an optional `category` |
| `DELETE /meets/:id/lifters/:lot` | Organizer | Removes an entry |
| `PUT /meets/:id/lifters/:lot/:lift/:number/weight` | The lifter's coach | `kg` |
| `POST /meets/:id/calls` | Marshal | Calls the next lifter, and starts the countdown |
| `POST /meets/:id/lifters/:lot/:lift/:number/start` | Marshal | Reports that the called lift has begun, and returns the order. An optional `kg` |
| `PUT /meets/:id/lifters/:lot/:lift/:number/verdict` | Referee | `verdict`: `good_lift` or `no_lift`, and an optional `kg` |
| `POST /meets/:id/lifters/:lot/:lift/withdrawal` | The lifter's coach, or the marshal | Gives up the rest of that lift |
| `DELETE /meets/:id/lifters/:lot/:lift/withdrawal` | Marshal | Takes that back |

A refusal looks like `{"error":"too_late","message":"…"}`, and src/refusal.stet lists the desk's
codes.

## How the desk behaves

**Changes and the clock.** In a meet's `rules`, `changes_allowed` is how many changes each attempt
gets after its declaration, and `change_window_seconds` is how far into the `countdown_seconds` the
called lifter's weight can still be set. A new weight or a withdrawal ends their call and stops
their clock. If the very next call is of them, the clock runs on, so both deadlines come sooner by
the time that they've used. Once anyone else has been called, they have the full time again.

**Missing declarations.** A lift can't begin until each lifter has declared a first attempt or been
withdrawn from it. After that, a lifter with no declaration asks for 1 kg more after a good lift,
and for the same weight after a miss.

**Early lifts.** The desk can't see the platform, so the marshal should report each lift as it
begins. The call then shows `lift_begun`, and neither a change nor a withdrawal can end it. Verdicts
don't need the report, but a lift which isn't reported is unknown to the desk until its first
verdict, so until then a change in the window can still take it back.

**Naming the weight.** A verdict or a report should give the `kg` that its sender saw lifted, which
is a whole number from 1, and may pass 1,000. If that isn't the attempt's weight, it gets 409
`wrong_weight`. Without `kg`, the desk can't tell: one that was held up while the lifter changed
weight and was called again counts at the new weight.

**Mistaken withdrawals.** When the marshal takes one back, the lifter returns to the order with the
attempts, the weight and the changes that they had. Do it promptly. It gets 409 `withdrawal_stands`
once the bar has passed that weight, once their category has a final place at that lift, or for a
snatch, once a clean and jerk has been called. So does one that was saved before withdrawals could
be taken back. A lifter who was withdrawn during their call comes back with the time that they had
left, and is still late if they were, until someone else is called. So a call's deadlines can be
before its `called_at`.

**Categories.** They're compared exactly. One that begins or ends with white space gets 400, as does
a lifter's or a meet's name that's only white space. Any other slip, such as `m89` for `M89`, makes
a separate category, and has to be corrected before the first call. What an earlier version saved
stays as it is.

**Results.** The reply has `categories`, each with its `category` and three rankings: `snatch`,
`clean_and_jerk` and `total`. A ranking has `final` and `lifters`, and a lifter in it looks like
`{"lot":2,"name":"Bea","kg":220,"place":2,"needs":[121,null,null]}`. The heaviest result wins, and a
tie goes to whoever reached it first. `needs` has the lightest weights that would give the lifter
first, second and third place if they made them now. For the total, they're clean and jerks.

**Retries.** A write may have an `idempotency-key` header. For a day, a repeat under that key isn't
done again, and gets the first reply. If that was over 4 KB, as a large meet's board is, the repeat
gets 409 `already_done`, which means that the write worked. A write that was refused is tried
afresh, and so are `/join` and `/login`. An account may keep 100,000 keys for a day, and about
50,000 fill a 128 MB server to 70%. Anyone who has used 1,000 keys that day, as a referee of 200
lifters could, then gets 507 for a write under a new key. Writes without a key still work.

**Limits.** Declared weights are whole kilograms up to 1,000, lots are 1 to 9,999, and a category,
or a meet's or a lifter's name, has up to 200 bytes. A meet takes 200 lifters, and an organizer can
have 1,000 meets, with 10,000 lifters across them all. A further entry gets 409 `too_many_lifters`,
until they remove one or delete a meet. Anyone can sign up, so enough accounts can still fill a
server, and other meets' writes then get 507. The rules can allow up to 1,000 changes, and a
countdown of up to a day.

## Operating the server

`HOST`, `PORT` and `DATA` set where it listens and keeps its data, and `HOSTS` lists the names that
it answers to. It opens the data of any earlier version, but an earlier version can't open it after
that, so take a backup before you upgrade.

`GET /healthz` needs no token. Once a write has got 503 because it couldn't be saved, it answers 503
within a second, until a write is saved or the server restarts. It only knows once a write has
failed, so an idle server whose disk is broken still answers 200. Other refusals don't affect it,
including the 507 of a server that's full.

## What's proved, and what's tested

`stet prove` checks the proofs, and `stet test --scripts` runs the tests. A proof covers every
input, for requests that don't panic. What "no route can" do is proved of every saved change, so it
also covers a route that's added later. The rest is proved of the code that today's routes call.

These limits apply throughout:
- The proofs take the word of Stet's libraries for who is signed in, what time it is, and that a
  stored row reads back as it was saved.
- It's only tested that a route passes on what was sent (the rules, the accounts, and each lot,
  category, attempt, weight and verdict), and saves what was accepted.
- A person means an account. At any time, the organizer can make any account the marshal, a referee
  or a coach, including their own and others that they've made.
- The organizer can delete a whole meet, with its calls, verdicts and places. Before the first call,
  they can also remove a lifter and enter them again, which clears their weights, changes and
  withdrawals.

### Proved

**Setting up.** No route can create a meet with lifters in it, or with anyone but its creator as its
organizer. None can let anyone else delete it or change its officials or entries. None can change
its rules, or after the first call, its lots or categories. The organizer's correction is accepted
unless it gives a different category after that call, and replacing an official or a coach leaves
the lifting alone. No route can give a lifter or a meet a name that's only white space, or a lifter
a category that begins or ends with it. Which characters are white space is only tested.

**The order.** The marshal's call is accepted unless one is open, an opener is missing or nobody is
left. No route can let anyone else call, call a lifter out of turn or at a weight that they didn't
ask for, or move the bar except upward at a call. Nobody is left asking for less than is on the bar.
Everyone gets just three attempts unless they're withdrawn, and the clean and jerk doesn't begin
while anyone has a snatch left. Which lift is shown as under way between calls is only tested, both
in the order and in the results.

**Weights.** A coach's new weight is accepted if it's for the lifter's next attempt, in time, within
the allowance and not below the bar. Any other leaves the meet exactly as it was. A declaration
leaves the whole allowance, every change is counted, and the same weight can be sent again for free.
No route can set a weight any other way, apart from the automatic one after an attempt. None can
give back an attempt, a declaration or a change that was used.

**The clock.** A call has the server's time, and the clock stops and runs on as described above. No
route can restart an open call's countdown. Until someone else is called, none can give a lifter
back time, or let one who is late be in time again or have another weight. But setting the server's
clock back can reopen a deadline and give time back. And earlier versions didn't stop the clock at a
withdrawal, so if one that they saved is taken back, the lifter may have the full time.

**Reports.** The marshal's report is accepted just for the open call's attempt, unless it names
another weight, and changes nothing but `lift_begun`. No route can let anyone else report. None can
end a call except by a decision, or by the lifter's new weight or withdrawal before any report or
verdict.

**Verdicts.** A referee's first verdict on an undecided attempt that was called is accepted, unless
their seat has judged. One that names a weight is accepted only on an attempt at that weight,
decided or not. Two that agree, of at most three, decide, and no person and no seat counts twice.
But a verdict that was saved before seats were recorded uses up no seat. No route can add a verdict
except in its sender's name and for the seat that they hold, change or drop a verdict or a result,
or change the weight of an attempt that has a verdict.

**Withdrawals.** The coach or the marshal can withdraw a lifter who has an attempt left, unless
their open call has a report or a verdict, and no route can let anyone else. The marshal can take it
back except in the cases under "Mistaken withdrawals", and a refusal changes nothing. No route can
let anyone else take it back, or give the lifter more than they had, or change anything else as it
does so. A withdrawal, like a call, a weight, a report or a verdict, leaves alone the other lift,
the other lifters' attempts and weights, and the meet's setup.

**Places.** Every lifter's category is shown, and each ranking lists just its lifters, once each:
those with a result by place, and then the rest by lot. A result is the heaviest good lift, reached
when it was first made, and a total is the sum of two, reached with the clean and jerk. A place is
one more than the number of lifters ahead, who lifted more or reached the same result earlier, and
it's never shared. A ranking is final just when nobody in it has an attempt left that counts toward
it, and no route can change or reopen a place that's final. It's only tested that the names and the
JSON are right, and that the categories are sorted, with none empty or repeated.

**Needed weights.** A lifter who makes the weight that they need, before anyone else lifts, gets
that place or a better one, and no lighter weight that the bar allows would do it. That weight is
never below the bar, but they may have no change or no time left to ask for it. It's null just if
they hold that place or a better one, they have no attempt left at that lift, it isn't the lift
under way, or nothing up to 1,000 kg would do.

**What stays hidden.** `GET /meets` lists only meets that the caller has a part in. The rest is
proved of the answer to a well-formed request, for each of today's routes under `/meets/:id`.
- Someone with no part in a meet gets the same 404 as for an id that was never used. No reply about
  one meet depends on another, except that an entry's depends on whether its sender has reached
  10,000 lifters.
- Until an attempt is decided, a reply depends only on how many verdicts it has. That tells
  something, though: if two are in, they disagree. A referee who sends one also learns whether their
  seat has judged, but not how. If they've already judged that attempt, or their verdict decides it,
  the proof doesn't cover their reply.
- Nothing covers how long a reply takes, which may hint that a meet exists, or the time in a new
  meet's id.

### Checked at every save
An organizer's quotas of meets and of lifters aren't proved, so each save is checked for them. It's
also checked for three rules that are proved: the bar hasn't dropped, the caller has a part in the
meet, and a new meet's organizer is its creator.

### Only tested
- Replies show the meet correctly, including the order of those waiting and a call's deadlines.
  Random whole meets are compared with a plain model.
- Each refusal has the right code. Only a verdict's is proved.
- The routes send just the replies that were proved, and `POST /meets` and the paging of
  `GET /meets` give nothing away.
- `GET /meets` lists all of the caller's meets, and an organizer can delete theirs.
- Signing in works, and whoever can join can be given a part.
- A write that worked isn't done again under its `idempotency-key`, its stored reply is small, and
  its repeat gets the 404 once the sender has lost their part.
- Nothing accepted is lost or counted twice in a race, a crash or a disk fault.
- Data that earlier versions saved opens, and its meets carry on.
- `/healthz` follows failed and saved writes, on every route.
- The built server runs a whole meet of 200 lifters. It counts an organizer's lifters correctly, and
  in 128 MB another meet goes on beside 10,000 of them.
