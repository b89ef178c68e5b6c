# Attempt Order Desk

An HTTP service that runs the lifting order at a weightlifting meet. Coaches declare weights, a
marshal calls the next lifter, three referees give verdicts, and the desk works out the places. A
meet is the snatch and then the clean and jerk, with three attempts at each. SPEC.md is the brief,
and NOTES.md has the finer rules.

## Running it

    stet build
    tmp/main

It listens on 127.0.0.1:8080 and keeps its data in data/. `HOST`, `PORT` and `DATA` change those,
and `HOSTS` lists the names that it answers to.

`GET /healthz` needs no token. Once a write has got 503 because it couldn't be saved, it answers 503
within a second, until a write is saved or the server restarts. It only knows once a write has
failed, so an idle server whose disk is broken still answers 200. Other refusals don't affect it,
including the 507 of a server that's full.

This runs one attempt. Olga is the organizer, the marshal and the coach.

```sh
field() { sed -E "s/.*\"$1\":\"([^\"]*)\".*/\1/"; }
join() { curl -s 127.0.0.1:8080/join --json "{\"name\":\"$1\",\"password\":\"a long password\"}" | field token; }
send() { curl -s -H "Authorization: Bearer $1" -X "$2" "127.0.0.1:8080$3" --json "$4"; echo; }

olga=$(join olga) lee=$(join lee) cam=$(join cam) ray=$(join ray)
meet=/meets/$(send $olga POST /meets '{"name":"Winter Open",
  "rules":{"changes_allowed":2,"countdown_seconds":60,"change_window_seconds":30}}' | field id)
send $olga PUT $meet/officials '{"marshal":"olga","referees":["lee","cam","ray"]}'
send $olga POST $meet/lifters '{"lot":7,"name":"Ana","coach":"olga"}'
send $olga PUT $meet/lifters/7/snatch/1/weight '{"kg":100}'
send $olga POST $meet/calls '{}'
send $olga POST $meet/lifters/7/snatch/1/start '{"kg":100}'
send $lee PUT $meet/lifters/7/snatch/1/verdict '{"verdict":"good_lift","kg":100}'
send $cam PUT $meet/lifters/7/snatch/1/verdict '{"verdict":"good_lift","kg":100}'
```

## Routes

`POST /join` and `POST /login` take a `name` and a `password`, and return a bearer `token`, which
`POST /logout` ends. A name can't be an email address. The routes below need a token. A `:lift` is
`snatch` or `clean_and_jerk`, and an attempt's `:number` is 1 to 3.

| Route | Who | Body, or what it does |
|-|-|-|
| `POST /meets` | Anyone, who becomes its organizer | `name`, `rules` |
| `GET /meets` | Anyone | Lists their meets. Pass `next` as `?from=` for more |
| `GET /meets/:id` | The meet's people | The officials, the lifters and their attempts |
| `GET /meets/:id/order` | The meet's people | The lift, the bar, the open call and who is waiting |
| `GET /meets/:id/results` | The meet's people | Each category's rankings, and what each lifter needs |
| `DELETE /meets/:id` | Organizer | Deletes it, even if it's under way |
| `PUT /meets/:id/officials` | Organizer | `marshal`, and three `referees` |
| `POST /meets/:id/lifters` | Organizer | `lot`, `name`, `coach`, and an optional `category` |
| `PUT /meets/:id/lifters/:lot` | Organizer | `name`, `coach`, and an optional `category` |
| `DELETE /meets/:id/lifters/:lot` | Organizer | Removes an entry |
| `PUT /meets/:id/lifters/:lot/:lift/:number/weight` | The lifter's coach | `kg` |
| `POST /meets/:id/calls` | Marshal | Calls the next lifter, and starts the countdown |
| `POST /meets/:id/lifters/:lot/:lift/:number/start` | Marshal | Reports that the called lift has begun, and returns the order. An optional `kg` |
| `PUT /meets/:id/lifters/:lot/:lift/:number/verdict` | Referee | `verdict`: `good_lift` or `no_lift`, and an optional `kg` |
| `POST /meets/:id/lifters/:lot/:lift/withdrawal` | The lifter's coach, or the marshal | Gives up the rest of that lift |
| `DELETE /meets/:id/lifters/:lot/:lift/withdrawal` | Marshal | Takes that back |

In `rules`, `changes_allowed` is how many changes each attempt gets after its declaration, and
`change_window_seconds` is how far into the `countdown_seconds` the called lifter's weight can still
be set. A new weight or a withdrawal ends the call and stops their clock, which runs on if they're
called again next. A refusal looks like `{"error":"too_late","message":"…"}`, and src/refusal.stet
lists the desk's codes.

**Categories.** They're compared exactly. One that begins or ends with white space gets 400, as does
a lifter's or a meet's name that's only white space. Any other slip, such as `m89` for `M89`, makes
a separate category, and has to be corrected before the first call. What an earlier version saved
stays as it is.

**Results.** The reply has `categories`, each with its `category` and three rankings: `snatch`,
`clean_and_jerk` and `total`. A ranking has `final` and `lifters`, and a lifter in it looks like
`{"lot":2,"name":"Bea","kg":220,"place":2,"needs":[121,null,null]}`. The heaviest result wins, and a
tie goes to whoever reached it first. `needs` has the lightest weights that would give the lifter
first, second and third place if they made them now. For the total, they're clean and jerks.

**Retries.** A write may have an `idempotency-key` header. For a day, a repeat under that key isn't
done again, and gets the first reply. If that was over 4 KB, as a large meet's board is, the repeat
gets 409 `already_done`, which means that the write worked. A write that was refused is tried afresh,
and so are `/join` and `/login`. An account may keep 100,000 keys for a day, and about 50,000 fill a
128 MB server to 70%. Anyone who has used 1,000 keys that day, as a referee of 200 lifters could,
then gets 507 for a write under a new key. Writes without a key still work.

**Missing declarations.** A lift can't begin until each lifter has declared a first attempt or been
withdrawn from it. After that, a lifter with no declaration asks for 1 kg more after a good lift,
and for the same weight after a miss.

**Early lifts.** The desk can't see the platform, so the marshal should report each lift as it
begins. The call then shows `lift_begun`, and neither a change nor a withdrawal can end it. Verdicts
don't need the report, but a lift which isn't reported is unknown to the desk until its first
verdict, so until then a change in the window can still take it back.

**Naming the weight.** A verdict or a report should give the `kg` that its sender saw lifted, which
is a whole number from 1, and may pass 1,000. If that isn't the attempt's weight, it gets 409
`wrong_weight`. Without `kg`, the desk can't tell: one that was held up while the lifter changed
weight and was called again counts at the new weight.

**Mistaken withdrawals.** When the marshal takes one back, the lifter returns to the order with the
attempts, the weight and the changes that they had. Do it promptly. It gets 409 `withdrawal_stands`
once the bar has passed that weight, once their category has a final place at that lift, or for a
snatch, once a clean and jerk has been called. So does one that was saved before withdrawals could
be taken back. A lifter who was withdrawn during their call comes back with the time that they had
left, and is still late if they were, until someone else is called. So a call's deadlines can be
before its `called_at`.

**Limits.** Declared weights are whole kilograms up to 1,000, lots are 1 to 9,999, and a category,
or a meet's or a lifter's name, has up to 200 bytes. A meet takes 200 lifters, and an organizer can
have 1,000 meets, with 10,000 lifters across them all. A further entry gets 409 `too_many_lifters`,
until they remove one or delete a meet. Anyone can sign up, so enough accounts can still fill a
server, and other meets' writes then get 507. The rules can allow up to 1,000 changes, and a
countdown of up to a day.

## What's proved, and what's tested

The proofs cover every input, for requests that don't panic. They take the word of Stet's libraries
for who is signed in, what time it is, and that a stored row reads back as it was saved. Several
rules share these limits:
- A person means an account. At any time, the organizer can make any account the marshal, a referee
  or a coach, including their own and others that they've made.
- Time is the server's clock. Setting that back can reopen a deadline, and give a lifter time back.
- Earlier versions didn't stop the clock at a withdrawal. If one that they saved is taken back, the
  lifter may have the full time.

### Proved of a meet's logic
These are proved of `Meet`, which the routes call (src/meet.stet and the two rulebooks).
- The marshal's call is accepted unless one is open, an opener is missing or nobody is left. It's of
  the current lift's next lifter by the tie rules, at the weight that they asked for.
- Within a lift the bar never drops, and nobody is left asking for less than is on it.
- A coach's new weight is accepted if it's for the lifter's next attempt, in time, within the
  allowance and not below the bar. Any other leaves the meet exactly as it was. A declaration leaves
  the whole allowance, every change is counted, and the same weight can be sent again for free.
- A call keeps its countdown, its report and its verdicts until it ends. It ends only when the
  attempt is decided, or when the called lifter changes weight or is withdrawn before any report or
  verdict.
- The called lifter's new weight or withdrawal stops their clock. The next call starts with the time
  that they've used if it's of them, and otherwise with none. That time counts toward their
  deadline, between the calls too.
- The marshal's report is accepted just for the open call's attempt, unless it names another weight.
  It changes nothing but `lift_begun`.
- A referee's first verdict on a called, undecided attempt is accepted unless their seat has judged
  or it names another weight, and is kept under their id and seat. Two that agree, of at most three,
  decide it. No person and no seat counts twice, and a result never changes. A verdict that was
  saved before seats were recorded uses up no seat.
- A verdict that names a weight is accepted only on an attempt at that weight, decided or not.
- After an attempt, a lifter asks for 1 kg more if it was good, and for the same if it wasn't.
- Nobody takes a fourth attempt, and nobody is finished with fewer than three unless withdrawn. The
  clean and jerk doesn't begin while anyone has a snatch left.
- The coach or the marshal can withdraw a lifter who has an attempt left, unless their open call
  has a report or a verdict.
- The marshal can take back a withdrawal, unless the bar has passed the lifter's weight, their
  category has a final place at that lift, it's from the snatch and a clean and jerk has been
  called, or it was saved before withdrawals could be taken back. A refusal leaves the meet exactly
  as it was.
- A call, a weight, a report, a verdict or a withdrawal leaves the other lift, the other lifters'
  attempts and weights, and the meet's setup alone. Replacing an official or a coach leaves both
  lifts alone.
- The organizer's correction of an entry is accepted unless it gives a different category after the
  first call, and then it changes nothing. One that gives no category keeps the old one.

It's only tested that a route passes on what was sent, and saves what `Meet` accepted. That includes
the meet's rules, the accounts named as officials and coaches, and each lot, category, attempt,
weight and verdict.

### Proved of every saved change, whichever route makes it
These compare the stored meet before and after, given the signed-in caller and the server's time, so
they also cover a route that's added later (src/state.stet and src/conduct.stet).
- A new meet has no lifters, and its organizer is whoever created it. Only they delete it, or change
  its officials or entries. Its rules never change, and nor do its lots or its lifters' categories
  after the first call.
- No lifter is given a category that begins or ends with white space, and no lifter or meet a name
  that's only that. Which characters are white space is only tested.
- Only the marshal calls, and only the next lifter. The call has the server's time, and its
  countdown isn't restarted while it's open. The bar moves only at a call, and never down.
- No request gives a lifter back time that they've used on their next attempt, unless it calls
  someone else. Until then, a lifter who is late stays late, and that attempt keeps its weight.
- Only the marshal reports a lift. After that, only the referees' decision ends the call, unless the
  whole meet is deleted.
- Apart from the automatic weight after an attempt, only a lifter's coach sets their weight, in time
  and within the allowance. Only their coach or the marshal withdraws them. But before the first
  call, the organizer can remove a lifter and enter them again, which clears both.
- Only the marshal takes back a withdrawal. The lifter gets just the attempts, the weight and the
  changes that they had, and nothing else in the meet changes, including an open call.
- No request gives a lifter back an attempt that was decided, or a declaration or a change that they
  used, unless they're removed and entered again before the first call.
- Only a referee adds a verdict, and only in their own name and for the seat that they hold. No
  verdict or result is changed or dropped, unless the whole meet is deleted.
- Once an attempt has a verdict, its weight never changes.
- A place in a final ranking stays the same, and stays final, unless the whole meet is deleted.

### Proved of the results
These are proved of the code that works out the results (src/placing.stet and src/promises.stet).
- Every lifter's category is shown. Each ranking lists just that category's lifters, once each:
  those with a result by place, and then the rest by lot.
- A result is the heaviest good lift, reached when it was first made. A total is the sum of two,
  reached with the clean and jerk.
- A place is one more than the number of lifters ahead, and is never shared. Nobody is placed below
  someone in their category who lifted less, or who reached the same result later.
- A ranking is final just when nobody in its category has an attempt left that counts toward it.
- A lifter who makes the weight that they need, before anyone else lifts, gets that place or a
  better one, and no lighter weight that the bar allows would do it. That weight is never below the
  bar, but they may have no change or no time left to ask for it.
- A needed weight is null only if the lifter holds that place or a better one, they have no attempt
  left at that lift, it isn't the lift under way, or nothing up to 1,000 kg would do.

Which lift counts as under way between calls is only tested, both here and in the order. So are the
lifters' names, the JSON that's sent, and that the categories are sorted, with none empty or repeated.

### Proved of what stays hidden
These are proved of the reply or the refusal to a well-formed request, for each of today's routes
under `/meets/:id` (src/secrecy.stet).
- Someone with no part in a meet gets the same 404 as for an id that was never used, and no reply
  about one meet depends on another, except that an entry's depends on whether its sender has
  reached 10,000 lifters.
- Until an attempt is decided, no reply depends on who gave its verdicts or what they were, but only
  on their number. That tells something, though: if two are in, they disagree.
- The one exception is a referee who sends a verdict. They learn whether their seat has judged, but
  not how. If they've already judged that attempt, or their verdict decides it, the proof doesn't
  cover their reply.

`GET /meets` is proved to list only meets that the caller has a part in. Nothing covers how long a
reply takes, or the time in a new meet's id.

### Only tested
- That replies show the meet correctly, including the order of those waiting and a call's deadlines.
  Random whole meets are compared with a plain model.
- That `GET /meets` lists all of the caller's meets, and that an organizer can delete theirs.
- Which code a refusal has, except that of a verdict, which is proved.
- That the routes send just the replies that were proved, and that `POST /meets` and the paging of
  `GET /meets` give nothing away.
- That a write which worked isn't done again under its `idempotency-key`, that its stored reply is
  small, and that its repeat gets the 404 once the sender has lost their part.
- That nothing accepted is lost or counted twice in a race, a crash or a disk fault.
- That `/healthz` follows failed and saved writes, on every route. test/health.stet removes the
  built server's data files.
- Signing in, and that whoever can join can be given a part.
- A meet of 200 lifters and its results, which test/run.stet runs through the built server.
- That an organizer's lifters are counted correctly, and that another meet goes on beside 10,000 of
  them on a server of 128 MB (test/quota.stet).

### Checked at run time
Every saved change is checked for the organizer's quotas of meets and of lifters, which aren't
proved. It's also checked for three rules that are: the bar hasn't dropped, the caller has a part in
the meet, and a new meet's organizer is its creator.
