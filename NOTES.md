# Notes

## What must always hold
1. Nobody is called out of turn: lightest weight first, then the lower attempt number, then whoever
   took their previous attempt earlier, then the lower lot.
2. Within a lift, the bar never drops below a weight that was already called.
3. A change that's late or over the allowance is refused, and a refusal leaves the order untouched.
4. Nothing restarts my countdown, gives me back time or reopens my deadline, unless someone else is
   called before me.
5. Once the marshal has reported my lift or a verdict is in, only the referees' decision ends my
   call, and no verdict is dropped, short of the whole meet being deleted.
6. Two of the three referees decide an attempt. No seat and no person counts twice on it, a verdict
   that names a weight never counts for a lift at another, and a result stands.
7. I get three attempts at each lift, no more and no fewer, unless I'm withdrawn. Having that taken
   back gives me no extra attempt or change, and changes nobody else's attempts or weights.
8. Only my coach sets my weights, only the referees judge, and only the marshal calls or takes back
   a withdrawal.
9. Nobody is placed below someone in their category who lifted less, or who reached the same result
   later.
10. Once a place is shown as final, it never changes.
11. If I make the weight that I'm told I need, before anyone else lifts, I get that place or a
    better one. No lighter weight that the bar allows would do it.
12. Until an attempt is decided, only the number of its verdicts is shown. A referee learns more
    only by sending their own: whether their seat has judged, but not how, or else whether theirs
    decides.
13. To someone with no part in a meet, it doesn't exist (404). That includes a replaced official,
    even if they repeat an earlier write. Only the repeat of a meet's creation or deletion gets its
    first reply once the meet is gone.
14. No entry takes an organizer past 10,000 lifters.
15. What the desk has accepted is still there after a crash.

## Other rules
SPEC.md and README.md give the rest.

### People and entries
- The organizer gives accounts their parts without asking them, and nobody can leave a meet by
  themselves. One person may have several parts, but only one of the referees' seats. So a lifter's
  coach may referee their attempt.
- Categories don't affect the lifting order. A correction that gives no category, or null, keeps the
  old one, so only entering a lifter again takes theirs away. After the first call, any other
  category gets 409 `entries_closed`, even for a lifter who had none.
- White space is what Unicode calls so, which leaves out zero-width characters. A name may begin or
  end with it. A correction is held to the rules on white space even if it repeats what an earlier
  version saved, so it has to leave such a category out, and replace such a name.
- Every lifter in an organizer's meets counts toward their 10,000, even if they're withdrawn or the
  meet is over. An organizer whom an earlier version let pass the limit is only refused new entries.

### Weights and the order
- A change may go up or down. After a good lift, a coach may ask for the same weight again, if the
  bar hasn't gone past it. Declaring over an automatic weight isn't a change.
- An automatic weight can pass 1,000 kg, and counts as a result like any other.
- Each lift starts afresh, so a tie between first clean and jerks goes to the lower lot. A lifter
  who misses all three snatches still gets their clean and jerks.
- A lifter who changes weight or comes back to a position ahead of the open call is called after it.

### The clock
- The deadline binds only the lifter who was called last, on that attempt. From exactly
  `changes_close_at`, or from a report or a verdict if that's sooner, their coach's change or
  declaration gets 409 `too_late`. Declaring the automatic weight itself leaves the call running.
- The clock runs just while a call is open, and through a restart. While it's stopped, the coach may
  still change the weight, unless the window was used up.
- Nothing happens when the countdown reaches zero. The referees rule on whether the lift was in
  time, and a verdict is never late.
- If the server's clock is set back, the open call's deadline moves with it, unless that call began
  with no window left. If it's set back to before the call, that call counts as having used no time.

### Reports and verdicts
- A report can't be undone, and a repeat changes nothing. One for any attempt but the open call's
  gets 409 `not_called`, even if that attempt was reported before it was decided.
- A report's body is ignored, apart from its `kg`. One that mentions `kg`, and isn't a JSON object
  with a valid one, gets 400.
- A seat is a position in `referees`, and gives one verdict on an attempt, before or after the
  decision. The earlier holder's stands, and another's gets 409 `seat_judged`. A referee who has
  changed seats can still repeat their own, which doesn't use up the new seat.
- A seating may leave nobody to break a tie, as when a referee who has judged is moved to the only
  seat that hasn't. No verdict can then be added until the organizer reseats the referees.

### Withdrawals
- A withdrawal isn't a change, so it has no deadline, and a repeat changes nothing. While the
  lifter's open call at that lift has a report or a verdict, it gets 409 `being_judged`.
- Taking one back doesn't reopen a call that it ended. A lifter who comes back without a first
  attempt holds up that lift's next call (409 `openers_missing`), until they declare one that the
  bar allows or are withdrawn again.

### Results
- Categories are listed by their bytes. Lifters who have none are ranked together, and come last.
- A withdrawal doesn't take a result away. A place in one lift doesn't need a result at the other.
- A final ranking that has no places can be reopened, by taking back a withdrawal or, before the
  first call, by a change of entries.

### Which refusal comes first
- A report, or taking back a withdrawal, gets 403 `not_marshal` and then 404 `no_such_lifter` before
  any 409. `not_withdrawn` comes before `withdrawal_stands`.
- `wrong_weight` comes straight after `not_called`, so a repeat can get it, and so can a verdict on
  a decided attempt.
- `too_many_lifters`, `seat_judged` and a correction's `entries_closed` are given only if no other
  refusal applies.

### The server
- For `/healthz`, joining, logging in and logging out are writes too. Only a write that began after
  the last failure mends it, and the repeat of an `idempotency-key` doesn't. The 503 of a server
  that's too busy or too full to hash a password isn't a failure to save.
- A meet's id shows when it was made, and whether another id was made in that millisecond.
