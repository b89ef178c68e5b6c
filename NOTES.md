# Notes

## Open questions
- Should a withdrawal that made a ranking final be open to recall? For now it stands, by rule 14. So
  a mistaken withdrawal of the last lifter left in a category can't be put right once anyone there
  has a good lift. That's so even if they're alone in it, since their place would stop being final.
- Should a lifter whose weight the bar has passed come back at a heavier one? For now their
  withdrawal stands, since the bar can't drop (rule 2) and only their coach sets weights (rule 6).
- Should an account's idempotency keys have a tighter limit? For now it may keep 100,000 for a day,
  and about 50,000 fill a 128 MB server to 70%. Anyone who has used 1,000 keys that day, as a
  referee of 200 lifters could, then gets 507 for a write under a new key. Writes without a key
  still work.

## What must always hold
1. Nobody is called out of turn: lightest weight first, then the lower attempt number, then whoever
   took their previous attempt earlier, then the lower lot.
2. Within a lift, the bar never drops below a weight that was already called.
3. A change that's late or over the allowance is refused, and a refusal leaves the order untouched.
4. Two of the three referees decide an attempt. No seat and no person counts twice on it, and a
   result stands.
5. I get three attempts at each lift, no more and no fewer, unless I'm withdrawn.
6. Only my coach sets my weights, only the marshal calls, and only the referees judge.
7. What the desk has accepted is still there after a crash.
8. While a call is open, nothing restarts its countdown or drops a verdict that's in.
9. Until an attempt is decided, only the number of its verdicts is shown. A referee learns more only
   by sending their own: whether their seat has judged, but not how, or else whether theirs decides.
10. To someone with no part in a meet, it doesn't exist (404). That includes a replaced official,
    even if they repeat an earlier write. Only the repeat of a meet's creation or deletion gets its
    first reply once the meet is gone.
11. Nothing gives me back time or reopens my deadline, unless someone else is called before me.
12. Once the marshal has reported my lift, only the referees' decision ends my call, short of the
    whole meet being deleted.
13. Nobody is placed below someone in their category who lifted less, or who reached the same result
    later.
14. Once a place is shown as final, it never changes.
15. If I make the weight that I'm told I need, before anyone else lifts, I get that place or a
    better one. No lighter weight that the bar allows would do it.
16. Having my withdrawal taken back gives me no extra attempt and no extra change.
17. Only the marshal takes back a withdrawal, and doing so changes nobody else's attempts or
    weights.
18. A verdict that names a weight never counts for a lift at another.
19. No entry takes an organizer past 10,000 lifters.

## Other rules
- Anyone may sign up and organize. The organizer gives accounts their parts by name, without asking
  them, and nobody can leave a meet by themselves.
- One person may have several parts, but only one of the referees' three seats. A lifter's coach may
  referee their attempt, if the organizer seats them.
- A meet's rules are fixed when it's created. Its officials can be replaced at any time.
- The organizer can delete a meet that has results, and there's no way back.
- The lots are drawn elsewhere, and the organizer enters them. A lifter has one coach, whom the
  organizer can replace at any time.
- Only a lifter's next attempt at each lift can be declared. The declaration isn't one of its
  changes, and nor is sending the same weight again. A change may go up or down.
- Lifters can be entered or removed until the meet's first call. One who is entered again starts
  afresh, with all their changes and no withdrawal.
- An entry gets 409 `too_many_lifters` only if no other refusal applies. Every lifter in the
  organizer's meets counts, even if they're withdrawn or the meet is over. An organizer whom an
  earlier version let pass the limit is only refused new entries.
- Categories are compared exactly, and don't affect the lifting order. A correction that gives no
  category, or null, keeps the old one, so only entering a lifter again takes theirs away.
- White space is what Unicode calls so, which leaves out zero-width characters. A name may begin or
  end with it. A correction is held to the rules on white space even if it repeats what an earlier
  version saved, so it has to leave such a category out, and replace such a name.
- Once the meet has had a call, a correction to a different category gets 409 `entries_closed`,
  unless some other refusal applies, and changes nothing. That includes a lifter who had none.
- Each lift starts afresh, so a tie between first clean and jerks goes to the lower lot.
- The deadline binds only the lifter who was called last, on that attempt. The others may change at
  any time. If one changes to a place ahead of the open call, it stands, and they're called after
  it.
- The deadline is judged by the server's clock, as the change is made. At exactly
  `changes_close_at`, it's late. The countdown runs on through a restart. If the server's clock is
  set back, the open call's deadline moves with it, unless that call began with no window left.
- A new weight for the called lifter, whether it's a change or a declaration over the automatic
  weight, ends the call and stops their clock. So does their withdrawal. If the very next call is of
  that attempt, `called_at` is the new call's time, and both deadlines come sooner by all the time
  used so far, even after a restart, and even if that puts them before `called_at`. Once anyone else
  has been called, they have the full time again.
- The wait between calls isn't counted, and the coach may change during it, within the allowance,
  unless the window was used up (409 `too_late`). If the server's clock is set back to before a
  call, that call counts as having used no time.
- Nothing happens when the countdown reaches zero. The referees rule on whether the lift was in
  time, and a verdict is never late.
- Declaring over an automatic weight isn't a change, but has the same deadline. Declaring the
  automatic weight itself leaves a call running.
- A coach may ask for the same weight again after a good lift, if the bar hasn't gone past it.
- Once the marshal has reported the lift or a referee has given a verdict, the attempt's weight
  can't change, even early in the countdown (409 `too_late`).
- A report gets 403 `not_marshal`, then 404 `no_such_lifter`, then 409 `not_called` for any attempt
  but the open call's, even one that was reported before it was decided. A repeat changes nothing.
  It can't be undone, and moves none of the call's times. Only a report sets `lift_begun`.
- A verdict or a report whose `kg` isn't the attempt's weight gets 409 `wrong_weight`, straight
  after `not_called`, and changes nothing. That includes a repeat, and a verdict on a decided
  attempt.
- A report's body is ignored, apart from its `kg`. One that mentions `kg`, and isn't a JSON object
  with a valid one, gets 400.
- A verdict can't be taken back. An attempt takes at most three.
- A seat is a position in `referees`, and gives one verdict on an attempt, before or after the
  decision. The earlier holder's stands, and another's gets 409 `seat_judged`, unless some other
  refusal applies. A referee who has changed seats can still repeat their own, which doesn't use up
  the new seat. A verdict that an earlier version saved has no seat, and so uses up none.
- A seating may leave nobody to break a tie, as when a referee who has judged is moved to the only
  seat that hasn't. No verdict can then be added until the organizer reseats the referees.
- The third referee may know that theirs is the deciding verdict, since an open call with two in is
  a split.
- A withdrawal is from one lift, and a repeat changes nothing. It isn't a change, so it has no
  deadline, but it's refused while their open call at that lift has a report or a verdict (409
  `being_judged`). A lifter who misses all three snatches still gets their clean and jerks.
- Taking back a withdrawal gets 403 `not_marshal`, then 404 `no_such_lifter`, then 409
  `not_withdrawn`, and last 409 `withdrawal_stands`. A withdrawal stands just if:
  - the bar has gone past the weight that the lifter had, whether declared or automatic;
  - it's from the snatch, and a clean and jerk has been called;
  - their category's ranking at that lift is final, and gives anyone a place; or
  - it was saved before withdrawals could be taken back, even if it has been repeated since.
- A lifter who comes back without a first attempt holds up that lift's next call (409
  `openers_missing`), until they declare one that the bar allows or are withdrawn again.
- A lifter who comes back to a place ahead of the open call is called after it. A call that their
  withdrawal ended isn't reopened.
- The results list the categories that have a lifter, by their bytes. Those who have none are ranked
  together, and come last. A ranking lists those with a result by place, and then the rest by lot.
- A result at a lift is the heaviest attempt that was decided as good, and a withdrawal doesn't take
  it away. A total needs a result at both lifts, and a place in one lift doesn't.
- Places are never shared. A result is reached when its weight is first made, and a total is reached
  with its clean and jerk.
- A ranking is final when nobody in its category has an attempt left at that lift, or for the total,
  at either lift. Only one that has no places can be reopened, by taking back a withdrawal or,
  before the first call, by a change of entries.
- `needs` is never below that lift's bar or 1 kg, and takes no account of deadlines, changes left or
  declarations. An item is null if the lifter holds that place or a better one, or if no weight up
  to 1,000 kg would do. All three are null unless the order shows that lift, and the lifter has an
  attempt left at it. For the total, that lift is the clean and jerk.
- An automatic weight can pass 1,000 kg, and counts as a result like any other.
- For `/healthz`, joining, logging in and logging out are writes too. Only a write that began after
  the last failure mends it, and the repeat of an `idempotency-key` doesn't. The 503 of a server
  that's too busy or too full to hash a password isn't a failure to save.
- How long a reply takes isn't hidden, so it may hint that a meet exists. A meet's id shows when it
  was made, and whether another id was made in that millisecond.
