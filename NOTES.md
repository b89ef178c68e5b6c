# Notes

## Open questions
- **Does the change deadline bind everyone, or only the lifter who is called?** Here it binds only
  the called lifter, as on a real platform. Those who are waiting may change at any time.
- **What happens when the countdown reaches zero?** Here, nothing by itself. The service can't see
  whether the bar left the floor in time, so the referees rule on that, and a verdict is never late.
- **Does a change by the called lifter restart the countdown?** Here it does. The change ends the
  call, and the marshal calls again, even if the same lifter is still next.
- **Is the last snatch the "previous attempt" of the first clean and jerk?** Here it isn't. Each
  lift starts afresh, so a tie between first attempts goes to the lower lot.
- **Can a coach take back a quick miss?** Here they can. The desk only knows that a lifter has lifted
  once a verdict is in, so a change that's in the window and beats the first verdict ends the call,
  and the attempt is taken again. The alternative is for the marshal to report that the lift began.
- **Should a replaced referee's verdict on the open call count?** Here it does, and so does their
  replacement's, so one seat can outvote the other two. The alternative is a verdict for each seat.
- **May the third referee know that theirs is the deciding verdict?** Here they can tell, since an
  open call with two verdicts in is a split. The alternative is to hide the count and wait for all
  three.
- **What if the server's clock is set back during a call?** Here the deadline moves with it, so a
  change that was late can be accepted. The alternative is to time the window apart from the clock,
  and have the marshal call again after a restart.
- **Should a call give way to a waiting lifter who changes to a place ahead of it?** Here the call
  stands, and they're called next. The alternative is to end it, as the called lifter's change does.
- **Should entering a lifter again restore their changes?** Here it does, before the first call, so
  the organizer can get around the allowance or a withdrawal. The alternative is to close removals
  once a lifter has declared.
- **May a lifter's coach referee their attempt?** Here they may, if the organizer seats them.
- **Should a meet with results be deletable?** Here the organizer can delete it, with no way back.
- **Should just anyone organize, and name others without asking?** Here they may. So a stranger can
  bury someone's list under meets that they can't leave, and enough accounts can fill the server.
  The alternative is for an operator to approve organizers.

## What must always hold
1. Nobody is called out of turn: lightest weight first, then the lower attempt number, then whoever
   took their previous attempt earlier, then the lower lot.
2. Within a lift, the bar never drops below a weight that was already called.
3. A change that's late or over the allowance is refused, and a refusal leaves the order untouched.
4. Two of the three referees decide an attempt. No referee counts twice, and a result stands.
5. I get three attempts at each lift, no more and no fewer, unless I'm withdrawn.
6. Only my coach sets my weights, only the marshal calls, and only the referees judge.
7. What the desk has accepted is still there after a crash.
8. While a call is open, nothing restarts its countdown or drops a verdict that's in.
9. Until an attempt is decided, only the number of its verdicts is shown. A referee learns more only
   by giving their own, which either decides it or doesn't.
10. To someone with no part in a meet, it doesn't exist (404). That includes a replaced official,
    even if they repeat an earlier write. Only the repeat of a meet's creation or deletion gets its
    first reply once the meet is gone.

## Other rules
- Anyone may sign up. The organizer gives accounts their parts by name. One person may have several
  parts, but only one of the referees' three seats.
- A meet's rules are fixed when it's created. Its officials can be replaced at any time.
- The lots are drawn elsewhere, and the organizer enters them. A lifter has one coach, whom the
  organizer can replace at any time.
- Only a lifter's next attempt at each lift can be declared. The declaration isn't one of its
  changes, and nor is sending the same weight again. A change may go up or down.
- Lifters can be entered or removed until the meet's first call.
- The deadline is judged by the server's clock, as the change is made. At exactly
  `change_window_seconds` after the call, it's late. The countdown runs on through a restart.
- Declaring over an automatic weight isn't a change, but has the same deadline. Declaring the
  automatic weight itself leaves a call running.
- A coach may ask for the same weight again after a good lift, if the bar hasn't gone past it.
- Once a referee has given a verdict, the attempt's weight can't change, even early in the countdown.
- A verdict can't be taken back. An attempt takes the first three.
- A withdrawal is from one lift, and is final. It isn't a change, so it has no deadline, but it's
  refused while the lifter's attempt is being judged. A lifter who misses all three snatches still
  gets their clean and jerks.
