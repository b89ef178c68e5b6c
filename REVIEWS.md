# Reviews

## 2027-01-06, of 552142f
**No bug found.** Some known gaps could hurt a lifter, and are listed below.

### What I tried
All of it was over HTTP, against the built server.
- 400 random meets (122,787 writes) against a model of my own, comparing refusals, cards, the order,
  places and needed weights. They had many ties, weights near 1 and 1,000 kg, allowances and windows
  of zero, reseated referees, and withdrawals taken back. Nothing differed.
- Each route about a meet as each kind of caller, a stranger, a replaced marshal and an ended token.
- Odd weights, paths, names, categories and account names, the 201st lifter, the 1,001st meet, and
  paging while meets are deleted.
- Repeats with and without a key, and racing changes, calls, verdicts and take-backs.
- A whole meet of 200 lifters and 200 coaches, with the longest lifters' names. A call, a verdict or
  the results took at most 10 ms. Twelve kills during writes lost nothing, and counted nothing twice.
- A stopped clock across restarts, data from an earlier version (e7178dd), data behind a link, and a
  second server on the same data. With each data file cut short, altered or removed, the server
  either refused to start or had the whole meet.
- A stranger who filled a 128 MB server until they got 507. Another meet's snatch still ran.

I didn't try setting the server's clock back.

### For the owner to decide
I saw each of these. Unless it says otherwise, lots 1, 2 and 3 have declared snatches of 100, 105
and 110. The first three are also NOTES.md's open questions.

1. **A withdrawal that's taken back undoes a missed deadline.** With a 3-second countdown and a
   1-second window, call lot 1 and let the countdown run out. A change to 103 gets `too_late`. Their
   coach withdraws them, so a referee's `no_lift` gets `not_called`. The marshal takes it back. The
   same change now gets 200, and attempt 1 is called again with the full time. The counts are
   intact, but is that "no extra attempt and no extra change"? It needs the marshal's consent.
2. **A mistaken withdrawal can be beyond recall at once.** With only lot 1 at 100 and lot 2 at 110,
   lot 1 makes 100, 101 and 102. The marshal withdraws lot 2, and taking it straight back gets
   `withdrawal_stands`. Lot 1 wins, and lot 2 has no snatch and no total. It also stands for someone
   with a good lift who is alone in their category. Should final places give way here?
3. **Otherwise one call can make it so.** Withdraw lot 1, and call lot 2 at 105. Taking it back gets
   `withdrawal_stands`, though nobody has lifted. That call may be how the mistake is noticed.
   Should lot 1 come back at 105? The first clean and jerk's call does the same to any snatch.
4. **Withdrawing and coming back can be a way to lift later.** Lot 2 declares no opener, and their
   coach withdraws them. Lot 1 makes 100 and 101. Lot 2 comes back, holds up the next call, and then
   opens at 101, having seen both lifts. This too needs the marshal's consent.
5. **A slip in a category can't be put right after the first call.** Enter lots 1 and 3 in `"M89"`,
   and lot 2 in `"M89 "`. After a call, the correction gets `entries_closed`, and lot 2 is ranked
   alone for good. Both rules are as asked, but is their joint effect?
6. **A refused write isn't remembered under its key.** A call gets `call_open`. Once the attempt is
   decided, its repeat under the same `idempotency-key` gets 201, and starts the next countdown.
   A repeated `/join` gets `taken`, and a repeated `/login` a new token. README.md promised the
   first reply to every repeat. I took the program to be right, and narrowed that sentence.

The owner has already accepted these, which are still so: a change can take back a lift that wasn't
reported, a seating can leave nobody to break a tie, a verdict from before seats were saved lets its
seat count twice, and the organizer can delete a meet that's under way.

## 2027-01-06, of 88cc93b
**No bug found.** The code is the same as above, so I looked where that review didn't. One of its
results doesn't always hold: a full server can stop another meet (item 1 below).

### What I tried
All of it was over HTTP, against the built server.
- The clock that the server sees, set back by seconds, by an hour and to 1970, and forward past a
  key's day and a token's 30 days. Ties, places and a stopped clock's used time were unaffected.
- Requests whose last bytes came after the deadline, after the referee was replaced, or after they
  logged out. Each was refused.
- Upgrades from e1d54ec, beed74b and 179a3c8, singly and in turn, with a verdict in, a stopped
  clock, a withdrawal and a kept reply. Going back to 179a3c8 was refused, and lost nothing.
- The journal removed, replaced, cut short or unable to grow while in use. Writes were then refused.
  With the data folder moved, one more write was accepted, and it was in the moved folder. Five
  SIGTERMs among 20 writers lost nothing.
- One idempotency key across callers, routes and logins. Names that differ by case or accents,
  passwords that differ only at the end, doubled JSON fields, and odd paths for `DELETE`.
- 630 requests by a stranger, with `HEAD`, `OPTIONS` and bad bodies, each to a real meet and to an
  unused id. The replies and headers matched. I found no token or password in the log or the data.
- 200 callers at once reading the largest results (200 categories, 1 MB) or writing to 100 full
  meets, and floods of bad tokens and passwords. Another meet's change took at most 20 ms.
- README.md's example, which works.

### For the owner to decide
I saw each of these. They follow from rules that you've accepted, but may cost more than you meant.

1. **One account, within its quota, can stop the meets on a small server.** With `STET_MEMORY=128M`,
   a stranger makes meets of 200 lifters, with 200-byte names and categories. After about 460 meets
   and a minute they get 507, and keep trying. In both runs, other meets' calls and verdicts then
   got 507 `memory` for half a minute or more, as did some changes. In one, verdicts still did 15
   seconds after the stranger stopped. Reads worked, and after a restart so did the verdicts. You
   accepted that "enough accounts can fill the server". Should one be enough?
2. **A lift can be credited at a weight that wasn't lifted.** Lots 1 and 2 declare 100 and 130.
   Lot 1 is called and makes 100 early, with no report. Their coach changes to 120 in the window, so
   two `good_lift` verdicts get `not_called`. The marshal calls lot 1 again. The referees' retries,
   even under the same idempotency keys, now record a good lift at 120, which can't be undone. So do
   verdicts that were only slow to arrive. You accepted that a change can take back an unreported
   lift. Should its verdicts count for the new call?
3. **An outage uses up the called lifter's time.** With a 3-second window, call lot 1, kill the
   server, and start it 3 seconds later. Their coach's first chance to change gets `too_late`.
4. **Someone at the marshal's address can keep them from logging in,** as on a venue's shared
   network. During a flood of wrong passwords for that name, the right one got 429. Tokens that were
   already given, other names and other addresses still worked. This is the server library's limit.
5. **`/healthz` answers 200 while nothing can be saved.** It did so in item 1, and with the journal
   removed, when every change got 503. Should it warn an operator?

The owner has already accepted these, which are still so: setting the clock back reopens a missed
deadline, and a stranger's 100 meets push someone's own off the first page of their list.
