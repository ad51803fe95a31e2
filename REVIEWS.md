# Reviews

## 2027-01-07, after "Strike a mistyped call"
A rest is written (start, minimum). Each case has one member, and each call is settled at once.

### What I tried
- 45,000 random histories through a program that imports the package, against a model of my own. They had ties, open calls, withdrawals, strikes and times at both ends of Int. Every answer and every reason for a refusal agreed.
- README.md's steps for a mistyped call, with the call in tonight's rest, in a planned one and in rests that overlap. Both bugs came from these.
- Ten ways to drop an unsettled call, such as clearing a list of them. None compiles.
- 5,000 members with a year of rests and calls (2 s), a million open calls in one minute (0.4 s), and 50,000 rests entered backwards, withdrawn from the front or touching (1 s each). The slowest was 50,000 calls in a rest that had been pushed over 50,000 others (13 s), which no office would have.

### Bugs
**1. After a mistyped call in a rest that's under way has been struck, the real call is still refused as out of order.**
- Input: enter (1000, 600). A call at 1200 is typed as 1500. Follow "Putting a mistyped call right": enter (1500, 600), and strike 1500, which works. The withdrawal at minute 1200 is refused, as README.md warns. Then enter the call at 1200.
- Right answer: the call is logged, as in rest. README.md's steps end with "Enter the call at its real minute", and warn only that the rest keeps its later start. The ticket says "Once a call is struck, nothing of mine is refused as out of order because of it", and only the mistype, with the step that it forced, moved the rest to 1500.
- What it did: `:out_of_order(1500)`. The log stays empty, so it shows no call in a rest that was really disturbed, and the real one can never be entered. Skipping the first step doesn't help, as the strike is then refused.

**2. README.md's steps are refused for some calls that moved just one rest, and those can never be struck.**
- Input: enter (1000, 600) and (1700, 480), and call at 1500. A call at 1650 is typed as 1700, which moves only the first rest. Follow the steps: withdraw the rest at 1700 with 1700 as `now`, enter (1700, 600), and strike 1700.
- Right answer: the strike works, and the call at 1650 can be entered. README.md says to withdraw the later rests "with the call's minute as `now`", and names only two kinds of call that can never be struck. This is neither.
- What it did: `:rest_has_begun`, `:overlaps_several_rests` and `:call_restarted_rest`, and then `:out_of_order(1700)` for the real call. The same three refusals come if the second rest was put back to (1900, 480) and the mistyped call is at 1750.

### Gaps for the owner to decide
These are in README.md or NOTES.md, or follow from their rules. I tried each, and each could hurt a user.
1. **A mistype that lands in a planned rest can't simply be struck,** though the ticket gives no such refusal (NOTES.md, question 1). With (169900, 600) planned, striking a call at 170000 gives `:call_restarted_rest`. With 600 minutes of rest a day, about four in ten mistypes into planned time land in one. README.md's steps cure this case, but it then takes four requests.
2. **A mistype can still close a record for months, with no cure.** After that call at 170000, enter (170550, 600), or mistype another call at 170550. The first call can then never be struck, and a real call at 1200 is refused. It restarts nothing, so a member who has the rest (1000, 600) is still offered duty at 1600, where they're owed 1800. A call that moved two rests can't be struck either.
3. **A rest that's under way can be withdrawn by giving too early a `now`, even after a call in it.** Enter (1000, 600), call at 1200, enter (1200, 600), strike 1200, and withdraw with 999 as `now`. The member is left with no rest and no calls. README.md's steps come within one mistyped `now` of this.
4. **A call or a rest that's entered late never counts.** With (1000, 600) and a call at 1700, a call at 1200 is refused, and duty stays at 1600 where 2300 is owed. Striking 1700 and entering both in order now cures that, but README.md says only that a late call "never counts". A rest from 1000 that's entered after a call at 1200 is refused too, so the member has none.
5. **A mistyped minimum can't be put right once the rest has begun.** (1000, 600000) can't be withdrawn at minute 1001 or replaced by (1000, 600), so no duty fits for over a year.
6. **A call that's still open can't be struck** (NOTES.md, question 2). It has to be given an outcome first, which the struck call then shows.

## 2027-01-07, a second look
The code is as it was for the review above, so its bugs and gaps still stand. Cases are written as they are there.

### What I tried
- README.md's steps for a mistyped call, on 20,000 random rosters, each compared with one that only got the real call. The steps always gave the same rests and log where the call moved no rest, or moved one that hadn't really begun. Where it had begun, they usually didn't, and they lost a rest every time that it had run into the next (bug 1).
- Reaching an earlier call by striking the later ones (bug 2).
- 15,000 random histories with 31,000 strikes, and other calls in between, against a replay without the struck calls. All agreed.
- A dispatcher who's canceled before or while the phone rings, by a deadline, a race or another task's failure. Each call that was placed was settled.
- Losing a call in `tasks.map`, `tasks.all`, `tasks.within`, a list's `map`, a tuple or a failing argument, and making a call or a rest from JSON. None compiles.
- Entering a rest after a restart, mistyping a rest's start, and saving a member and building them again (the gaps below).

### Bugs
**1. README.md's steps for a mistyped call lose the member's next rest, and duty is then offered in the middle of it.**
- Input: enter (1000, 600) and (2000, 480). A call at 1550 is typed as 1505, so the first rest runs into the second. Follow the steps: withdraw the rest at 2000 with 1505 as `now`, enter (1505, 600), and strike 1505. Withdrawing the rest at 1505 at minute 1550 is refused, as README.md warns. Then enter (2000, 480) again, and the call at 1550.
- Right answer: the rests are (1550, 600) and (2000, 480), and there's no duty before 2480, as when the call is typed correctly. README.md says to "enter the rests as they were planned", and warns only that the first "keeps its later start". Even the mistype, left alone, gave 2480.
- What it did: (2000, 480) is refused with `:would_shorten_rest`, before or after the real call. The member has just (1550, 600). The report, `earliest_duty`, `next_call_time` and `next_duty_time` all give 2150, which is 330 minutes before the planned rest ends. Only a false `now`, such as 999, gets both rests back.
- With (2000, 600) as the second rest, entering it again is accepted, and silently replaces the rest that's under way. The list is just (2000, 600), and the real call is refused with `:out_of_order(2000)`. Unlike bug 1 above, the real call is later than the mistyped one, and unlike bug 2, the strike works.

**2. Striking later calls to reach a mistyped one loses a real call from the log.**
- Input: enter (1000, 600). A call at 700 is typed as 70, and real calls follow at 1200 and 1300. Follow README.md's "To reach an earlier call, strike the later ones first": enter (1300, 600), as its steps say, and strike 1300, 1200 and 70. All three work. Then enter the calls at 700, 1200 and 1300.
- Right answer: the log has all three, and the last two are in rest. Step 3 says to enter "any later calls that you struck", and the call at 1200 was right, and had been logged.
- What it did: the call at 1200 is refused with `:out_of_order(1300)`. The log has just 700 and 1300, so it shows one disturbance of the rest where there were two. The mistype itself touched no rest, and nothing warns of the loss before the strikes.

### Gaps for the owner to decide
These follow from the rules in README.md. I tried each, and each could hurt a user.
1. **A member can't be saved and built again from what the roster gives out.** It's all in memory, and `rests` leaves out the first starts. Enter (1000, 600), call at 1200 and 1500, and then give a new roster that member's `rests` and `calls`. Nothing is refused, but the call at 1200 is now outside rest, and a duty of 480 fits at 1000, where the first roster said 2100. Rests that overlap, such as (1500, 600) and (1700, 600), come back as one. A program has to keep and replay its own requests, and README.md doesn't say so.
2. **The next rest can't be added once a restart has run into its time.** Enter (1000, 600), and call at 1500. Then (2000, 480) is refused, and duty stays at 2100. (2000, 600) is accepted, but replaces the rest that's under way, so a call at 1800 is refused and never logged. Had it been entered before the call at 1500, both rests would stand. `start_rest` doesn't say whether it added or replaced.
3. **A rest whose start is mistyped into another one replaces it.** With (1000, 600) under way, (1500, 600) typed for (15000, 600) is accepted, can't be withdrawn at minute 1100, and keeps out a real call at 1200. With (2400, 600) planned, withdrawing a mistyped (2830, 600) takes the planned rest too, and leaves none.
4. **Putting a mistype right can log a disturbance that never happened.** Enter (1000, 600). A call at 1750 is typed as 1570. After README.md's steps the rest is (1570, 600), so the real call is logged as in rest and restarts it. Duty is at 2350, where it should be 1600, and where the mistype alone gave 2170.
