# Reviews

## 2027-01-07, after "Strike a mistyped call"
A rest is written (start, minimum). Each case has one member, and each call is settled at once.

### What I tried
- 45,000 random histories through a program that imports the package, against a model of my own. They had ties, open calls, withdrawals, strikes and times at both ends of Int. Every answer and every reason for a refusal agreed.
- README.md's steps for a mistyped call, with the call in tonight's rest, in a planned one and in rests that overlap. Both bugs came from these.
- Ten ways to drop an unsettled call, such as clearing a list of them. None compiles.
- 5,000 members with a year of rests and calls (2 s), a million open calls in one minute (0.4 s), and 50,000 rests entered backwards, withdrawn from the front or touching (1 s each). The slowest was 50,000 calls in a rest that had been pushed over 50,000 others (13 s), which no office would have.

### Bugs
**1. After a mistyped call in a rest that's under way has been struck, the real call is still refused as out of order.**
- Input: enter (1000, 600). A call at 1200 is typed as 1500. Follow "Putting a mistyped call right": enter (1500, 600), and strike 1500, which works. The withdrawal at minute 1200 is refused, as README.md warns. Then enter the call at 1200.
- Right answer: the call is logged, as in rest. README.md's steps end with "Enter the call at its real minute", and warn only that the rest keeps its later start. The ticket says "Once a call is struck, nothing of mine is refused as out of order because of it", and only the mistype, with the step that it forced, moved the rest to 1500.
- What it did: `:out_of_order(1500)`. The log stays empty, so it shows no call in a rest that was really disturbed, and the real one can never be entered. Skipping the first step doesn't help, as the strike is then refused.

**2. README.md's steps are refused for some calls that moved just one rest, and those can never be struck.**
- Input: enter (1000, 600) and (1700, 480), and call at 1500. A call at 1650 is typed as 1700, which moves only the first rest. Follow the steps: withdraw the rest at 1700 with 1700 as `now`, enter (1700, 600), and strike 1700.
- Right answer: the strike works, and the call at 1650 can be entered. README.md says to withdraw the later rests "with the call's minute as `now`", and names only two kinds of call that can never be struck. This is neither.
- What it did: `:rest_has_begun`, `:overlaps_several_rests` and `:call_restarted_rest`, and then `:out_of_order(1700)` for the real call. The same three refusals come if the second rest was put back to (1900, 480) and the mistyped call is at 1750.

### Gaps for the owner to decide
These are in README.md or NOTES.md, or follow from their rules. I tried each, and each could hurt a user.
1. **A mistype that lands in a planned rest can't simply be struck,** though the ticket gives no such refusal (NOTES.md, question 1). With (169900, 600) planned, striking a call at 170000 gives `:call_restarted_rest`. With 600 minutes of rest a day, about four in ten mistypes into planned time land in one. README.md's steps cure this case, but it then takes four requests.
2. **A mistype can still close a record for months, with no cure.** After that call at 170000, enter (170550, 600), or mistype another call at 170550. The first call can then never be struck, and a real call at 1200 is refused. It restarts nothing, so a member who has the rest (1000, 600) is still offered duty at 1600, where they're owed 1800. A call that moved two rests can't be struck either.
3. **A rest that's under way can be withdrawn by giving too early a `now`, even after a call in it.** Enter (1000, 600), call at 1200, enter (1200, 600), strike 1200, and withdraw with 999 as `now`. The member is left with no rest and no calls. README.md's steps come within one mistyped `now` of this.
4. **A call or a rest that's entered late never counts.** With (1000, 600) and a call at 1700, a call at 1200 is refused, and duty stays at 1600 where 2300 is owed. Striking 1700 and entering both in order now cures that, but README.md says only that a late call "never counts". A rest from 1000 that's entered after a call at 1200 is refused too, so the member has none.
5. **A mistyped minimum can't be put right once the rest has begun.** (1000, 600000) can't be withdrawn at minute 1001 or replaced by (1000, 600), so no duty fits for over a year.
6. **A call that's still open can't be struck** (NOTES.md, question 2). It has to be given an outcome first, which the struck call then shows.
