# Notes

## Open questions
1. **Should a real call that was struck be let back in where a rest has since been replaced?** With (1000, 600), type 700 as 70, call at 1200, and replace the rest by (1300, 600). Reaching 70 means striking 1200, which is then out of order until 1300. That follows from the rules on time order and on replaced rests, so it's refused, and README.md warns of it. The member loses no rest, since the replacement ends later than the call would have made it, but the log loses a real call.

## Rules that must always hold
A rest's *stretch* runs from the start that it was first entered with to its present end. Its *entered minutes* run from that start to the end that it was last entered with. Rules 5 to 7 treat a withdrawn rest as never entered. A struck call is no longer a call of mine, and rules 5, 6, 7 and 9 treat it as never placed.

1. Every call that's placed ends as accepted, declined or timed out, and only once. None is left open because it was settled on a copy of its roster.
2. A call restarts every rest of mine that it falls in, however many are planned and however the call ends, so I still get each one's full minimum from the time of the call. Entering another rest over one never lowers that minimum.
3. A call leaves every other rest as it was, whether it's mine or somebody else's.
4. My earliest duty time, when no minute is asked, is never before the start plus the minimum of any rest of mine.
5. A minute that a rest of mine has protected is never given as the time to call me, even if that rest has since been restarted or replaced.
6. My earliest duty time never moves earlier, and no rest of mine has a call in the middle.
7. I can be called at any minute from my last call on that has never been in a rest of mine.
8. Neither a duty that's said to fit nor my next call time ever falls in a stretch of mine, and neither is later than it need be.
9. Once a rest of mine has begun, nothing removes it or makes it end earlier.
10. Striking my last call leaves my earlier calls, their outcomes and every other member as they were.
11. Once a call is struck, nothing of mine is refused as out of order because of it.
12. A new rest that's clear of another's entered minutes leaves that one as it was.
13. Once a call is struck, my rests, stretches and log are as if it had never been placed, given the rests entered and withdrawn since.
14. A strike takes away no rest that the office entered, or that a call still in my log earned me.

## Other rules
- Names are compared exactly, so "Ada" and "ada" are two members. Adding a name twice is refused.
- Each rest has its own minimum, of at least one minute. Times can be negative.
- A call in a rest's first minute is reported as inside it, though the start doesn't move.
- Several calls to one member can share a minute, and a rest can start in the minute of the last call. That call stays logged as it was, but is in rest if it's struck and entered again.
- A rest that overlaps no rest's entered minutes is added, one that overlaps one's replaces that rest, and one that overlaps those of several is refused. Touching isn't overlapping.
- A rest is checked for its minimum, its range, its time order and then its overlaps, and the first that fails is the reason given.
- A minute is closed to calls and new rests if it's before the last call, or is in a stretch and no rest protects it.
- A restarted rest may run into later ones. If any restarted rest would end out of range, the call is refused and none moves.
- A report is as things stand at settling. For a call in rest it gives the first minute from the call's that's in no stretch, and for any other call the end of the latest rest.
- A withdrawal is checked for a rest with that start, for its time order and then for whether the stretch has begun. Only a minute before the last call is out of order for it.
- Rests only share a start if a call has restarted one of them there, so none of them can be withdrawn.
- A duty or a rest is in range if it ends at or before the largest Int.
- Only a member's last logged call can be struck. The one before it is then their last call, and rests that were entered or withdrawn since stay so.
- A strike is checked for a last call at that minute, and then for whether it's settled.
- A rest counts as replaced since a call even if it was entered just as the call had left it, so a strike leaves it there.
- Members and their past rests are never removed, and a call leaves the log only by being struck.
