# Notes

## Open questions
1. **What does a report say if no duty fits after the call?** If a member's stretches run unbroken from a call in rest to the largest Int, a one-minute duty is refused as out of range, but settling can't be refused. The report then gives the largest Int, as it did before there were several rests. The alternative is none, which callers already read as "no rest, so any time will do".

## Rules that must always hold
A rest's *stretch* runs from the start that it was first entered with to its present end. Rules 5 to 7 treat a withdrawn rest as never entered.

1. Every call that's placed ends as accepted, declined or timed out, and only once. None is left open because it was settled on a copy of its roster.
2. A call restarts every rest of mine that it falls in, however many are planned and however the call ends, so I still get each one's full minimum from the time of the call. Entering another rest over one never lowers that minimum.
3. A call leaves every other rest as it was, whether it's mine or somebody else's.
4. My earliest duty time, when no minute is asked, is never before the start plus the minimum of any rest of mine.
5. A minute that a rest of mine has protected is never given as the time to call me, even if that rest has since been restarted or replaced.
6. My earliest duty time never moves earlier, and no rest of mine has a call in the middle.
7. I can be called at any minute from my last call on that has never been in a rest of mine.
8. Neither a duty that's said to fit nor my next call time ever falls in a stretch of mine, and neither is later than it need be.
9. Once a rest of mine has begun, nothing removes it or makes it end earlier.

## Other rules
- Names are compared exactly, so "Ada" and "ada" are two members. Adding a name twice is refused.
- Each rest has its own minimum, of at least one minute. Times can be negative.
- A call in a rest's first minute is reported as inside it, though the start doesn't move.
- Several calls to one member can share a minute, and a rest can start in the minute of the last call.
- A rest that overlaps no stretch is added, one that overlaps one replaces that rest, and one that overlaps several is refused. Touching isn't overlapping.
- A rest is checked for its minimum, its range, its time order and then its overlaps, and the first that fails is the reason given.
- A minute is closed to calls and new rests if it's before the last call, or is in a stretch and no rest protects it.
- A restarted rest may run into later ones. If any restarted rest would end out of range, the call is refused and none moves.
- A report is as things stand at settling. For a call in rest it gives the first minute from the call's that's in no stretch, and for any other call the end of the latest rest.
- A withdrawal is checked for a rest with that start, for its time order and then for whether the stretch has begun. Only a minute before the last call is out of order for it.
- Rests that share a start have all been restarted by one call, so none of them can be withdrawn.
- A duty or a rest is in range if it ends at or before the largest Int.
- Members, their call logs and their past rests are never removed.
