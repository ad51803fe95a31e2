# Notes

## Rules that must always hold
These are in a member's words, and README.md defines a rest's *stretch* and its *entered minutes*. Rules 4 to 6 treat a withdrawn rest as never entered. A struck call is no longer a call of mine, and rules 4 to 7 treat it as never placed.

1. Every call that's placed ends as accepted, declined or timed out, and only once. None is left open because it was settled on a copy of its roster.
2. A call restarts every rest of mine that it falls in, however many are planned and however the call ends. So no rest has a call in the middle, and I still get each one's full minimum from the time of the call. Every other rest stays as it was, whether it's mine or somebody else's.
3. Entering a rest over another never lowers that one's minimum, and a rest that's clear of another's entered minutes leaves that one as it was.
4. My earliest duty time, when no minute is asked, is never before the start plus the minimum of any rest of mine, and it never moves earlier.
5. Neither my next call time nor a duty that's said to fit ever falls in a stretch of mine, which has every minute that its rest protected before it was restarted or replaced. Neither is later than it need be.
6. I can be called at any minute from my last call on that has never been in a rest of mine.
7. Once a rest of mine has begun, nothing removes it or makes it end earlier.
8. Once my last call is struck, my rests, stretches and log are as if it had never been placed, given the rests entered and withdrawn since. So nothing is refused as out of order because of it, and my earlier calls, their outcomes and every other member are as they were.
9. A strike takes away no rest that the office entered, or that a call still in my log earned me.

## Other rules
- Names are compared exactly, so "Ada" and "ada" are two members. Adding a name twice is refused.
- Times can be negative. A rest's minimum and a duty's length are at least one minute.
- A rest or a duty is out of range if it would end after the largest Int. If any rest that a call would restart would then be out of range, the call is refused and none moves.
- A call in a rest's first minute is reported as inside it, though the start doesn't move.
- Several calls to one member can share a minute, and a rest can start in the minute of the last call. That call stays logged as it was, but is in rest if it's struck and entered again.
- Rests only share a start if a call has restarted one of them there, so none of them can be withdrawn.
- A rest counts as replaced since a call even if it was entered just as the call had left it, so a strike leaves it there.
- Members and their past rests are never removed.
- A request that's wrong in several ways is refused for the first check that fails.
  - A rest is checked for its minimum, its range, its time order and then its overlaps.
  - A withdrawal is checked for a rest with that start, for its time order and then for whether the stretch has begun.
  - A strike is checked for a last call at that minute, and then for whether it's settled.
