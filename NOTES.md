# Notes

## Open questions
1. **Does a rest restart when the call is placed, or when it's settled?** SPEC.md names the restart after the settling, but also says that any call *placed* during rest restarts it. Here it restarts when the call is placed, and settling reports that. Otherwise a member could be given duty too early while their phone was still ringing.
2. **What about a call that's entered late?** Setting the rest's start to an earlier call's time would shorten the rest, and could put a later call inside it unnoticed. So each member's calls have to come in time order, and one that doesn't is refused. That has a cost: if a call at 1650 is entered before one at 1500, the second never restarts a rest that ended at 1600, and the duty time stays 1600. The alternative is to work the rest out again from the log, which would change reports that have already been given.
3. **Can a member have several rests planned?** SPEC.md speaks of one rest clock for each member, so a new rest replaces the last one. From then on, a call that's dated inside the replaced rest is refused, and not passed as harmless. So if tomorrow's rest is entered during tonight's, a call tonight can't be recorded, and the earliest duty time is already the end of tomorrow's. The alternative is a list of rests, which needs a rule for a restart that runs into the next one, and a time to ask for the earliest duty from.
4. **Can a rest or a call that was entered wrongly be taken back?** SPEC.md gives no way, so there's none. A rest can be moved later or made longer, but never the reverse. A call that's typed as minute 170000 for 1700 is outside rest, yet every call and rest before 170000 is then refused for that member, for good. The alternatives are a way to withdraw an entry, or a clock to check times against.
5. **Should each roster have an identity?** Two rosters can each have an open call to the same member, at the same minute and place in the log. A program that swaps those calls isn't stopped: each roster logs the other's outcome, and each report describes the wrong roster, so a call that restarted a rest can be reported as outside it. The rests themselves stay right. Telling them apart would take an id from the caller or a random one, and either changes `Roster.new` for everyone, so it's left as it is.

## Rules that must always hold
1. Every call that's placed ends as accepted, declined or timed out, and only once. None is left open because it was settled on a copy of its roster.
2. A call during my protected rest restarts it at the time of the call, however the call ends, so I still get my full minimum rest. Entering another rest over it never lowers that minimum.
3. A call outside my protected rest, or to somebody else, leaves my rest as it was.
4. I'm never due for duty before my rest's start plus my minimum rest.
5. The time that's given for calling me next is never inside my protected rest, even one that has since been restarted or replaced.
6. My earliest duty time never moves earlier, and the rest that leads up to it has no call in the middle.
7. I can be called at any minute from my last call on that has never been in a rest of mine.

## Other rules
- Names are compared exactly, so "Ada" and "ada" are two members. Adding a name twice is refused.
- Each rest has its own minimum, of at least one minute. Times can be negative.
- A call in a rest's first minute is reported as inside it, though the start doesn't move.
- Several calls to one member can share a minute, and a rest can start in the minute of the last call.
- A rest can be entered before it begins. A call before its start is outside it, and the earliest duty time is already that rest's end.
- A replaced rest counts as over at its end, or at the new rest's start if that's sooner.
- A report gives the earliest duty time as it is at settling, so it includes later calls and rests.
- Members, their call logs and the times of their replaced rests are never removed.
