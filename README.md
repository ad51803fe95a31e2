# crew_rest
This Stet package protects railway and airline crews' rest from dispatchers' calls. Any call during a member's rest, even one that they don't answer, restarts that rest from zero and pushes back their next duty. A rostering program tells the package about each rest and each call, and asks it when a member can next work or be called.

## An example
Add the package to your project with `stet add PATH_TO_THIS_FOLDER rostering/crew_rest`. This program gives Ada two rests, and calls her during the first.

```stet
import rostering/crew_rest { Roster }

fn main() {
  var roster = Roster.new()
  roster.add_member("ada")
  roster.start_rest("ada", start: 1000, minimum: 600)  // Tonight's rest ends at minute 1600.
  roster.start_rest("ada", start: 2400, minimum: 600)  // This is tomorrow's.

  call = roster.place_call("ada", at: 1200)
  // Ring her here, and then say how it went: :accepted, :declined or :timed_out.
  report = roster.settle(take call, :timed_out)

  if report.was_in_rest and report.earliest_duty is some(duty) {
    Console.print("Rest restarted. No duty before minute {duty}.")
  }

  Console.print("Call again at minute {roster.next_call_time("ada", from: 1300)}.")

  // Ten hours fit between her two rests, but eleven have to wait until after the second.
  for length in [600, 660] {
    start = roster.next_duty_time("ada", from: 1300, length)
    Console.print("A duty of {length} minutes can start at minute {start}.")
  }
}
```

It prints:

```text
Rest restarted. No duty before minute 1800.
Call again at minute 1800.
A duty of 600 minutes can start at minute 1800.
A duty of 660 minutes can start at minute 3000.
```

A program that places a call has to settle it, or it doesn't compile. demo/main.stet is a longer example. Build it with `stet build demo/main.stet -o tmp/demo`, and run `tmp/demo`.

## Using a roster
Times are whole minutes from any origin that you choose. Use a count that doesn't jump when the clocks change, such as minutes since 1970 in UTC. The package reads no clock, places no real calls and keeps everything in memory.

A member can have any number of rests. A rest of 600 minutes from minute 1000 protects minutes 1000 to 1599. A call can restart a rest, and the office can put it back by replacing it with a later one, so two more terms are needed.
- A rest's *stretch* runs from the start that it was first entered with to its present end. It includes the minutes that the rest gave up by being restarted or put back. In the example, the call makes the first rest's stretch run from 1000 to 1800.
- A rest's *entered minutes* run from that same start to the end that it was last entered with. They leave out what calls have added, so in the example they still run from 1000 to 1600.

| Method of `Roster` | What it does |
|-|-|
| `add_member(name)` | Adds a member, who has no rest yet. |
| `start_rest(name, start, minimum)` | Adds a rest that overlaps no rest's entered minutes, even if a restarted rest has run into its time. Touching isn't overlapping. A rest that overlaps one rest's entered minutes replaces that rest, and can't be earlier or shorter than it now is. One that overlaps those of several is refused. |
| `withdraw_rest(name, start, now)` | Removes the rest that has that present start, with its whole stretch, as if it had never been entered. It's refused if the stretch has begun by `now`, its first minute included. |
| `place_call(name, at)` | Records a call, restarts each rest that it's inside, and returns a `PlacedCall`. A restarted rest may run into later ones, which don't move. Do this before you ring. |
| `settle(take call, outcome)` | Ends the call, and reports whether it was in rest and an earliest duty time, as things now stand. After a call in rest, that's the first minute from the call's that's in no stretch. After any other call, it's `earliest_duty(name)`. |
| `strike_call(name, at)` | Takes their last logged call, which has to be at that minute, out of the log and returns it. They're then as if it had never been placed. Each rest that it moved goes back to its start just before the call, begun or not, unless it has been replaced since. It's refused while the call is open. |
| `earliest_duty(name)` | Returns the end of their latest rest, however far ahead that is, or none if they have no rest. |
| `next_duty_time(name, from, length)` | Returns the first start, at or after `from`, at which a duty of that length overlaps no stretch. It may end just as a rest starts, and `from` may be in the past. |
| `next_call_time(name, from)` | Returns the first minute, from `from` and their last call on, that's in no stretch. |
| `rests(name)` | Returns their rests in the order of their first starts. Each has its `start`, `minimum`, `end()` and `protects(at)`. |
| `rest(name)` | Returns their latest rest, which is the one that ends last, or the later listed on a tie. |
| `calls(name)` | Returns a copy of their call log, oldest first. |
| `is_waiting_for(call)` | Says whether this roster has the call in its log, unsettled. |

- The methods that take a name fail with a `Refusal`, such as `:unknown_member`, and then change nothing.
- A rest restarts when the call is placed, and not when it's settled.
- **Enter each member's calls in time order.** A call, a rest or a withdrawal that's dated before their last call is refused with `:out_of_order(earliest)`. So is a call or a rest that's dated in a stretch, at a minute that no rest protects any more. A refused call restarts nothing. If later calls kept it out, you can make it count by striking them, and then entering them all in time order, as in the steps below.
- **Check a call's time before you enter it.** One that's dated far ahead by mistake blocks that member's calls, rests and withdrawals until it's struck, and one that lands in a rest restarts it. See below.
- **Give a withdrawal the real time.** `now` isn't recorded, and is only checked against their last logged call, so too early a minute can withdraw a rest that's under way.
- **The package keeps no duties.** A duty that fitted may not fit after a call or a new rest, so ask again.
- Many calls can be open at once, and can be settled in any order. While you hold one, catch any failure and settle the call before you pass the failure on.
- A roster can be moved, lent or shared between tasks, but not copied.
- Settle a call on the roster that placed it. Rosters have no identity. `settle` can't fail, but it panics if the roster isn't waiting for such a call.

## Putting a mistyped call right
The steps are the same wherever the call landed, and whatever it restarted.

1. Settle the mistyped call and any that were logged after it. A strike of an open call is refused with `:call_not_settled`.
2. Strike the member's calls from the last one back, until the mistyped call has gone and none is left that's later than its real minute. Give `strike_call(name, at)` each minute as it was logged, or it's refused with `:no_such_call`. Keep the calls that it returns, since the roster keeps no note of them.
3. In time order, enter the call at its real minute, the other calls that you struck, and anything that the mistype kept out. Settle each call with its own outcome.

Don't withdraw or replace any rest to do this. Rests that were entered, replaced or withdrawn in the meantime stay so. In this program, a call at minute 1200 is typed as 120000, and is then put right.

```stet
import rostering/crew_rest { Roster }

fn main() {
  var roster = Roster.new()
  roster.add_member("ada")
  roster.start_rest("ada", start: 1000, minimum: 600)

  mistyped = roster.place_call("ada", at: 120_000)
  _ = roster.settle(take mistyped, :timed_out)
  struck = roster.strike_call("ada", at: 120_000)
  Console.print("Struck the call at minute {struck.at}.")

  call = roster.place_call("ada", at: 1200)
  report = roster.settle(take call, :timed_out)
  if report.was_in_rest { Console.print("The real call restarted her rest.") }
}
```

It prints:

```text
Struck the call at minute 120000.
The real call restarted her rest.
```

**A strike is taken on trust.** The roster can't tell a real call from a mistyped one, so striking a real call takes away rest that the member is owed, until that call is entered again. Give out no duties or call times for them between steps 2 and 3.

**A replaced rest still closes the minutes that it gave up.** If the office has put a rest back past a call's minute, step 3 refuses that call with `:out_of_order`, even if it was logged before. The rest already ends later than the call would make it, but the log won't show the call. So before you strike a real call that was in rest, check whether that rest has since been replaced.

## Limits
- **A mistyped minimum can't be lowered once the rest has begun.** The rest can then be neither withdrawn nor replaced by a shorter one, so 600000 typed for 600 keeps the member off duty for over a year. Before it begins, you can withdraw it and enter it again.
- **A rest whose start is mistyped into another rest replaces that one,** unless it's refused as earlier or shorter. The two are then one rest, so withdrawing it takes both, and you have to enter the first again. `start_rest` doesn't say whether it added or replaced, but `rests` shows it.
- **`rests` and `calls` aren't enough to build a member again.** They leave out the minutes that a rest gave up, so a roster that's built from them can offer a duty in those minutes. To get a roster back after your program stops, keep your own record of its requests, and replay them in order.
- If a member's stretches run unbroken from a call in rest to the largest Int, no duty fits after it. Its report then gives the largest Int, which is the last minute that can be counted.
- Millions of rests are fine if they're entered in time order, with gaps between them. Entering or withdrawing a rest takes time in proportion to those listed after it, placing or striking a call in proportion to those that a restarted rest has run into, and finding a free minute or a duty in proportion to the rests that it has to pass.

## What's proved
These hold for every time, every minimum and any number of rests. Each proof is about one roster, and takes the times that you give it on trust.

- **A call restarts the rests that it's inside, and no others.** Each then runs for its whole minimum from the call, so no logged call is ever in the middle of a rest.
- **A call can always be settled,** whatever other requests come first. Its report is as the table says, and the log gets its outcome, which is never rewritten. Only a strike takes a call out of the log.
- **Rests are added, replaced and withdrawn as the table says.** Only a withdrawal removes a rest, only a strike moves one earlier, and nothing lowers a rest's minimum.
- **The times that you're given are safe, and no later than they need be.** The earliest duty time is the end of the latest rest. No duty is fitted over a stretch. The next call time is in no stretch, and a call that's placed then is let in and disturbs nothing, if the roster hasn't changed in between.
- **A protected minute stays protected,** even after its rest has been restarted or replaced. It's never offered for a call or a duty, and a call at that minute is either refused or earns the rest's whole minimum. That ends only if the rest is withdrawn, or if a call had added the minute and that call is struck.
- **A member who's called in a rest keeps its whole minimum from that call,** for as long as the call is in their log. No withdrawal or other strike can take that away.
- **A strike undoes its own call, and nothing else.** It never leaves a rest earlier or shorter than it was last entered. The member is left as if the call had never been placed, given the rests and withdrawals since. That last part is proved where the call was settled before those, and no other call came in between.
- **A request is refused only for a true reason, and then changes nothing.** One that's accepted changes no other member.

The exact statements are the claims in crew_rest.stet, and the laws about several requests in proved.stet. `stet prove --list-claims` lists them.

## What's checked in other ways
**The compiler** enforces that each call is settled exactly once, unless your program panics, is stopped or never gets that far. The call then stays in the log with no outcome, and its restart still counts. The compiler also stops you from copying a roster, and from changing or making up a call or a rest. test/misuse.sh checks that such programs don't build.

**At run time,** `settle` checks that the roster is waiting for the call. That's proved to mean that its log has an unsettled call to the same member, at the same minute and the same place. Two rosters can both have one, and if you swap those calls, nothing notices: each roster logs the other's outcome, and each report describes the wrong roster.

**These are only tested:**
- A struck call is as if never placed even if other calls came in between, or rests were entered or withdrawn while it was open.
- The steps for a mistyped call leave the member as the right call would have. That's tried on histories in which no rest is replaced or withdrawn.
- A refusal's text is true, and a request that's wrong in several ways gets the reason that NOTES.md puts first.
- Tasks can share a roster, and a million rests or calls take only seconds.
- The demo and the examples here print what they should.

The tests are in tests/, with a file for each subject, and beside each module for what needs its private names. tests/model.tests also compares the package with a plain model, which lists each protected minute and strikes a call by making every other request again. `stet test --scripts` runs them all.
