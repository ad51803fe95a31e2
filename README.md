# crew_rest
A Stet package that protects railway and airline crews' rest from dispatchers' calls. Any call during a member's protected rest, even one that they don't answer, restarts that rest from zero and pushes back their earliest duty time. A program that places a call has to settle it as accepted, declined or timed out, or it doesn't compile.

Add it to your project with `stet add PATH_TO_THIS_FOLDER rostering/crew_rest`, and then:

```stet
import rostering/crew_rest { Roster }

fn main() {
  var roster = Roster.new()
  roster.add_member("ada")
  roster.start_rest("ada", start: 1000, minimum: 600)  // Ada may work from minute 1600.

  call = roster.place_call("ada", at: 1200)
  // Ring her here, and then say how it went: :accepted, :declined or :timed_out.
  report = roster.settle(take call, :timed_out)

  if report.was_in_rest and report.earliest_duty is some(duty) {
    Console.print("Rest restarted. No duty before minute {duty}.")  // 1800
  }

  Console.print("Call again at minute {roster.next_call_time("ada", from: 1300)}.")  // 1800
}
```

demo/main.stet is a longer example. Build it with `stet build demo/main.stet -o tmp/demo`, and run `tmp/demo`.

## Calls
Times are whole minutes from any origin that you choose. Use a count that doesn't jump when the clocks change, such as minutes since 1970 in UTC. A rest of 600 minutes from minute 1000 protects minutes 1000 to 1599. The package reads no clock, places no real calls and keeps everything in memory.

| Method of `Roster` | What it does |
|-|-|
| `add_member(name)` | Adds a member, who has no rest yet. |
| `start_rest(name, start, minimum)` | Gives them a rest in place of their last one. It can't start or end earlier than that one, or be shorter if the two overlap. |
| `place_call(name, at)` | Records a call, restarts the rest if the call is inside it, and returns a `PlacedCall`. Do this before you ring. |
| `settle(take call, outcome)` | Ends the call, and reports whether it was in rest and the member's earliest duty time. |
| `earliest_duty(name)` | Returns the rest's start plus its minimum, or none if they've never had a rest. |
| `next_call_time(name, from)` | Returns the first minute, at or after `from`, when a call is allowed and won't disturb their rest. |
| `rest(name)` | Returns their latest rest, with its `start`, `minimum`, `end()` and `protects(at)`. |
| `calls(name)` | Returns a copy of their call log, oldest first. |
| `is_waiting_for(call)` | Says whether this roster has the call in its log, unsettled. |

- The methods that take a name fail with a `Refusal`, such as `:unknown_member`, and then change nothing.
- **Enter each member's calls and rests in time order.** One that's dated before their last call is refused with `:out_of_order(earliest)`. So is one that's dated inside a rest that has been replaced, so enter a member's next rest once their current one has ended. A refused call restarts nothing.
- **Check times before you enter them.** Nothing can be taken back, so a call or a rest that's dated far ahead by mistake blocks that member's rests until then.
- Many calls can be open at once, and can be settled in any order. While you hold one, catch any failure and settle the call before you pass the failure on.
- A roster can be moved, lent or shared between tasks, but not copied.
- Settle a call on the roster that placed it. `settle` can't fail, but it panics if the roster isn't waiting for such a call.

## What's proved
These hold for every time and every minimum rest:
- A call that's placed inside a member's latest rest sets the rest's start to the call's time and keeps its minimum. A call outside it, or to somebody else, leaves the rest as it was.
- A new rest is refused only if the member is unknown, or the rest is empty, is out of order, starts or ends earlier than their last one, overlaps it with a shorter minimum, or would end past the largest Int.
- A call is refused only if the member is unknown, it's out of order, or the restarted rest would end past the largest Int. A refused request changes nothing.
- A refusal's reason is true, and the rest or the minute that it holds is the member's own.
- The earliest duty time is exactly the rest's start plus its minimum, and it never moves earlier. No logged call lies strictly between that start and that time.
- The next call time is outside the member's rest, and is the first such minute from `from` that's in order. A call that's placed then, with nothing changed in between, is never refused, and leaves the rest alone.
- Once a minute has been in a member's rest, it's never given as their next call time, even after that rest has been restarted or replaced. A call at that minute is either refused, or is reported as inside rest and leaves them at least that rest's minimum before duty.
- A member can be called, without disturbing their rest, at any minute from their last call on that has never been in a rest of theirs.
- A placed call can still be settled after other calls, rests and members have been added. Its report says whether it was in rest when it was placed. Settling logs the given outcome and changes nothing else, and no logged call or outcome is ever lost or rewritten.
- Two calls that are open at once can be settled in either order, and each is logged with its own outcome.

Each proof is about one roster, and takes the times that you give it on trust.

## What's checked in other ways
**The compiler** enforces that each call is settled exactly once, unless your program panics, is stopped or never gets that far. The call then stays in the log with no outcome, and its restart still counts. It also stops you from copying a roster, and from changing or making up a call or a rest. test/misuse.sh checks that such programs don't build.

**At run time,** `settle` checks that the roster is waiting for the call. That's proved to mean that its log has an unsettled call to the same member, at the same minute and the same place. Two rosters can both have one, and if you swap those calls, nothing notices: each roster logs the other's outcome, and each report describes the wrong roster.

**Only tested** are a refusal's text, sharing a roster between tasks, the demo and the example above. If a request is wrong in several ways, the proof allows any of the true reasons. The tests also compare the package with a model that lists each protected minute.
