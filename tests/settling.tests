// Settling a call, and doing so on the wrong roster. test/misuse.sh has what mustn't compile.
import crew_rest { Call, Outcome, Roster }
import sim
import tasks
import ./helpers { call, sample_roster }

test "a call can only end as accepted, declined or timed out" {
  expect Outcome.all.map(outcome => outcome.name).join(" ") == "accepted declined timed_out"
}

test "settling an older call last doesn't move the rest back" {
  var roster = sample_roster()
  first = roster.place_call("ada", at: 1100)
  second = call(edit roster, at: 1300, outcome: :declined) catch e { panic("{e}") }
  expect roster.settle(take first, :timed_out).earliest_duty == 1900
  expect second.earliest_duty == 1900
  expect roster.calls("ada").map(logged => logged.outcome) == [:timed_out, :declined]
}

test "a roster isn't waiting for another roster's call" {
  var roster = sample_roster()
  other = sample_roster()
  placed = roster.place_call("ada", at: 1200)
  answers = (roster.is_waiting_for(placed), other.is_waiting_for(placed))
  _ = roster.settle(take placed, :accepted)
  expect answers == (true, false)
}

test "a roster doesn't take another's call for an open one of its own that's nearly the same" {
  // Its own call differs in just one way: the member, the minute or the place in the log.
  (name, at, earlier_calls) =
    each(("ben", 1200, 0), ("ada", 1199, 0), ("ada", 1201, 0), ("ada", 1200, 1))
  var roster = sample_roster(), other = sample_roster()
  for _ in 0..earlier_calls { _ = call(edit other, at, name: name) }
  placed = roster.place_call("ada", at: 1200)
  own = other.place_call(name, at) catch e { panic("{e}") }
  answers = (other.is_waiting_for(own), other.is_waiting_for(placed), roster.is_waiting_for(own))
  _ = roster.settle(take placed, :accepted)
  _ = other.settle(take own, :accepted)
  expect answers == (true, false, false)
}

test "a roster that has no such member isn't waiting for a call" {
  var roster = sample_roster()
  placed = roster.place_call("ada", at: 1200)
  is_waiting = Roster.new().is_waiting_for(placed)
  _ = roster.settle(take placed, :accepted)
  expect not is_waiting
}

test "settling a call on a roster that isn't waiting for it panics" {
  sim.allow_panics(1)
  expect tasks.isolated(() => {
    var roster = sample_roster(), other = sample_roster()
    placed = roster.place_call("ada", at: 1200)
    _ = other.settle(take placed, :accepted)
  }) fails tasks.StopReport { .. }
}

test "swapping two rosters' calls from different minutes panics" {
  sim.allow_panics(1)
  expect tasks.isolated(() => {
    var roster = sample_roster(), other = sample_roster()
    placed = roster.place_call("ada", at: 1200)
    later = other.place_call("ada", at: 1700) catch _ {
      _ = roster.settle(take placed, :accepted)
      return
    }

    _ = other.settle(take placed, :accepted)
    _ = roster.settle(take later, :declined)
  }) fails tasks.StopReport { .. }
}

// This is the mix-up that `settle` can't see. See README.md.
test "swapping two rosters' matching calls swaps their outcomes, but leaves neither open" {
  var roster = sample_roster(), other = sample_roster()
  placed = roster.place_call("ada", at: 1200)
  twin = other.place_call("ada", at: 1200) catch e { panic("{e}") }
  _ = other.settle(take placed, :accepted)
  is_still_waiting = other.is_waiting_for(twin)
  _ = roster.settle(take twin, :declined)
  expect not is_still_waiting
  expect roster.calls("ada") == [Call { at: 1200, was_in_rest: true, outcome: :declined }]
  expect other.calls("ada") == [Call { at: 1200, was_in_rest: true, outcome: :accepted }]
}
