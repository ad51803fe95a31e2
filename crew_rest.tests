import sim
import tasks
import ./tests/helpers { call, sample_roster }

test "the earliest duty time is the rest's start plus its minimum" {
  roster = sample_roster()
  expect roster.rest("ada")?.start == 1000
  expect roster.earliest_duty("ada") == 1600
  expect roster.rest("ben") is none and roster.earliest_duty("ben") is none
}

test "a rest can't be moved earlier or cut short" {
  var roster = sample_roster()
  (start, minimum) = each((999, 700), (1000, 599), (1200, 399), (401, 600))
  expect roster.start_rest("ada", start, minimum) fails :would_move_rest_earlier(Rest {
    start: 1000,
    minimum: 600,
  })

  expect roster.members == sample_roster().members
}

test "a rest can't be overlapped by a shorter one, even one that ends later" {
  var roster = sample_roster()
  (start, minimum) = each((1001, 599), (1200, 400), (1599, 599))
  expect roster.start_rest("ada", start, minimum) fails :would_shorten_rest(Rest {
    start: 1000,
    minimum: 600,
  })

  expect roster.members == sample_roster().members
}

test "a refused withdrawal changes nothing, and an accepted one leaves no trace" {
  var roster = sample_roster()
  expect roster.withdraw_rest("ada", start: 1000, now: 1000) fails :rest_has_begun
  expect roster.withdraw_rest("ben", start: 1000, now: 0) fails :no_such_rest
  (start, minimum) = each((0, 600), (1600, 100_000))
  roster.start_rest("ada", start, minimum)
  roster.start_rest("ada", start + 30, minimum)
  roster.withdraw_rest("ada", start + 30, now: start - 1)
  expect roster.members == sample_roster().members
}

test "a refused strike changes nothing, and an accepted one leaves no trace" {
  var roster = sample_roster()
  _ = call(edit roster, at: 1200)
  before = copy roster.members
  expect roster.strike_call(each("ada", "ben"), at: 1201) fails :no_such_call
  (name, at) = each(("ada", 1200), ("ada", 1500), ("ada", 170_000), ("ben", 1200))
  _ = call(edit roster, at, name: name)
  _ = roster.strike_call(name, at)
  expect roster.members == before
}

test "an empty rest, or one that ends too late to count, is refused" {
  var roster = sample_roster()
  expect roster.start_rest("ben", start: 0, minimum: each(0, -600)) fails :minimum_not_positive
  expect roster.start_rest("ben", start: Int.max_value(), minimum: 1) fails :time_out_of_range
  expect roster.members == sample_roster().members
}

test "a call can only end as accepted, declined or timed out" {
  expect Outcome.all.map(outcome => outcome.name).join(" ") == "accepted declined timed_out"
}

test "a call inside rest restarts it, however the call ends" {
  var roster = sample_roster()
  at = each(1000, 1001, 1599)
  outcome = each(Outcome.all)
  expect call(edit roster, at, outcome)
    == Report { at, outcome, was_in_rest: true, earliest_duty: at + 600 }
  expect roster.rest("ada")?.start == at and roster.earliest_duty("ada") == at + 600
  expect roster.calls("ada") == [Call { at, was_in_rest: true, outcome }]
}

test "a call outside rest, or to somebody else, leaves the rest alone" {
  var roster = sample_roster()
  (name, at) = each(("ada", 999), ("ada", 1600), ("ben", 1200))
  expect not call(edit roster, at, each(Outcome.all), name: name).was_in_rest
  expect roster.rest("ada") == sample_roster().rest("ada") and roster.rest("ben") is none
}

test "a restarted rest is protected too" {
  var roster = sample_roster()
  expect call(edit roster, at: 1500).earliest_duty == 2100
  expect call(edit roster, at: 2000).earliest_duty == 2600
}

test "the duty time moves while the phone is still ringing" {
  var roster = sample_roster()
  placed = roster.place_call("ada", at: 1200)
  (duty, calls) = (roster.earliest_duty("ada"), roster.calls("ada")) catch e { panic("{e}") }
  _ = roster.settle(take placed, :timed_out)
  expect duty == 1800
  expect calls == [Call { at: 1200, was_in_rest: true, outcome: none }]
}

test "settling an older call last doesn't move the rest back" {
  var roster = sample_roster()
  first = roster.place_call("ada", at: 1100)
  second = call(edit roster, at: 1300, outcome: :declined) catch e { panic("{e}") }
  expect roster.settle(take first, :timed_out).earliest_duty == 1900
  expect second.earliest_duty == 1900
  expect roster.calls("ada").map(logged => logged.outcome) == [:timed_out, :declined]
}

test "two calls can be placed in the same minute" {
  var roster = sample_roster()
  expect call(edit roster, at: 1200) == call(edit roster, at: 1200)
}

test "a call or a rest that's dated before the member's last call is refused" {
  var roster = sample_roster()
  _ = call(edit roster, at: 1650)
  before = copy roster.members
  expect call(edit roster, at: 1500) fails :out_of_order(1650)
  expect roster.start_rest("ada", start: 1649, minimum: 600) fails :out_of_order(1650)
  expect roster.members == before

  roster.start_rest("ada", start: 1650, minimum: 600)
  expect not call(edit roster, at: 1500, name: "ben").was_in_rest
}

test "a call in a rest that has been replaced isn't passed as harmless" {
  var roster = sample_roster()
  roster.start_rest("ada", start: 1300, minimum: 600)
  expect call(edit roster, at: each(1000, 1299)) fails :out_of_order(1300)
  expect roster.start_rest("ada", start: 1299, minimum: 700) fails :out_of_order(1300)
  expect call(edit roster, at: 1300).was_in_rest
}

test "a call tonight restarts tonight's rest, though tomorrow's has been entered" {
  var roster = sample_roster()
  roster.start_rest("ada", start: 2400, minimum: 600)
  (at, was_in_rest, start) = each((1599, true, 1599), (1600, false, 1000))
  expect call(edit roster, at).was_in_rest == was_in_rest
  expect roster.rests("ada").map(rest => rest.start) == [start, 2400]
}

test "a member can still be called before a planned rest that's repeated, changed or followed" {
  var roster = sample_roster()
  (start, minimum) = each((1000, 600), (1000, 720), (1030, 600), (2400, 600))
  roster.start_rest("ada", start, minimum)
  expect roster.next_call_time("ada", from: 999) == 999
  expect not call(edit roster, at: 999).was_in_rest
  expect roster.earliest_duty("ada") == start + minimum
}

test "a call is refused if the restarted rest would end too late to count" {
  var roster = sample_roster()
  roster.start_rest("ada", start: Int.max_value() - 600, minimum: 600)
  before = copy roster.members
  expect call(edit roster, at: Int.max_value() - 1) fails :time_out_of_range
  expect roster.members == before
  expect not call(edit roster, at: Int.max_value()).was_in_rest
}

test "a call restarts none of its rests if one of them would end too late to count" {
  var roster = sample_roster()
  last = Int.max_value()
  roster.start_rest("ada", start: last - 700, minimum: 100)
  roster.start_rest("ada", start: last - 600, minimum: 600)
  _ = call(edit roster, at: last - 601)
  before = copy roster.members
  expect call(edit roster, at: last - 599) fails :time_out_of_range
  expect roster.members == before
}

test "a roster isn't waiting for another roster's call" {
  var roster = sample_roster()
  other = sample_roster()
  placed = roster.place_call("ada", at: 1200)
  answers = (roster.is_waiting_for(placed), other.is_waiting_for(placed))
  _ = roster.settle(take placed, :accepted)
  expect answers == (true, false)
}

test "a roster doesn't take another's call for an open one of its own that's nearly the same" {
  // Its own call differs in just one way: the member, the minute or the place in the log.
  (name, at, earlier_calls) =
    each(("ben", 1200, 0), ("ada", 1199, 0), ("ada", 1201, 0), ("ada", 1200, 1))
  var roster = sample_roster(), other = sample_roster()
  for _ in 0..earlier_calls { _ = call(edit other, at, name: name) }
  placed = roster.place_call("ada", at: 1200)
  own = other.place_call(name, at) catch e { panic("{e}") }
  answers = (other.is_waiting_for(own), other.is_waiting_for(placed), roster.is_waiting_for(own))
  _ = roster.settle(take placed, :accepted)
  _ = other.settle(take own, :accepted)
  expect answers == (true, false, false)
}

test "a roster that has no such member isn't waiting for a call" {
  var roster = sample_roster()
  placed = roster.place_call("ada", at: 1200)
  is_waiting = Roster.new().is_waiting_for(placed)
  _ = roster.settle(take placed, :accepted)
  expect not is_waiting
}

test "the next call time is now, or else the end of the rest" {
  roster = sample_roster()
  expect roster.next_call_time("ada", from: each(1000, 1599, 1600)) == 1600
  expect roster.next_call_time("ada", from: 999) == 999
  expect roster.next_call_time("ada", from: 1601) == 1601
  expect roster.next_call_time("ben", from: 1200) == 1200
}

test "the next call time isn't in the part of a rest that came before a restart" {
  var roster = sample_roster()
  _ = call(edit roster, at: 1300)
  expect roster.next_call_time("ada", from: each(999, 1100, 1300, 1600)) == 1900
}

test "the next call time isn't in a rest that has been replaced or followed" {
  var roster = sample_roster()
  (start, next) = each((2400, 1600), (1600, 2200), (1300, 1900))
  roster.start_rest("ada", start, minimum: 600)
  expect roster.next_call_time("ada", from: 1100) == next
}

test "a member can be called between two replaced rests, but not in either" {
  var roster = sample_roster()
  roster.start_rest("ada", start: 1599, minimum: 600)
  roster.start_rest("ada", start: 2400, minimum: 600)
  roster.start_rest("ada", start: 2430, minimum: 600)
  expect call(edit roster, at: each(1000, 1598)) fails :out_of_order(1599)
  expect call(edit roster, at: each(2400, 2429)) fails :out_of_order(2430)
  expect roster.next_call_time("ada", from: 2400) == 3030
  expect not call(edit roster, at: each(2199, 2399)).was_in_rest
}

test "the next call time is after a whole run of back-to-back rests" {
  var roster = sample_roster()
  for start in [1600, 2200, 2500] { roster.start_rest("ada", start, minimum: 600) }
  expect roster.next_call_time("ada", from: each(1000, 1600, 2200)) == 3100
}

test "settling a call on a roster that isn't waiting for it panics" {
  sim.allow_panics(1)
  expect tasks.isolated(() => {
    var roster = sample_roster(), other = sample_roster()
    placed = roster.place_call("ada", at: 1200)
    _ = other.settle(take placed, :accepted)
  }) fails tasks.StopReport { .. }
}

test "swapping two rosters' calls from different minutes panics" {
  sim.allow_panics(1)
  expect tasks.isolated(() => {
    var roster = sample_roster(), other = sample_roster()
    placed = roster.place_call("ada", at: 1200)
    later = other.place_call("ada", at: 1700) catch _ {
      _ = roster.settle(take placed, :accepted)
      return
    }

    _ = other.settle(take placed, :accepted)
    _ = roster.settle(take later, :declined)
  }) fails tasks.StopReport { .. }
}

// This is the mix-up that `settle` can't see. See README.md.
test "swapping two rosters' matching calls swaps their outcomes, but leaves neither open" {
  var roster = sample_roster(), other = sample_roster()
  placed = roster.place_call("ada", at: 1200)
  twin = other.place_call("ada", at: 1200) catch e { panic("{e}") }
  _ = other.settle(take placed, :accepted)
  is_still_waiting = other.is_waiting_for(twin)
  _ = roster.settle(take twin, :declined)
  expect not is_still_waiting
  expect roster.calls("ada") == [Call { at: 1200, was_in_rest: true, outcome: :declined }]
  expect other.calls("ada") == [Call { at: 1200, was_in_rest: true, outcome: :accepted }]
}
