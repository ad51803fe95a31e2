// Placing a call: which rests it restarts, and which minutes are out of order.
// crew_rest.tests has the refusals of one that's before the last call or out of range.
import crew_rest { Call, Outcome, Report }
import ./helpers { call, listed, roster_with, sample_roster }

test "a call inside rest restarts it, however the call ends" {
  var roster = sample_roster()
  at = each(1000, 1001, 1599)
  outcome = each(Outcome.all)
  expect call(edit roster, at, outcome)
    == Report { at, outcome, was_in_rest: true, earliest_duty: at + 600 }
  expect roster.rest("ada")?.start == at and roster.earliest_duty("ada") == at + 600
  expect roster.calls("ada") == [Call { at, was_in_rest: true, outcome }]
}

test "a call outside rest, or to somebody else, leaves the rest alone" {
  var roster = sample_roster()
  (name, at) = each(("ada", 999), ("ada", 1600), ("ben", 1200))
  expect not call(edit roster, at, each(Outcome.all), name: name).was_in_rest
  expect roster.rest("ada") == sample_roster().rest("ada") and roster.rest("ben") is none
}

test "a restarted rest is protected too" {
  var roster = sample_roster()
  expect call(edit roster, at: 1500).earliest_duty == 2100
  expect call(edit roster, at: 2000).earliest_duty == 2600
}

test "the duty time moves while the phone is still ringing" {
  var roster = sample_roster()
  placed = roster.place_call("ada", at: 1200)
  (duty, calls) = (roster.earliest_duty("ada"), roster.calls("ada")) catch e { panic("{e}") }
  _ = roster.settle(take placed, :timed_out)
  expect duty == 1800
  expect calls == [Call { at: 1200, was_in_rest: true, outcome: none }]
}

test "a call tonight restarts tonight's rest, though tomorrow's has been entered" {
  var roster = sample_roster()
  roster.start_rest("ada", start: 2400, minimum: 600)
  (at, was_in_rest, start) = each((1599, true, 1599), (1600, false, 1000))
  expect call(edit roster, at).was_in_rest == was_in_rest
  expect roster.rests("ada").map(rest => rest.start) == [start, 2400]
}

test "a call restarts the first of two rests, and leaves the time between them free" {
  var roster = roster_with([(1000, 600), (2400, 600)])
  expect call(edit roster, at: 1200) is Report { was_in_rest: true, earliest_duty: some(1800), .. }
  expect listed(roster) == [(1200, 600), (2400, 600)]
  expect roster.earliest_duty("ada") == 3000
  expect roster.next_call_time("ada", from: 1300) == 1800
  expect roster.next_call_time("ada", from: 2400) == 3000
  expect roster.next_duty_time("ada", from: 1300, length: 600) == 1800
  expect roster.next_duty_time("ada", from: 1300, length: 601) == 3000
  expect call(edit roster, at: 2000) is Report { was_in_rest: false, earliest_duty: some(3000), .. }
}

test "a restarted rest runs into the next, and a call in both restarts both" {
  var roster = roster_with([(1000, 600), (1700, 480)])
  expect call(edit roster, at: 1500).earliest_duty == 2180
  expect listed(roster) == [(1500, 600), (1700, 480)]
  expect call(edit roster, at: 1750).earliest_duty == 2350
  expect listed(roster) == [(1750, 600), (1750, 480)]
  expect roster.rest("ada").map(rest => (rest.start, rest.minimum)) == (1750, 600)
  _ = call(edit roster, at: 2230)
  expect listed(roster) == [(2230, 600), (1750, 480)]
}

test "two calls can be placed in the same minute" {
  var roster = sample_roster()
  expect call(edit roster, at: 1200) == call(edit roster, at: 1200)
}

test "a late call is refused, but counts once the later one has been struck" {
  var roster = roster_with([(1000, 600)])
  expect not call(edit roster, at: 1700).was_in_rest
  expect call(edit roster, at: 1200) fails :out_of_order(1700)
  expect roster.earliest_duty("ada") == 1600

  _ = roster.strike_call("ada", at: 1700)
  expect call(edit roster, at: 1200).was_in_rest
  expect call(edit roster, at: 1700) is Report { was_in_rest: true, earliest_duty: some(2300), .. }
  expect listed(roster) == [(1700, 600)]
}

test "a call stays outside a rest that's then entered from its minute, unless it's placed again" {
  var roster = roster_with([])
  _ = call(edit roster, at: 1000)
  roster.start_rest("ada", 1000, 600)
  expect roster.calls("ada") == [Call { at: 1000, was_in_rest: false, outcome: :accepted }]

  _ = roster.strike_call("ada", at: 1000)
  expect call(edit roster, at: 1000) is Report { was_in_rest: true, earliest_duty: some(1600), .. }
  expect listed(roster) == [(1000, 600)]
}

test "a call in a rest that has been replaced isn't passed as harmless" {
  var roster = sample_roster()
  roster.start_rest("ada", start: 1300, minimum: 600)
  expect call(edit roster, at: each(1000, 1299)) fails :out_of_order(1300)
  expect roster.start_rest("ada", start: 1299, minimum: 700) fails :out_of_order(1300)
  expect call(edit roster, at: 1300).was_in_rest
}

test "a minute that one rest gave up is open again once another protects it" {
  var roster = roster_with([(300, 600), (1000, 600), (1030, 600)])
  _ = call(edit roster, at: 800)
  expect listed(roster) == [(800, 600), (1030, 600)]
  expect call(edit roster, at: 1010) is Report { was_in_rest: true, earliest_duty: some(1630), .. }
  expect listed(roster) == [(1010, 600), (1030, 600)]
}
