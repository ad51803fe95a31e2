// Which call can be struck, and what that does to the log and to time order.
import crew_rest { Call, Report }
import ./helpers { call, listed, roster_with }

test "only the last call can be struck, and the one before it then sets the time order" {
  var roster = roster_with([(1000, 600)])
  for at in [700, 170_000] { _ = call(edit roster, at) }
  for at in [700, 169_999] { expect roster.strike_call("ada", at) fails :no_such_call }
  _ = roster.strike_call("ada", at: 170_000)
  expect roster.next_call_time("ada", from: 0) == 700
  expect call(edit roster, at: 699) fails :out_of_order(700)
  expect call(edit roster, at: 1200) is Report { was_in_rest: true, earliest_duty: some(1800), .. }
}

test "calls are struck one at a time, even if they share a minute" {
  var roster = roster_with([])
  _ = call(edit roster, at: 500, outcome: :accepted)
  _ = call(edit roster, at: 500, outcome: :timed_out)
  _ = call(edit roster, at: 900, outcome: :declined)
  _ = roster.strike_call("ada", at: 900)
  expect roster.strike_call("ada", at: 500)
    == Call { at: 500, was_in_rest: false, outcome: :timed_out }
  expect roster.calls("ada") == [Call { at: 500, was_in_rest: false, outcome: :accepted }]
  _ = roster.strike_call("ada", at: 500)
  expect roster.calls("ada").is_empty()
  expect roster.strike_call("ada", at: 500) fails :no_such_call
  expect roster.next_call_time("ada", from: -100) == -100
}

test "a strike lets in the rests and withdrawals that the call kept out, and keeps a later rest" {
  var roster = roster_with([(1000, 600), (2400, 600)])
  _ = call(edit roster, at: 170_000)
  expect roster.start_rest("ada", 3800, 600) fails :out_of_order(170_000)
  expect roster.withdraw_rest("ada", start: 2400, now: 1700) fails :out_of_order(170_000)
  roster.start_rest("ada", 200_000, 600)
  _ = roster.strike_call("ada", at: 170_000)
  roster.start_rest("ada", 3800, 600)
  roster.withdraw_rest("ada", start: 2400, now: 1700)
  expect listed(roster) == [(1000, 600), (3800, 600), (200_000, 600)]
}

test "a strike leaves another member's call at the same minute" {
  var roster = roster_with([])
  roster.add_member("ben")
  for name in ["ada", "ben"] { _ = call(edit roster, at: 900, name: name) }
  _ = roster.strike_call("ada", at: 900)
  _ = call(edit roster, at: 800)
  expect roster.calls("ben") == [Call { at: 900, was_in_rest: false, outcome: :accepted }]
  expect call(edit roster, at: 800, name: "ben") fails :out_of_order(900)
  expect roster.strike_call("cy", at: 900) fails :unknown_member
}

test "a rest that was withdrawn after the struck call stays withdrawn" {
  var roster = roster_with([(1000, 600), (2400, 600)])
  _ = call(edit roster, at: 1700)
  roster.withdraw_rest("ada", start: 2400, now: 1700)
  _ = roster.strike_call("ada", at: 1700)
  expect listed(roster) == [(1000, 600)]
}

test "a call at the first or last minute that can be counted is struck like any other" {
  var roster = roster_with([])
  at = each(Int.min_value(), Int.max_value())
  expect roster.strike_call("ada", at) fails :no_such_call
  _ = call(edit roster, at)
  expect roster.strike_call("ada", at).at == at
  expect roster.next_call_time("ada", from: Int.min_value()) == Int.min_value()
}

test "an open call has to be settled before it's struck, and its restart stands until then" {
  (rests, at, duty): (List<(Int, Int)>, Int, Int?) =
    each(([], 170_000, none), ([(1000, 600)], 1570, 2170))
  var roster = roster_with(rests)
  placed = roster.place_call("ada", at)
  expect roster.strike_call("ada", at) fails :call_not_settled
  duty_while_open = roster.earliest_duty("ada") catch e { panic("{e}") }
  _ = roster.settle(take placed, :timed_out)
  expect duty_while_open == duty
  expect roster.strike_call("ada", at).outcome == :timed_out
}

test "an open call can still be settled after a later one has been struck" {
  var roster = roster_with([])
  placed = roster.place_call("ada", at: 500)
  _ = (call(edit roster, at: 500), roster.strike_call("ada", at: 500)) catch e { panic("{e}") }
  _ = roster.settle(take placed, :declined)
  expect roster.calls("ada") == [Call { at: 500, was_in_rest: false, outcome: :declined }]
}
