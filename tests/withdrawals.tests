// Withdrawing a rest that hasn't begun.
import crew_rest { Report }
import ./helpers { call, listed, roster_with }

test "a mistyped rest doesn't block the real one, and either can be withdrawn until it begins" {
  var roster = roster_with([(100_000, 600), (1000, 600)])
  expect roster.withdraw_rest("ada", start: 99_999, now: 900) fails :no_such_rest
  roster.withdraw_rest("ada", start: 100_000, now: 900)
  expect roster.earliest_duty("ada") == 1600
  expect roster.next_call_time("ada", from: 100_000) == 100_000
  expect roster.withdraw_rest("ada", start: 1000, now: 1000) fails :rest_has_begun
  roster.withdraw_rest("ada", start: 1000, now: 999)
  expect listed(roster).is_empty()
  expect roster.rest("ada") is none and roster.earliest_duty("ada") is none
}

test "a rest that was put back begins at its first start, and is withdrawn with its whole stretch" {
  var roster = roster_with([(1000, 600), (1030, 600)])
  expect roster.withdraw_rest("ada", start: 1000, now: 990) fails :no_such_rest
  expect roster.withdraw_rest("ada", start: 1030, now: 1010) fails :rest_has_begun
  roster.withdraw_rest("ada", start: 1030, now: 990)
  expect call(edit roster, at: 1010) is Report { was_in_rest: false, earliest_duty: none, .. }
}

test "rests can be entered and withdrawn while a call is open" {
  var roster = roster_with([(1000, 600), (2400, 600)])
  placed = roster.place_call("ada", at: 1500)
  expect roster.withdraw_rest("ada", start: 2400, now: 1499) fails :out_of_order(1500)
  roster.start_rest("ada", 2100, 300) catch e { panic("{e}") }
  report = roster.settle(take placed, :accepted)
  expect report.was_in_rest and report.earliest_duty == 3000

  roster.withdraw_rest("ada", start: 2100, now: 1500)
  expect roster.next_duty_time("ada", from: 0, length: 300) == 0
  expect roster.next_duty_time("ada", from: 701, length: 300) == 2100
  expect roster.next_duty_time("ada", from: 0, length: 0) fails :length_not_positive
}

test "withdrawing a rest frees none of the minutes of one that has run into it" {
  var roster = roster_with([(1000, 600), (1700, 480)])
  _ = call(edit roster, at: 1500)
  roster.withdraw_rest("ada", start: 1700, now: 1699)
  expect roster.next_call_time("ada", from: 1700) == 2100
  expect roster.earliest_duty("ada") == 2100
}

test "a rest that a call has restarted can't be withdrawn by giving an earlier minute" {
  var roster = roster_with([(1000, 600), (1700, 480)])
  for at in [1500, 1750] { _ = call(edit roster, at) }
  expect roster.withdraw_rest("ada", start: 1750, now: 999) fails :out_of_order(1750)
  expect roster.withdraw_rest("ada", start: 1750, now: 1750) fails :rest_has_begun
}

test "a rest that a call moved onto another's start bars a withdrawal, until that call is struck" {
  var roster = roster_with([(1000, 600)])
  for at in [1500, 1700] { _ = call(edit roster, at) }
  roster.start_rest("ada", 1700, 100)
  expect listed(roster) == [(1700, 600), (1700, 100)]
  expect roster.withdraw_rest("ada", start: 1700, now: 1699) fails :out_of_order(1700)
  expect roster.withdraw_rest("ada", start: 1700, now: 1700) fails :rest_has_begun

  _ = roster.strike_call("ada", at: 1700)
  expect listed(roster) == [(1500, 600), (1700, 100)]
  roster.withdraw_rest("ada", start: 1700, now: 1699)
  expect listed(roster) == [(1500, 600)]
}
