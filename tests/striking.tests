// An office strikes mistyped calls. A rest is written (start, minimum).
import crew_rest { Call, Report }
import ./helpers { call, listed, roster_with }

test "striking a mistyped call lets the real one in" {
  var roster = roster_with([(1000, 600), (2400, 600)])
  _ = call(edit roster, at: 170_000, outcome: :declined)
  expect call(edit roster, at: 1700) fails :out_of_order(170_000)
  expect roster.strike_call("ada", at: 170_000)
    == Call { at: 170_000, was_in_rest: false, outcome: :declined }
  expect roster.calls("ada").is_empty()
  expect roster.next_call_time("ada", from: 1700) == 1700
  expect call(edit roster, at: 1700) is Report { was_in_rest: false, earliest_duty: some(3000), .. }
}

test "only the last call can be struck, and the one before it then sets the time order" {
  var roster = roster_with([(1000, 600)])
  for at in [700, 170_000] { _ = call(edit roster, at) }
  for at in [700, 169_999] { expect roster.strike_call("ada", at) fails :no_such_call }
  _ = roster.strike_call("ada", at: 170_000)
  expect roster.next_call_time("ada", from: 0) == 700
  expect call(edit roster, at: 699) fails :out_of_order(700)
  expect call(edit roster, at: 1200) is Report { was_in_rest: true, earliest_duty: some(1800), .. }
}

test "calls are struck one at a time, even if they share a minute" {
  var roster = roster_with([])
  _ = call(edit roster, at: 500, outcome: :accepted)
  _ = call(edit roster, at: 500, outcome: :timed_out)
  _ = call(edit roster, at: 900, outcome: :declined)
  _ = roster.strike_call("ada", at: 900)
  expect roster.strike_call("ada", at: 500)
    == Call { at: 500, was_in_rest: false, outcome: :timed_out }
  expect roster.calls("ada") == [Call { at: 500, was_in_rest: false, outcome: :accepted }]
  _ = roster.strike_call("ada", at: 500)
  expect roster.calls("ada").is_empty()
  expect roster.strike_call("ada", at: 500) fails :no_such_call
  expect roster.next_call_time("ada", from: -100) == -100
}

test "a strike lets in the rests and withdrawals that the call kept out, and keeps a later rest" {
  var roster = roster_with([(1000, 600), (2400, 600)])
  _ = call(edit roster, at: 170_000)
  expect roster.start_rest("ada", 3800, 600) fails :out_of_order(170_000)
  expect roster.withdraw_rest("ada", start: 2400, now: 1700) fails :out_of_order(170_000)
  roster.start_rest("ada", 200_000, 600)
  _ = roster.strike_call("ada", at: 170_000)
  roster.start_rest("ada", 3800, 600)
  roster.withdraw_rest("ada", start: 2400, now: 1700)
  expect listed(roster) == [(1000, 600), (3800, 600), (200_000, 600)]
}

test "a strike leaves another member's call at the same minute" {
  var roster = roster_with([])
  roster.add_member("ben")
  for name in ["ada", "ben"] { _ = call(edit roster, at: 900, name: name) }
  _ = roster.strike_call("ada", at: 900)
  _ = call(edit roster, at: 800)
  expect roster.calls("ben") == [Call { at: 900, was_in_rest: false, outcome: :accepted }]
  expect call(edit roster, at: 800, name: "ben") fails :out_of_order(900)
  expect roster.strike_call("cy", at: 900) fails :unknown_member
}

test "a rest that was withdrawn after the struck call stays withdrawn" {
  var roster = roster_with([(1000, 600), (2400, 600)])
  _ = call(edit roster, at: 1700)
  roster.withdraw_rest("ada", start: 2400, now: 1700)
  _ = roster.strike_call("ada", at: 1700)
  expect listed(roster) == [(1000, 600)]
}

test "a call at the first or last minute that can be counted is struck like any other" {
  var roster = roster_with([])
  at = each(Int.min_value(), Int.max_value())
  expect roster.strike_call("ada", at) fails :no_such_call
  _ = call(edit roster, at)
  expect roster.strike_call("ada", at).at == at
  expect roster.next_call_time("ada", from: Int.min_value()) == Int.min_value()
}

test "an open call has to be settled before it's struck" {
  var roster = roster_with([])
  placed = roster.place_call("ada", at: 170_000)
  expect roster.strike_call("ada", at: 170_000) fails :call_not_settled
  _ = roster.settle(take placed, :timed_out)
  expect roster.strike_call("ada", at: 170_000).outcome == :timed_out
}

test "an open call can still be settled after a later one has been struck" {
  var roster = roster_with([])
  placed = roster.place_call("ada", at: 500)
  _ = (call(edit roster, at: 500), roster.strike_call("ada", at: 500)) catch e { panic("{e}") }
  _ = roster.settle(take placed, :declined)
  expect roster.calls("ada") == [Call { at: 500, was_in_rest: false, outcome: :declined }]
}

test "a strike takes back the rest that its call had added" {
  var roster = roster_with([(1000, 600)])
  at = each(1001, 1200, 1599)
  _ = call(edit roster, at)
  _ = roster.strike_call("ada", at)
  expect listed(roster) == [(1000, 600)] and roster.calls("ada").is_empty()
}

test "a call in a rest's first minute moved nothing, so nor does its strike" {
  var roster = roster_with([(1000, 600), (1030, 600)])
  _ = call(edit roster, at: 1030)
  expect roster.strike_call("ada", at: 1030).was_in_rest
  expect listed(roster) == [(1030, 600)]
  expect roster.next_call_time("ada", from: 0) == 0
}

test "of two calls at one minute in a rest, the first keeps the restart until it's struck too" {
  var roster = roster_with([(1000, 600)])
  for _ in 0..2 { _ = call(edit roster, at: 1200) }
  for start in [1200, 1000] {
    _ = roster.strike_call("ada", at: 1200)
    expect listed(roster) == [(start, 600)]
  }
}

test "a strike leaves a rest that the office has put back, even to where the call had left it" {
  var roster = roster_with([(1000, 600)])
  _ = call(edit roster, at: 1200)
  start = each(1200, 1599)
  roster.start_rest("ada", start, 600)
  if each(false, true) { roster.start_rest("ada", start + 599, 600) }
  rests = listed(roster)
  _ = roster.strike_call("ada", at: 1200)
  expect listed(roster) == rests
  expect roster.next_call_time("ada", from: 999) == 999
}

test "a rest that only overlapped what the call had added stays beside the one that goes back" {
  var roster = roster_with([(1000, 600)])
  _ = call(edit roster, at: 1200)
  start = each(1600, 1799, 1800)
  roster.start_rest("ada", start, 600)
  _ = roster.strike_call("ada", at: 1200)
  expect listed(roster) == [(1000, 600), (start, 600)]
}

test "a rest that's put back stays so, however many of its restarts are struck" {
  var roster = roster_with([(1000, 600)])
  for at in [1200, 1500] { _ = call(edit roster, at) }
  start = each(1599, 1600)
  roster.start_rest("ada", start, 600)
  for at in [1500, 1200] { _ = roster.strike_call("ada", at) }
  expect listed(roster) == if start == 1599 { [(1599, 600)] } else { [(1000, 600), (1600, 600)] }
}

test "a call that moved two rests can be struck, whatever was entered after them" {
  var roster = roster_with([(1000, 600), (1700, 100)])
  for at in [1500, 1750] { _ = call(edit roster, at) }
  roster.start_rest("ada", 1850, 600)
  _ = roster.strike_call("ada", at: 1750)
  expect listed(roster) == [(1500, 600), (1700, 100), (1850, 600)]
}

test "of two rests that a call moved, only the one that was replaced stays later" {
  var roster = roster_with([(1000, 600), (1700, 100)])
  for at in [1500, 1750] { _ = call(edit roster, at) }
  roster.start_rest("ada", 1750, 100)
  _ = roster.strike_call("ada", at: 1750)
  expect listed(roster) == [(1500, 600), (1750, 100)]
}

test "a mistyped call that lands in a planned rest can be put right" {
  var roster = roster_with([(1000, 600), (169_900, 600), (170_550, 60)])
  _ = call(edit roster, at: 170_000)
  expect roster.start_rest("ada", 170_000, 600) fails :overlaps_several_rests
  _ = roster.strike_call("ada", at: 170_000)
  expect listed(roster) == [(1000, 600), (169_900, 600), (170_550, 60)]
  expect not call(edit roster, at: 1700).was_in_rest
}

test "a restart is undone at either end of the minutes that can be counted" {
  start = each(Int.min_value(), Int.max_value() - 1199)
  var roster = roster_with([(start, 600)])
  _ = call(edit roster, at: start + 599)
  _ = roster.strike_call("ada", at: start + 599)
  expect listed(roster) == [(start, 600)]
}

test "putting a call right keeps the rest that it had run into" {
  var roster = roster_with([(1000, 600), (2000, 480)])
  _ = call(edit roster, at: 1505)
  expect roster.strike_call("ada", at: 1505).was_in_rest
  expect listed(roster) == [(1000, 600), (2000, 480)]
  expect call(edit roster, at: 1550) is Report { was_in_rest: true, earliest_duty: some(2480), .. }
  expect listed(roster) == [(1550, 600), (2000, 480)]
}

test "two mistyped calls in a planned rest are struck in turn, and the real one gets in" {
  var roster = roster_with([(1000, 600), (169_900, 600)])
  for at in [170_000, 170_550] { _ = call(edit roster, at) }
  _ = roster.strike_call("ada", at: 170_550)
  expect listed(roster) == [(1000, 600), (170_000, 600)]
  _ = roster.strike_call("ada", at: 170_000)
  expect listed(roster) == [(1000, 600), (169_900, 600)]
  expect call(edit roster, at: 1200) is Report { was_in_rest: true, earliest_duty: some(1800), .. }
}

test "real calls that were struck to reach an earlier one can be entered again" {
  var roster = roster_with([(1000, 600)])
  for at in [70, 1200, 1300] { _ = call(edit roster, at) }
  _ = roster.strike_call("ada", at: 1300)
  expect listed(roster) == [(1200, 600)]
  for at in [1200, 70] { _ = roster.strike_call("ada", at) }
  for at in [700, 1200] { _ = call(edit roster, at) }
  expect call(edit roster, at: 1300).earliest_duty == 1900
  expect roster.calls("ada").map(logged => (logged.at, logged.was_in_rest))
    == [(700, false), (1200, true), (1300, true)]
}

test "a strike takes each rest that the call moved back to its own start" {
  var roster = roster_with([(1000, 600), (1700, 480)])
  for at in [1500, 1800] { _ = call(edit roster, at) }
  expect listed(roster) == [(1800, 600), (1800, 480)]
  _ = roster.strike_call("ada", at: 1800)
  expect listed(roster) == [(1500, 600), (1700, 480)]
  expect roster.start_rest("ada", 1599, 600) fails :overlaps_several_rests
  roster.start_rest("ada", 1800, 480)
  expect listed(roster) == [(1500, 600), (1800, 480)]
}

test "a rest that was replaced after the struck call stays as entered" {
  var roster = roster_with([(1000, 600)])
  _ = call(edit roster, at: 1500)
  expect roster.start_rest("ada", 1599, 599) fails :would_shorten_rest(_)
  roster.start_rest("ada", 1599, 600)
  expect listed(roster) == [(1599, 600)]
  _ = roster.strike_call("ada", at: 1500)
  expect listed(roster) == [(1599, 600)]
  expect call(edit roster, at: 1200) fails :out_of_order(1599)
}

// README.md warns of this.
test "a struck call can't be entered again at a minute that a replacement has since given up" {
  var roster = roster_with([(1000, 600)])
  for at in [70, 1200] { _ = call(edit roster, at) }
  roster.start_rest("ada", 1300, 600)
  for at in [1200, 70] { _ = roster.strike_call("ada", at) }
  _ = call(edit roster, at: 700)
  expect call(edit roster, at: 1200) fails :out_of_order(1300)
  expect roster.earliest_duty("ada") == 1900
}

test "a rest that was added after the struck call stays, and the restarted one goes back" {
  var roster = roster_with([(1000, 600)])
  _ = call(edit roster, at: 1500)
  roster.start_rest("ada", 1600, 600)
  _ = roster.strike_call("ada", at: 1500)
  expect listed(roster) == [(1000, 600), (1600, 600)]
  expect call(edit roster, at: 1200) is Report { was_in_rest: true, earliest_duty: some(2200), .. }
}

test "a restart stands while its call is open, and its minutes are free once that's struck" {
  var roster = roster_with([(1000, 600)])
  placed = roster.place_call("ada", at: 1570)
  expect roster.strike_call("ada", at: 1570) fails :call_not_settled
  duty = roster.earliest_duty("ada") catch e { panic("{e}") }
  _ = roster.settle(take placed, :timed_out)
  expect duty == 2170

  _ = roster.strike_call("ada", at: 1570)
  expect roster.next_call_time("ada", from: 1100) == 1600
  expect roster.next_duty_time("ada", from: 1100, length: 480) == 1600
  expect call(edit roster, at: 1750) is Report { was_in_rest: false, earliest_duty: some(1600), .. }
}
