// What a strike does to the rests that its call had restarted.
import crew_rest { Report }
import ./helpers { call, listed, roster_with }

test "a strike takes back the rest that its call had added" {
  var roster = roster_with([(1000, 600)])
  at = each(1001, 1200, 1599)
  _ = call(edit roster, at)
  _ = roster.strike_call("ada", at)
  expect listed(roster) == [(1000, 600)] and roster.calls("ada").is_empty()
}

test "a strike takes each rest that the call moved back to its own start" {
  var roster = roster_with([(1000, 600), (1700, 480)])
  for at in [1500, 1800] { _ = call(edit roster, at) }
  expect listed(roster) == [(1800, 600), (1800, 480)]
  _ = roster.strike_call("ada", at: 1800)
  expect listed(roster) == [(1500, 600), (1700, 480)]
  expect roster.start_rest("ada", 1599, 600) fails :overlaps_several_rests
  roster.start_rest("ada", 1800, 480)
  expect listed(roster) == [(1500, 600), (1800, 480)]
}

test "a call in a rest's first minute moved nothing, so nor does its strike" {
  var roster = roster_with([(1000, 600), (1030, 600)])
  _ = call(edit roster, at: 1030)
  expect roster.strike_call("ada", at: 1030).was_in_rest
  expect listed(roster) == [(1030, 600)]
  expect roster.next_call_time("ada", from: 0) == 0
}

test "of two calls at one minute in a rest, the first keeps the restart until it's struck too" {
  var roster = roster_with([(1000, 600)])
  for _ in 0..2 { _ = call(edit roster, at: 1200) }
  for start in [1200, 1000] {
    _ = roster.strike_call("ada", at: 1200)
    expect listed(roster) == [(start, 600)]
  }
}

test "the minutes that a call had added are free once it's struck" {
  var roster = roster_with([(1000, 600)])
  _ = call(edit roster, at: 1570)
  _ = roster.strike_call("ada", at: 1570)
  expect roster.next_call_time("ada", from: 1100) == 1600
  expect roster.next_duty_time("ada", from: 1100, length: 480) == 1600
  expect call(edit roster, at: 1750) is Report { was_in_rest: false, earliest_duty: some(1600), .. }
}

test "a restart is undone at either end of the minutes that can be counted" {
  start = each(Int.min_value(), Int.max_value() - 1199)
  var roster = roster_with([(start, 600)])
  _ = call(edit roster, at: start + 599)
  _ = roster.strike_call("ada", at: start + 599)
  expect listed(roster) == [(start, 600)]
}

test "a rest that was added after the struck call stays, and the restarted one goes back" {
  var roster = roster_with([(1000, 600)])
  (at, start) = each((1200, 1600), (1200, 1799), (1200, 1800), (1500, 1600))
  _ = call(edit roster, at)
  roster.start_rest("ada", start, 600)
  _ = roster.strike_call("ada", at)
  expect listed(roster) == [(1000, 600), (start, 600)]
  report = call(edit roster, at: 1200)
  expect report.was_in_rest and report.earliest_duty == start + 600
}

test "a call that moved two rests can be struck, whatever was entered after them" {
  var roster = roster_with([(1000, 600), (1700, 100)])
  for at in [1500, 1750] { _ = call(edit roster, at) }
  roster.start_rest("ada", 1850, 600)
  _ = roster.strike_call("ada", at: 1750)
  expect listed(roster) == [(1500, 600), (1700, 100), (1850, 600)]
}

test "a rest that was replaced after the struck call stays, even where the call had left it" {
  var roster = roster_with([(1000, 600)])
  (at, start, given_up) = each((1200, 1200, 1199), (1200, 1599, 1200), (1500, 1599, 1200))
  _ = call(edit roster, at)
  last_start = each(start, start + 599)
  roster.start_rest("ada", start, 600)
  if last_start != start { roster.start_rest("ada", last_start, 600) }
  expect listed(roster) == [(last_start, 600)]

  _ = roster.strike_call("ada", at)
  expect listed(roster) == [(last_start, 600)]
  expect roster.next_call_time("ada", from: 999) == 999
  expect call(edit roster, at: given_up) fails :out_of_order(last_start)
}

test "a rest that's put back stays so, however many of its restarts are struck" {
  var roster = roster_with([(1000, 600)])
  for at in [1200, 1500] { _ = call(edit roster, at) }
  start = each(1599, 1600)
  roster.start_rest("ada", start, 600)
  for at in [1500, 1200] { _ = roster.strike_call("ada", at) }
  expect listed(roster) == if start == 1599 { [(1599, 600)] } else { [(1000, 600), (1600, 600)] }
}

test "of two rests that a call moved, only the one that was replaced stays later" {
  var roster = roster_with([(1000, 600), (1700, 100)])
  for at in [1500, 1750] { _ = call(edit roster, at) }
  roster.start_rest("ada", 1750, 100)
  _ = roster.strike_call("ada", at: 1750)
  expect listed(roster) == [(1500, 600), (1750, 100)]
}
