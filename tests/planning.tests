// An office plans several rests for one member. A rest is written (start, minimum).
import crew_rest { Report }
import ./helpers { call, listed, roster_with }

test "a call restarts the first of two rests, and leaves the time between them free" {
  var roster = roster_with([(1000, 600), (2400, 600)])
  expect call(edit roster, at: 1200) is Report { was_in_rest: true, earliest_duty: some(1800), .. }
  expect listed(roster) == [(1200, 600), (2400, 600)]
  expect roster.earliest_duty("ada") == 3000
  expect roster.next_call_time("ada", from: 1300) == 1800
  expect roster.next_call_time("ada", from: 2400) == 3000
  expect roster.next_duty_time("ada", from: 1300, length: 600) == 1800
  expect roster.next_duty_time("ada", from: 1300, length: 601) == 3000
  expect call(edit roster, at: 2000) is Report { was_in_rest: false, earliest_duty: some(3000), .. }
}

test "a restarted rest runs into the next, and a call in both restarts both" {
  var roster = roster_with([(1000, 600), (1700, 480)])
  expect call(edit roster, at: 1500).earliest_duty == 2180
  expect listed(roster) == [(1500, 600), (1700, 480)]
  expect call(edit roster, at: 1750).earliest_duty == 2350
  expect listed(roster) == [(1750, 600), (1750, 480)]
  expect roster.rest("ada").map(rest => (rest.start, rest.minimum)) == (1750, 600)
  _ = call(edit roster, at: 2230)
  expect listed(roster) == [(2230, 600), (1750, 480)]
}

test "a minute that one rest gave up is open again once another protects it" {
  var roster = roster_with([(300, 600), (1000, 600), (1030, 600)])
  _ = call(edit roster, at: 800)
  expect listed(roster) == [(800, 600), (1030, 600)]
  expect call(edit roster, at: 1010) is Report { was_in_rest: true, earliest_duty: some(1630), .. }
  expect listed(roster) == [(1010, 600), (1030, 600)]
}

test "a duty stays out of the minutes that a rest gave up, even in the past" {
  var roster = roster_with([(1000, 600), (1030, 600)])
  expect call(edit roster, at: 1010) fails :out_of_order(1030)
  if each(false, true) { _ = call(edit roster, at: 5000) }
  expect roster.next_duty_time("ada", from: 900, length: 100) == 900
  expect roster.next_duty_time("ada", from: 900, length: 101) == 1630
}

test "a duty has to last a minute, and end at a time that can be counted" {
  (first, last) = (Int.min_value(), Int.max_value())
  roster = roster_with([(last - 700, 600)])
  expect roster.next_duty_time("ada", 0, length: each(0, -1, first)) fails :length_not_positive
  expect roster.next_duty_time("ada", from: last - 700, length: 100) == last - 100
  expect roster.next_duty_time("ada", from: last - 700, length: 101) fails :duty_out_of_range
  expect roster.next_duty_time("ada", from: last, length: each(1, last)) fails :duty_out_of_range
  expect roster.next_duty_time("ada", from: first, length: last) == first
}

// README.md gives this limit.
test "a report doesn't pass a member as free when their rests run to the last minute" {
  last = Int.max_value()
  var roster = roster_with([(last - 700, 100), (last - 600, 600)])
  expect call(edit roster, at: last - 700).earliest_duty == last
  expect roster.next_duty_time("ada", from: last - 700, length: 1) fails :duty_out_of_range
}
