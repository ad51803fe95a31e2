// An office plans several rests for one member. A rest is written (start, minimum).
import ./helpers { call, roster_with }

test "a duty stays out of the minutes that a rest gave up, even in the past" {
  var roster = roster_with([(1000, 600), (1030, 600)])
  expect call(edit roster, at: 1010) fails :out_of_order(1030)
  if each(false, true) { _ = call(edit roster, at: 5000) }
  expect roster.next_duty_time("ada", from: 900, length: 100) == 900
  expect roster.next_duty_time("ada", from: 900, length: 101) == 1630
}

test "a duty has to last a minute, and end at a time that can be counted" {
  (first, last) = (Int.min_value(), Int.max_value())
  roster = roster_with([(last - 700, 600)])
  expect roster.next_duty_time("ada", 0, length: each(0, -1, first)) fails :length_not_positive
  expect roster.next_duty_time("ada", from: last - 700, length: 100) == last - 100
  expect roster.next_duty_time("ada", from: last - 700, length: 101) fails :duty_out_of_range
  expect roster.next_duty_time("ada", from: last, length: each(1, last)) fails :duty_out_of_range
  expect roster.next_duty_time("ada", from: first, length: last) == first
}

// README.md gives this limit.
test "a report doesn't pass a member as free when their rests run to the last minute" {
  last = Int.max_value()
  var roster = roster_with([(last - 700, 100), (last - 600, 600)])
  expect call(edit roster, at: last - 700).earliest_duty == last
  expect roster.next_duty_time("ada", from: last - 700, length: 1) fails :duty_out_of_range
}
