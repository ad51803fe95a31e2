// When a member is free: their earliest duty time, their next call time and where a duty fits.
import ./helpers { call, roster_with, sample_roster }

test "the earliest duty time is the rest's start plus its minimum" {
  roster = sample_roster()
  expect roster.rest("ada")?.start == 1000
  expect roster.earliest_duty("ada") == 1600
  expect roster.rest("ben") is none and roster.earliest_duty("ben") is none
}

test "the next call time is now, or else the end of the rest" {
  roster = sample_roster()
  expect roster.next_call_time("ada", from: each(1000, 1599, 1600)) == 1600
  expect roster.next_call_time("ada", from: 999) == 999
  expect roster.next_call_time("ada", from: 1601) == 1601
  expect roster.next_call_time("ben", from: 1200) == 1200
}

test "the next call time isn't in the part of a rest that came before a restart" {
  var roster = sample_roster()
  _ = call(edit roster, at: 1300)
  expect roster.next_call_time("ada", from: each(999, 1100, 1300, 1600)) == 1900
}

test "the next call time isn't in a rest that has been replaced or followed" {
  var roster = sample_roster()
  (start, next) = each((2400, 1600), (1600, 2200), (1300, 1900))
  roster.start_rest("ada", start, minimum: 600)
  expect roster.next_call_time("ada", from: 1100) == next
}

test "the next call time is after a whole run of back-to-back rests" {
  var roster = sample_roster()
  for start in [1600, 2200, 2500] { roster.start_rest("ada", start, minimum: 600) }
  expect roster.next_call_time("ada", from: each(1000, 1600, 2200)) == 3100
}

test "a member can still be called before a planned rest that's repeated, changed or followed" {
  var roster = sample_roster()
  (start, minimum) = each((1000, 600), (1000, 720), (1030, 600), (2400, 600))
  roster.start_rest("ada", start, minimum)
  expect roster.next_call_time("ada", from: 999) == 999
  expect not call(edit roster, at: 999).was_in_rest
  expect roster.earliest_duty("ada") == start + minimum
}

test "a member can be called between two replaced rests, but not in either" {
  var roster = sample_roster()
  roster.start_rest("ada", start: 1599, minimum: 600)
  roster.start_rest("ada", start: 2400, minimum: 600)
  roster.start_rest("ada", start: 2430, minimum: 600)
  expect call(edit roster, at: each(1000, 1598)) fails :out_of_order(1599)
  expect call(edit roster, at: each(2400, 2429)) fails :out_of_order(2430)
  expect roster.next_call_time("ada", from: 2400) == 3030
  expect not call(edit roster, at: each(2199, 2399)).was_in_rest
}

test "a duty stays out of the minutes that a rest gave up, even in the past" {
  var roster = roster_with([(1000, 600), (1030, 600)])
  expect call(edit roster, at: 1010) fails :out_of_order(1030)
  if each(false, true) { _ = call(edit roster, at: 5000) }
  expect roster.next_duty_time("ada", from: 900, length: 100) == 900
  expect roster.next_duty_time("ada", from: 900, length: 101) == 1630
}

test "a duty has to last a minute, and end at a time that can be counted" {
  (first, last) = (Int.min_value(), Int.max_value())
  roster = roster_with([(last - 700, 600)])
  expect roster.next_duty_time("ada", 0, length: each(0, -1, first)) fails :length_not_positive
  expect roster.next_duty_time("ada", from: last - 700, length: 100) == last - 100
  expect roster.next_duty_time("ada", from: last - 700, length: 101) fails :duty_out_of_range
  expect roster.next_duty_time("ada", from: last, length: each(1, last)) fails :duty_out_of_range
  expect roster.next_duty_time("ada", from: first, length: last) == first
}

// README.md gives this limit.
test "a report doesn't pass a member as free when their rests run to the last minute" {
  last = Int.max_value()
  var roster = roster_with([(last - 700, 100), (last - 600, 600)])
  expect call(edit roster, at: last - 700).earliest_duty == last
  expect roster.next_duty_time("ada", from: last - 700, length: 1) fails :duty_out_of_range
}
