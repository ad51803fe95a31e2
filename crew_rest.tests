// A request that's refused or undone leaves no trace. These tests compare the roster's private
// records, which only this file can see. The others are in tests/, with a file for each subject.
import ./tests/helpers { call, sample_roster }

test "a rest can't be moved earlier or cut short" {
  var roster = sample_roster()
  (start, minimum) = each((999, 700), (1000, 599), (1200, 399), (401, 600))
  expect roster.start_rest("ada", start, minimum) fails :would_move_rest_earlier(Rest {
    start: 1000,
    minimum: 600,
  })

  expect roster.members == sample_roster().members
}

test "a rest can't be overlapped by a shorter one, even one that ends later" {
  var roster = sample_roster()
  (start, minimum) = each((1001, 599), (1200, 400), (1599, 599))
  expect roster.start_rest("ada", start, minimum) fails :would_shorten_rest(Rest {
    start: 1000,
    minimum: 600,
  })

  expect roster.members == sample_roster().members
}

test "a refused withdrawal changes nothing, and an accepted one leaves no trace" {
  var roster = sample_roster()
  expect roster.withdraw_rest("ada", start: 1000, now: 1000) fails :rest_has_begun
  expect roster.withdraw_rest("ben", start: 1000, now: 0) fails :no_such_rest
  (start, minimum) = each((0, 600), (1600, 100_000))
  roster.start_rest("ada", start, minimum)
  roster.start_rest("ada", start + 30, minimum)
  roster.withdraw_rest("ada", start + 30, now: start - 1)
  expect roster.members == sample_roster().members
}

test "a refused strike changes nothing, and an accepted one leaves no trace" {
  var roster = sample_roster()
  _ = call(edit roster, at: 1200)
  before = copy roster.members
  expect roster.strike_call(each("ada", "ben"), at: 1201) fails :no_such_call
  (name, at) = each(("ada", 1200), ("ada", 1500), ("ada", 170_000), ("ben", 1200))
  _ = call(edit roster, at, name: name)
  _ = roster.strike_call(name, at)
  expect roster.members == before
}

test "an empty rest, or one that ends too late to count, is refused" {
  var roster = sample_roster()
  expect roster.start_rest("ben", start: 0, minimum: each(0, -600)) fails :minimum_not_positive
  expect roster.start_rest("ben", start: Int.max_value(), minimum: 1) fails :time_out_of_range
  expect roster.members == sample_roster().members
}

test "a call or a rest that's dated before the member's last call is refused" {
  var roster = sample_roster()
  _ = call(edit roster, at: 1650)
  before = copy roster.members
  expect call(edit roster, at: 1500) fails :out_of_order(1650)
  expect roster.start_rest("ada", start: 1649, minimum: 600) fails :out_of_order(1650)
  expect roster.members == before

  roster.start_rest("ada", start: 1650, minimum: 600)
  expect not call(edit roster, at: 1500, name: "ben").was_in_rest
}

test "a call is refused if the restarted rest would end too late to count" {
  var roster = sample_roster()
  roster.start_rest("ada", start: Int.max_value() - 600, minimum: 600)
  before = copy roster.members
  expect call(edit roster, at: Int.max_value() - 1) fails :time_out_of_range
  expect roster.members == before
  expect not call(edit roster, at: Int.max_value()).was_in_rest
}

test "a call restarts none of its rests if one of them would end too late to count" {
  var roster = sample_roster()
  last = Int.max_value()
  roster.start_rest("ada", start: last - 700, minimum: 100)
  roster.start_rest("ada", start: last - 600, minimum: 600)
  _ = call(edit roster, at: last - 601)
  before = copy roster.members
  expect call(edit roster, at: last - 599) fails :time_out_of_range
  expect roster.members == before
}
