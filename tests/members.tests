// Adding members, and finding them by name.
import ./helpers { call, sample_roster }

test "a misspelled name isn't taken for a member who is free" {
  var roster = sample_roster()
  name = each("Ada", "ada ", "")
  expect roster.start_rest(name, start: 0, minimum: 600) fails :unknown_member
  expect roster.withdraw_rest(name, start: 1000, now: 0) fails :unknown_member
  expect roster.rest(name) fails :unknown_member
  expect roster.rests(name) fails :unknown_member
  expect roster.earliest_duty(name) fails :unknown_member
  expect call(edit roster, at: 1200, name: name) fails :unknown_member
  expect roster.strike_call(name, at: 1200) fails :unknown_member
  expect roster.calls(name) fails :unknown_member
  expect roster.next_call_time(name, from: 1200) fails :unknown_member
  expect roster.next_duty_time(name, from: 1200, length: 60) fails :unknown_member
}

test "adding a member again doesn't wipe out their rest" {
  var roster = sample_roster()
  expect roster.add_member("ada") fails :already_a_member
  expect roster.earliest_duty("ada") == 1600
}
