// Ada rests from minute 1000 until minute 1600, and Ben has never had a rest.
fn sample_roster() -> Roster {
  var roster = Roster.new()
  roster.add_member("ada")
  roster.add_member("ben")
  roster.start_rest("ada", start: 1000, minimum: 600)
  roster
}

test "the earliest duty time is the rest's start plus its minimum" {
  roster = sample_roster()
  expect roster.rest("ada")?.start == 1000
  expect roster.earliest_duty("ada") == 1600
  expect roster.rest("ben") is none and roster.earliest_duty("ben") is none
}

test "a misspelled name isn't taken for a member who is free" {
  var roster = sample_roster()
  name = each("Ada", "ada ", "")
  expect roster.start_rest(name, start: 0, minimum: 600) fails :unknown_member
  expect roster.rest(name) fails :unknown_member
  expect roster.earliest_duty(name) fails :unknown_member
}

test "adding a member again doesn't wipe out their rest" {
  var roster = sample_roster()
  expect roster.add_member("ada") fails :already_a_member
  expect roster.earliest_duty("ada") == 1600
}

test "a rest can be moved later, made longer, or followed by a shorter one" {
  var roster = sample_roster()
  (start, minimum, duty) = each((1030, 600, 1630), (1000, 720, 1720), (2400, 480, 2880))
  roster.start_rest("ada", start, minimum)
  expect roster.earliest_duty("ada") == duty
}

test "a rest can't be moved earlier or cut short" {
  var roster = sample_roster()
  (start, minimum) = each((999, 700), (1000, 599), (1200, 399), (0, 600))
  expect roster.start_rest("ada", start, minimum) fails :would_move_rest_earlier(_)
  expect roster == sample_roster()
}

test "an empty rest, or one that ends too late to count, is refused" {
  var roster = sample_roster()
  expect roster.start_rest("ben", start: 0, minimum: each(0, -600)) fails :minimum_not_positive
  expect roster.start_rest("ben", start: Int.max_value(), minimum: 1) fails :time_out_of_range
  expect roster == sample_roster()
}
