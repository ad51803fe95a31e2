// Each schedule here is one that a roster could have. A restart stands for a call at that minute.

fn rest_of(start: Minute, minimum: Int) -> Rest {
  Rest.of(start, minimum) else panic("the rest is in range")
}

// Enters rests that overlap nothing.
fn schedule_of(rests: [(Minute, Int)]) -> Schedule {
  var schedule = Schedule.new()
  for (start, minimum) in rests {
    :before(index) = schedule.slot_for(rest_of(start, minimum)) else panic("there's room")
    schedule.insert(index, rest_of(start, minimum))
  }

  schedule
}

test "rests are kept in the order of their first starts" {
  var schedule = schedule_of([(3000, 600), (1000, 600), (1600, 300)])
  for at in [1500, 1950] { _ = schedule.restart(at) }
  expect schedule.entries.map(entry => entry.first_start) == [1000, 1600, 3000]
  expect schedule.entries.map(entry => entry.rest.start) == [1950, 1600, 3000]
}

test "a rest that only touches another's entered minutes doesn't overlap them" {
  schedule = schedule_of([(1000, 600), (2400, 600)])
  expect schedule.slot_for(rest_of(400, 600)) == :before(0)
  expect schedule.slot_for(rest_of(1600, 800)) == :before(1)
  expect schedule.slot_for(rest_of(3000, 600)) == :before(2)
  expect schedule.slot_for(rest_of(1599, 801)) == :instead_of(0)
  expect schedule.slot_for(rest_of(1600, 801)) == :instead_of(1)
  expect schedule.slot_for(rest_of(1599, 802)) == :across_several
}

test "a new rest's place goes by entered minutes, and not by those that a call added" {
  var schedule = schedule_of([(1000, 600), (1700, 480)])
  _ = schedule.restart(1500)
  expect schedule.slot_for(rest_of(1599, 101)) == :instead_of(0)
  expect schedule.slot_for(rest_of(1600, 100)) == :before(1)
  expect schedule.slot_for(rest_of(1600, 101)) == :instead_of(1)
}

test "a replaced rest keeps its first start, and its entered minutes run to its new end" {
  var schedule = schedule_of([(1000, 600), (3000, 600)])
  schedule.replace(0, rest_of(1500, 600))
  expect schedule.entries.map(entry => entry.first_start) == [1000, 3000]
  expect schedule.reach == [2100, 3600]
  expect schedule.slot_for(rest_of(2099, 600)) == :instead_of(0)
  expect schedule.slot_for(rest_of(2100, 600)) == :before(1)
}

test "a stretch is found behind the shorter ones that it has run past" {
  var schedule = schedule_of([(1000, 600), (1600, 10), (1700, 10)])
  _ = schedule.restart(1500)
  expect schedule.near(2099, 2099) == (0, 3) and schedule.near(2100, 2100) == (3, 3)
  expect schedule.skip_stretches(2099, length: 1) == 2100
  expect schedule.slot_for(rest_of(each(2099, 2100), 600)) == :before(3)
  expect schedule.latest() == rest_of(1500, 600)
}

test "the latest rest is the later listed of two that end together" {
  var schedule = schedule_of([(1000, 600), (1700, 400)])
  _ = schedule.restart(1500)
  expect schedule.latest() == rest_of(1700, 400)
  expect Schedule.new().latest() is none
}

// Answers would still be right if a search skipped nothing, but time would grow with the square.
test "a search skips the rests that are over, and those that are still to come" {
  var schedule = schedule_of([(3000, 600), (1000, 600), (5000, 600), (1700, 100)])
  _ = schedule.restart(1500)
  expect schedule.reach == [2100, 2100, 3600, 5600]
  expect schedule.near(2100, 3000) == (2, 3)
}

test "a restart moves each rest that protects the minute, and no other" {
  var schedule = schedule_of([(0, 10), (1000, 600), (1700, 480), (3000, 600)])
  expect schedule.restart(999) == :outside_rest
  for at in [1500, 1750, 1750] { expect schedule.restart(at) == :restarted }
  expect schedule.entries.map(entry => entry.rest)
    == [rest_of(0, 10), rest_of(1750, 600), rest_of(1750, 480), rest_of(3000, 600)]
  expect schedule.reach == [10, 2350, 2350, 3600]
}

test "undoing a restart lets searches skip the rests that it had run past" {
  var schedule = schedule_of([(1000, 600), (1700, 10), (1800, 10), (3000, 600)])
  _ = schedule.restart(1500)
  expect schedule.reach == [2100, 2100, 2100, 3600]
  schedule.undo_restart(1500, previous_call: each(0, none))
  expect schedule.reach == [1600, 1710, 1810, 3600]
}

test "skipping closed minutes can stop in a rest that lies inside another's stretch" {
  var schedule = schedule_of([(1000, 600), (1700, 100)])
  for at in [1500, 1900] { _ = schedule.restart(at) }
  (from, open) = each((999, 999), (1000, 1700), (1799, 1799), (1800, 1900), (2500, 2500))
  expect schedule.skip_closed_minutes(from) == open
}

test "a gap that's too short is passed over" {
  schedule = schedule_of([(1000, 600), (1600, 100), (1800, 100), (2100, 100)])
  (length, start) = each((1, 1700), (100, 1700), (101, 1900), (201, 2200), (Int.max_value(), 2200))
  expect schedule.skip_stretches(1000, length) == start
}
