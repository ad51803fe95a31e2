// What the package can't do, as README.md warns.
import ./helpers { call, listed, roster_with }

test "a mistyped minimum can't be lowered once the rest has begun" {
  var roster = roster_with([(1000, 600_000)])
  expect roster.withdraw_rest("ada", start: 1000, now: 1001) fails :rest_has_begun
  expect roster.start_rest("ada", 1000, 600) fails :would_move_rest_earlier(_)
  expect roster.next_duty_time("ada", from: 1001, length: 480) == 601_000
}

test "a rest whose start is mistyped into another replaces it, and withdrawing it takes both" {
  var roster = roster_with([(2400, 600), (2830, 600)])
  expect listed(roster) == [(2830, 600)]
  roster.withdraw_rest("ada", start: 2830, now: 900)
  expect listed(roster).is_empty() and roster.earliest_duty("ada") is none
}

test "a member's listed rests and calls aren't enough to build them again" {
  var roster = roster_with([(1000, 600)])
  for at in [1200, 1500] { _ = call(edit roster, at) }
  expect listed(roster) == [(1500, 600)]
  expect roster.next_duty_time("ada", from: 1000, length: 480) == 2100

  var rebuilt = roster_with(listed(roster))
  expect not call(edit rebuilt, at: 1200).was_in_rest
  _ = call(edit rebuilt, at: 1500)
  expect rebuilt.next_duty_time("ada", from: 1000, length: 480) == 1000
}
