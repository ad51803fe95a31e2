// Plans a great many rests and works through them. This takes seconds, and would take far longer if
// each request looked at all of the member's rests.
import crew_rest { Minute, Roster }

const days = 250_000
const day = 1440

fn check(answer: Minute?, expected: Minute, what: Str) {
  if answer != expected { panic("{what} should be minute {expected}") }
}

fn main() {
  var roster = Roster.new()
  roster.add_member("ada")
  for start in 0..days * day by day {
    roster.start_rest("ada", start, minimum: 600)
    roster.start_rest("ada", start + 700, minimum: 600)
    roster.withdraw_rest("ada", start + 700, now: 0)
  }

  for start in 0..days * day by day {
    call = roster.place_call("ada", at: start + 100)
    check(roster.settle(take call, :timed_out).earliest_duty, start + 700, "the report's duty")
    check(roster.next_call_time("ada", from: 0), start + 700, "the next call")
    check(roster.next_duty_time("ada", from: start, length: 740), start + 700, "a duty")
    check(roster.next_duty_time("ada", from: 0, length: 740), 700, "a past duty")
  }

  last_end = (days - 1) * day + 700
  check(roster.earliest_duty("ada"), last_end, "the earliest duty")
  check(roster.next_duty_time("ada", from: 0, length: 741), last_end, "a duty that fits no gap")
}
