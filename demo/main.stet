// A night at the crew desk. Minutes are counted from midnight at the start of day 1.
import crew_rest { Minute, Outcome, Roster }

const hour = 60
const day = 24 * hour

fn clock(at: Minute) -> Text {
  "day {at / day + 1} {(at % day / hour).zero_pad(2)}:{(at % hour).zero_pad(2)}"
}

fn phone(edit roster: Roster, name: Str, at: Minute, answer: Outcome) {
  call = roster.place_call(name, at)

  // A real desk would ring here. Leaving this function without settling the call doesn't compile.
  report = roster.settle(take call, answer)
  effect = if report.was_in_rest { "rest restarted" } else { "rest undisturbed" }
  Console.print("{clock(at)}  call to {name}: {report.outcome.name}, {effect}")
}

fn print_times(roster: Roster, name: Str, now: Minute) {
  duty = roster.earliest_duty(name).map(clock) else "any time"
  next_call = clock(roster.next_call_time(name, from: now))
  Console.print("{clock(now)}  {name}: duty from {duty}, next call {next_call}")
}

fn main() {
  var roster = Roster.new()
  roster.add_member("Ada")
  roster.add_member("Ben")
  roster.start_rest("Ada", start: 22 * hour, minimum: 10 * hour)
  print_times(roster, "Ada", now: 23 * hour)
  print_times(roster, "Ben", now: 23 * hour)

  // Ada sleeps through this call, but it still restarts her rest.
  phone(edit roster, "Ada", at: day + 3 * hour, answer: :timed_out)
  phone(edit roster, "Ben", at: day + 3 * hour + 5, answer: :declined)
  print_times(roster, "Ada", now: day + 8 * hour)

  undisturbed = roster.next_call_time("Ada", from: day + 8 * hour)
  phone(edit roster, "Ada", at: undisturbed, answer: :accepted)
}
