// Logs a great many restarts and then strikes them all. This takes seconds, and would take far
// longer if a strike or a replaced rest looked at all of the member's calls.
import crew_rest { Roster }

const days = 1_000_000
const day = 1440

fn main() {
  var roster = Roster.new()
  roster.add_member("ada")

  // The office puts every other rest back to where its call left it.
  for start in 0..days * day by day {
    roster.start_rest("ada", start, minimum: 600)
    call = roster.place_call("ada", at: start + 100)
    _ = roster.settle(take call, :timed_out)
    if start / day % 2 == 1 { roster.start_rest("ada", start + 100, minimum: 600) }
  }

  for today in reverse 1..days { _ = roster.strike_call("ada", at: today * day + 100) }

  if roster.calls("ada").size != 1 { panic("only the first call should be left") }
  if roster.next_call_time("ada", from: 0) != 700 { panic("the first rest should end at 700") }
  if roster.rests("ada").size != days { panic("no rest should have gone") }
  for today, rest in roster.rests("ada") {
    is_later = today == 0 or today % 2 == 1
    if rest.start != today * day + if is_later { 100 } else { 0 } {
      panic("only the first rest and the replaced ones should still be later")
    }
  }
}
