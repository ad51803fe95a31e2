// What the tests of a roster share. A rest is written (start, minimum), and the member is Ada
// unless a test names another.
import crew_rest { Minute, Outcome, Report, Roster }

// Ada is the only member, and these rests are entered for her in turn.
pub fn roster_with(rests: [(Minute, Int)]) -> Roster {
  var roster = Roster.new()
  roster.add_member("ada")
  for (start, minimum) in rests { roster.start_rest("ada", start, minimum) }
  roster
}

// Ada rests from minute 1000 until minute 1600, and Ben has never had a rest.
pub fn sample_roster() -> Roster {
  var roster = roster_with([(1000, 600)])
  roster.add_member("ben")
  roster
}

pub fn listed(roster: Roster) -> List<(Minute, Int)> {
  roster.rests("ada").map(rest => (rest.start, rest.minimum))
}

// Places a call and settles it straight away.
pub fn call(
  edit roster: Roster,
  at: Minute,
  outcome: Outcome = :accepted,
  name: Str = "ada",
) -> Report {
  placed = roster.place_call(name, at)
  roster.settle(take placed, outcome)
}

// One step of a generated history. The numbers are small, so that calls often land in rests.
pub type Event = call(Wait) | rest(Wait, Length)
pub type Wait = Int where 0 <= it <= 4
pub type Length = Int where 1 <= it <= 6
