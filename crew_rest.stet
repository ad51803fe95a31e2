// Keeps track of a crew's protected rest, and of the calls that dispatchers place to them.

pub module

must be proved
must only panic explicitly

import ./rest as period

pub type Minute = period.Minute
pub type Rest = period.Rest

// Why a request was refused. A refused request changes nothing.
pub type Refusal =
  | unknown_member
  | already_a_member
  | minimum_not_positive
  | would_move_rest_earlier(Rest)  // This holds the rest that the member has.
  | time_out_of_range

Refusal is Shown {
  fn text(self) -> Text {
    match self {
      :unknown_member => "that member isn't on the roster"
      :already_a_member => "that member is already on the roster"
      :minimum_not_positive => "a minimum rest has to be at least one minute"
      :would_move_rest_earlier(rest) =>
        "a new rest can't start before minute {rest.start} or end before minute {rest.end()}"
      :time_out_of_range => "the rest would end after the last minute that can be counted"
    }
  }
}

type Member { rest: Rest? = none }

pub type Roster { members: Map<Text, Member> }

pub fn Roster.new() -> Roster {
  claim result.members.is_empty()

  Roster { members: Map() }
}

// Adds a member who has no rest yet. Names are compared exactly, so use a staff number or the like.
pub fn Roster.add_member(edit self, name: Str) fails Refusal {
  claim fails == (old @members).has(name)
  claim if succeeds { @members[name].rest is none } else { identical(self, old self) }
  claim @differs_only_in(name, old self)

  if @members.has(name) { fail :already_a_member }
  @members[name] = Member {}
}

// Gives a member a rest of `minimum` minutes from `start`, in place of their last one.
pub fn Roster.start_rest(edit self, name: Str, start: Minute, minimum: Int) fails Refusal {
  claim succeeds
    == ((old @members).get(name) is some(member) and member.allows_rest(start, minimum))
  claim if succeeds {
    @members[name].rest is some(rest) and rest.start == start and rest.minimum == minimum
  } else {
    identical(self, old self)
  }

  claim @differs_only_in(name, old self)

  edit member = @members.get(name) else fail :unknown_member
  if minimum <= 0 { fail :minimum_not_positive }
  rest = Rest.of(start, minimum) else fail :time_out_of_range
  if member.rest is some(replaced) {
    if start < replaced.start or rest.end() < replaced.end() {
      fail :would_move_rest_earlier(replaced)
    }
  }

  member.rest = rest
}

// Returns the member's latest rest, or none if they've never had one.
pub fn Roster.rest(self, name: Str) -> Rest? fails Refusal {
  claim succeeds == @members.has(name)
  claim if succeeds { result == @members[name].rest }

  member = @members.get(name) else fail :unknown_member
  member.rest
}

// Returns the first minute at which the member may go on duty, or none if they've never had a rest.
pub fn Roster.earliest_duty(self, name: Str) -> Minute? fails Refusal {
  claim succeeds == @members.has(name)
  claim if succeeds {
    if @members[name].rest is some(rest) {
      result is some(duty) and duty == rest.start + rest.minimum
    } else {
      result is none
    }
  }

  @rest(name)?.end()
}

// The claims above are written in terms of these definitions.

spec fn Member.allows_rest(self, start: Minute, minimum: Int) -> Bool {
  minimum > 0
    and start + minimum <= Int.max_value()
    and if @rest is some(rest) {
      start >= rest.start and start + minimum >= rest.start + rest.minimum
    }
}

spec fn Roster.differs_only_in(self, name: Str, before: Roster) -> Bool {
  every other: Text {
    other == name or identical(@members.get(other), before.members.get(other))
  }
}
