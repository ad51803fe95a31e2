// Keeps track of a crew's protected rest, and of the calls that dispatchers place to them.

pub module

part claim_terms, law_terms

must be proved
must only panic explicitly

import ./rest as period
import ./schedule { Schedule }

pub type Minute = period.Minute
pub type Rest = period.Rest

pub type Outcome = accepted | declined | timed_out

// A call that hasn't been settled. It can't be copied or dropped, so a program only compiles if it
// passes each one to `Roster.settle`, once.
pub unique type PlacedCall {
  pub readonly member: Text,
  pub readonly at: Minute,
  index: Size,
} must finish

// A call in a member's log. It has no outcome until it's settled.
pub data Call { at: Minute, was_in_rest: Bool, outcome: Outcome? }

// How a call ended. `earliest_duty` is as things stand at settling. After a call in rest, it's the
// first minute from the call's that's in no stretch. After any other, it's the latest rest's end.
pub data Report { at: Minute, outcome: Outcome, was_in_rest: Bool, earliest_duty: Minute? }

// Why a request was refused. A refused request changes nothing.
pub type Refusal =
  | unknown_member
  | already_a_member
  | minimum_not_positive
  | would_move_rest_earlier(Rest)  // This holds the rest that would be replaced.
  | would_shorten_rest(Rest)       // So does this.
  | out_of_order(Minute)           // This holds the next time that would be in order.
  | time_out_of_range
  | overlaps_several_rests
  | length_not_positive
  | duty_out_of_range
  | no_such_rest
  | rest_has_begun
  | no_such_call
  | call_not_settled

Refusal is Shown {
  fn text(self) -> Text {
    match self {
      :unknown_member => "that member isn't on the roster"
      :already_a_member => "that member is already on the roster"
      :minimum_not_positive => "a minimum rest has to be at least one minute"
      :would_move_rest_earlier(rest) => "{replacing(rest)}, but starts or ends earlier"
      :would_shorten_rest(rest) => "{replacing(rest)}, but is shorter than {rest.minimum} minutes"
      :out_of_order(earliest) => "that minute is out of order, and the next in order is {earliest}"
      :time_out_of_range => "the rest would end after the last minute that can be counted"
      :overlaps_several_rests =>
        "a new rest can't overlap the entered minutes of more than one of that member's rests"
      :length_not_positive => "a duty has to be at least one minute long"
      :duty_out_of_range => "the duty would end after the last minute that can be counted"
      :no_such_rest => "that member has no rest that starts at that minute"
      :rest_has_begun => "a rest can only be withdrawn before the start that it was first given"
      :no_such_call => "that member has no calls, or their last one is at another minute"
      :call_not_settled => "a call can only be struck once it has been settled"
    }
  }
}

fn replacing(rest: Rest) -> Text {
  "the new rest would replace the one from {rest.start} to {rest.end()}"
}

type Member { schedule: Schedule = Schedule.new(), calls: List<Call> = [] }
  // The log is in time order.
  claim every index, call in @calls {
    every earlier in 0..index { @calls[earlier].at <= call.at }
  }
  // No call, settled or not, is in the middle of a rest that the member is counted as having.
  claim every entry in @schedule.entries {
    every call in @calls { call.at <= entry.rest.start or call.at >= entry.end() }
  }
  // A rest only starts later than it was entered because of a call that's still in the log.
  claim every entry in @schedule.entries {
    entry.rest.start == entry.entered_start or any call in @calls { call.at == entry.rest.start }
  }

// Returns the first minute, at or after `from`, that isn't before a logged call.
fn Member.first_since_calls(self, from: Minute) -> Minute {
  if @calls.last() is some(last) { max(from, last.at) } else { from }
}

// Returns the first minute, at or after `from`, at which a call or a rest can be added. One that's
// before the last call could change whether that was in rest, after it has been reported. A call
// in a stretch that no rest protects any more would have no rest to restart.
fn Member.first_in_order(self, from: Minute) -> Minute {
  claim @is_first_in_order(result, from)

  @schedule.skip_closed_minutes(@first_since_calls(from))
}

// A roster can't be copied. A copy would wait for the same open calls, and settling one there would
// leave it without an outcome here.
pub unique type Roster { members: Map<Text, Member> }
  // A member can be called at any minute from their last call on that has never been in a rest.
  claim every pub method {
    every name, before in old @members {
      @members.get(name) is some(after) and after.keeps_free_minutes_of(before)
    }
  }
  // A call stays in the log, and ends only once. A strike is left out, as it removes the last call.
  claim every pub method except [strike_call] {
    every name, before in old @members {
      @members.get(name) is some(after) and after.keeps_calls_of(before)
    }
  }
  // Nothing removes a rest that had begun by the last call, or makes it end earlier. A strike is
  // left out, as it takes back what its call had added.
  claim every pub method except [strike_call] {
    every name, before in old @members {
      @members.get(name) is some(after)
        and every call in before.calls { after.keeps_begun_rests_of(before, call.at) }
    }
  }
  // Not even a strike takes away rest that the office entered. A withdrawal is left out, as it
  // removes a rest that hasn't begun.
  claim every pub method except [withdraw_rest] {
    every name, before in old @members {
      @members.get(name) is some(after) and after.keeps_entered_rests_of(before)
    }
  }
  // The earliest duty time never moves earlier, and a minute that's in a stretch stays in one. A
  // withdrawal and a strike are left out, as each frees the minutes of the request that it undoes.
  claim every pub method except [withdraw_rest, strike_call] {
    every name, before in old @members {
      @members.get(name) is some(after)
        and after.keeps_rests_of(before)
        and after.keeps_stretches_of(before)
    }
  }

pub fn Roster.new() -> Roster {
  claim result.members.is_empty()

  Roster { members: Map() }
}

// Adds a member who has no rest yet. Names are compared exactly, so use a staff number or the like.
pub fn Roster.add_member(edit self, name: Str) fails Refusal {
  claim if (old @members).has(name) { fails :already_a_member } else { succeeds }
  claim if succeeds {
    @members[name].schedule.entries.is_empty()
      and @members[name].calls.is_empty()
      and every minute: Minute { @members[name].is_free_for_call(minute) }
  }

  claim if fails { identical(self, old self) }
  claim @differs_only_in(name, old self)

  if @members.has(name) { fail :already_a_member }
  @members[name] = Member {}
}

// Gives a member a rest of `minimum` minutes from `start`. If it overlaps the entered minutes of a
// rest that they have, it replaces that one. Minutes that calls added to a rest don't count.
pub fn Roster.start_rest(edit self, name: Str, start: Minute, minimum: Int) fails Refusal {
  claim succeeds
    == ((old @members).get(name) is some(member) and member.allows_rest(start, minimum))
  claim if succeeds and (old @members).get(name) is some(before) {
    @members[name] == Member { ..before, schedule: @members[name].schedule }
      and @members[name].schedule.has_entered(before.schedule, start, minimum)
  }

  // The reason that's given for a refusal is true.
  claim if fails refusal {
    if (old @members).get(name) is some(before) {
      before.has_reason_to_refuse_rest(refusal, start, minimum)
    } else {
      refusal is :unknown_member
    }
  }

  claim if fails { identical(self, old self) }
  claim @differs_only_in(name, old self)

  edit member = @members.get(name) else fail :unknown_member
  if minimum <= 0 { fail :minimum_not_positive }
  rest = Rest.of(start, minimum) else fail :time_out_of_range
  earliest = member.first_in_order(start)
  if start < earliest { fail :out_of_order(earliest) }
  match member.schedule.slot_for(rest) {
    :before(index) => member.schedule.insert(index, rest)
    :instead_of(index) => {
      replaced = member.schedule.entries[index].rest
      if start < replaced.start or rest.end() < replaced.end() {
        fail :would_move_rest_earlier(replaced)
      }

      // A call in the overlap would restart the new minimum, while the old one is still owed.
      if minimum < replaced.minimum { fail :would_shorten_rest(replaced) }
      member.schedule.replace(index, rest)
    }
    :across_several => fail :overlaps_several_rests
  }
}

// Removes the member's rest that now starts at `start`, with its whole stretch, unless that has
// begun by the minute `now`. That minute isn't recorded.
pub fn Roster.withdraw_rest(edit self, name: Str, start: Minute, now: Minute) fails Refusal {
  claim succeeds
    == ((old @members).get(name) is some(member) and member.allows_withdrawal(start, now))
  claim if succeeds and (old @members).get(name) is some(before) {
    @members[name] == Member { ..before, schedule: @members[name].schedule }
      and @members[name].schedule.has_withdrawn(before.schedule, start, now)
  }

  claim if (old @members).get(name) is some(before) {
    @members[name].keeps_begun_rests_of(before, now)
  }

  // The reason that's given for a refusal is true.
  claim if fails refusal {
    if (old @members).get(name) is some(before) {
      before.has_reason_to_refuse_withdrawal(refusal, start, now)
    } else {
      refusal is :unknown_member
    }
  }

  claim if fails { identical(self, old self) }
  claim @differs_only_in(name, old self)

  edit member = @members.get(name) else fail :unknown_member
  index = member.schedule.find(start) else fail :no_such_rest
  earliest = member.first_since_calls(now)
  if now < earliest { fail :out_of_order(earliest) }
  if member.schedule.entries[index].first_start <= now { fail :rest_has_begun }
  member.schedule.remove(index)
}

// Records a call, which should be done before ringing. Each of the member's rests that it's inside
// restarts at once, so that nobody is given too early a duty while the call is unsettled.
pub fn Roster.place_call(edit self, name: Str, at: Minute) -> PlacedCall fails Refusal {
  claim succeeds == ((old @members).get(name) is some(member) and member.allows_call(at))
  claim if succeeds and (old @members).get(name) is some(before) {
    @members[name].schedule.is_restart_of(before.schedule, at)
  }

  claim if succeeds and (old @members).get(name) is some(before) {
    @members[name].calls
        == before.calls + [Call { at, was_in_rest: before.schedule.protects(at), outcome: none }]
      and result.index == before.calls.size
  }

  claim if succeeds {
    result.member == name and result.at == at and @is_waiting_for(result)
  }

  // The reason that's given for a refusal is true.
  claim if fails refusal {
    if (old @members).get(name) is some(before) {
      before.has_reason_to_refuse_call(refusal, at)
    } else {
      refusal is :unknown_member
    }
  }

  claim if fails { identical(self, old self) }
  claim @differs_only_in(name, old self)

  edit member = @members.get(name) else fail :unknown_member
  earliest = member.first_in_order(at)
  if at < earliest { fail :out_of_order(earliest) }
  was_in_rest = match member.schedule.restart(at) {
    :outside_rest => false
    :restarted => true
    :out_of_range => fail :time_out_of_range
  }

  index = member.calls.size
  member.calls.push(Call { at, was_in_rest, outcome: none })
  PlacedCall { member: name, at, index }
}

// Says whether the call is an unsettled one of this roster's.
pub fn Roster.is_waiting_for(self, call: PlacedCall) -> Bool {
  claim result == (@members.get(call.member) is some(called) and called.has_open(call))

  member = @members.get(call.member) else return false
  member.calls.get(call.index) is some(logged) and logged.at == call.at and logged.outcome is none
}

// Ends a call that this roster placed. Calls can be settled in any order.
pub fn Roster.settle(edit self, take call: PlacedCall, outcome: Outcome) -> Report {
  require @is_waiting_for(call)

  spec name = old call.member
  spec before = (old @members)[name]
  spec placed = before.calls[old call.index]

  // The report never disagrees with the log, as it would if another minute's call got the outcome.
  claim @members[name].calls[old call.index]
    == Call { at: result.at, was_in_rest: result.was_in_rest, outcome: result.outcome }

  claim result.at == old call.at and result.outcome == outcome
  claim result.was_in_rest == placed.was_in_rest
  claim if result.was_in_rest {
    result.earliest_duty is some(duty) and before.schedule.is_first_gap(duty, result.at, 1)
  } else {
    before.schedule.is_last_end(result.earliest_duty)
  }

  claim @members[name] == Member { ..before, calls: @members[name].calls }
  claim @members[name].calls.size == before.calls.size
  claim every index, logged in @members[name].calls {
    logged == if index == old call.index { Call { ..placed, outcome } } else { before.calls[index] }
  }

  claim @differs_only_in(name, old self)

  PlacedCall { member: called, at, index } = take call
  edit member = @members[called]
  member.calls[index].outcome = outcome
  was_in_rest = member.calls[index].was_in_rest
  earliest_duty: Minute? = if was_in_rest {
    member.schedule.skip_stretches(at, length: 1)
  } else {
    member.schedule.latest()?.end()
  }

  Report { at, outcome, was_in_rest, earliest_duty }
}

// Takes the member's last call, which has to be at minute `at`, out of their log and returns it.
// They're then as if it had never been placed. Each rest that it moved goes back, begun or not,
// unless it has been replaced since. Striking a real call takes away rest that the member is owed.
pub fn Roster.strike_call(edit self, name: Str, at: Minute) -> Call fails Refusal {
  claim succeeds == ((old @members).get(name) is some(member) and member.allows_strike(at))
  claim if succeeds and (old @members).get(name) is some(before) {
    result.at == at
      and before.calls == @members[name].calls + [result]
      and @members[name].schedule.is_undoing_of(
        before.schedule,
        at,
        @members[name].calls.last()?.at,
      )
  }

  // The reason that's given for a refusal is true.
  claim if fails refusal {
    if (old @members).get(name) is some(before) {
      before.has_reason_to_refuse_strike(refusal, at)
    } else {
      refusal is :unknown_member
    }
  }

  claim if fails { identical(self, old self) }
  claim @differs_only_in(name, old self)

  edit member = @members.get(name) else fail :unknown_member
  call = member.calls.last() else fail :no_such_call
  if call.at != at { fail :no_such_call }
  if call.outcome is none { fail :call_not_settled }
  member.calls.truncate(member.calls.size - 1)
  member.schedule.undo_restart(at, previous_call: member.calls.last()?.at)
  call
}

// Returns every call that's been placed to the member and not struck, oldest first.
pub fn Roster.calls(self, name: Str) -> List<Call> fails Refusal {
  claim if @members.has(name) { succeeds } else { fails :unknown_member }
  claim if succeeds { result == @members[name].calls }

  member = @members.get(name) else fail :unknown_member
  member.calls
}

// Returns the member's rests, in the order of the starts that they were first entered with.
pub fn Roster.rests(self, name: Str) -> List<Rest> fails Refusal {
  claim if @members.has(name) { succeeds } else { fails :unknown_member }
  claim if succeeds {
    result == @members[name].schedule.entries.map(entry => entry.rest)
  }

  member = @members.get(name) else fail :unknown_member
  member.schedule.entries.map(entry => entry.rest)
}

// Returns the member's latest rest, or none if they have no rest. That's the one that ends last, or
// the later listed on a tie.
pub fn Roster.rest(self, name: Str) -> Rest? fails Refusal {
  claim if @members.has(name) { succeeds } else { fails :unknown_member }
  claim if succeeds { @members[name].schedule.is_latest(result) }

  member = @members.get(name) else fail :unknown_member
  member.schedule.latest()
}

// Returns the minute at which the member's latest rest ends, or none if they have no rest.
pub fn Roster.earliest_duty(self, name: Str) -> Minute? fails Refusal {
  claim if @members.has(name) { succeeds } else { fails :unknown_member }
  claim if succeeds { @members[name].schedule.is_last_end(result) }

  @rest(name)?.end()
}

// Returns the first start, at or after `from`, at which a duty of `length` minutes overlaps none of
// the member's stretches. Another call or a new rest can change the answer.
pub fn Roster.next_duty_time(self, name: Str, from: Minute, length: Int) -> Minute fails Refusal {
  claim if succeeds {
    @members.get(name) is some(member)
      and 0 < length <= Int.max_value() - result
      and member.schedule.is_first_gap(result, from, length)
  }

  // The reason that's given for a refusal is true.
  claim if fails refusal {
    if @members.get(name) is some(member) {
      member.has_reason_to_refuse_duty(refusal, from, length)
    } else {
      refusal is :unknown_member
    }
  }

  member = @members.get(name) else fail :unknown_member
  if length <= 0 { fail :length_not_positive }
  start = member.schedule.skip_stretches(from, length)
  if start > Int.max_value() - length { fail :duty_out_of_range }
  start
}

// Returns the first minute, at or after `from`, at which a call can be placed to the member without
// disturbing their rest. Another call or a new rest can change the answer.
pub fn Roster.next_call_time(self, name: Str, from: Minute) -> Minute fails Refusal {
  claim if @members.has(name) { succeeds } else { fails :unknown_member }
  claim if succeeds { result >= from and @members[name].is_free_for_call(result) }
  claim if succeeds {
    every earlier in from..result { not @members[name].is_free_for_call(earlier) }
  }

  member = @members.get(name) else fail :unknown_member
  member.schedule.skip_stretches(member.first_since_calls(from), length: 1)
}
