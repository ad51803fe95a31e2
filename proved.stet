// Laws about several requests in a row: placing and settling calls, how long a rest stays
// protected, and strikes. Each law is a `pub fn` that makes the real requests and claims to return
// true. This file is only here for its proofs.

// This makes each function prove that `settle` is only given a call that the roster is waiting for.
must only panic explicitly

import ./crew_rest { Call, Minute, Outcome, Rest, Roster }

// Any request that changes a roster. A call is settled as soon as it's placed.
pub type Step =
  | add_member(Text)
  | start_rest(Text, Minute, Int)
  | withdraw_rest(Text, Minute, Minute)
  | call(Text, Minute, Outcome)
  | strike_call(Text, Minute)

// A call to place, and how it will end.
pub data Ring { name: Text, at: Minute, outcome: Outcome }

// A dispatcher who waits for the time that was given is never refused, and disturbs nobody.
pub fn call_when_told(edit roster: Roster, name: Str, from: Minute, outcome: Outcome) -> Bool {
  claim succeeds and result

  rests_before = roster.rests(name) catch _ { return true }
  call = roster.place_call(name, roster.next_call_time(name, from))
  report = roster.settle(take call, outcome)
  not report.was_in_rest and roster.rests(name) == rests_before
}

// A member who is called during any rest of theirs gets the whole of its minimum after that call.
pub fn call_during_rest(
  edit roster: Roster,
  name: Str,
  index: Size,
  at: Minute,
  outcome: Outcome,
) -> Bool {
  claim succeeds and result

  rest = (roster.rests(name) catch _ { return true }).get(index) else return true
  if at < rest.start or at >= rest.end() { return true }
  call = roster.place_call(name, at) catch _ { return true }
  report = roster.settle(take call, outcome)
  restarted = roster.rests(name).get(index) else return false
  reported = report.earliest_duty else return false
  duty = roster.earliest_duty(name) else return false
  prove roster.is_clear_at(name, duty)
  report.was_in_rest
    and i128(restarted.end()) - at == rest.minimum
    and restarted.end() <= reported <= duty
}

// A call can always be settled, whatever happens to the roster while the phone rings, and its
// report says whether the member was resting when it was placed.
pub fn settle_later(edit roster: Roster, name: Str, at: Minute, meanwhile: [Step]) -> Bool {
  claim result

  rests = roster.rests(name) catch _ { return true }
  was_resting = rests.any(rest => rest.protects(at))
  call = roster.place_call(name, at) catch _ { return true }
  for step in meanwhile {
    invariant roster.is_waiting_for(call) and roster.log_entry_for(call).was_in_rest == was_resting

    take_step(edit roster, step) catch _ { continue }
  }

  roster.settle(take call, :timed_out).was_in_rest == was_resting
}

// Two calls that ring at once, to the same member or not, can be settled in either order, and the
// log ends up with each one's own minute and outcome.
pub fn ring_together(edit roster: Roster, first: Ring, second: Ring, is_reversed: Bool) -> Bool {
  claim succeeds and result

  first_index = roster.calls(first.name).size catch _ { return true }
  first_call = roster.place_call(first.name, first.at) catch _ { return true }
  (second_index, second_call) = {
    (roster.calls(second.name).size, roster.place_call(second.name, second.at))
  } catch _ {
    _ = roster.settle(take first_call, first.outcome)
    return is_settled_as_rung(roster, first, first_index)
  }

  if is_reversed {
    _ = roster.settle(take second_call, second.outcome)
    _ = roster.settle(take first_call, first.outcome)
  } else {
    _ = roster.settle(take first_call, first.outcome)
    _ = roster.settle(take second_call, second.outcome)
  }

  is_settled_as_rung(roster, first, first_index)
    and is_settled_as_rung(roster, second, second_index)
}

// A minute that a rest has protected stays protected, for as long as the member is owed that rest.
// They may not be if it's withdrawn before it begins, or a strike leaves no call at its start.
pub fn protected_minute_stays(
  edit roster: Roster,
  name: Str,
  index: Size,
  at: Minute,
  since: [Step],
  from: Minute,
  length: Int,
) -> Bool {
  claim succeeds and result

  rest = (roster.rests(name) catch _ { return true }).get(index) else return true
  if not rest.protects(at) { return true }
  for step in since {
    invariant roster.still_has(name, rest)

    if could_withdraw(step, name, rest.start) { return true }
    take_step(edit roster, step) catch _ { continue }
    if struck_only_call(roster, step, name, rest.start) { return true }
  }

  probe_protection(edit roster, name, at, rest.minimum, from, length)
}

// A minute of a rest that the office entered stays protected whatever is struck, unless the rest is
// withdrawn before it begins.
pub fn entered_rest_stays(
  edit roster: Roster,
  name: Str,
  start: Minute,
  minimum: Int,
  at: Minute,
  since: [Step],
  from: Minute,
  length: Int,
) -> Bool {
  claim succeeds and result

  roster.start_rest(name, start, minimum) catch _ { return true }
  if at < start or at >= i128(start) + minimum { return true }
  for step in since {
    invariant roster.has_as_entered(name, start, minimum)

    if could_withdraw(step, name, start) { return true }
    take_step(edit roster, step) catch _ { continue }
  }

  probe_protection(edit roster, name, at, minimum, from, length)
}

// Once a member has been called in a rest, no later request takes that rest from them or ends it
// sooner, whatever minute a withdrawal gives, for as long as that call is in their log.
pub fn begun_rest_stays(
  edit roster: Roster,
  name: Str,
  index: Size,
  at: Minute,
  since: [Step],
) -> Bool {
  claim succeeds and result

  rest = (roster.rests(name) catch _ { return true }).get(index) else return true
  if not rest.protects(at) { return true }
  place = roster.calls(name).size
  call = roster.place_call(name, at) catch _ { return true }
  _ = roster.settle(take call, :timed_out)
  restarted = roster.rests(name).get(index) else return false
  for step in since {
    invariant roster.still_has(name, restarted) and roster.has_call_at(name, place, at)

    take_step_since_restart(edit roster, step, name, restarted, place)
    if roster.calls(name).size <= place { return true }
  }

  duty = roster.next_duty_time(name, from: at, length: 1) catch _ { return true }
  i128(duty) - at >= rest.minimum
}

// A call that has just been settled can always be struck, whatever it restarted. The member's whole
// record is then what it was before, so nothing is refused because of the call.
pub fn strike_at_once(edit roster: Roster, name: Str, at: Minute, outcome: Outcome) -> Bool {
  claim succeeds and result

  spec before = roster
  call = roster.place_call(name, at) catch _ { return true }
  report = roster.settle(take call, outcome)
  prove roster.is_one_call_ahead(name, before, at)
  struck = roster.strike_call(name, at)
  prove roster.has_same_history(name, before)
  struck == Call { at, was_in_rest: report.was_in_rest, outcome }
}

// One roster gets a call and its twin doesn't, and then the twin gets each rest and withdrawal that
// the first accepts. The call can then be struck, and the member is the same in both.
pub fn as_if_never_placed(
  edit roster: Roster,
  edit twin: Roster,
  name: Str,
  at: Minute,
  outcome: Outcome,
  since: [Step],
) -> ProofOnly<Bool> {
  proved require roster.has_same_history(name, twin)

  claim result

  call_in_one(edit roster, twin, name, at, outcome) catch _ { return proof_only(true) }
  for step in since {
    invariant roster.is_one_call_ahead(name, twin, at)

    plan_in_both(edit roster, edit twin, step, name, at)
  }

  _ = roster.strike_call(name, at) catch _ { return proof_only(false) }
  proof_only(roster.has_same_history(name, twin))
}

// The rest of this file is the laws' helpers.

fn take_step(edit roster: Roster, step: Step) {
  match step {
    :add_member(name) => roster.add_member(name)
    :start_rest(name, start, minimum) => roster.start_rest(name, start, minimum)
    :withdraw_rest(name, start, now) => roster.withdraw_rest(name, start, now)
    :call(name, at, outcome) => {
      call = roster.place_call(name, at)
      _ = roster.settle(take call, outcome)
    }
    :strike_call(name, at) => _ = roster.strike_call(name, at)
  }
}

// Says whether the log has the ring's minute and outcome at that index.
fn is_settled_as_rung(roster: Roster, ring: Ring, index: Size) -> Bool {
  logged = roster.calls(ring.name).get(index) else return false
  logged.at == ring.at and logged.outcome == ring.outcome
}

// Says whether the step could be a withdrawal, dated before `start`, of the rest that started then.
fn could_withdraw(step: Step, name: Str, start: Minute) -> Bool {
  step is :withdraw_rest(member, present_start, now)
    and member == name
    and now < start <= present_start
}

// Says whether the step, which has been taken, struck the member's only call at that minute.
fn struck_only_call(roster: Roster, step: Step, name: Str, at: Minute) -> Bool {
  step is :strike_call(member, struck_at)
    and member == name
    and struck_at == at
    and not roster.calls(name).any(call => call.at == at)
}

// Tries each way to disturb the member at a minute, and says whether the roster protected it. The
// minute isn't given as the time to call them, and no duty is fitted over it. A call then is either
// refused, or is reported as in rest and leaves them at least `minimum` minutes before duty.
fn probe_protection(
  edit roster: Roster,
  name: Str,
  at: Minute,
  minimum: Int,
  from: Minute,
  length: Int,
) -> Bool {
  if roster.next_call_time(name, from) == at { return false }
  duty: Minute? = roster.next_duty_time(name, from, length) catch _ { none }
  if duty is some(first) and first <= at < first + length { return false }
  call = roster.place_call(name, at) catch _ { return true }
  report = roster.settle(take call, :timed_out)
  report.was_in_rest and report.earliest_duty is some(end) and i128(end) - at >= minimum
}

// Takes the step, if it's accepted. The rest stays while the call that restarted it is in the log.
fn take_step_since_restart(edit roster: Roster, step: Step, name: Str, rest: Rest, place: Size) {
  proved require roster.still_has(name, rest) and roster.has_call_at(name, place, rest.start)

  claim succeeds
  claim if roster.calls(name).size > place { roster.has_call_at(name, place, rest.start) }
  claim if roster.calls(name).size > place { roster.still_has(name, rest) }

  prove roster.has_call_since(name, rest.start)
  take_step(edit roster, step) catch _ { return }
  if roster.calls(name).size <= place { return }
  prove roster.has_call_at(name, place, rest.start) by { cases step }
  prove roster.still_has(name, rest) by { cases step }
}

// Places and settles a call that the twin doesn't get.
fn call_in_one(edit roster: Roster, twin: Roster, name: Str, at: Minute, outcome: Outcome) {
  proved require roster.has_same_history(name, twin)

  claim if succeeds { roster.is_one_call_ahead(name, twin, at) }

  call = roster.place_call(name, at)
  _ = roster.settle(take call, outcome)
}

// If the step enters or withdraws a rest, and the roster accepts it, the twin gets it too.
fn plan_in_both(edit roster: Roster, edit twin: Roster, step: Step, name: Str, at: Minute) {
  proved require roster.is_one_call_ahead(name, twin, at)

  claim roster.is_one_call_ahead(name, twin, at) by { cases step }

  if step is not :start_rest(_, _, _) | :withdraw_rest(_, _, _) { return }
  take_step(edit roster, step) catch _ { return }
  take_step(edit twin, step) catch _ { return }
}
