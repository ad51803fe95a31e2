// The definitions that only the laws in proved.stet use. They're part of crew_rest because they
// read a roster's private records.

part of crew_rest

internal spec fn Roster.log_entry_for(self, call: PlacedCall) -> Call {
  require @is_waiting_for(call)

  @members[call.member].calls[call.index]
}

// The member has a rest that grew out of this one, or is this one. Either the office entered it
// that late, or a logged call is at this one's start.
internal spec fn Roster.still_has(self, name: Str, rest: Rest) -> Bool {
  @members.get(name) is some(member) and any entry in member.schedule.entries {
    entry.first_start <= rest.start <= entry.rest.start
      and entry.rest.minimum >= rest.minimum
      and (entry.entered_start >= rest.start or any call in member.calls { call.at == rest.start })
  }
}

// The office has entered this rest, or one in its place.
internal spec fn Roster.has_as_entered(self, name: Str, start: Minute, minimum: Int) -> Bool {
  @members.get(name) is some(member) and any entry in member.schedule.entries {
    entry.first_start <= start <= entry.entered_start and entry.rest.minimum >= minimum
  }
}

internal spec fn Roster.is_clear_at(self, name: Str, at: Minute) -> Bool {
  @members.get(name) is some(member) and member.schedule.is_clear(at, at + 1)
}

internal spec fn Roster.has_call_at(self, name: Str, index: Int, at: Minute) -> Bool {
  @members.get(name) is some(member)
    and 0 <= index < member.calls.size
    and member.calls[index].at == at
}

internal spec fn Roster.has_call_since(self, name: Str, at: Minute) -> Bool {
  @members.get(name) is some(member) and member.calls.last() is some(last) and last.at >= at
}

// The member has the same rests, stretches and calls in both, so the same minutes are in order.
internal spec fn Roster.has_same_history(self, name: Str, other: Roster) -> Bool {
  @members.get(name) is some(member)
    and other.members.get(name) is some(same)
    and member.schedule.entries == same.schedule.entries
    and member.calls == same.calls
}

// The member has one more settled call here than in the other roster, at the given minute. Their
// rests are what that call would make of the other's.
internal spec fn Roster.is_one_call_ahead(self, name: Str, other: Roster, at: Minute) -> Bool {
  @members.get(name) is some(member)
    and other.members.get(name) is some(twin)
    and member.calls.size == twin.calls.size + 1
    and member.calls[..twin.calls.size] == twin.calls
    and member.calls[twin.calls.size].outcome is not none
    and member.calls[twin.calls.size].at == at
    and not twin.has_call_after(at)
    and member.schedule.is_restart_of(twin.schedule, at)
}
