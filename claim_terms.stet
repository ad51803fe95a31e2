// The definitions that the claims in crew_rest.stet are written in. None of them is ever run.

part of crew_rest

spec fn Member.has_call_after(self, minute: Minute) -> Bool {
  @calls.last() is some(last) and minute < last.at
}

spec fn Member.is_in_order(self, at: Minute) -> Bool {
  not @has_call_after(at) and not @schedule.closes(at)
}

spec fn Member.is_first_in_order(self, at: Minute, from: Minute) -> Bool {
  at >= from and @is_in_order(at) and every earlier in from..at { not @is_in_order(earlier) }
}

spec fn Member.allows_rest(self, start: Minute, minimum: Int) -> Bool {
  minimum > 0
    and @is_in_order(start)
    and start + minimum <= Int.max_value()
    and not @schedule.overlaps_several(start, start + minimum)
    and every entry in @schedule.entries {
      if entry.is_entered_over(start, start + minimum) {
        start >= entry.rest.start and minimum >= entry.rest.minimum
      }
    }
}

spec fn Member.allows_call(self, at: Minute) -> Bool {
  @is_in_order(at) and not @schedule.restarts_out_of_range(at)
}

spec fn Member.allows_withdrawal(self, start: Minute, now: Minute) -> Bool {
  not @has_call_after(now)
    and any entry in @schedule.entries { entry.rest.start == start and now < entry.first_start }
}

spec fn Member.allows_strike(self, at: Minute) -> Bool {
  @calls.last() is some(call) and call.at == at and call.outcome is not none
}

spec fn Member.has_reason_to_refuse_rest(
  self,
  reason: Refusal,
  start: Minute,
  minimum: Int,
) -> Bool {
  match reason {
    :minimum_not_positive => minimum <= 0
    :time_out_of_range => start + minimum > Int.max_value()
    :out_of_order(earliest) => @is_first_in_order(earliest, start) and start < earliest
    :would_move_rest_earlier(own) => @schedule.would_replace(own, start, start + minimum)
      and (start < own.start or start + minimum < own.start + own.minimum)
    :would_shorten_rest(own) => @schedule.would_replace(own, start, start + minimum)
      and own.protects(start)
      and minimum < own.minimum
    :overlaps_several_rests => @schedule.overlaps_several(start, start + minimum)
    else => false
  }
}

spec fn Member.has_reason_to_refuse_call(self, reason: Refusal, at: Minute) -> Bool {
  match reason {
    :out_of_order(earliest) => @is_first_in_order(earliest, at) and at < earliest
    :time_out_of_range => @schedule.restarts_out_of_range(at)
    else => false
  }
}

spec fn Member.has_reason_to_refuse_duty(self, reason: Refusal, from: Minute, length: Int) -> Bool {
  match reason {
    :length_not_positive => length <= 0
    :duty_out_of_range => length > 0 and every start in from..Int.max_value() - length + 1 {
      not @schedule.is_clear(start, start + length)
    }
    else => false
  }
}

spec fn Member.has_reason_to_refuse_withdrawal(
  self,
  reason: Refusal,
  start: Minute,
  now: Minute,
) -> Bool {
  match reason {
    :no_such_rest => @schedule.entries.all(entry => entry.rest.start != start)
    :out_of_order(earliest) => @calls.last()?.at == earliest and now < earliest
    :rest_has_begun =>
      @schedule.entries.any(entry => entry.rest.start == start and entry.first_start <= now)
    else => false
  }
}

spec fn Member.has_reason_to_refuse_strike(self, reason: Refusal, at: Minute) -> Bool {
  call = @calls.last() else return reason is :no_such_call
  match reason {
    :no_such_call => call.at != at
    :call_not_settled => call.at == at and call.outcome is none
    else => false
  }
}

spec fn Member.is_free_for_call(self, at: Minute) -> Bool {
  not @has_call_after(at) and not @schedule.has_in_stretch(at)
}

// The log has an unsettled call at this one's place and minute.
spec fn Member.has_open(self, call: PlacedCall) -> Bool {
  any index, logged in @calls {
    (index, logged.at, logged.outcome) == (call.index, call.at, none)
  }
}

// No rest has gone, moved earlier or become shorter, so the earliest duty time is no earlier.
spec fn Member.keeps_rests_of(self, before: Member) -> Bool {
  every was in before.schedule.entries { @schedule.keeps(was) }
}

// The same, for just the rests whose stretches had begun by the given minute.
spec fn Member.keeps_begun_rests_of(self, before: Member, now: Minute) -> Bool {
  every was in before.schedule.entries {
    if was.first_start <= now { @schedule.keeps(was) }
  }
}

// No rest has gone, or is earlier or shorter than the office had entered it.
spec fn Member.keeps_entered_rests_of(self, before: Member) -> Bool {
  every was in before.schedule.entries { @schedule.keeps_as_entered(was) }
}

// A minute that was in a stretch still is.
spec fn Member.keeps_stretches_of(self, before: Member) -> Bool {
  every minute: Minute {
    if before.schedule.has_in_stretch(minute) { @schedule.has_in_stretch(minute) }
  }
}

// A minute that was free for a call still is, unless it's now in a rest or before a logged call.
spec fn Member.keeps_free_minutes_of(self, before: Member) -> Bool {
  every minute: Minute {
    if before.is_free_for_call(minute) {
      @is_free_for_call(minute)
        or @schedule.protects(minute)
        or @calls.any(call => minute < call.at)
    }
  }
}

// No call has been lost, and none has changed except by getting its first outcome.
spec fn Member.keeps_calls_of(self, before: Member) -> Bool {
  @calls.size >= before.calls.size and every index, was in before.calls {
    @calls[index] == Call { ..was, outcome: was.outcome else @calls[index].outcome }
  }
}

spec fn Roster.differs_only_in(self, name: Str, before: Roster) -> Bool {
  every other: Text {
    other == name or identical(@members.get(other), before.members.get(other))
  }
}
