// The minutes that a member's earlier rests protected, before each was replaced.

import ./rest { Minute }

// The minutes from `start` up to, but not including, `end`.
data Span { start: Minute, end: Minute }

// The spans are in time order, with at least a minute between one and the next.
internal type History { spans: List<Span> }
  claim every span in @spans { span.start < span.end }
  claim every index, span in @spans {
    every later in index + 1..@spans.size { span.end < @spans[later].start }
  }

internal fn History.new() -> History {
  claim result.is_empty()

  History { spans: [] }
}

// Adds the minutes from `start` up to `end`, which come after all that it has.
internal fn History.add(edit self, start: Minute, end: Minute) {
  proved require @is_over_by(start) and start <= end

  claim every minute: Minute {
    @has(minute) == ((old self).has(minute) or start <= minute < end)
  }

  claim @is_over_by(end)

  if start == end { return }
  if edit @spans.last() is some(last) and last.end == start {
    last.end = end
  } else {
    @spans.push(Span { start, end })
  }
}

// Returns the first minute, at or after `from`, that no earlier rest protected.
internal fn History.first_outside(self, from: Minute) -> Minute {
  claim result >= from and not @has(result)
  claim every minute in from..result { @has(minute) }

  next = @spans.partition_point(span => span.end <= from)
  if @spans.get(next) is some(span) and span.start <= from { span.end } else { from }
}

internal spec fn History.has(self, minute: Minute) -> Bool {
  @spans.any(span => span.start <= minute < span.end)
}

internal spec fn History.is_empty(self) -> Bool { @spans.is_empty() }

internal spec fn History.is_over_by(self, minute: Minute) -> Bool {
  @spans.all(span => span.end <= minute)
}
