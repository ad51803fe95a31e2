// A member's rests, and the stretches of time that they take up.

import ./rest { Minute, Rest }

// A rest, and the starts that it was first and last entered with. Only calls take it later than
// `entered_start`. Its stretch runs from `first_start` to its present end, and its entered minutes
// run from there to the end that it was last entered with.
internal data Entry { first_start: Minute, entered_start: Minute, rest: Rest }
  where first_start <= entered_start <= rest.start

fn Entry.new(rest: Rest) -> Entry {
  Entry { first_start: rest.start, entered_start: rest.start, rest }
}

fn Entry.entered_end(self) -> Minute { @entered_start + @rest.minimum }

// A rest can be pushed right past later ones, so the ends aren't in order. To let a search skip the
// rests that are over, `reach` has a minute for each rest by which it and all before it have ended.
internal type Schedule { internal readonly entries: List<Entry>, reach: List<Minute> }
  claim every index, entry in @entries {
    every later in index + 1..@entries.size { entry.first_start < @entries[later].first_start }
  }
  claim @reach.size == @entries.size and @reach.is_sorted()
  claim every index, entry in @entries { entry.rest.end() <= @reach[index] }

internal fn Schedule.new() -> Schedule {
  claim result.entries.is_empty()

  Schedule { entries: [], reach: [] }
}

// Returns how many rests at the front of the list are known to have ended by the given minute.
fn Schedule.count_over(self, by: Minute) -> Size {
  claim result <= @entries.size
  claim every index in 0..result { @entries[index].rest.end() <= by }

  @reach.partition_point(reach => reach <= by)
}

// Returns a range of indexes that has every stretch with any of the minutes `first` to `last`.
fn Schedule.near(self, first: Minute, last: Minute) -> (Size, Size) {
  claim result.0 <= result.1 <= @entries.size
  claim every index in 0..result.0 { @entries[index].rest.end() <= first }
  claim every index in result.0..result.1 { @entries[index].first_start <= last }
  claim every index in result.1..@entries.size { @entries[index].first_start > last }

  low = @count_over(first)
  var high = low
  while high < @entries.size and @entries[high].first_start <= last { high += 1 }
  (low, high)
}

// Where a new rest belongs, going by how many rests' entered minutes it overlaps: none, one or
// more.
internal type Slot = before(Size) | instead_of(Size) | across_several

internal fn Schedule.slot_for(self, rest: Rest) -> Slot {
  claim match result {
    :before(index) => @has_room_before(index, rest)
    :instead_of(index) => @overlaps_only(index, rest.start, rest.end())
    :across_several => @overlaps_several(rest.start, rest.end())
  }

  (low, high) = @near(rest.start, rest.end() - 1)
  var slot = Slot.before(high)
  for index in low..high {
    invariant slot == :before(high) or (slot is :instead_of(found) and found < index)
    invariant every done in 0..index {
      (@entries[done].entered_end() > rest.start) == (slot == :instead_of(done))
    }

    if @entries[index].entered_end() <= rest.start { continue }
    if slot is :instead_of(_) { return :across_several }
    slot = :instead_of(index)
  }

  slot
}

internal fn Schedule.insert(edit self, index: Size, rest: Rest) {
  proved require @has_room_before(index, rest)

  claim @entries == (old @entries)[..index] + [Entry.new(rest)] + (old @entries)[index..]

  reach = if index == 0 { rest.end() } else { @reach[index - 1] }
  @entries.insert(index, Entry.new(rest))
  @reach.insert(index, reach)
  update_reach(edit @reach, @entries, index, index + 1)
}

// Puts a rest in place of one that starts no later. The stretch keeps its first minute.
internal fn Schedule.replace(edit self, index: Size, rest: Rest) {
  proved require index < @entries.size and @entries[index].rest.start <= rest.start

  claim @entries == (old @entries).with_item_at(index, Entry {
    ..(old @entries)[index],
    entered_start: rest.start,
    rest,
  })

  @entries[index] = Entry { ..@entries[index], entered_start: rest.start, rest }
  update_reach(edit @reach, @entries, index, index + 1)
}

internal fn Schedule.remove(edit self, index: Size) {
  proved require index < @entries.size

  claim @entries == (old @entries).without(index)

  @entries.remove(index)
  @reach.remove(index)
}

// What a call did to a schedule. It's out of range if a restarted rest would have ended later than
// an Int can say, and then none has moved.
internal type CallEffect = outside_rest | restarted | out_of_range

// Restarts every rest that protects the minute.
internal fn Schedule.restart(edit self, at: Minute) -> CallEffect {
  claim (result is :out_of_range) == (old self).restarts_out_of_range(at)
  claim if result is :out_of_range {
    identical(self, old self)
  } else {
    (result is :restarted) == (old self).protects(at) and @is_restart_of(old self, at)
  }

  (low, high) = @near(at, at)
  for index in low..high {
    if @entries[index].rest.restarts_out_of_range(at) { return :out_of_range }
  }

  var effect = CallEffect.outside_rest
  for index in low..high {
    entry = @entries[index]
    if not entry.rest.protects(at) { continue }
    @entries[index] = Entry { ..entry, rest: entry.rest.after_call(at) }
    effect = :restarted
  }

  update_reach(edit @reach, @entries, low, high)
  effect
}

// Undoes the restarts of the last call, which was at `at`. No call is ever in the middle of a rest,
// so a rest that this one moved had started at the previous call, or as entered if that's later. A
// rest that has been entered since the call starts as entered, and so stays.
internal fn Schedule.undo_restart(edit self, at: Minute, previous_call: Minute?) {
  proved require if previous_call is some(previous) { previous <= at }

  claim @is_undoing_of(old self, at, previous_call)

  (low, high) = @near(at, at)
  for index in low..high {
    entry = @entries[index]
    if entry.rest.start != at { continue }
    start = max(entry.entered_start, previous_call else entry.entered_start)
    @entries[index] = Entry { ..entry, rest: entry.rest.moved_back_to(start) }
  }

  update_reach(edit @reach, @entries, low, high)
}

// Brings `reach` up to date after the rests from `low` up to `high` have changed. It comes down
// when they end sooner, or searches would go on visiting rests that a struck call had run past.
fn update_reach(edit reach: [Minute], entries: [Entry], low: Size, high: Size) {
  proved require low <= reach.size == entries.size and reach.is_sorted()
  proved require every index, entry in entries {
    low <= index < high or entry.rest.end() <= reach[index]
  }

  claim reach.is_sorted()
  claim every index, entry in entries { entry.rest.end() <= reach[index] }

  var end = reach[..low].last() else Int.min_value()
  for index in low..entries.size {
    // The part that is done is in order, and the rest is untouched, so the loop can stop early.
    invariant reach[..index].is_sorted() and reach[index..] == (old reach)[index..]
    invariant every done in 0..index { entries[done].rest.end() <= reach[done] <= end }

    end = max(end, entries[index].rest.end())
    if index >= high and reach[index] == end { break }
    reach[index] = end
  }
}

// Returns the index of the last listed rest that now starts at the given minute.
internal fn Schedule.find(self, start: Minute) -> Size? {
  claim if result is some(index) {
    index < @entries.size and @entries[index].rest.start == start
  }

  claim every index, entry in @entries {
    if entry.rest.start == start { result is some(found) and index <= found }
  }

  (low, high) = @near(start, start)
  for index in reverse low..high {
    if @entries[index].rest.start == start { return index }
  }

  none
}

// Returns the rest that ends last, or the later listed on a tie.
internal fn Schedule.latest(self) -> Rest? {
  claim @is_latest(result)

  var latest: Rest? = none
  for index in reverse 0..@entries.size {
    if latest is some(best) {
      if @reach[index] <= best.end() { break }
      if @entries[index].rest.end() <= best.end() { continue }
    }

    latest = @entries[index].rest
  }

  latest
}

// Returns the first minute, at or after `from`, that isn't closed. A closed minute is in a stretch,
// but no rest protects it any more. So unlike `skip_stretches`, this may stop inside a rest.
internal fn Schedule.skip_closed_minutes(self, from: Minute) -> Minute {
  claim result >= from and not @closes(result)
  claim every minute in from..result { @closes(minute) }

  // A stretch ends with protected minutes, so from inside one, the answer is the first of those
  // that any rest has.
  var first: Minute? = none
  for index in @count_over(from)..@entries.size {
    invariant every done in 0..index {
      @entries[done].end() <= from
        or (first is some(open) and open <= max(from, @entries[done].rest.start))
    }

    invariant if first is some(open) {
      open >= from
        and @protects(open)
        and any entry in @entries { entry.first_start <= from and open < entry.end() }
    }

    entry = @entries[index]
    if entry.first_start > (first else from) { break }
    if entry.rest.end() <= from { continue }
    protected = max(from, entry.rest.start)
    first = min(first else protected, protected)
  }

  first else from
}

// Returns the first start, at or after `from`, of `length` minutes that are in no stretch. They may
// end later than an Int can say.
internal fn Schedule.skip_stretches(self, from: Minute, length: Int) -> Minute {
  proved require length > 0

  claim @is_first_gap(result, from, length)

  var start = from
  for index in @count_over(from)..@entries.size {
    entry = @entries[index]
    if entry.first_start >= i128(start) + length { break }
    start = max(start, entry.rest.end())
  }

  start
}

// The claims are written in terms of these definitions.

internal spec fn Entry.end(self) -> Int { @rest.start + @rest.minimum }

internal spec fn Entry.shares_time_with(self, start: Int, end: Int) -> Bool {
  max(@first_start, start) < min(@end(), end)
}

// Some of the minutes from `start` up to, but not including, `end` are among its entered minutes.
internal spec fn Entry.is_entered_over(self, start: Int, end: Int) -> Bool {
  max(@first_start, start) < min(@entered_start + @rest.minimum, end)
}

internal spec fn Entry.protects(self, at: Int) -> Bool { @rest.start <= at < @end() }

internal spec fn Schedule.protects(self, at: Int) -> Bool {
  any entry in @entries { entry.protects(at) }
}

internal spec fn Schedule.has_in_stretch(self, at: Int) -> Bool {
  any entry in @entries { entry.first_start <= at < entry.end() }
}

internal spec fn Schedule.closes(self, at: Int) -> Bool {
  @has_in_stretch(at) and not @protects(at)
}

internal spec fn Schedule.is_clear(self, start: Int, end: Int) -> Bool {
  every entry in @entries { not entry.shares_time_with(start, end) }
}

internal spec fn Schedule.is_first_gap(self, start: Int, from: Int, length: Int) -> Bool {
  start >= from
    and @is_clear(start, start + length)
    and every earlier in from..start { not @is_clear(earlier, earlier + length) }
}

internal spec fn Schedule.restarts_out_of_range(self, at: Int) -> Bool {
  any entry in @entries {
    entry.protects(at) and at + entry.rest.minimum > Int.max_value()
  }
}

// Each rest that protected the minute now starts at it, with its own minimum. No other has moved.
internal spec fn Schedule.is_restart_of(self, before: Schedule, at: Int) -> Bool {
  @entries.size == before.entries.size and every index, was in before.entries {
    @entries[index].first_start == was.first_start
      and @entries[index].entered_start == was.entered_start
      and @entries[index].rest.minimum == was.rest.minimum
      and @entries[index].rest.start == if was.protects(at) { at } else { was.rest.start }
  }
}

// Each rest that started at the minute now starts as entered, or at the previous call if there is
// one and it's later. No other has moved.
internal spec fn Schedule.is_undoing_of(
  self,
  before: Schedule,
  at: Int,
  previous_call: Minute?,
) -> Bool {
  @entries.size == before.entries.size and every index, was in before.entries {
    @entries[index].first_start == was.first_start
      and @entries[index].entered_start == was.entered_start
      and @entries[index].rest.minimum == was.rest.minimum
      and @entries[index].rest.start
        == if was.rest.start != at {
          was.rest.start
        } else if previous_call is some(previous) {
          max(was.entered_start, previous)
        } else {
          was.entered_start
        }
  }
}

internal spec fn Schedule.has_room_before(self, index: Int, rest: Rest) -> Bool {
  index <= @entries.size and every other, entry in @entries {
    if other < index { entry.entered_end() <= rest.start } else { entry.first_start >= rest.end() }
  }
}

internal spec fn Schedule.overlaps_none(self, start: Int, end: Int) -> Bool {
  every entry in @entries { not entry.is_entered_over(start, end) }
}

internal spec fn Schedule.overlaps_only(self, index: Int, start: Int, end: Int) -> Bool {
  0 <= index < @entries.size
    and every other, entry in @entries { entry.is_entered_over(start, end) == (other == index) }
}

internal spec fn Schedule.would_replace(self, rest: Rest, start: Int, end: Int) -> Bool {
  any index, entry in @entries { entry.rest == rest and @overlaps_only(index, start, end) }
}

// The rest was added if it overlapped no entered minutes, and otherwise replaced the rest whose
// entered minutes it overlapped. The others are as they were.
internal spec fn Schedule.has_entered(self, before: Schedule, start: Int, minimum: Int) -> Bool {
  any index, entry in @entries {
    entry.rest.start == start
      and entry.entered_start == start
      and entry.rest.minimum == minimum
      and if before.overlaps_none(start, start + minimum) {
        entry.first_start == start and @entries.without(index) == before.entries
      } else {
        before.overlaps_only(index, start, start + minimum)
          and entry.first_start == before.entries[index].first_start
          and @entries == before.entries.with_item_at(index, entry)
      }
  }
}

// One rest has gone, which had that start and whose stretch hadn't begun. The others are as they
// were.
internal spec fn Schedule.has_withdrawn(self, before: Schedule, start: Int, now: Int) -> Bool {
  any index, was in before.entries {
    was.rest.start == start and now < was.first_start and @entries == before.entries.without(index)
  }
}

// The rest is still there, and is no earlier and no shorter.
internal spec fn Schedule.keeps(self, was: Entry) -> Bool {
  any entry in @entries {
    entry.first_start == was.first_start
      and entry.rest.start >= was.rest.start
      and entry.rest.minimum >= was.rest.minimum
  }
}

// The rest is still there, and is no earlier and no shorter than the office last entered it.
internal spec fn Schedule.keeps_as_entered(self, was: Entry) -> Bool {
  any entry in @entries {
    entry.first_start == was.first_start
      and entry.entered_start >= was.entered_start
      and entry.rest.minimum >= was.rest.minimum
  }
}

internal spec fn Schedule.is_last_end(self, minute: Minute?) -> Bool {
  end = minute else return @entries.is_empty()
  @entries.any(entry => entry.end() == end) and @entries.all(entry => entry.end() <= end)
}

internal spec fn Schedule.overlaps_several(self, start: Int, end: Int) -> Bool {
  any index, entry in @entries {
    entry.is_entered_over(start, end)
      and any earlier in 0..index { @entries[earlier].is_entered_over(start, end) }
  }
}

internal spec fn Schedule.is_latest(self, latest: Rest?) -> Bool {
  rest = latest else return @entries.is_empty()
  any index, entry in @entries {
    entry.rest == rest and every other_index, other in @entries {
      if other_index <= index { other.end() <= entry.end() } else { other.end() < entry.end() }
    }
  }
}
