// One period of protected rest, and what a call does to it.

// A time, in whole minutes from whatever origin the caller chooses.
pub type Minute = Int

// A rest protects `minimum` minutes, of which `start` is the first.
pub type Rest { pub readonly start: Minute, pub readonly minimum: Int }
  where minimum > 0 and start + minimum <= Int.max_value()

Rest is Equal

// Returns none if the rest would be empty, or would end later than an Int can say.
internal fn Rest.of(start: Minute, minimum: Int) -> Rest? {
  claim (result is none) == (minimum <= 0 or start + minimum > Int.max_value())
  claim if result is some(rest) { rest.start == start and rest.minimum == minimum }

  if minimum <= 0 or start > Int.max_value() - minimum { return none }
  Rest { start, minimum }
}

// Returns the first minute after the rest.
pub fn Rest.end(self) -> Minute {
  claim result == @start + @minimum

  @start + @minimum
}

pub fn Rest.protects(self, at: Minute) -> Bool {
  claim result == (0 <= at - @start < @minimum)

  @start <= at < @end()
}

// Says whether a call would restart the rest so that it ends later than an Int can say.
internal fn Rest.restarts_out_of_range(self, at: Minute) -> Bool {
  claim result == (@protects(at) and at + @minimum > Int.max_value())

  @protects(at) and at > Int.max_value() - @minimum
}

// Returns the rest as a call leaves it.
internal fn Rest.after_call(self, at: Minute) -> Rest {
  proved require not @restarts_out_of_range(at)

  claim if @protects(at) {
    result.start == at and result.minimum == @minimum
  } else {
    result == self
  }

  if @protects(at) { Rest { start: at, minimum: @minimum } } else { self }
}

// Returns a rest of the same minimum, from a start that's no later.
internal fn Rest.moved_back_to(self, start: Minute) -> Rest {
  proved require start <= @start

  Rest { start, minimum: @minimum }
}
