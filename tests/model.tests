// Compares the package with a model that lists every protected minute. Times are few and rests are
// short, so that steps often tie, overlap and come out of order.
import crew_rest { Call, Outcome, PlacedCall, Refusal, Report, Roster }

type Name = ada | ben
type Time = Int where -5 <= it <= 30
type Length = Int where 0 <= it <= 12

type Start = minute(Time) | of_rest(u8)  // A random minute would seldom be a rest's start.

type Step =
  | rest(Name, Time, Length)
  | place(Name, Time)
  | settle(u8, Outcome)
  | duty(Name, Time, Length)
  | withdraw(Name, Start, Time)
  | strike(Name, Time?)  // With no minute, it gives the last call's.

// A Refusal can hold a Rest, which only the package can make, so the model has its own answers.
type Answer =
  | allowed
  | empty
  | out_of_order(Int)
  | earlier_than(List<Int>)
  | shorter_than(List<Int>)
  | several
  | missing
  | begun
  | no_call
  | open
  | struck(Call)

fn answer_of(refusal: Refusal) -> Answer {
  match refusal {
    :minimum_not_positive => :empty
    :out_of_order(earliest) => :out_of_order(earliest)
    :would_move_rest_earlier(rest) => :earlier_than(minutes_from(rest.start, rest.minimum))
    :would_shorten_rest(rest) => :shorter_than(minutes_from(rest.start, rest.minimum))
    :overlaps_several_rests => :several
    :no_such_rest => :missing
    :rest_has_begun => :begun
    :no_such_call => :no_call
    :call_not_settled => :open
    else => panic("no step should be refused with: {refusal}")
  }
}

// A rest has the minutes that the office entered, those that it protects now, and those that it has
// given up.
type Planned { entered: List<Int>, protected: List<Int>, given_up: List<Int> = [] }
type Request = rest(Int, Int) | withdraw(Int, Int) | place(Int)
type Model { rests: List<Planned> = [], calls: List<Call> = [], accepted: List<Request> = [] }

fn minutes_from(start: Int, count: Int) -> List<Int> { List.filled_by(count, n => start + n) }

fn Planned.stretch(self) -> List<Int> { @given_up + @protected }

fn Planned.move_to(edit self, start: Int, minimum: Int) {
  @given_up.extend(@protected.filter(minute => minute < start))
  @protected = minutes_from(start, minimum)
}

fn Model.protects(self, at: Int) -> Bool { @rests.any(rest => rest.protected.has(at)) }

fn Model.is_in_stretch(self, at: Int) -> Bool {
  @protects(at) or @rests.any(rest => rest.given_up.has(at))
}

fn Model.is_in_order(self, at: Int) -> Bool {
  @calls.all(call => call.at <= at) and (@protects(at) or not @is_in_stretch(at))
}

fn Model.first_in_order(self, from: Int) -> Int {
  var at = from
  while not @is_in_order(at) { at += 1 }
  at
}

fn Model.earliest_duty(self) -> Int? {
  @rests.flat_map(rest => rest.protected).max().map(minute => minute + 1)
}

fn Model.latest(self) -> List<Int>? {
  end = try @earliest_duty()
  @rests.last_where(rest => rest.protected.has(end - 1))?.protected
}

fn Model.next_call_time(self, from: Int) -> Int {
  var at = from
  while @is_in_stretch(at) or not @is_in_order(at) { at += 1 }
  at
}

fn Model.next_duty_time(self, from: Int, length: Int) -> Int {
  var start = from
  while minutes_from(start, length).any(minute => @is_in_stretch(minute)) { start += 1 }
  start
}

fn Model.rest(edit self, start: Int, minimum: Int) -> Answer {
  if minimum == 0 { return :empty }
  if not @is_in_order(start) { return :out_of_order(@first_in_order(start)) }
  minutes = minutes_from(start, minimum)
  overlaps = @rests.map(rest => rest.entered.any(minute => minutes.has(minute)))
  if overlaps.count(does => does) > 1 { return :several }
  if overlaps.find(true) is some(index) {
    protected = @rests[index].protected
    if start < protected[0] or protected.any(minute => minute >= start + minimum) {
      return :earlier_than(protected)
    }

    if minimum < protected.size { return :shorter_than(protected) }
    @rests[index].move_to(start, minimum)
    @rests[index].entered = @rests[index].stretch()
  } else {
    @rests.push(Planned { entered: minutes, protected: minutes })
    @rests.sort_by(rest => rest.stretch()[0])
  }

  @accepted.push(:rest(start, minimum))
  :allowed
}

fn Model.withdraw(edit self, start: Int, now: Int) -> Answer {
  index = @rests.find_where(rest => rest.protected[0] == start) else return :missing
  if @calls.last() is some(call) and now < call.at { return :out_of_order(call.at) }
  if @rests[index].stretch().any(minute => minute <= now) { return :begun }
  @rests.remove(index)
  @accepted.push(:withdraw(start, now))
  :allowed
}

fn Model.minute_of(self, start: Start) -> Int {
  match start {
    :minute(minute) => minute
    :of_rest(pick) => if @rests.is_empty() {
      0
    } else {
      @rests[Int(pick) % @rests.size].protected[0]
    }
  }
}

fn Model.place(edit self, at: Int) -> Answer {
  if not @is_in_order(at) { return :out_of_order(@first_in_order(at)) }
  was_in_rest = @protects(at)
  for edit rest in @rests {
    if rest.protected.has(at) { rest.move_to(at, rest.protected.size) }
  }

  @calls.push(Call { at, was_in_rest, outcome: none })
  @accepted.push(:place(at))
  :allowed
}

// Starts again, and makes every accepted request but the call.
fn Model.strike(edit self, at: Int) -> Answer {
  call = @calls.last() else return :no_call
  if call.at != at { return :no_call }
  if call.outcome is none { return :open }

  struck = @accepted.find_last_where(request => request is :place(_))
  var again = Model {}
  for index, request in @accepted {
    if index == struck { continue }
    answer = match request {
      :rest(start, minimum) => again.rest(start, minimum)
      :withdraw(start, now) => again.withdraw(start, now)
      :place(minute) => again.place(minute)
    }

    expect answer == :allowed
  }

  for index, edit kept in again.calls { kept.outcome = @calls[index].outcome }
  self = again
  :struck(call)
}

fn Model.entered_over(self, start: Int, minimum: Int) -> List<Planned> {
  @rests.filter(rest => rest.entered.any(minute => start <= minute < start + minimum))
}

fn Model.would_replace(self, start: Int, minimum: Int, from: Int, to: Int) -> Bool {
  @entered_over(start, minimum).map(rest => rest.protected) == [minutes_from(from, to - from)]
}

// Says whether what a refusal's text says is so. Each wording is taken at its word, with # for its
// numbers, and one that isn't listed fails until somebody has written down what it means.
fn Model.bears_out(self, text: Str, step: Step) -> Bool {
  numbers = text.split_in(ascii_set(" ,")).filter_map(word => word.to_int())
  wording =
    text.words().map(word => if word.trim_suffix(",").to_int() is none { word } else { "#" })
  match (step, wording.join(" ")) {
    (:rest(_, _, minimum), "a minimum rest has to be at least one minute") => minimum < 1
    (
      :rest(_, start, minimum),
      "the new rest would replace the one from # to # but starts or ends earlier",
    ) => @would_replace(start, minimum, from: numbers[0], to: numbers[1])
      and (start < numbers[0] or start + minimum < numbers[1])
    (
      :rest(_, start, minimum),
      "the new rest would replace the one from # to # but is shorter than # minutes",
    ) => @would_replace(start, minimum, from: numbers[0], to: numbers[1])
      and minimum < numbers[2] == numbers[1] - numbers[0]
    (
      :rest(_, start, minimum),
      "a new rest can't overlap the entered minutes of more than one of that member's rests",
    ) => @entered_over(start, minimum).size > 1
    (:rest(_, at, _) | :place(_, at), "that minute is out of order, and the next in order is #") =>
      at < numbers[0] == @first_in_order(at)
    (:withdraw(_, _, now), "that minute is out of order, and the next in order is #") =>
      now < numbers[0] and @calls.last()?.at == numbers[0]
    (:withdraw(_, start, _), "that member has no rest that starts at that minute") =>
      @rests.all(rest => rest.protected[0] != @minute_of(start))
    (
      :withdraw(_, start, now),
      "a rest can only be withdrawn before the start that it was first given",
    ) => @rests.any(rest => rest.protected[0] == @minute_of(start) and rest.entered[0] <= now)
    (:strike(_, at), "that member has no calls, or their last one is at another minute") =>
      @calls.is_empty() or (at is some(minute) and @calls.last()?.at != minute)
    (:strike(_, _), "a call can only be struck once it has been settled") =>
      @calls.last() is some(call) and call.outcome is none
    (:duty(_, _, length), "a duty has to be at least one minute long") => length < 1
    else => false
  }
}

fn Model.checked_answer(self, refusal: Refusal, step: Step) -> Answer {
  expect @bears_out("{refusal}", step)
  answer_of(refusal)
}

type Ringing { call: PlacedCall, name: Name, index: Size }

fn settle(edit roster: Roster, edit models: [Model], take ringing: Ringing, outcome: Outcome) {
  Ringing { call, name, index } = take ringing
  report = roster.settle(take call, outcome)

  edit model = models[Int(name)]
  model.calls[index].outcome = outcome
  Call { at, was_in_rest, .. } = model.calls[index]
  earliest_duty: Int? = if was_in_rest {
    model.next_duty_time(at, 1)
  } else {
    model.earliest_duty()
  }

  expect report == Report { at, outcome, was_in_rest, earliest_duty }
}

fn agrees(roster: Roster, name: Str, model: Model) -> Bool {
  roster.calls(name) == model.calls
    and roster.rests(name).map(rest => minutes_from(rest.start, rest.minimum))
      == model.rests.map(rest => rest.protected)
    and roster.rest(name).map(rest => minutes_from(rest.start, rest.minimum)) == model.latest()
    and roster.earliest_duty(name) == model.earliest_duty()
    and minutes_from(-6, 50)
      .all(from => roster.next_call_time(name, from) == model.next_call_time(from))
}

fn compare(steps: [Step]) {
  var roster = Roster.new(), models = [Model {}, Model {}]
  for name in Name.all { roster.add_member(name.name) }

  var ringing = List<Ringing>()
  for step in steps {
    match step {
      :rest(name, start, minimum) => {
        answer = {
          roster.start_rest(name.name, start, minimum)
          Answer.allowed
        } catch refusal {
          models[Int(name)].checked_answer(refusal, step)
        }

        expect answer == models[Int(name)].rest(start, minimum)
      }
      :withdraw(name, which, now) => {
        start = models[Int(name)].minute_of(which)
        answer = {
          roster.withdraw_rest(name.name, start, now)
          Answer.allowed
        } catch refusal {
          models[Int(name)].checked_answer(refusal, step)
        }

        expect answer == models[Int(name)].withdraw(start, now)
      }
      :place(name, at) => {
        index = models[Int(name)].calls.size
        expected = models[Int(name)].place(at)
        call = roster.place_call(name.name, at) catch refusal {
          expect models[Int(name)].checked_answer(refusal, step) == expected
          continue
        }

        ringing.push(Ringing { call, name, index })
        expect expected == :allowed
      }
      :strike(name, minute) => {
        at = minute else models[Int(name)].calls.last()?.at else 0
        answer = Answer.struck(roster.strike_call(name.name, at)) catch refusal {
          models[Int(name)].checked_answer(refusal, step)
        }

        expect answer == models[Int(name)].strike(at)
      }
      :settle(pick, outcome) => if not ringing.is_empty() {
        settle(edit roster, edit models, ringing.remove(Int(pick) % ringing.size), outcome)
      }
      :duty(name, from, length) => {
        start: Int? = roster.next_duty_time(name.name, from, length) catch refusal {
          expect refusal is :length_not_positive
          expect models[Int(name)].bears_out("{refusal}", step)
          none
        }

        expect (start is none) == (length == 0)
        expect length == 0 or start == models[Int(name)].next_duty_time(from, length)
      }
    }

    expect Name.all.all(name => agrees(roster, name.name, models[Int(name)])) catch _ { false }
  }

  for left in take ringing { settle(edit roster, edit models, take left, :timed_out) }
  expect Name.all.all(name => agrees(roster, name.name, models[Int(name)]))
}

test "a roster agrees with a list of protected minutes" (steps: List<Step>) { compare(steps) }

// Random steps would seldom restart a rest, replace it and then strike the call. So here one member
// has two rests, time only creeps forward, and each call is settled at once.
type Wait = Int where 0 <= it <= 3
type Move = call(Wait) | rest(Wait, Length) | withdraw(u8) | strike

test "a strike agrees with making every other request again" (moves: List<Move>) {
  var steps: List<Step> = [:rest(:ada, -5, 4), :rest(:ada, 1, 2)], times: List<Time> = []
  for move in moves {
    now = times.last() else -5
    match move {
      :call(wait) => {
        at = Time.of(now + wait) else break
        steps += [:place(:ada, at), :settle(0, :declined)]
        times.push(at)
      }
      :rest(wait, minimum) => steps.push(:rest(:ada, Time.of(now + wait) else break, minimum))
      :withdraw(pick) => steps.push(:withdraw(:ada, :of_rest(pick), now))
      :strike => {
        steps.push(:strike(:ada, none))
        _ = times.pop()
      }
    }
  }

  compare(steps)
}
