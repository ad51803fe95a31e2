// Compares the package with a model that lists every protected minute. Times are few and rests are
// short, so that steps often tie, overlap and come out of order.
import crew_rest { Call, Outcome, PlacedCall, Refusal, Report, Roster }

type Name = ada | ben
type Time = Int where -5 <= it <= 30
type Length = Int where 0 <= it <= 12
type Step = rest(Name, Time, Length) | place(Name, Time) | settle(u8, Outcome)

// A Refusal can hold a Rest, which only the package can make, so the model has its own answers.
type Answer =
  | allowed
  | empty
  | out_of_order(Int)
  | earlier_than(List<Int>)
  | shorter_than(List<Int>)

fn answer_of(refusal: Refusal) -> Answer {
  match refusal {
    :minimum_not_positive => :empty
    :out_of_order(earliest) => :out_of_order(earliest)
    :would_move_rest_earlier(rest) => :earlier_than(minutes_from(rest.start, rest.minimum))
    :would_shorten_rest(rest) => :shorter_than(minutes_from(rest.start, rest.minimum))
    else => panic("no step should be refused with: {refusal}")
  }
}

type Model { protected: List<Int> = [], calls: List<Call> = [], replaced: List<Int> = [] }

fn minutes_from(start: Int, count: Int) -> List<Int> { List.filled_by(count, n => start + n) }

fn Model.is_in_order(self, at: Int) -> Bool {
  @calls.all(call => call.at <= at) and not @replaced.has(at)
}

fn Model.first_in_order(self, from: Int) -> Int {
  var at = from
  while not @is_in_order(at) { at += 1 }
  at
}

fn Model.earliest_duty(self) -> Int? { @protected.last().map(minute => minute + 1) }

fn Model.next_call_time(self, from: Int) -> Int {
  var at = from
  while @protected.has(at) or not @is_in_order(at) { at += 1 }
  at
}

fn Model.rest(edit self, start: Int, minimum: Int) -> Answer {
  if minimum == 0 { return :empty }
  if not @is_in_order(start) { return :out_of_order(@first_in_order(start)) }
  if @protected.first() is some(first) {
    if start < first or @protected.any(minute => minute >= start + minimum) {
      return :earlier_than(@protected)
    }

    if @protected.has(start) and minimum < @protected.size { return :shorter_than(@protected) }
    @replaced.extend(@protected.filter(minute => minute < start))
  }

  @protected = minutes_from(start, minimum)
  :allowed
}

fn Model.place(edit self, at: Int) -> Answer {
  if not @is_in_order(at) { return :out_of_order(@first_in_order(at)) }
  was_in_rest = @protected.has(at)
  if was_in_rest { @protected = minutes_from(at, @protected.size) }
  @calls.push(Call { at, was_in_rest, outcome: none })
  :allowed
}

type Ringing { call: PlacedCall, name: Name, index: Size }

fn settle(edit roster: Roster, edit models: [Model], take ringing: Ringing, outcome: Outcome) {
  Ringing { call, name, index } = take ringing
  report = roster.settle(take call, outcome)

  edit model = models[Int(name)]
  model.calls[index].outcome = outcome
  Call { at, was_in_rest, .. } = model.calls[index]
  expect report == Report { at, outcome, was_in_rest, earliest_duty: model.earliest_duty() }
}

fn agrees(roster: Roster, name: Str, model: Model) -> Bool {
  roster.calls(name) == model.calls
    and roster.rest(name)?.start == model.protected.first()
    and roster.earliest_duty(name) == model.earliest_duty()
    and minutes_from(-6, 50)
      .all(from => roster.next_call_time(name, from) == model.next_call_time(from))
}

test "a roster agrees with a list of protected minutes" (steps: List<Step>) {
  var roster = Roster.new(), models = [Model {}, Model {}]
  for name in Name.all { roster.add_member(name.name) }

  var ringing = List<Ringing>()
  for step in steps {
    match step {
      :rest(name, start, minimum) => {
        answer = {
          roster.start_rest(name.name, start, minimum)
          Answer.allowed
        } catch refusal {
          answer_of(refusal)
        }

        expect answer == models[Int(name)].rest(start, minimum)
      }
      :place(name, at) => {
        index = models[Int(name)].calls.size
        expected = models[Int(name)].place(at)
        call = roster.place_call(name.name, at) catch refusal {
          expect answer_of(refusal) == expected
          continue
        }

        ringing.push(Ringing { call, name, index })
        expect expected == :allowed
      }
      :settle(pick, outcome) => if not ringing.is_empty() {
        settle(edit roster, edit models, ringing.remove(Int(pick) % ringing.size), outcome)
      }
    }

    expect Name.all.all(name => agrees(roster, name.name, models[Int(name)])) catch _ { false }
  }

  for left in take ringing { settle(edit roster, edit models, take left, :timed_out) }
  expect Name.all.all(name => agrees(roster, name.name, models[Int(name)]))
}
