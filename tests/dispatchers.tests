// Several dispatchers share one roster, and their calls ring at the same time.
import crew_rest { Call, Outcome, Report, Roster }
import tasks
import ./helpers { roster_with }

shared port Office = Roster { place_call, settle, calls, earliest_duty, withdraw_rest, strike_call }

fn minute_now(opened: MonotonicTime) -> Int { (Clock.monotonic() - opened).seconds() / 60 }

// Calls Ada after a delay, and lets the phone ring for a while. Returns the time of the call.
fn dispatch(opened: MonotonicTime, delay: Duration, ringing: Duration, outcome: Outcome) -> Int {
  _ = tasks.sleep(delay)
  call = Office.place_call("ada", at: minute_now(opened))
  _ = tasks.sleep(ringing)
  report = Office.settle(take call, outcome)
  expect report.was_in_rest and report.outcome == outcome
  report.at
}

test "overlapping calls each end their own way, and the rest runs from the last to be placed" {
  var roster = roster_with([(0, 600)])
  plans: List<(Duration, Duration, Outcome)> = [
    (1m, 9m, :timed_out),
    (2m, 4m, :declined),
    (3m, 1m, :accepted),
  ]

  with Office = take roster {
    simulate(() => {
      opened = Clock.monotonic()
      times =
        tasks.map(plans, ((delay, ringing, outcome)) => dispatch(opened, delay, ringing, outcome))
      calls = Office.calls("ada")
      expect calls.size == 3
      for index, (_, _, outcome) in plans {
        expect calls.count(call => call.at == times[index] and call.outcome == outcome) == 1
      }

      expect Office.earliest_duty("ada") == times.max().map(last => last + 600)
    })
  }
}

// Calls Ada at a minute that was noted earlier, and so may be out of order by now.
fn dispatch_at(at: Int) -> Report? {
  _ = tasks.sleep(1m)
  call = Office.place_call("ada", at) catch :out_of_order(earliest) {
    expect earliest > at
    return none
  }

  _ = tasks.sleep(1m)
  Office.settle(take call, :accepted)
}

test "when dispatchers race, a call that's overtaken is refused and never moves the rest back" {
  var roster = roster_with([(0, 600)])
  times: List<Int> = [20, 10, 30]

  with Office = take roster {
    simulate(() => {
      reports = tasks.map(times, at => dispatch_at(at)).filter_map(report => report)
      expect reports.all(report => report.was_in_rest)
      expect Office.calls("ada") == reports
        .sorted_by(report => report.at)
        .map(report => Call { at: report.at, was_in_rest: true, outcome: :accepted })
      expect Office.earliest_duty("ada") == 630
    })
  }
}

// Returns whether Ada's rest from minute 10 was withdrawn, by a planner who noted minute 9.
fn withdraw() -> Bool {
  _ = tasks.sleep(1m)
  Office.withdraw_rest("ada", start: 10, now: 9) catch :out_of_order(10) { return false }
  true
}

test "when a withdrawal races a call, either the rest goes first or the call keeps it" {
  var roster = roster_with([(10, 600)])

  with Office = take roster {
    simulate(() => {
      (was_withdrawn, report) = tasks.all(() => withdraw(), () => dispatch_at(10))
      duty: Int? = if was_withdrawn { none } else { 610 }
      expect report == Report {
        at: 10,
        outcome: :accepted,
        was_in_rest: not was_withdrawn,
        earliest_duty: duty,
      }

      expect Office.earliest_duty("ada") == duty
    })
  }
}

// Tries once a minute to strike Ada's call at minute 170000, until it has been placed and settled.
fn strike() -> Call {
  loop {
    _ = tasks.sleep(1m)
    return Office.strike_call("ada", at: 170_000) catch refusal {
      expect refusal is :no_such_call | :call_not_settled
      continue
    }
  }
}

test "when a strike races two dispatchers, it takes just the mistyped call, once that has ended" {
  var roster = roster_with([])

  with Office = take roster {
    simulate(() => {
      (struck, mistyped, real) =
        tasks.all(() => strike(), () => dispatch_at(170_000), () => dispatch_at(1700))
      expect mistyped is not none
      expect struck == Call { at: 170_000, was_in_rest: false, outcome: :accepted }
      expect Office.calls("ada").map(call => (call.at, call.outcome))
        == if real is none { [] } else { [(1700, :accepted)] }
      expect dispatch_at(1700) is not none
    })
  }
}

test "when a strike races a real call, the rest is left as only the real call would leave it" {
  var roster = roster_with([(169_900, 600)])

  with Office = take roster {
    simulate(() => {
      (struck, _, real) =
        tasks.all(() => strike(), () => dispatch_at(170_000), () => dispatch_at(169_950))
      expect struck == Call { at: 170_000, was_in_rest: true, outcome: :accepted }
      expect Office.earliest_duty("ada") == if real is none { 170_500 } else { 170_550 }
    })
  }
}

test "a shared roster passes its refusals on" {
  with Office = Roster.new() {
    expect Office.calls("ada") fails :unknown_member
    expect Office.earliest_duty("ada") fails :unknown_member
  }
}
