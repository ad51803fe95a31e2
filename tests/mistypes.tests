// README.md's steps for putting a mistyped call right.
import crew_rest { Call, Minute, Report, Roster }
import ./helpers { Event, Wait, call, listed, roster_with }

test "striking a mistyped call lets the real one in" {
  var roster = roster_with([(1000, 600), (2400, 600)])
  _ = call(edit roster, at: 170_000, outcome: :declined)
  expect call(edit roster, at: 1700) fails :out_of_order(170_000)
  expect roster.strike_call("ada", at: 170_000)
    == Call { at: 170_000, was_in_rest: false, outcome: :declined }
  expect roster.calls("ada").is_empty()
  expect roster.next_call_time("ada", from: 1700) == 1700
  expect call(edit roster, at: 1700) is Report { was_in_rest: false, earliest_duty: some(3000), .. }
}

test "a mistyped call that lands in a planned rest can be put right" {
  var roster = roster_with([(1000, 600), (169_900, 600), (170_550, 60)])
  _ = call(edit roster, at: 170_000)
  expect roster.start_rest("ada", 170_000, 600) fails :overlaps_several_rests
  _ = roster.strike_call("ada", at: 170_000)
  expect listed(roster) == [(1000, 600), (169_900, 600), (170_550, 60)]
  expect not call(edit roster, at: 1700).was_in_rest
}

test "two mistyped calls in a planned rest are struck in turn, and the real one gets in" {
  var roster = roster_with([(1000, 600), (169_900, 600)])
  for at in [170_000, 170_550] { _ = call(edit roster, at) }
  _ = roster.strike_call("ada", at: 170_550)
  expect listed(roster) == [(1000, 600), (170_000, 600)]
  _ = roster.strike_call("ada", at: 170_000)
  expect listed(roster) == [(1000, 600), (169_900, 600)]
  expect call(edit roster, at: 1200) is Report { was_in_rest: true, earliest_duty: some(1800), .. }
}

test "putting a call right keeps the rest that it had run into" {
  var roster = roster_with([(1000, 600), (2000, 480)])
  _ = call(edit roster, at: 1505)
  expect roster.strike_call("ada", at: 1505).was_in_rest
  expect listed(roster) == [(1000, 600), (2000, 480)]
  expect call(edit roster, at: 1550) is Report { was_in_rest: true, earliest_duty: some(2480), .. }
  expect listed(roster) == [(1550, 600), (2000, 480)]
}

test "real calls that were struck to reach an earlier one can be entered again" {
  var roster = roster_with([(1000, 600)])
  for at in [70, 1200, 1300] { _ = call(edit roster, at) }
  _ = roster.strike_call("ada", at: 1300)
  expect listed(roster) == [(1200, 600)]
  for at in [1200, 70] { _ = roster.strike_call("ada", at) }
  for at in [700, 1200] { _ = call(edit roster, at) }
  expect call(edit roster, at: 1300).earliest_duty == 1900
  expect roster.calls("ada").map(logged => (logged.at, logged.was_in_rest))
    == [(700, false), (1200, true), (1300, true)]
}

// README.md warns of this.
test "a struck call can't be entered again at a minute that a replacement has since given up" {
  var roster = roster_with([(1000, 600)])
  for at in [70, 1200] { _ = call(edit roster, at) }
  roster.start_rest("ada", 1300, 600)
  for at in [1200, 70] { _ = roster.strike_call("ada", at) }
  _ = call(edit roster, at: 700)
  expect call(edit roster, at: 1200) fails :out_of_order(1300)
  expect roster.earliest_duty("ada") == 1900
}

// What follows takes the steps on any history, and compares with a roster that got the right call.
type Slip = Int where -6 <= it <= 20
type Request = call(Minute) | rest(Minute, Int)

// Dates the events in time order. Each rest starts after the last call, and overlaps no other.
fn requests_for(events: [Event]) -> List<Request> {
  var requests = List<Request>(), now = 0, last_end = 0
  for event in events {
    match event {
      :call(wait) => {
        now += wait
        requests.push(:call(now))
      }
      :rest(wait, minimum) => {
        start = max(now + 1, last_end) + wait
        last_end = start + minimum
        requests.push(:rest(start, minimum))
      }
    }
  }

  requests
}

fn enter(edit roster: Roster, request: Request) {
  match request {
    :call(at) => _ = call(edit roster, at, :declined)
    :rest(start, minimum) => roster.start_rest("ada", start, minimum)
  }
}

fn roster_after(requests: [Request]) -> Roster {
  var roster = roster_with([])
  for request in requests { enter(edit roster, request) }
  roster
}

test "the steps put any mistyped call right" (
  earlier: List<Event>,
  wait: Wait,
  slip: Slip,
  later: List<Event>,
) {
  requests = requests_for(earlier + [:call(wait)] + later)
  :call(real) = requests[earlier.size] else panic("that request is the call")
  var roster = roster_after(requests[..earlier.size])
  place = roster.calls("ada").size

  // The office carries on after the mistype, which may keep some of its requests out.
  enter(edit roster, :call(real + slip)) catch :out_of_order(_) {}
  var to_enter: List<Request> = [:call(real)]
  for request in requests[earlier.size + 1..] {
    was_kept_out = {
      enter(edit roster, request)
      false
    } catch :out_of_order(_) {
      true
    }

    if was_kept_out or request is :call(_) { to_enter.push(request) }
  }

  for logged in roster.calls("ada")[place..].reversed() { _ = roster.strike_call("ada", logged.at) }
  for request in to_enter { enter(edit roster, request) }

  right = roster_after(requests)
  expect roster.rests("ada") == right.rests("ada") and roster.calls("ada") == right.calls("ada")
  for from in 0..(right.earliest_duty("ada") else 0) {
    expect roster.next_duty_time("ada", from, length: 1)
      == right.next_duty_time("ada", from, length: 1)
  }
}
