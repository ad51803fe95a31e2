// Follows README.md's steps for a mistyped call, and compares with a roster that got the right one.
import crew_rest { Minute, Roster }
import ./helpers { Event, Wait, call, roster_with }

type Slip = Int where -6 <= it <= 20
type Request = call(Minute) | rest(Minute, Int)

// Dates the events in time order. Each rest starts after the last call, and overlaps no other.
fn requests_for(events: [Event]) -> List<Request> {
  var requests = List<Request>(), now = 0, last_end = 0
  for event in events {
    match event {
      :call(wait) => {
        now += wait
        requests.push(:call(now))
      }
      :rest(wait, minimum) => {
        start = max(now + 1, last_end) + wait
        last_end = start + minimum
        requests.push(:rest(start, minimum))
      }
    }
  }

  requests
}

fn enter(edit roster: Roster, request: Request) {
  match request {
    :call(at) => _ = call(edit roster, at, :declined)
    :rest(start, minimum) => roster.start_rest("ada", start, minimum)
  }
}

fn roster_after(requests: [Request]) -> Roster {
  var roster = roster_with([])
  for request in requests { enter(edit roster, request) }
  roster
}

test "the steps put any mistyped call right" (
  earlier: List<Event>,
  wait: Wait,
  slip: Slip,
  later: List<Event>,
) {
  requests = requests_for(earlier + [:call(wait)] + later)
  :call(real) = requests[earlier.size] else panic("that request is the call")
  var roster = roster_after(requests[..earlier.size])
  place = roster.calls("ada").size

  // The office carries on after the mistype, which may keep some of its requests out.
  enter(edit roster, :call(real + slip)) catch :out_of_order(_) {}
  var to_enter: List<Request> = [:call(real)]
  for request in requests[earlier.size + 1..] {
    was_kept_out = {
      enter(edit roster, request)
      false
    } catch :out_of_order(_) {
      true
    }

    if was_kept_out or request is :call(_) { to_enter.push(request) }
  }

  for logged in roster.calls("ada")[place..].reversed() { _ = roster.strike_call("ada", logged.at) }
  for request in to_enter { enter(edit roster, request) }

  right = roster_after(requests)
  expect roster.rests("ada") == right.rests("ada") and roster.calls("ada") == right.calls("ada")
  for from in 0..(right.earliest_duty("ada") else 0) {
    expect roster.next_duty_time("ada", from, length: 1)
      == right.next_duty_time("ada", from, length: 1)
  }
}
