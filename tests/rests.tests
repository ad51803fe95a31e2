// Entering rests: when one is added, when it replaces another, and when it's refused.
// crew_rest.tests has the refusals of one that's earlier, shorter, empty or out of range.
import crew_rest { Minute, Report }
import ./helpers { Event, call, listed, roster_with, sample_roster }

test "a rest can be moved later, made longer, or followed by a shorter one" {
  var roster = sample_roster()
  (start, minimum, duty) =
    each((1030, 600, 1630), (1000, 720, 1720), (1600, 480, 2080), (2400, 480, 2880))
  roster.start_rest("ada", start, minimum)
  expect roster.earliest_duty("ada") == duty
}

test "a restarted rest can be replaced, but not by a shorter one" {
  var roster = roster_with([(1000, 600)])
  _ = call(edit roster, at: 1500)
  expect roster.start_rest("ada", 1599, 599) fails :would_shorten_rest(_)
  roster.start_rest("ada", 1599, 600)
  expect listed(roster) == [(1599, 600)]
}

test "rests can be entered in any order, and one can only replace a single other" {
  var roster = roster_with([(3000, 600), (1000, 600), (1600, 300)])
  expect listed(roster) == [(1000, 600), (1600, 300), (3000, 600)]
  expect roster.next_call_time("ada", from: 1000) == 1900

  last = roster.rests("ada")[2]
  expect roster.start_rest("ada", 1500, 600) fails :overlaps_several_rests
  expect roster.start_rest("ada", 2900, 600) fails :would_move_rest_earlier(own) and own == last
  expect roster.start_rest("ada", 3300, 300) fails :would_shorten_rest(own) and own == last
  roster.start_rest("ada", 3100, 600)
  expect listed(roster) == [(1000, 600), (1600, 300), (3100, 600)]
}

test "a rest is checked for its minimum, its range, its time order and then its overlaps" {
  var roster = roster_with([(1000, 600), (1700, 480)])
  _ = call(edit roster, at: 1500)
  expect roster.start_rest("ada", 1400, 0) fails :minimum_not_positive
  expect roster.start_rest("ada", 1400, Int.max_value()) fails :time_out_of_range
  expect roster.start_rest("ada", 1400, 600) fails :out_of_order(1500)
  expect roster.start_rest("ada", 1500, 600) fails :overlaps_several_rests
  expect listed(roster) == [(1500, 600), (1700, 480)]
}

test "the next rest is added, though a restart has run into its time" {
  var roster = roster_with([(1000, 600)])
  _ = call(edit roster, at: 1500)
  roster.start_rest("ada", 2000, 480)
  expect listed(roster) == [(1500, 600), (2000, 480)]
  expect roster.earliest_duty("ada") == 2480
}

test "the next rest doesn't replace the one under way, which a call still restarts" {
  var roster = roster_with([(1000, 600)])
  _ = call(edit roster, at: 1500)
  roster.start_rest("ada", 2000, 600)
  expect call(edit roster, at: 1800) is Report { was_in_rest: true, earliest_duty: some(2600), .. }
  expect listed(roster) == [(1800, 600), (2000, 600)]
}

test "a shorter rest in minutes that a call added stands beside the longer, which still restarts" {
  var roster = sample_roster()
  _ = call(edit roster, at: 1500)  // Ada is now owed 600 minutes, until minute 2100.
  (start, minimum) = each((1700, 480), (2099, 1))
  roster.start_rest("ada", start, minimum)
  expect listed(roster) == [(1500, 600), (start, minimum)]
  expect call(edit roster, at: 2099).earliest_duty == 2699
}

// No rest here overlaps another as it's entered, though calls often push one into the next.
test "entering each rest as it starts gives the same as planning them all" (events: List<Event>) {
  var late = roster_with([]), rests = List<(Minute, Int)>(), calls = List<Minute>()
  var now = 0, last_end = 0
  for event in events {
    match event {
      :call(wait) => {
        now += wait
        _ = call(edit late, at: now)
        calls.push(now)
      }
      :rest(wait, minimum) => {
        now = max(now, last_end) + wait
        last_end = now + minimum
        late.start_rest("ada", start: now, minimum)
        rests.push((now, minimum))
      }
    }
  }

  var planned = roster_with(rests)
  for at in calls { _ = call(edit planned, at) }
  expect listed(late) == listed(planned)

  // A call stays logged as outside a rest that's then entered from that very minute.
  expect planned.calls("ada").map(logged => logged.was_in_rest)
    == late.calls("ada").map(logged => logged.was_in_rest or rests.any(rest => rest.0 == logged.at))
}
