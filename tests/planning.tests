// An office plans several rests for one member. A rest is written (start, minimum).
import crew_rest { Minute, Report, Roster }
import ./helpers { Event, call, listed, roster_with }

test "a call restarts the first of two rests, and leaves the time between them free" {
  var roster = roster_with([(1000, 600), (2400, 600)])
  expect call(edit roster, at: 1200) is Report { was_in_rest: true, earliest_duty: some(1800), .. }
  expect listed(roster) == [(1200, 600), (2400, 600)]
  expect roster.earliest_duty("ada") == 3000
  expect roster.next_call_time("ada", from: 1300) == 1800
  expect roster.next_call_time("ada", from: 2400) == 3000
  expect roster.next_duty_time("ada", from: 1300, length: 600) == 1800
  expect roster.next_duty_time("ada", from: 1300, length: 601) == 3000
  expect call(edit roster, at: 2000) is Report { was_in_rest: false, earliest_duty: some(3000), .. }
}

test "a restarted rest runs into the next, and a call in both restarts both" {
  var roster = roster_with([(1000, 600), (1700, 480)])
  expect call(edit roster, at: 1500).earliest_duty == 2180
  expect listed(roster) == [(1500, 600), (1700, 480)]
  expect call(edit roster, at: 1750).earliest_duty == 2350
  expect listed(roster) == [(1750, 600), (1750, 480)]
  expect roster.rest("ada").map(rest => (rest.start, rest.minimum)) == (1750, 600)
  _ = call(edit roster, at: 2230)
  expect listed(roster) == [(2230, 600), (1750, 480)]
}

test "rests can be entered in any order, and one can only replace a single other" {
  var roster = roster_with([(3000, 600), (1000, 600), (1600, 300)])
  expect listed(roster) == [(1000, 600), (1600, 300), (3000, 600)]
  expect roster.next_call_time("ada", from: 1000) == 1900

  last = roster.rests("ada")[2]
  expect roster.start_rest("ada", 1500, 600) fails :overlaps_several_rests
  expect roster.start_rest("ada", 2900, 600) fails :would_move_rest_earlier(own) and own == last
  expect roster.start_rest("ada", 3300, 300) fails :would_shorten_rest(own) and own == last
  roster.start_rest("ada", 3100, 600)
  expect listed(roster) == [(1000, 600), (1600, 300), (3100, 600)]
}

test "the next rest is added, though a restart has run into its time" {
  var roster = roster_with([(1000, 600)])
  _ = call(edit roster, at: 1500)
  roster.start_rest("ada", 2000, 480)
  expect listed(roster) == [(1500, 600), (2000, 480)]
  expect roster.earliest_duty("ada") == 2480
}

test "the next rest doesn't replace the one under way, which a call still restarts" {
  var roster = roster_with([(1000, 600)])
  _ = call(edit roster, at: 1500)
  roster.start_rest("ada", 2000, 600)
  expect call(edit roster, at: 1800) is Report { was_in_rest: true, earliest_duty: some(2600), .. }
  expect listed(roster) == [(1800, 600), (2000, 600)]
}

test "a minute that one rest gave up is open again once another protects it" {
  var roster = roster_with([(300, 600), (1000, 600), (1030, 600)])
  _ = call(edit roster, at: 800)
  expect listed(roster) == [(800, 600), (1030, 600)]
  expect call(edit roster, at: 1010) is Report { was_in_rest: true, earliest_duty: some(1630), .. }
  expect listed(roster) == [(1010, 600), (1030, 600)]
}

test "a mistyped rest doesn't block the real one, and either can be withdrawn until it begins" {
  var roster = roster_with([(100_000, 600), (1000, 600)])
  expect roster.withdraw_rest("ada", start: 99_999, now: 900) fails :no_such_rest
  roster.withdraw_rest("ada", start: 100_000, now: 900)
  expect roster.earliest_duty("ada") == 1600
  expect roster.next_call_time("ada", from: 100_000) == 100_000
  expect roster.withdraw_rest("ada", start: 1000, now: 1000) fails :rest_has_begun
  roster.withdraw_rest("ada", start: 1000, now: 999)
  expect listed(roster).is_empty()
  expect roster.rest("ada") is none and roster.earliest_duty("ada") is none
}

test "a rest that was put back begins at its first start, and is withdrawn with its whole stretch" {
  var roster = roster_with([(1000, 600), (1030, 600)])
  expect roster.withdraw_rest("ada", start: 1000, now: 990) fails :no_such_rest
  expect roster.withdraw_rest("ada", start: 1030, now: 1010) fails :rest_has_begun
  roster.withdraw_rest("ada", start: 1030, now: 990)
  expect call(edit roster, at: 1010) is Report { was_in_rest: false, earliest_duty: none, .. }
}

test "rests can be entered and withdrawn while a call is open" {
  var roster = roster_with([(1000, 600), (2400, 600)])
  placed = roster.place_call("ada", at: 1500)
  expect roster.withdraw_rest("ada", start: 2400, now: 1499) fails :out_of_order(1500)
  roster.start_rest("ada", 2100, 300) catch e { panic("{e}") }
  report = roster.settle(take placed, :accepted)
  expect report.was_in_rest and report.earliest_duty == 3000

  roster.withdraw_rest("ada", start: 2100, now: 1500)
  expect roster.next_duty_time("ada", from: 0, length: 300) == 0
  expect roster.next_duty_time("ada", from: 701, length: 300) == 2100
  expect roster.next_duty_time("ada", from: 0, length: 0) fails :length_not_positive
}

test "withdrawing a rest frees none of the minutes of one that has run into it" {
  var roster = roster_with([(1000, 600), (1700, 480)])
  _ = call(edit roster, at: 1500)
  roster.withdraw_rest("ada", start: 1700, now: 1699)
  expect roster.next_call_time("ada", from: 1700) == 2100
  expect roster.earliest_duty("ada") == 2100
}

test "a rest that a call has restarted can't be withdrawn by giving an earlier minute" {
  var roster = roster_with([(1000, 600), (1700, 480)])
  for at in [1500, 1750] { _ = call(edit roster, at) }
  expect roster.withdraw_rest("ada", start: 1750, now: 999) fails :out_of_order(1750)
  expect roster.withdraw_rest("ada", start: 1750, now: 1750) fails :rest_has_begun
}

test "a duty stays out of the minutes that a rest gave up, even in the past" {
  var roster = roster_with([(1000, 600), (1030, 600)])
  expect call(edit roster, at: 1010) fails :out_of_order(1030)
  if each(false, true) { _ = call(edit roster, at: 5000) }
  expect roster.next_duty_time("ada", from: 900, length: 100) == 900
  expect roster.next_duty_time("ada", from: 900, length: 101) == 1630
}

test "a duty has to last a minute, and end at a time that can be counted" {
  (first, last) = (Int.min_value(), Int.max_value())
  roster = roster_with([(last - 700, 600)])
  expect roster.next_duty_time("ada", 0, length: each(0, -1, first)) fails :length_not_positive
  expect roster.next_duty_time("ada", from: last - 700, length: 100) == last - 100
  expect roster.next_duty_time("ada", from: last - 700, length: 101) fails :duty_out_of_range
  expect roster.next_duty_time("ada", from: last, length: each(1, last)) fails :duty_out_of_range
  expect roster.next_duty_time("ada", from: first, length: last) == first
}

// README.md gives this limit.
test "a report doesn't pass a member as free when their rests run to the last minute" {
  last = Int.max_value()
  var roster = roster_with([(last - 700, 100), (last - 600, 600)])
  expect call(edit roster, at: last - 700).earliest_duty == last
  expect roster.next_duty_time("ada", from: last - 700, length: 1) fails :duty_out_of_range
}

// No rest here overlaps another as it's entered, though calls often push one into the next.
test "entering each rest as it starts gives the same as planning them all" (events: List<Event>) {
  var late = roster_with([]), rests = List<(Minute, Int)>(), calls = List<Minute>()
  var now = 0, last_end = 0
  for event in events {
    match event {
      :call(wait) => {
        now += wait
        _ = call(edit late, at: now)
        calls.push(now)
      }
      :rest(wait, minimum) => {
        now = max(now, last_end) + wait
        last_end = now + minimum
        late.start_rest("ada", start: now, minimum)
        rests.push((now, minimum))
      }
    }
  }

  var planned = roster_with(rests)
  for at in calls { _ = call(edit planned, at) }
  expect listed(late) == listed(planned)

  // A call stays logged as outside a rest that's then entered from that very minute.
  expect planned.calls("ada").map(logged => logged.was_in_rest)
    == late.calls("ada").map(logged => logged.was_in_rest or rests.any(rest => rest.0 == logged.at))
}
