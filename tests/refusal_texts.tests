// What each refusal says. model.tests checks that what it says is true.
import crew_rest { Refusal }
import ./helpers { call, listed, roster_with }

fn text_of(refusal: Refusal) -> Text { "{refusal}" }

test text_of {
  :unknown_member         => "that member isn't on the roster"
  :already_a_member       => "that member is already on the roster"
  :minimum_not_positive   => "a minimum rest has to be at least one minute"
  :out_of_order(1650)     => "that minute is out of order, and the next in order is 1650"
  :time_out_of_range      => "the rest would end after the last minute that can be counted"
  :overlaps_several_rests => "a new rest can't overlap the entered minutes of more than one of that member's rests"
  :length_not_positive    => "a duty has to be at least one minute long"
  :duty_out_of_range      => "the duty would end after the last minute that can be counted"
  :no_such_rest           => "that member has no rest that starts at that minute"
  :rest_has_begun         => "a rest can only be withdrawn before the start that it was first given"
  :no_such_call           => "that member has no calls, or their last one is at another minute"
  :call_not_settled       => "a call can only be struck once it has been settled"
}

test "a refused replacement gives the start, end and minimum of the rest that it would replace" {
  var roster = roster_with([(1000, 600)])
  expect roster.start_rest("ada", 900, 500) fails earlier
    and text_of(earlier)
      == "the new rest would replace the one from 1000 to 1600, but starts or ends earlier"
  expect roster.start_rest("ada", 1100, 550) fails shorter
    and text_of(shorter)
      == "the new rest would replace the one from 1000 to 1600, but is shorter than 600 minutes"
}

test "a refused replacement's text is only about that rest, since others can still be entered" {
  var roster = roster_with([(3000, 600)])
  expect roster.start_rest("ada", 2900, 600) fails :would_move_rest_earlier(_)
  expect roster.start_rest("ada", 3100, 550) fails :would_shorten_rest(_)
  expect roster.start_rest("ada", 2900, 600) fails earlier
    and text_of(earlier)
      == "the new rest would replace the one from 3000 to 3600, but starts or ends earlier"
  expect roster.start_rest("ada", 3100, 550) fails shorter
    and text_of(shorter)
      == "the new rest would replace the one from 3000 to 3600, but is shorter than 600 minutes"

  roster.start_rest("ada", 1000, 600)
  roster.start_rest("ada", 2000, 100)
  expect listed(roster) == [(1000, 600), (2000, 100), (3000, 600)]
}

test "a refusal for time order doesn't say that every earlier minute is closed" {
  var roster = roster_with([(1000, 600), (1300, 600)])
  expect roster.start_rest("ada", 1200, 600) fails refusal
    and text_of(refusal) == "that minute is out of order, and the next in order is 1300"
  roster.start_rest("ada", 100, 600)
}

test "a refusal for overlapping several rests says which of their minutes count" {
  var roster = roster_with([(1000, 600), (1700, 480)])
  _ = call(edit roster, at: 1500)
  expect roster.start_rest("ada", 1599, 600) fails refusal
    and text_of(refusal)
      == "a new rest can't overlap the entered minutes of more than one of that member's rests"
  roster.start_rest("ada", 1800, 480)  // This overlaps both as they now stand.
}
