fn rest_of(start: Minute, minimum: Int) -> Rest { Rest { start, minimum } }

test "a rest protects its first minute, and not the one at which it ends" {
  rest = rest_of(100, 600)
  expect rest.end() == 700
  expect rest.protects(each(100, 101, 699))
  expect not rest.protects(each(Int.min_value(), 99, 700, Int.max_value()))
}

test "a call inside a rest restarts it from zero" {
  at = each(100, 400, 699)
  expect rest_of(100, 600).after_call(at) == rest_of(at, 600)
}

test "a call outside a rest leaves it alone" {
  expect rest_of(100, 600).after_call(each(99, 700, Int.max_value())) == rest_of(100, 600)
}

test "a rest can't be empty" {
  expect Rest.of(100, each(0, -1, Int.min_value())) is none
  expect Rest.of(100, 1) == rest_of(100, 1)
}

test "a rest has to end at a time that an Int can hold" {
  last_start = Int.max_value() - 600
  expect Rest.of(last_start, 600)?.end() == Int.max_value()
  expect Rest.of(last_start + 1, 600) is none
  expect rest_of(last_start, 600).restarts_out_of_range(last_start + 1)
  expect not rest_of(last_start, 600).restarts_out_of_range(each(last_start, Int.max_value()))
  expect Rest.of(Int.min_value(), Int.max_value())?.end() == -1
}
