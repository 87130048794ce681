const sample = Request { minimum: 10, preferred: 45, step: 8, value: 3 }

expect Terms.of(Request { ..sample, minimum: 0 }) fails :minimum_below_one
expect Terms.of(Request { ..sample, preferred: 9 }) fails :preferred_below_minimum
expect Terms.of(Request { ..sample, step: 0 }) fails :step_below_one
expect Terms.of(Request { ..sample, value: -1 }) fails :negative_value

test "sizes are counted in steps from the minimum" {
  terms = Terms.of(sample)
  expect [10, 17, 18, 45, 1000].map(room => terms.size_within(room)) == [10, 10, 18, 42, 42]
  expect [0, 10, 11, 18, 42].map(bytes => terms.size_holding(bytes)) == [10, 10, 18, 18, 42]
}

test "a fixed request has one size" {
  terms = Terms.of(Request.fixed(7))
  expect terms.size_within(1000) == 7 and terms.size_holding(0) == 7
}

test "an owner can ask for as much as there is" {
  terms = Terms.of(Request { ..sample, preferred: Int.max_value() })
  expect terms.size_within(1001) == 994
}
