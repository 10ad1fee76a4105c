fn steps_in(milliseconds: [Int]) -> List<Int> { milliseconds.map(step => step * 1000) }

test "a gap is as long as its step says, until that would leave a row over a second out" {
  // Each of these gaps is 0.4 s too short.
  expect place(steps_in([10_400, 10_400, 10_400, 1000]), 1_000_000) == [0, 10, 20, 31, 32]
}

test "a row may be 5 s early or late, and no more" {
  step = each(990, 1010)
  expect place(steps_in(List.filled(500, step)), 1_000_000) is not none
  expect place(steps_in(List.filled(501, step)), 1_000_000) is none
}

test "a gap is never closed to keep time" {
  expect place(steps_in(List.filled(10, 1500)), 1_000_000) == List.filled_by(11, i => 2 * i)
  expect place(steps_in(List.filled(11, 1500)), 1_000_000) is none
}

test "a gap makes room for the drift that follows it" {
  // The rows after the gap lose or gain 8 s, so the first of them has to be 3 s out the other way.
  (step, after_gap) = each((1010, 63), (990, 57))
  expect place(steps_in([60_000] + List.filled(800, step)), 1_000_000).map(places => places[1])
    == after_gap
}
