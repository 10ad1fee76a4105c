import ./helpers { train }

test "the third is rounded up, and the average down" {
  expect after_each(train([500, 900, 700, 600, 1001, 100, 300]))
    == [500, 900, 900, 800, 950, 950, 867]
  expect after_each([]).is_empty()
}

test "the size carries on across a gap" {
  expect after_each(train([2000, 0, 500, 600])) == [2000, 2000, 2000]
}

type Height = Int where 1 <= it <= 3000

test "it matches sorting all the waves so far" (heights: List<Height>) {
  for index, size in after_each(train(heights.map(height => Int(height)))) {
    third = heights[..index + 1].sorted().reversed()[..index / 3 + 1]
    expect size == third.sum(height => Int(height)) / third.size
  }
}
