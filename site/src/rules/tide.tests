import math { tau }

fn plain_mean(readings: [Int?], at: Int, reach: Int) -> Int? {
  if readings[at] is none { return none }
  var total = 0.0, count = 0.0
  for other, reading in readings {
    if (other - at).abs() <= reach and reading is some(height) {
      total += F64(height)
      count += 1.0
    }
  }

  (total / count + 0.5).floor().to_int()
}

test "the moving mean agrees with adding up each window" (heights: List<i16?>, reach: u8) {
  readings = heights.map(height => height.map(known => Int(known)))
  for at, mean in moving_mean(readings, reach) { expect mean == plain_mean(readings, at, reach) }
}

test "a gap isn't averaged in as if it were zero" {
  expect mean_level([3000, none, 3000, 3000], 2) == [3000, none, 3000, 3000]
}

test "a five metre tide comes out, and leaves the swell within a few millimetres" {
  // This is an hour of readings, two to the second, while the tide is rising fastest.
  swell = List.filled_by(7200, at => 600.0 * (tau * F64(at) / 27.0).sin())
  readings = List.filled_by(7200, at => {
    (3000.0 + 2500.0 * (tau * F64(at - 3600) / 89_400.0).sin() + swell[at]).round().to_int()
  })

  for at, height in remove(readings, mean_level(readings, 180)) {
    error = (F64(height else panic("nothing is missing")) - swell[at]).abs()

    // Near each end, the average can only look one way.
    expect error < if 360 <= at < 6840 { 3.0 } else { 40.0 }
  }
}
