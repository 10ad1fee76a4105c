// Separates a record of water height into the tide and the waves that ride on it.

// The mean level of the water at each reading. Averaging twice weights the nearest readings most,
// and leaves far less of the swell in the answer than one longer average would.
pub fn mean_level(readings: [Int?], reach: Size) -> List<Int?> {
  claim has_same_gaps(result, readings)

  moving_mean(moving_mean(readings, reach), reach)
}

// The height of the water above its mean level.
pub fn remove(readings: [Int?], levels: [Int?]) -> List<Int?> {
  proved require has_same_gaps(levels, readings)
  claim has_same_gaps(result, readings)
  claim every at, height in result {
    if height is some(above) and levels[at] is some(level) { readings[at] == some(level + above) }
  }

  var surface = List<Int?>()
  for at, reading in readings {
    surface.push(
      if reading is some(height) and levels[at] is some(level) { height - level } else { none }
    )
  }

  surface
}

// No gap is ever filled in, and no reading is lost.
pub spec fn has_same_gaps(a: [Int?], b: [Int?]) -> Bool {
  a.size == b.size and every at in 0..a.size { (a[at] is none) == (b[at] is none) }
}

// The mean of the readings within `reach` of each one, to the nearest millimetre. Those that are
// missing are left out of it.
fn moving_mean(readings: [Int?], reach: Size) -> List<Int?> {
  claim has_same_gaps(result, readings)

  totals = running_totals(readings, reading => reading else 0)
  counts = running_totals(readings, reading => if reading is none { 0 } else { 1 })
  var means = List<Int?>()
  for at, reading in readings {
    (from, to) = (max(at - reach, 0), min(at + reach + 1, readings.size))
    (total, count) = (totals[to] - totals[from], counts[to] - counts[from])
    means.push(if reading is none { none } else { (total + count / 2).floor_div(count) })
  }

  means
}

// The sum of the first 0, 1, 2… readings, so that any stretch can be added up by one subtraction.
fn running_totals(readings: [Int?], amount: fn(Int?) -> Int) -> List<Int> {
  var totals: List<Int> = [0]
  for at, reading in readings { totals.push(totals[at] + amount(reading)) }

  totals
}
