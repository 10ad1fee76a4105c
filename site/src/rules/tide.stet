// Separates a record of water height into the tide and the waves that ride on it.

// The mean of the readings that aren't missing, to the nearest millimetre.
pub spec fn mean_of(readings: [Int?]) -> Int? {
  count = readings.count(reading => reading is not none)
  if count == 0 { return none }
  (2 * readings.sum(reading => reading else 0) + count).floor_div(2 * count)
}

// However many are missing, a mean is never dragged outside the readings that there are.
pub proof fn a_mean_is_among_its_readings(readings: [Int?], low: Int, high: Int) {
  require every reading in readings {
    if reading is some(height) { low <= height <= high }
  }

  claim if mean_of(readings) is some(mean) { low <= mean <= high }

  count = readings.count(reading => reading is not none)
  prove low * count <= readings.sum(reading => reading else 0) <= high * count
}

// The mean of the readings within `reach` of this one, unless it's missing.
pub spec fn mean_near(readings: [Int?], at: Int, reach: Int) -> Int? {
  require 0 <= at < readings.size and reach >= 0

  if readings[at] is none { return none }
  mean_of(readings[max(at - reach, 0)..min(at + reach + 1, readings.size)])
}

pub spec fn averaged(readings: [Int?], reach: Int) -> [Int?] {
  require reach >= 0
  claim result.size == readings.size
  claim every at, mean in result { mean == mean_near(readings, at, reach) }

  range_list(0, readings.size).map(at => mean_near(readings, at, reach))
}

// The mean level of the water at each reading. Averaging twice weights the nearest readings most,
// and leaves far less of the swell in the answer than one longer average would.
pub fn mean_level(readings: [Int?], reach: Size) -> List<Int?> {
  claim has_same_gaps(result, readings)
  claim result == averaged(averaged(readings, reach), reach)

  moving_mean(moving_mean(readings, reach), reach)
}

// The height of the water above its mean level.
pub fn remove(readings: [Int?], levels: [Int?]) -> List<Int?> {
  proved require has_same_gaps(levels, readings)
  claim has_same_gaps(result, readings)
  claim every at, height in result {
    if height is some(above) and levels[at] is some(level) { readings[at] == some(level + above) }
  }

  var surface = List<Int?>()
  for at, reading in readings {
    surface.push(
      if reading is some(height) and levels[at] is some(level) { height - level } else { none }
    )
  }

  surface
}

// No gap is ever filled in, and no reading is lost.
pub spec fn has_same_gaps(a: [Int?], b: [Int?]) -> Bool {
  a.size == b.size and every at in 0..a.size { (a[at] is none) == (b[at] is none) }
}

// The mean of the readings within `reach` of each one, to the nearest millimetre. Those that are
// missing are left out of it.
pub fn moving_mean(readings: [Int?], reach: Size) -> List<Int?> {
  claim has_same_gaps(result, readings)
  claim result == averaged(readings, reach)

  totals = running_totals(readings, reading => reading else 0)
  counts = running_totals(readings, reading => if reading is none { 0 } else { 1 })
  var means = List<Int?>()
  for at, reading in readings {
    invariant means.size == at and every i, mean in means { mean == mean_near(readings, i, reach) }

    (from, to) = (max(at - reach, 0), min(at + reach + 1, readings.size))
    (total, count) = (totals[to] - totals[from], counts[to] - counts[from])
    prove count == readings[from..to].sum(it => if it is none { 0 } else { 1 })
    prove if count > 0 {
      (total + count / 2).floor_div(count) == (2 * total + count).floor_div(2 * count)
    }

    means.push(if reading is none { none } else { (total + count / 2).floor_div(count) })
  }

  means
}

// The sum of the first 0, 1, 2… readings, so that any stretch can be added up by one subtraction.
fn running_totals(readings: [Int?], amount: fn(Int?) -> Int) -> List<Int> {
  claim result.size == readings.size + 1
  claim every at, total in result { total == readings[..at].sum(amount) }

  var totals: List<Int> = [0]
  for at, reading in readings { totals.push(totals[at] + amount(reading)) }

  totals
}
