// Squeezes a whole record into a few hundred columns, for the overview.

// The lowest and highest reading in the column that starts at `start`.
pub data Column { start: Int, end: Int, low: Int, high: Int }

// A column that has no readings is left out.
pub fn columns(readings: [Int?], most: Int) -> List<Column> {
  width = max(readings.size.ceil_div(most), 1)
  var found = List<Column>()
  for start in 0..readings.size by width {
    end = min(start + width, readings.size)
    known = readings[start..end].filter_map(reading => reading)
    if known.min() is some(low) and known.max() is some(high) {
      found.push(Column { start, end, low, high })
    }
  }

  found
}

// The area that the columns fill, as an SVG path whose y is millimetres downward.
pub fn area(all: [Column]) -> Text {
  all.map(it => "M{it.start},{-it.high}H{it.end}V{-it.low}H{it.start}Z").join("")
}

// A line through their middles, which breaks where one is missing.
pub fn line(all: [Column]) -> Text {
  var path = ""
  for i, column in all {
    command = if i > 0 and all[i - 1].end == column.start { "L" } else { "M" }
    path.add("{command}{(column.start + column.end) / 2},{-(column.low + column.high) / 2}")
  }

  path
}

test "each column keeps its extremes, and an empty one breaks the line" {
  found = columns([4, 10, 2, 6, none, none, 8], 4)
  expect area(found) == "M0,-10H2V-4H0ZM2,-6H4V-2H2ZM6,-8H7V-8H6Z"
  expect line(found) == "M1,-7L3,-4M6,-8"
}
