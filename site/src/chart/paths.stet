// SVG paths for a record. Their x is a position in it, and their y is millimetres downward.

pub data Stretch { key start: Int, end: Int }

// The longest stretches, between `from` and `to`, in which the readings are all there or all
// missing.
fn stretches(readings: [Int?], from: Int, to: Int, are_missing: Bool) -> List<Stretch> {
  var found = List<Stretch>()
  for at in from..min(to, readings.size) {
    if (readings[at] is none) != are_missing { continue }
    if found.last()?.end == at {
      found[found.size - 1].end += 1
    } else {
      found.push(Stretch { start: at, end: at + 1 })
    }
  }

  found
}

pub fn gaps(readings: [Int?], from: Int, to: Int) -> List<Stretch> {
  stretches(readings, from, to, true)
}

// A line through the readings, which breaks at each gap.
pub fn line(readings: [Int?], from: Int, to: Int) -> Text {
  stretches(readings, from, to, false).map(part => "M{points(readings, part)}").join("")
}

// The area between that line and the depth `floor`.
pub fn area(readings: [Int?], from: Int, to: Int, floor: Int) -> Text {
  stretches(readings, from, to, false)
    .map(part => "M{points(readings, part)}V{floor}H{part.start}Z")
    .join("")
}

fn points(readings: [Int?], part: Stretch) -> Text {
  heights = readings[part.start..part.end].filter_map(reading => reading)
  List.filled_by(heights.size, i => "{part.start + i},{-heights[i]}").join(" ")
}

expect line([9, 5, -3, none, none, 7, 9], 1, 6) == "M1,-5 2,3M5,-7"
expect area([5, -3, none], 0, 9, 20) == "M0,-5 1,3V20H0Z"
expect gaps([5, none, none, 7], 0, 4) == [Stretch { start: 1, end: 3 }]
