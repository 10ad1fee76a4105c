import ./record { Interval, Record }
import ./simulation

fn hours_of(sea: Sea) -> List<Hour> { summarise(sea, 1000, 3, comparison.timing(sea, 45)) }

// Waves of eight readings, of which every fifth is big.
fn steady(size: Int, interval: Interval, clock_start: Int) -> Sea {
  readings = List.filled_by(size, at => {
    half = if at / 8 % 5 == 0 { 700 } else { 300 }
    some(if at % 8 < 4 { half } else { -half })
  })

  Sea(Record { readings, interval, clock_start })
}

test "there's a row for each hour that has a reading, even just one" {
  expect hours_of(steady(0, 2_000_000, 0)).is_empty()
  expect hours_of(steady(1800, 2_000_000, 3600)).map(hour => hour.begins) == [3600]
  found = hours_of(steady(1802, 2_000_000, 86_399))
  expect found.map(hour => hour.begins) == [82_800, 86_400, 90_000]
  expect found.map(hour => hour.part.end) == [1, 1801, 1802]
  expect found.map(hour => hour.tally_of(:just_go).tries()) == [1, 360, 0]
  expect found.map(hour => hour.highest is none) == [true, false, true]
}

fn expect_to_add_up(sea: Sea) {
  found = hours_of(sea)
  scores = comparison.compare(sea, parts.whole(sea.record), 1000, 3, comparison.timing(sea, 45))
  expect found.sum(hour => hour.waves) == sea.waves.size
  expect found.sum(hour => hour.big_waves) == sea.waves.count(wave => wave.height > 1000)
  expect total(found) == scores
}

test "the hours add up to the whole record, whenever it begins and at an awkward rate" {
  expect_to_add_up(steady(5000, each(781_250, 1_999_999), each(0, 1, 3599, 85_007)))
}

test "the hours of a morning with gaps add up to it" {
  expect_to_add_up(Sea(simulation.simulate(:rising_gale, 1)))
}
