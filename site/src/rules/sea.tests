test "waves are found on top of any level, and summed up as a forecast would" {
  var readings: List<Int?> = [4000, 3900, 4100, 3900]
  for half in [100, 500, 200, 700, 300, 400] {
    readings.extend([4000 + half, 4000 + half, 4000 - half, 4000 - half])
  }

  readings.extend([4100, 3900])
  sea = Sea(Record { readings, interval: 2_000_000 })
  expect sea.waves.map(wave => wave.height) == [200, 200, 1000, 400, 1400, 600, 800]
  expect sea.significant_height() == (1400 + 1000 + 800) / 3
  expect sea.mean_period() == 52.0 / 7.0
  expect sea.tide_range() == 0
}

test "a record with no waves has no figures" {
  sea = Sea(Record { readings: [none, none], interval: 500_000 })
  expect sea.significant_height() is none and sea.mean_period() is none
  expect sea.tide_range() is none
}
