test "time that's needed rounds up, and time that's offered rounds down" {
  // A common wave buoy takes 1.28 readings a second.
  record = Record { readings: [], interval: 781_250 }
  expect record.readings_in(45) == 58
  expect record.whole_seconds(58) == 45 and record.whole_seconds(57) == 44
}

test "a run of missing readings is one gap" {
  expect Record { readings: [none, 1, none, none, 2, 3], interval: 500_000 }.gap_count() == 2
}
