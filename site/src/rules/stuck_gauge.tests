import ./gauges { in_metres }

test "a gauge that's stuck for 10 seconds isn't a calm sea" {
  expect in_metres("1\n" + "2\n".repeat(39) + "1").gap_count() == 0
  expect in_metres("1\n" + "2\n".repeat(40) + "1").readings.count(it => it is none) == 40
  expect in_metres("1\n" + "2\n".repeat(40)).readings.count(it => it is none) == 40
}
