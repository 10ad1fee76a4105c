import ./helpers { train }

test "a launch meets the wave that's under way, and the one that has only just begun" {
  all = train([100, 200, 300, 400])
  expect waves_met(all, 9, 21).map(wave => wave.height) == [100, 200, 300]
  expect waves_met(all, 10, 20).map(wave => wave.height) == [200]
}

test "one reading too early or too late is caught" {
  all = train([1500, 400, 1000, 1500])
  expect judge(all, 1000, 10, 30) == :clear
  expect judge(all, 1000, 9, 29) == :caught
  expect judge(all, 1000, 11, 31) == :caught
}

test "a launch into missing data, or off either end of the record, is never called clear" {
  all = train([400, 0, 400])
  expect judge(all, 1000, 5, 25) == :unknown
  expect judge(all, 1000, 12, 18) == :unknown
  expect judge(all, 1000, 25, 31) == :unknown
  expect judge(all, 1000, -1, 5) == :unknown
  expect judge([], 1000, 0, 5) == :unknown
}

test "a big wave catches her even if some of the others are missing" {
  expect judge(train([400, 0, 1400]), 1000, 5, 25) == :caught
}
