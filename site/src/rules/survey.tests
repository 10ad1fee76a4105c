import ./helpers { train }

const all = train([500, 500, 1200, 1300, 500, 500, 500, 0, 500, 1900, 500, 1100])

test "only the lulls that last as long as she needs are long enough" {
  expect survey(all, 1000, 20).long_lulls.map(lull => lull.start) == [0, 40]
  expect survey(all, 1000, 21).long_lulls.map(lull => lull.start) == [40]
  expect survey(all, 1000, 31).long_lulls == []
}

test "rates leave out the time that wasn't recorded" {
  found = survey(all, 1000, 20)
  expect found.set_spacing() == 110 / 3 and found.long_lull_spacing() == 110 / 2
  expect found.big_wave_count() == 4 and found.lulls.size == 4
  expect found.longest_lull()?.length() == 30
}

test "sets are ranked by their highest wave" {
  expect survey(all, 1000, 20).biggest_sets(all, 2).map(set => set.start) == [90, 20]
}

test "a sea that's all calm has no sets, and one that's all rough has no lulls" {
  expect survey(all, 2000, 20).set_spacing() is none
  rough = survey(all, 100, 20)
  expect rough.long_lull_spacing() is none and rough.longest_lull() is none
}

test "each lull is in one bin, and the last bin has no upper end" {
  record = Record { readings: [], interval: 2_000_000 }
  expect survey(all, 1000, 25).bins(record, 20, 3) == [
    Bin { from: 0, short: 0, long: 0 },
    Bin { from: 20, short: 2, long: 0 },
    Bin { from: 40, short: 1, long: 1 },
  ]
}
