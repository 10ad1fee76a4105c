import ./helpers { train }

fn outline(heights: [Int]) -> List<Text> {
  group(train(heights), 1000).map(spell => "{spell.kind.name} {spell.start}-{spell.end}")
}

test "big waves in a row are one set, with a lull on each side" {
  expect outline([400, 600, 1200, 1500, 1100, 300]) == ["lull 0-20", "set 20-50", "lull 50-60"]
}

test "a wave of exactly the limit is manageable" {
  expect outline([1000, 1001, 1000]) == ["lull 0-10", "set 10-20", "lull 20-30"]
}

test "missing data ends a lull, and a set too" {
  expect outline([400, 0, 400, 1200, 0, 1200])
    == ["lull 0-10", "lull 20-30", "set 30-40", "set 50-60"]
}

test "a set knows its biggest wave" {
  all = train([1900, 400, 1200, 1500, 1100, 400, 1800])
  set = group(all, 1000)[2]
  expect set.highest(all) == 1500 and set.wave_count() == 3 and set.length() == 30
}

expect outline([]) == []
