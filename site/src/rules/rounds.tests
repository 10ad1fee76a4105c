import ./record { Record }

// Four-second waves, with one reading a second.
fn steady(seconds: Int) -> List<Int?> {
  List.filled_by(seconds, at => if at % 4 < 2 { some(500) } else { some(-500) })
}

test "a round lasts ten minutes where there's room, and ends in time to get clear" {
  sea = Sea(Record { readings: steady(670), interval: 1_000_000 })
  expect playable(sea, parts.whole(sea.record), 45)
    == [Round { arrival: 10, deadline: 610 }, Round { arrival: 20, deadline: 620 }]
}

test "a broken record has shorter rounds, which keep out of its gaps" {
  sea = Sea(Record { readings: steady(120) + [none] + steady(100), interval: 1_000_000 })
  expect playable(sea, parts.whole(sea.record), 45) == [Round { arrival: 10, deadline: 70 }]
  expect playable(sea, parts.whole(sea.record), 50) == []
}

test "a round is the longest of ten, five, two and one minutes that fits" {
  for (seconds, minutes) in [(657, 10), (656, 5), (357, 5), (356, 2), (177, 2), (176, 1)] {
    sea = Sea(Record { readings: steady(seconds), interval: 1_000_000 })
    expect playable(sea, parts.whole(sea.record), 45).first()
      == Round { arrival: 10, deadline: 10 + minutes * 60 }
  }
}

test "rounds begin within the part, and are shorter if that's all that it has room for" {
  sea = Sea(Record { readings: steady(800), interval: 1_000_000 })
  expect playable(sea, parts.choose(sea.record, 60, 120), 45)
    == List.filled_by(6, i => Round { arrival: 60 + 10 * i, deadline: 660 + 10 * i })
  expect playable(sea, parts.choose(sea.record, 660, 780), 45)
    == List.filled_by(4, i => Round { arrival: 660 + 10 * i, deadline: 720 + 10 * i })
  expect playable(sea, parts.choose(sea.record, 720, 780), 45) == []
}
