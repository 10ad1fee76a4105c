test "someone arrives every ten seconds, without drifting, until the record ends" {
  sea = Sea(Record { readings: List.filled(52, none), interval: 781_250 })
  expect arrivals_in(sea, parts.whole(sea.record)) == [0, 13, 26, 39]
}

const twice_a_second = Record { readings: [], interval: 500_000 }

test "the best habit isn't one that hardly ever goes, and a tie goes to the shorter wait" {
  lucky = Score { habit: :flat_one, tally: Tally { clear: 2, gave_up: 98 } }
  slow = Score { habit: :count_small, tally: Tally { clear: 80, caught: 20, waited: 9000 } }
  quick = Score { habit: :after_set, tally: Tally { clear: 80, caught: 20, waited: 4000 } }
  just_go_score = Score { habit: :just_go, tally: Tally { clear: 79, caught: 21 } }
  expect best([lucky, slow, quick, just_go_score], twice_a_second) == quick
  expect best([lucky], twice_a_second) is none
}

// Its one launch is clear, after a wait of this many half seconds.
fn waiting(habit: Habit, waited: Size) -> Score {
  Score { habit, tally: Tally { clear: 1, waited } }
}

test "waiting for a big set loses a tie in the seconds that are shown, and wins by a whole one" {
  older = waiting(:after_set, 247)
  expect best([waiting(:big_set, each(246, 247, 248)), older], twice_a_second) == older
  expect best([older, waiting(:big_set, 245)], twice_a_second)?.habit == :big_set

  // Among the older habits, half a second still settles it.
  expect best([older, waiting(:flat_one, 246)], twice_a_second)?.habit == :flat_one
}

test "a part keeps the whole record's arrivals, wherever it begins" {
  sea = Sea(Record { readings: List.filled(52, none), interval: 781_250 })
  expect arrivals_in(sea, Part { from: 0, to: 0, start: 13, end: 39 }) == [13, 26]
  expect arrivals_in(sea, Part { from: 0, to: 0, start: 14, end: 40 }) == [26, 39]
  expect arrivals_in(sea, Part { from: 0, to: 0, start: 40, end: 52 }).is_empty()
}

test "a try is caught by a wave that comes after its part has ended" {
  // Four-second waves, of which the only big one begins at 140 s.
  readings = List.filled_by(300, at => {
    half = if 140 <= at < 144 { 900 } else { 300 }
    some(if at % 4 < 2 { half } else { -half })
  })

  sea = Sea(Record { readings, interval: 1_000_000 })
  scores = compare(sea, parts.choose(sea.record, 60, 120), 1000, 3, timing(sea, 45))
  expect scores[0] == Score { habit: :just_go, tally: Tally { clear: 4, caught: 2 } }
}
