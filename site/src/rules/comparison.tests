import ./record { Record }

test "someone arrives every ten seconds, without drifting, until the record ends" {
  sea = Sea(Record { readings: List.filled(52, none), interval: 781_250 })
  expect arrivals(sea) == [0, 13, 26, 39]
}

test "the best habit isn't one that hardly ever goes, and a tie goes to the shorter wait" {
  lucky = Score { habit: :flat_one, tally: Tally { clear: 2, gave_up: 98 } }
  slow = Score { habit: :count_small, tally: Tally { clear: 80, caught: 20, waited: 9000 } }
  quick = Score { habit: :after_set, tally: Tally { clear: 80, caught: 20, waited: 4000 } }
  rash = Score { habit: :just_go, tally: Tally { clear: 79, caught: 21 } }
  expect best([lucky, slow, quick, rash]) == quick and best([lucky]) is none
}
