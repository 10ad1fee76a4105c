fn cut_as_read(surface: [Int?]) -> List<Wave> { cut(surface, surface) }

test "a wave runs from one upward crossing to the next, and is measured from crest to trough" {
  expect cut_as_read([-1, 2, 5, -3, -1, 4, -2, 1])
    == [Wave { start: 1, end: 5, height: 8 }, Wave { start: 5, end: 7, height: 6 }]
}

test "the unfinished waves at each end aren't counted" {
  expect cut_as_read([900, -900, 1, -1, 900, -900]) == [Wave { start: 2, end: 4, height: 2 }]
}

test "a dip that stays above the mean level doesn't start a new wave" {
  expect cut_as_read([-1, 5, 1, 6, -4, 1]) == [Wave { start: 1, end: 5, height: 10 }]
}

test "resting at the mean level on the way up is one crossing" {
  expect cut_as_read([-1, 0, 0, 3, -2, 0]) == [Wave { start: 1, end: 5, height: 5 }]
}

test "a wave with a missing reading isn't counted, and no crossing is guessed in a gap" {
  expect cut_as_read([-1, 1, none, -1, 1, -1, 1]) == [Wave { start: 4, end: 6, height: 2 }]
  expect cut_as_read([-1, 1, -1, none, 1, -1, 1]) == []
}

test "an empty or flat record has no waves" {
  expect cut_as_read([]) == [] and cut_as_read([0, 0, 0]) == [] and cut_as_read([none, none]) == []
}

test "the crossings are the steadied water's, and the heights are the readings'" {
  expect cut([-2, 1, 3, 1, -1, -3, 2], [-4, -1, 9, -1, 1, -8, 3])
    == [Wave { start: 1, end: 6, height: 17 }]
}
