import ./helpers { train }

fn goes_at(habit: Habit, heights: [Int], arrival: Int = 0, deadline: Int = 1000) -> Int? {
  Watcher { habit, limit: 1000, count: 3 }.launch_time(train(heights), arrival, deadline)
}

test "someone who doesn't wait goes on arrival, whatever is coming" {
  expect goes_at(:just_go, [2000, 2000], arrival: 7) == 7
}

test "counting small waves starts again after a big one" {
  expect goes_at(:count_small, [500, 500, 1200, 500, 1000, 500, 2000]) == 60
}

test "waves from before she arrived don't count, and nor does one that she saw only part of" {
  expect goes_at(:count_small, [500, 500, 500, 500, 500], arrival: 10) == 40
  expect goes_at(:count_small, [500, 500, 500, 500, 500], arrival: 11) == 50
}

test "a set is only known to be over once a small wave has passed" {
  expect goes_at(:after_set, [500, 500, 1200, 1300, 900, 400]) == 50
  expect goes_at(:after_set, [500, 500, 500]) is none
}

test "a flat wave is at most half the limit" {
  expect goes_at(:flat_one, [900, 501, 500, 100]) == 30
}

test "the seventh wave is the first that's as big as each of the six before it" {
  expect goes_at(:seventh_wave, [900, 100, 800, 100, 100, 100, 850, 700, 850, 2000]) == 90
}

test "she doesn't go after the deadline" {
  expect goes_at(:flat_one, [900, 900, 100], deadline: 30) == 30
  expect goes_at(:flat_one, [900, 900, 100], deadline: 29) is none
}
