import ./helpers { train }

fn goes_at(habit: Habit, heights: [Int], arrival: Int = 0, deadline: Int = 1000) -> Int? {
  all = train(heights)
  Watcher { habit, limit: 1000, count: 3 }.launch_time(
    all,
    sea_size.after_each(all),
    arrival,
    deadline,
  )
}

test "someone who doesn't wait goes on arrival, whatever is coming" {
  expect goes_at(:just_go, [2000, 2000], arrival: 7) == 7
}

test "counting small waves starts again after a big one" {
  expect goes_at(:count_small, [500, 500, 1200, 500, 1000, 500, 2000]) == 60
}

test "waves from before she arrived don't count, and nor does one that she saw only part of" {
  expect goes_at(:count_small, [500, 500, 500, 500, 500], arrival: 10) == 40
  expect goes_at(:count_small, [500, 500, 500, 500, 500], arrival: 11) == 50
}

test "a set is only known to be over once a small wave has passed" {
  expect goes_at(:after_set, [500, 500, 1200, 1300, 900, 400]) == 50
  expect goes_at(:after_set, [500, 500, 500]) is none
}

test "a flat wave is at most half the limit" {
  expect goes_at(:flat_one, [900, 501, 500, 100]) == 30
}

test "the seventh wave is the first that's as big as each of the six before it" {
  expect goes_at(:seventh_wave, [900, 100, 800, 100, 100, 100, 850, 700, 850, 2000]) == 90
}

// Nine waves, which give the sea a size of 1.5 m by the time that she arrives at 90.
const swell: List<Int> = [1500, 1500, 1500, 500, 500, 500, 500, 500, 500]

test "a set is big if any of its waves is higher than the sea's size, and as high isn't enough" {
  expect goes_at(:big_set, swell + [1500, 500], arrival: 90) is none
  expect goes_at(:big_set, swell + [1501, 500], arrival: 90) == 110
  expect goes_at(:big_set, swell + [1100, 500, 1100, 1600, 1100, 1000], arrival: 90) == 150
}

test "a wave counts towards a big set only if she saw all of it, and it's over her limit" {
  expect goes_at(:big_set, swell + [2000, 1100, 500], arrival: 90) == 120
  expect goes_at(:big_set, swell + [2000, 1100, 500], arrival: 91) is none
  expect goes_at(:big_set, [300, 300, 300, 900, 300, 300]) is none
}

test "the sea's size includes the waves before she arrived, and none that's still to come" {
  expect goes_at(:big_set, [500, 500, 500, 1200, 500], arrival: 30) == 50
  expect goes_at(:big_set, [2000, 500, 500, 1200, 500], arrival: 30) is none
  expect goes_at(:big_set, [500, 500, 500, 1200, 500, 3000, 3000, 3000], arrival: 30) == 50
}

test "a set is measured against the size as the small wave behind it ends" {
  // The fourth wave makes the third two waves, which takes the size from 1.2 m down to 0.85 m.
  expect goes_at(:big_set, [500, 1200, 500]) is none
  expect goes_at(:big_set, [500, 500, 1200, 500]) == 40
}

test "she doesn't go after the deadline" {
  expect goes_at(:flat_one, [900, 900, 100], deadline: 30) == 30
  expect goes_at(:flat_one, [900, 900, 100], deadline: 29) is none
}
