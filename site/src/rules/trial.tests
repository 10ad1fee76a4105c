import ./helpers { train }

const timing = Timing { need: 20, patience: 40 }
const after_set = Watcher { habit: :after_set, limit: 1000, count: 3 }

fn try_on(heights: [Int]) -> Attempt {
  all = train(heights)
  attempt(after_set, all, sea_size.after_each(all), 0, timing)
}

test "an attempt is judged from when she goes, and not from when she arrives" {
  expect try_on([1500, 500, 500, 500, 1500]) == Attempt { outcome: :clear, launched_at: 20 }
  expect try_on([1500, 500, 500, 1500]) == Attempt { outcome: :caught, launched_at: 20 }
}

test "she only gives up if the record covers her whole wait" {
  expect try_on([500, 500, 500, 500]).outcome == :gave_up
  expect try_on([500, 500, 500]).outcome == :unknown
}

test "waves on each side of a gap aren't taken for neighbours" {
  expect try_on([1500, 0, 500, 500, 500, 500]) == Attempt { outcome: :unknown }
}

test "a score counts each arrival once, and rates only the launches whose end is known" {
  all = train([1500, 500, 500, 500, 1500, 500, 1500, 500, 500])

  // These go at 20, never, 60, 60 and 80, and the last runs off the end of the record.
  sums = tally(after_set, all, sea_size.after_each(all), [0, 10, 30, 40, 60], timing)
  expect sums == Tally { clear: 1, caught: 2, gave_up: 1, unknown: 1, waited: 20 + 30 + 20 }
  expect sums.percent_clear() == 33 and sums.mean_wait() == 23
}

expect Tally { gave_up: 4 }.percent_clear() is none and Tally { gave_up: 4 }.mean_wait() is none
expect Tally { clear: 999, caught: 1 }.percent_clear() == 99
