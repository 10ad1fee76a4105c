import ./problem { Problem }
import ./gauges {
  Outages, Rate, Writing, in_metres, message_for, readings_where, readings_with, timed, written,
}

test "times that are too coarse are refused as that, and never guessed at" (
  outages: Outages,
  writing: Writing,
) {
  readings = readings_with(outages)
  for (tick, rates) in [
    (1_000_000, [(2, 3), (3, 4), (9, 10), (32, 25), (2, 1), (4, 1)]),
    (100_000, [(9, 2), (6, 1), (7, 1), (8, 1), (9, 1), (11, 1)]),
    (100_000, [(12, 1), (64, 5), (16, 1), (20, 1), (32, 1), (50, 1)]),
  ] {
    for (count, seconds) in rates {
      text = written(readings, Rate { readings: count, seconds }, writing, tick)
      expect message_for(text).contains("too coarse")
    }
  }
}

test "ties that all round to an even tenth are as coarse as fifths of a second" {
  // These steps of 0.2 s and 0.4 s are also five readings a second, with every third one lost.
  writing = Writing { style: :elapsed, rounding: :half_even, start: 50 }
  readings = readings_where(List.filled(each(100, 101, 102, 103), true))
  text = written(readings, Rate { readings: 10, seconds: 3 }, writing, 100_000)
  expect message_for(text).contains("too coarse")
}

test "times that are exact need no digit to spare" (outages: Outages, writing: Writing) {
  readings = readings_with(outages)
  for (count, seconds, tick) in [
    (1, 2, 1_000_000), (1, 1, 1_000_000), (5, 1, 100_000), (10, 1, 100_000), (50, 1, 10_000),
  ] {
    on_the_second = Writing { ..writing, start: writing.start / 1000 * 1000 }
    found = in_metres(written(readings, Rate { readings: count, seconds }, on_the_second, tick))
    expect found.readings == readings and found.interval == seconds * 1_000_000 / count
  }
}

test "a line that's there twice isn't blamed on coarse times" {
  seconds = List.filled_by(100, at => at * 1000)
  expect in_metres(timed(seconds[..50] + seconds[49..])) fails Problem.out_of_order(51)
  expect in_metres(timed(List.filled_by(100, at => at / 2 * 500))) fails Problem.out_of_order(2)
}
