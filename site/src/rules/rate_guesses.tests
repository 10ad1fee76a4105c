import random
import ./record { Record }
import ./timestamps
import ./gauges {
  Kept, Outages, Rate, Rounding, Writing, in_metres, readings_where, readings_with, timed, written,
}

// Times that were rounded.

test "times that were rounded don't drift or open false gaps" {
  text = List.filled_by(1281, i => "{(F64(i) / 1.28).to_fixed(1)},{i % 7}").join("\n")
  found = in_metres(text)
  expect found.interval == 781_250 and found.readings.size == 1281 and found.gap_count() == 0
}

// The coarsest last digit that README.md allows: there are at least two and a half to a step.
fn coarsest_tick(rate: Rate) -> Int {
  [100_000, 10_000].first_where(tick => tick * 5 * rate.readings <= rate.seconds * 2_000_000)
    else 1000
}

test "rounded times give the very record that exact times do" (outages: Outages, writing: Writing) {
  readings = readings_with(outages)
  for (count, seconds) in [
    (1, 2), (1, 1), (32, 25), (2, 1), (64, 25), (3, 1), (7, 2), (15, 4), (4, 1), (8, 1), (32, 1),
    (40, 1), (50, 1),
  ] {
    rate = Rate { readings: count, seconds }
    exact = in_metres(written(readings, rate, writing, 1))
    rounded = in_metres(written(readings, rate, writing, coarsest_tick(rate)))
    expect exact.readings == readings and exact.interval == seconds * 1_000_000 / count
    expect rounded.readings == readings and rounded.interval == exact.interval
    expect (rounded.clock_start - exact.clock_start + 1).floor_mod(86_400) <= 2
  }
}

// These are the intervals, in microseconds, at which rounding to tenths does the most.
type Awkward = Int where 250_000 <= it <= 450_000

test "at any rate, rounding neither makes a gap nor hides one" (
  interval: Awkward,
  outages: Outages,
  writing: Writing,
) {
  readings = readings_with(outages)
  rate = Rate { readings: 1_000_000, seconds: interval }
  text = written(readings, rate, writing, 100_000)

  // Here every time is a tie that goes to an even tenth, which README.md counts as fifths. A
  // test below expects it to be refused.
  if interval == 300_000 and writing.rounding == :half_even and writing.start % 100 == 50 { return }

  found = in_metres(text)
  expect found.readings == readings
  expect (found.interval - interval).abs() * readings.size < 1_000_000
}

test "ties may round either way, as they do when a time is a float" {
  interval = each(0.25, 0.3, 0.5)
  for size in 400..404 {
    lines = List.filled_by(size, at => "{(0.05 + F64(at) * interval).to_fixed(1)},{at % 7}")
    found = in_metres(lines.join("\n"))
    expect found.readings.size == size and found.seconds(1) == interval
  }
}

test "times that wobble may be rounded too" (seed: u32) {
  var rng = random.new(seed)
  times = List.filled_by(400, at => (1000 + at * 250 + rng.below(21) - 10) / 100 * 100)
  expect in_metres(timed(times)).gap_count() == 0
  expect in_metres(timed(times[..200] + times[201..])).gap_count() == 1
}

test "a gauge that's a little fast for coarse times isn't taken for one that's twice as fast" {
  found = in_metres(timed(List.filled_by(2000, at => at * 198 / 100 * 100)))
  expect found.gap_count() == 0 and found.interval / 1000 == 197
}

// Readings that were lost.

test "four readings a second in tenths are right at every length, whichever one is lost" {
  rate = Rate { readings: 4, seconds: 1 }
  writing = Writing { style: :elapsed, rounding: each(Rounding.all), start: each(0, 250, 500, 750) }
  for size in 4..30 {
    // No reading is lost when `lost` is 0.
    for lost in 0..if size < 8 { 1 } else { size - 1 } {
      readings = readings_where(List.filled_by(size, at => at == 0 or at != lost))
      expect in_metres(written(readings, rate, writing, 100_000))
        == Record { readings, interval: 250_000 }
    }
  }
}

test "readings that are lost again and again aren't taken for a slower gauge" {
  rate = Rate { readings: 4, seconds: 1 }
  writing = Writing { style: :elapsed, rounding: each(Rounding.all), start: each(0, 250, 500, 750) }
  for period in 5..=20 {
    readings = readings_where(List.filled_by(20 * period, at => at % period != 1))
    expect in_metres(written(readings, rate, writing, 100_000))
      == Record { readings, interval: 250_000 }
  }
}

test "a gauge may start again on another beat after an outage" {
  times = List.filled_by(200, at => at * 250 + if at < 100 { 0 } else { 60_110 })
  found = in_metres(timed(times.map(time => time / 100 * 100)))
  expect found.interval == 250_000 and found.gap_count() == 1
}

// A stretch in which the gauge keeps one reading in every `Stride`, for `Kept` readings.
type Stride = Int where 2 <= it <= 4
type Stutters = List<(Stride, Kept)> where it.size <= 6

fn kept_in(stutters: Stutters) -> List<Bool> {
  stutters.flat_map(((stride, kept)) => List.filled_by(stride * kept, at => (at + 1) % stride == 0))
}

test "exact times that show a dozen single steps lose no gap, however many steps are longer" (
  before: Stutters,
  after: Stutters,
  style: timestamps.Style,
) {
  writing = Writing { style, rounding: :cut_short, start: 0 }
  in_a_row = readings_where([true] + kept_in(before) + List.filled(12, true) + kept_in(after))
  for count in [1, 2, 4, 5, 10, 20, 50] {
    expect in_metres(written(in_a_row, Rate { readings: count, seconds: 1 }, writing, 1))
      == Record { readings: in_a_row, interval: 1_000_000 / count, clock_start: start_of(style) }
  }

  // If the times have a digit to spare, the single steps can be anywhere.
  var is_kept = [true] + kept_in(before)
  for _ in 0..12 { is_kept += [true] + kept_in(after[..min(after.size, 1)]) }

  scattered = readings_where(is_kept)
  for count in [2, 4, 20] {
    expect in_metres(written(scattered, Rate { readings: count, seconds: 1 }, writing, 1))
      == Record { readings: scattered, interval: 1_000_000 / count, clock_start: start_of(style) }
  }
}

fn start_of(style: timestamps.Style) -> Int {
  if style == :elapsed { 0 } else { 86_340 }
}
