import random
import ./gauges {
  Kept, Lost, Outages, Pace, Rate, Rounding, Writing, in_metres, message_for, readings_where,
  readings_with, timed, written,
}

test "a single column takes the interval that it's given, and ends at its last reading" {
  expect in_metres("1.5\n\n-0.25\n\n\n")
    == Record { readings: [1500, none, -250], interval: 250_000 }
}

test "times set the interval, and a jump in them is a gap" {
  expect in_metres("10,1\n10.5,2\n11,3\n12.5,4\n13,5")
    == Record { readings: [1000, 2000, 3000, none, none, 4000, 5000], interval: 500_000 }
}

test "times that were rounded don't drift or open false gaps" {
  text = List.filled_by(1281, i => "{(F64(i) / 1.28).to_fixed(1)},{i % 7}").join("\n")
  found = in_metres(text)
  expect found.interval == 781_250 and found.readings.size == 1281 and found.gap_count() == 0
}

test "a clock is kept, and may pass midnight" {
  expect in_metres("23:59:58,1\n23:59:59,2\n00:00:00,3")
    == Record { readings: [1000, 2000, 3000], interval: 1_000_000, clock_start: 86_398 }
  expect in_metres("2026-07-01 06:00:00 1\n2026-07-01 06:00:01 2").clock_start == 6 * 3600
}

fn on_a_day_of_change(clocks: [Str]) -> Record fails Problem {
  in_metres(List.filled_by(clocks.size, i => "2025-11-02T{clocks[i]},{i}").join("\n"))
}

test "a change of time zone neither hides a gap nor makes one" {
  an_hour_lost = on_a_day_of_change(["01:29:58-07:00", "01:29:59-07:00", "01:30:00-08:00"])
  expect an_hour_lost.readings.count(it => it is none) == 3600
  for changed in ["01:00:00-08:00", "03:00:00-06:00"] {
    expect on_a_day_of_change(["01:59:58-07:00", "01:59:59-07:00", changed])
      == Record { readings: [0, 1000, 2000], interval: 1_000_000, clock_start: 7198 }
  }
}

test "each mistake is explained" {
  expect in_metres(" \n") fails Problem.empty
  expect in_metres("height\nNaN") fails Problem.empty
  expect in_metres("1\n2 m") fails Problem.unreadable(2, "2 m")
  expect in_metres("0,1\n2") fails Problem.unlike_the_first(2)
  expect in_metres("0,1\n0:00:01,2") fails Problem.unlike_the_first(2)
  expect in_metres("0,1\n1,2\n1,3") fails Problem.out_of_order(3)
  expect in_metres("0,1\n1,2\n2,3\n2.1,4") fails Problem.too_close(4)
  expect in_metres("0,1\n60,2\n120,3") fails Problem.bad_interval(60_000_000)
  expect in_metres("0,1\n1,2\n2,3\n99999999999,4") fails Problem.too_long
}

test "every reading lands at its own time, whichever rows were left out" (is_kept: List<Bool>) {
  // The steady start makes one second the usual step.
  kept = List.filled(is_kept.size + 2, true) + is_kept + [true]
  var text = ""
  for second, keeps in kept {
    if keeps { text.add("{second},{second % 50}\n") }
  }

  expect in_metres(text).readings
    == List.filled_by(kept.size, i => if kept[i] { some(i % 50 * 1000) } else { none })
}

test "no text makes it panic" (text: Text, unit: Unit) {
  _ = read(text, unit, 500_000) catch _ { return }
}

// The coarsest last digit that README.md allows: there are at least two and a half to a step.
fn coarsest_tick(rate: Rate) -> Int {
  [100_000, 10_000].first_where(tick => tick * 5 * rate.readings <= rate.seconds * 2_000_000)
    else 1000
}

test "rounded times give the very record that exact times do" (outages: Outages, writing: Writing) {
  readings = readings_with(outages)
  for (count, seconds) in [
    (1, 2), (1, 1), (32, 25), (2, 1), (64, 25), (3, 1), (7, 2), (15, 4), (4, 1), (8, 1), (32, 1),
    (40, 1), (50, 1),
  ] {
    rate = Rate { readings: count, seconds }
    exact = in_metres(written(readings, rate, writing, 1))
    rounded = in_metres(written(readings, rate, writing, coarsest_tick(rate)))
    expect exact.readings == readings and exact.interval == seconds * 1_000_000 / count
    expect rounded.readings == readings and rounded.interval == exact.interval
    expect (rounded.clock_start - exact.clock_start + 1).floor_mod(86_400) <= 2
  }
}

// These are the intervals, in microseconds, at which rounding to tenths does the most.
type Awkward = Int where 250_000 <= it <= 450_000

test "at any rate, rounding neither makes a gap nor hides one" (
  interval: Awkward,
  outages: Outages,
  writing: Writing,
) {
  readings = readings_with(outages)
  rate = Rate { readings: 1_000_000, seconds: interval }
  text = written(readings, rate, writing, 100_000)

  // Here every time is a tie that goes to an even tenth, which README.md counts as fifths. A
  // test below expects it to be refused.
  if interval == 300_000 and writing.rounding == :half_even and writing.start % 100 == 50 { return }

  found = in_metres(text)
  expect found.readings == readings
  expect (found.interval - interval).abs() * readings.size < 1_000_000
}

test "four readings a second in tenths are right at every length, whichever one is lost" {
  rate = Rate { readings: 4, seconds: 1 }
  writing = Writing { style: :elapsed, rounding: each(Rounding.all), start: each(0, 250, 500, 750) }
  for size in 4..30 {
    // No reading is lost when `lost` is 0.
    for lost in 0..if size < 8 { 1 } else { size - 1 } {
      readings = readings_where(List.filled_by(size, at => at == 0 or at != lost))
      expect in_metres(written(readings, rate, writing, 100_000))
        == Record { readings, interval: 250_000 }
    }
  }
}

test "readings that are lost again and again aren't taken for a slower gauge" {
  rate = Rate { readings: 4, seconds: 1 }
  writing = Writing { style: :elapsed, rounding: each(Rounding.all), start: each(0, 250, 500, 750) }
  for period in 5..=20 {
    readings = readings_where(List.filled_by(20 * period, at => at % period != 1))
    expect in_metres(written(readings, rate, writing, 100_000))
      == Record { readings, interval: 250_000 }
  }
}

test "among exact times, a lone step of one and a half is still a gap" {
  for interval in [100, 200, 400, 1000, 2000] {
    found = in_metres(
      timed(List.filled_by(100, at => at * interval + if at < 50 { 0 } else { interval / 2 }))
    )
    expect found.interval == interval * 1000 and found.gap_count() == 1
  }
}

test "a gauge may start again on another beat after an outage" {
  times = List.filled_by(200, at => at * 250 + if at < 100 { 0 } else { 60_110 })
  found = in_metres(timed(times.map(time => time / 100 * 100)))
  expect found.interval == 250_000 and found.gap_count() == 1
}

test "times that wobble may be rounded too" (seed: u32) {
  var rng = random.new(seed)
  times = List.filled_by(400, at => (1000 + at * 250 + rng.below(21) - 10) / 100 * 100)
  expect in_metres(timed(times)).gap_count() == 0
  expect in_metres(timed(times[..200] + times[201..])).gap_count() == 1
}

test "times that are too coarse are refused as that, and never guessed at" (
  outages: Outages,
  writing: Writing,
) {
  readings = readings_with(outages)
  for (tick, rates) in [
    (1_000_000, [(2, 3), (3, 4), (9, 10), (32, 25), (2, 1), (4, 1)]),
    (100_000, [(9, 2), (6, 1), (7, 1), (8, 1), (9, 1), (11, 1)]),
    (100_000, [(12, 1), (64, 5), (16, 1), (20, 1), (32, 1), (50, 1)]),
  ] {
    for (count, seconds) in rates {
      text = written(readings, Rate { readings: count, seconds }, writing, tick)
      expect message_for(text).contains("too coarse")
    }
  }
}

test "times that are exact need no digit to spare" (outages: Outages, writing: Writing) {
  readings = readings_with(outages)
  for (count, seconds, tick) in [
    (1, 2, 1_000_000), (1, 1, 1_000_000), (5, 1, 100_000), (10, 1, 100_000), (50, 1, 10_000),
  ] {
    on_the_second = Writing { ..writing, start: writing.start / 1000 * 1000 }
    found = in_metres(written(readings, Rate { readings: count, seconds }, on_the_second, tick))
    expect found.readings == readings and found.interval == seconds * 1_000_000 / count
  }
}

test "a line that's there twice isn't blamed on coarse times" {
  seconds = List.filled_by(100, at => at * 1000)
  expect in_metres(timed(seconds[..50] + seconds[49..])) fails Problem.out_of_order(51)
  expect in_metres(timed(List.filled_by(100, at => at / 2 * 500))) fails Problem.out_of_order(2)
}

type Excess = Int where 0 <= it <= 100_000

// The ways that a height can be left out. A large one is this far past 99 m, or 99 ft.
type Dropped = blank | word | code | large(Excess) | large_below(Excess)

test "a record with no height that can be used is refused for the true reason" (
  heights: List<Dropped>,
  unit: Unit,
  has_times: Bool,
) {
  (limit, name) = match unit {
    :metres => (99, "metres")
    :centimetres => (9900, "centimetres")
    :feet => (99, "feet")
  }

  var text = ""
  for second, height in heights {
    if has_times { text.add("{second},") }
    text.add(match height {
      :blank => "\n"
      :word => "NaN\n"
      :code => "-999\n"
      :large(excess) => "{limit + excess}\n"
      :large_below(excess) => "-{limit + excess}.5\n"
    })
  }

  if heights.any(height => height is :large(_) | :large_below(_)) {
    expect message_for(text, unit: unit).contains("too large for {name}.")
  } else {
    expect message_for(text, unit: unit).starts_with("There are no readings here.")
  }

  // One good height is enough to make the rest gaps.
  text.add(if has_times { "{heights.size},2" } else { "2" })
  expect message_for(text, unit: unit) == "It opens."
}

test "a stuck gauge doesn't hide that the other heights are too large" {
  expect in_metres("0\n".repeat(120) + "225\n175") fails Problem.too_large(:metres)
}

test "ties that all round to an even tenth are as coarse as fifths of a second" {
  // These steps of 0.2 s and 0.4 s are also five readings a second, with every third one lost.
  writing = Writing { style: :elapsed, rounding: :half_even, start: 50 }
  readings = readings_where(List.filled(each(100, 101, 102, 103), true))
  text = written(readings, Rate { readings: 10, seconds: 3 }, writing, 100_000)
  expect message_for(text).contains("too coarse")
}

test "ties may round either way, as they do when a time is a float" {
  interval = each(0.25, 0.3, 0.5)
  for size in 400..404 {
    lines = List.filled_by(size, at => "{(0.05 + F64(at) * interval).to_fixed(1)},{at % 7}")
    found = in_metres(lines.join("\n"))
    expect found.readings.size == size and found.seconds(1) == interval
  }
}

// A stretch in which the gauge keeps one reading in every `Stride`, for `Kept` readings.
type Stride = Int where 2 <= it <= 4
type Stutters = List<(Stride, Kept)> where it.size <= 6

fn kept_in(stutters: Stutters) -> List<Bool> {
  stutters.flat_map(((stride, kept)) => List.filled_by(stride * kept, at => (at + 1) % stride == 0))
}

test "exact times that show a dozen single steps lose no gap, however many steps are longer" (
  before: Stutters,
  after: Stutters,
  style: timestamps.Style,
) {
  writing = Writing { style, rounding: :cut_short, start: 0 }
  in_a_row = readings_where([true] + kept_in(before) + List.filled(12, true) + kept_in(after))
  for count in [1, 2, 4, 5, 10, 20, 50] {
    expect in_metres(written(in_a_row, Rate { readings: count, seconds: 1 }, writing, 1))
      == Record { readings: in_a_row, interval: 1_000_000 / count, clock_start: start_of(style) }
  }

  // If the times have a digit to spare, the single steps can be anywhere.
  var is_kept = [true] + kept_in(before)
  for _ in 0..12 { is_kept += [true] + kept_in(after[..min(after.size, 1)]) }

  scattered = readings_where(is_kept)
  for count in [2, 4, 20] {
    expect in_metres(written(scattered, Rate { readings: count, seconds: 1 }, writing, 1))
      == Record { readings: scattered, interval: 1_000_000 / count, clock_start: start_of(style) }
  }
}

fn start_of(style: timestamps.Style) -> Int {
  if style == :elapsed { 0 } else { 86_340 }
}

test "a gauge that's a little fast for coarse times isn't taken for one that's twice as fast" {
  found = in_metres(timed(List.filled_by(2000, at => at * 198 / 100 * 100)))
  expect found.gap_count() == 0 and found.interval / 1000 == 197
}

// A gauge that takes `Kept` readings at each of these paces, in milliseconds.
type Paces = List<(Pace, Kept)> where 1 <= it.size <= 4

test "whatever opens lasts as long as its times say, between any two readings" (paces: Paces) {
  var times: List<Int> = [0]
  for (pace, count) in paces {
    for _ in 0..count { times.push(times[times.size - 1] + pace) }
  }

  found = in_metres(timed(times)) catch _ {
    expect paces.any(((pace, _)) => pace != paces[0].0)
    return
  }

  if found.gap_count() > 0 { return }
  for to, end in times {
    for from, start in times[..to] {
      shown = found.seconds(to - from)
      expect shown.is_near(F64(end - start) / 1000.0, 1.0001 + shown / 100.0)
    }
  }
}

test "a gauge whose times wobble, and whose clock wanders a little, still opens" (seed: u32) {
  var rng = random.new(seed)
  times = List.filled_by(2000, at => at * 1000 + max(at - 1000, 0) * 5 + rng.below(401))
  expect in_metres(timed(times)).readings.size == 2000
}

test "times that are years apart, to the microsecond, are refused and don't overflow" {
  expect in_metres(
    "0,1\n100000000.000001,2\n200000000.000003,1\n300000000.000004,2"
  ) fails Problem.bad_interval(_)
}

// A pace of up to some 30 years, in microseconds, and how far each step strays from it.
type Digits = Int where 0 <= it <= 14
type Stray = Int where -2 <= it <= 2
type Strays = List<Stray> where it.size <= 30

test "no times make it panic, at any scale" (digits: Digits, lead: Kept, strays: Strays) {
  pace = lead * 10.pow(digits) / 6
  var micros = 0, text = "0,1\n"
  for at, stray in strays {
    micros += (pace + stray).abs()
    text.add("{micros / 1_000_000}.{(micros % 1_000_000).zero_pad(6)},{at % 7}\n")
  }

  _ = in_metres(text) catch _ { return }
}

test "a gauge at the slowest rate opens, though its last time is a little late" {
  times = List.filled_by(1000, at => at * 2000 + if at == 999 { 3 } else { 0 })
  expect in_metres(timed(times)).interval == 2_000_000
}

test "wobbling times open at every rate that's allowed, up to each end of the range" (seed: u32) {
  var rng = random.new(seed)
  for pace in [20, 21, 100, 250, 1000, 1999, 2000] {
    found = in_metres(timed(List.filled_by(400, at => at * pace + rng.below(pace / 5 + 1))))
    expect found.readings.size == 400 and (found.interval - pace * 1000).abs() <= pace
  }

  for pace in [19, 2005] {
    expect in_metres(
      timed(List.filled_by(400, at => at * pace + rng.below(3)))
    ) fails Problem.bad_interval(_)
  }
}

// Every row is within 5 s of its time, which is in milliseconds, and has a gap before it exactly if
// its step is a reading and a half or more.
fn expect_on_time(found: Record, times: [Int]) {
  places =
    List.filled_by(found.readings.size, at => at).filter(at => found.readings[at] is not none)
  expect places.size == times.size
  for i in 1..times.size {
    expect (places[i] * found.interval - (times[i] - times[0]) * 1000).abs() <= 5_000_000
    expect (places[i] > places[i - 1] + 1)
      == ((times[i] - times[i - 1]) * 2000 >= 3 * found.interval)
  }
}

// The gauge takes `Kept` readings and then has a longer step, and does that `Repeats` times.
type Slip = Int where 700 <= it <= 1500
type Outage = Int where 10_000 <= it <= 70_000
type Jump = slip(Slip) | skip(Lost) | outage(Outage)
type Repeats = Int where 1 <= it <= 40
type Spurts = List<(Kept, Jump, Repeats)> where 1 <= it.size <= 3

test "whatever opens has every row within 5 s of its time" (pace: Pace, spurts: Spurts) {
  var times: List<Int> = [0]
  for (kept, jump, repeats) in spurts {
    longer = match jump {
      :slip(late) => pace + late
      :skip(lost) => pace + lost * 250
      :outage(length) => length
    }

    for at in 1..=kept * repeats {
      times.push(times[times.size - 1] + if at % kept == 0 { longer } else { pace })
    }
  }

  found = in_metres(timed(times)) catch _ {
    expect spurts.any(((_, jump, _)) => jump is not :outage(_))
    return
  }

  expect_on_time(found, times)
}

test "gaps that are too short to put the clock right get a record refused, unless a rate fits" {
  slipping = List.filled_by(61, at => at * 669 + at / 4 * 335)
  expect_on_time(in_metres(timed(slipping)), slipping)
  after_a_steady_start = List.filled_by(400, at => at * 669 + max(at - 100, 0) / 4 * 335)
  expect message_for(timed(after_a_steady_start)).contains("speed up or slow down")
}

test "a gap isn't closed by a rate that would keep better time" {
  // The long step is a gap at 2 s a reading, but wouldn't be at 2.001 s.
  times = List.filled_by(12_000, at => at * 2001 + if at < 6000 { 0 } else { 999 })
  expect message_for(timed(times)).contains("speed up or slow down")
}

// Adds `count` outages of `length` ms, each followed by a burst of readings at these offsets.
fn with_bursts(take times: List<Int>, count: Int, length: Int, offsets: [Int]) -> List<Int> {
  for _ in 0..count {
    start = times[times.size - 1] + length
    times.extend(offsets.map(offset => start + offset))
  }

  times
}

test "a record opens though most of its steps are outages" {
  times = with_bursts(List.filled_by(100, at => at * 2000), 150, 11_000, [0])
  expect_on_time(in_metres(timed(times)), times)
}

test "an outage doesn't hide the beat of a gauge that loses most of its readings" {
  stuttering =
    List.filled_by(900, at => at * 1000).filter(time => time <= 150_000 or time % 2000 == 0)
  times = with_bursts(stuttering, 1, 10_300, [0, 1000])
  expect_on_time(in_metres(timed(times)), times)
}

test "a gauge whose first time after each outage is late isn't taken for a faster one" {
  times = with_bursts(List.filled_by(4000, at => at * 500), 400, 10_000, [130, 500, 1000, 1500])
  expect_on_time(in_metres(timed(times)), times)
}

test "a steady gauge that's just past the slowest or the fastest rate keeps time" {
  slow = List.filled_by(6000, at => at * 2001)
  expect_on_time(in_metres(timed(slow)), slow)
  fast = List.filled_by(300_000, at => at * 19_981 / 1000)
  expect_on_time(in_metres(timed(fast)), fast)
}

type AnyPace = Int where 250 <= it <= 2000
type Burst = Int where 1 <= it <= 4
type Many = Int where 100 <= it <= 400
type Blackouts = List<(Outage, Burst, Many)> where it.size <= 2

test "a steady gauge opens whatever its outages, with its times exact, rounded or wobbling" (
  pace: AnyPace,
  blackouts: Blackouts,
  seed: u32,
) {
  var exact = List.filled_by(300, at => at * pace)
  for (length, burst, count) in blackouts {
    exact = with_bursts(exact, count, length + 100, List.filled_by(burst, at => at * pace))
  }

  var rng = random.new(seed)
  rounded = exact.map(time => time / 100 * 100)
  wobbling = exact.map(time => time + rng.below(pace / 10))
  for times in [exact, rounded, wobbling] {
    found = in_metres(timed(times))
    expect found.gap_count() == blackouts.sum(((_, _, count)) => count)
    expect_on_time(found, times)
  }
}
