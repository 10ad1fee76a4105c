import random
import ./record { Record }
import ./gauges { Kept, Lost, Pace, in_metres, message_for, timed }

// Every row is within 5 s of its time, which is in milliseconds, and has a gap before it exactly if
// its step is a reading and a half or more.
fn expect_on_time(found: Record, times: [Int]) {
  places =
    List.filled_by(found.readings.size, at => at).filter(at => found.readings[at] is not none)
  expect places.size == times.size
  for i in 1..times.size {
    expect (places[i] * found.interval - (times[i] - times[0]) * 1000).abs() <= 5_000_000
    expect (places[i] > places[i - 1] + 1)
      == ((times[i] - times[i - 1]) * 2000 >= 3 * found.interval)
  }
}

// Adds `count` outages of `length` ms, each followed by a burst of readings at these offsets.
fn with_bursts(take times: List<Int>, count: Int, length: Int, offsets: [Int]) -> List<Int> {
  for _ in 0..count {
    start = times[times.size - 1] + length
    times.extend(offsets.map(offset => start + offset))
  }

  times
}

// The slowest and the fastest rates.

test "a gauge at the slowest rate opens, though its last time is a little late" {
  times = List.filled_by(1000, at => at * 2000 + if at == 999 { 3 } else { 0 })
  expect in_metres(timed(times)).interval == 2_000_000
}

test "wobbling times open at every rate that's allowed, up to each end of the range" (seed: u32) {
  var rng = random.new(seed)
  for pace in [20, 21, 100, 250, 1000, 1999, 2000] {
    found = in_metres(timed(List.filled_by(400, at => at * pace + rng.below(pace / 5 + 1))))
    expect found.readings.size == 400 and (found.interval - pace * 1000).abs() <= pace
  }

  for pace in [19, 2005] {
    expect in_metres(
      timed(List.filled_by(400, at => at * pace + rng.below(3)))
    ) fails Problem.bad_interval(_)
  }
}

test "a steady gauge that's just past the slowest or the fastest rate keeps time" {
  slow = List.filled_by(6000, at => at * 2001)
  expect_on_time(in_metres(timed(slow)), slow)
  fast = List.filled_by(300_000, at => at * 19_981 / 1000)
  expect_on_time(in_metres(timed(fast)), fast)
}

// Keeping every row on time.

// The gauge takes `Kept` readings and then has a longer step, and does that `Repeats` times.
type Slip = Int where 700 <= it <= 1500
type Outage = Int where 10_000 <= it <= 70_000
type Jump = slip(Slip) | skip(Lost) | outage(Outage)
type Repeats = Int where 1 <= it <= 40
type Spurts = List<(Kept, Jump, Repeats)> where 1 <= it.size <= 3

test "whatever opens has every row within 5 s of its time" (pace: Pace, spurts: Spurts) {
  var times: List<Int> = [0]
  for (kept, jump, repeats) in spurts {
    longer = match jump {
      :slip(late) => pace + late
      :skip(lost) => pace + lost * 250
      :outage(length) => length
    }

    for at in 1..=kept * repeats {
      times.push(times[times.size - 1] + if at % kept == 0 { longer } else { pace })
    }
  }

  found = in_metres(timed(times)) catch _ {
    expect spurts.any(((_, jump, _)) => jump is not :outage(_))
    return
  }

  expect_on_time(found, times)
}

test "gaps that are too short to put the clock right get a record refused, unless a rate fits" {
  slipping = List.filled_by(61, at => at * 669 + at / 4 * 335)
  expect_on_time(in_metres(timed(slipping)), slipping)
  after_a_steady_start = List.filled_by(400, at => at * 669 + max(at - 100, 0) / 4 * 335)
  expect message_for(timed(after_a_steady_start)).contains("speed up or slow down")
}

test "a gap isn't closed by a rate that would keep better time" {
  // The long step is a gap at 2 s a reading, but wouldn't be at 2.001 s.
  times = List.filled_by(12_000, at => at * 2001 + if at < 6000 { 0 } else { 999 })
  expect message_for(timed(times)).contains("speed up or slow down")
}

// Outages that throw off the first guess.

test "a record opens though most of its steps are outages" {
  times = with_bursts(List.filled_by(100, at => at * 2000), 150, 11_000, [0])
  expect_on_time(in_metres(timed(times)), times)
}

test "an outage doesn't hide the beat of a gauge that loses most of its readings" {
  stuttering =
    List.filled_by(900, at => at * 1000).filter(time => time <= 150_000 or time % 2000 == 0)
  times = with_bursts(stuttering, 1, 10_300, [0, 1000])
  expect_on_time(in_metres(timed(times)), times)
}

test "a gauge whose first time after each outage is late isn't taken for a faster one" {
  times = with_bursts(List.filled_by(4000, at => at * 500), 400, 10_000, [130, 500, 1000, 1500])
  expect_on_time(in_metres(timed(times)), times)
}

type AnyPace = Int where 250 <= it <= 2000
type Burst = Int where 1 <= it <= 4
type Many = Int where 100 <= it <= 400
type Blackouts = List<(Outage, Burst, Many)> where it.size <= 2

test "a steady gauge opens whatever its outages, with its times exact, rounded or wobbling" (
  pace: AnyPace,
  blackouts: Blackouts,
  seed: u32,
) {
  var exact = List.filled_by(300, at => at * pace)
  for (length, burst, count) in blackouts {
    exact = with_bursts(exact, count, length + 100, List.filled_by(burst, at => at * pace))
  }

  var rng = random.new(seed)
  rounded = exact.map(time => time / 100 * 100)
  wobbling = exact.map(time => time + rng.below(pace / 10))
  for times in [exact, rounded, wobbling] {
    found = in_metres(timed(times))
    expect found.gap_count() == blackouts.sum(((_, _, count)) => count)
    expect_on_time(found, times)
  }
}

// Which refusal is given.

test "if no guess fits, the record is refused for what's wrong with the first" {
  // The outages make the first guess 11 s. At the gauge's own 2 s, line 101 comes too soon.
  hasty = List.filled_by(100, at => at * 2000) + [198_100]
  expect in_metres(timed(hasty)) fails Problem.too_close(101)
  expect in_metres(timed(with_bursts(hasty, 150, 11_000, [0]))) fails Problem.bad_interval(
    11_000_000
  )
}

test "times that are too coarse for the first guess get no second one" {
  // The longest stretch has 0.3 s to a reading, which would fit all of the times.
  times = with_bursts(List.filled_by(12, at => at * 300), 20, 10_000, [0, 200, 400, 600, 800, 1100])
  expect in_metres(timed(times)) fails Problem.too_coarse
  steps = List.filled_by(times.size - 1, i => (times[i + 1] - times[i]) * 1000)
  expect first_to_fit(second_guesses(steps), steps, rows.parse(timed(times), :metres))?.interval
    == 300_000
}
