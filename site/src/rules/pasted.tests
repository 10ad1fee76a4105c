import random
import ./gauges { Kept, Lost, Pace, in_metres, message_for, timed }

test "a single column takes the interval that it's given, and ends at its last reading" {
  expect in_metres("1.5\n\n-0.25\n\n\n")
    == Record { readings: [1500, none, -250], interval: 250_000 }
}

test "times set the interval, and a jump in them is a gap" {
  expect in_metres("10,1\n10.5,2\n11,3\n12.5,4\n13,5")
    == Record { readings: [1000, 2000, 3000, none, none, 4000, 5000], interval: 500_000 }
}

test "each mistake is explained" {
  expect in_metres(" \n") fails Problem.empty
  expect in_metres("height\nNaN") fails Problem.empty
  expect in_metres("1\n2 m") fails Problem.unreadable(2, "2 m")
  expect in_metres("0,1\n2") fails Problem.unlike_the_first(2)
  expect in_metres("0,1\n0:00:01,2") fails Problem.unlike_the_first(2)
  expect in_metres("0,1\n1,2\n1,3") fails Problem.out_of_order(3)
  expect in_metres("0,1\n1,2\n2,3\n2.1,4") fails Problem.too_close(4)
  expect in_metres("0,1\n60,2\n120,3") fails Problem.bad_interval(60_000_000)
  expect in_metres("0,1\n1,2\n2,3\n99999999999,4") fails Problem.too_long
}

test "every reading lands at its own time, whichever rows were left out" (is_kept: List<Bool>) {
  // The steady start makes one second the usual step.
  kept = List.filled(is_kept.size + 2, true) + is_kept + [true]
  var text = ""
  for second, keeps in kept {
    if keeps { text.add("{second},{second % 50}\n") }
  }

  expect in_metres(text).readings
    == List.filled_by(kept.size, i => if kept[i] { some(i % 50 * 1000) } else { none })
}

test "no text makes it panic" (text: Text, unit: Unit) {
  _ = read(text, unit, 500_000) catch _ { return }
}

type Excess = Int where 0 <= it <= 100_000

// The ways that a height can be left out. A large one is this far past 99 m, or 99 ft.
type Dropped = blank | word | code | large(Excess) | large_below(Excess)

test "a record with no height that can be used is refused for the true reason" (
  heights: List<Dropped>,
  unit: Unit,
  has_times: Bool,
) {
  (limit, name) = match unit {
    :metres => (99, "metres")
    :centimetres => (9900, "centimetres")
    :feet => (99, "feet")
  }

  var text = ""
  for second, height in heights {
    if has_times { text.add("{second},") }
    text.add(match height {
      :blank => "\n"
      :word => "NaN\n"
      :code => "-999\n"
      :large(excess) => "{limit + excess}\n"
      :large_below(excess) => "-{limit + excess}.5\n"
    })
  }

  if heights.any(height => height is :large(_) | :large_below(_)) {
    expect message_for(text, unit: unit).contains("too large for {name}.")
  } else {
    expect message_for(text, unit: unit).starts_with("There are no readings here.")
  }

  // One good height is enough to make the rest gaps.
  text.add(if has_times { "{heights.size},2" } else { "2" })
  expect message_for(text, unit: unit) == "It opens."
}

test "a stuck gauge doesn't hide that the other heights are too large" {
  expect in_metres("0\n".repeat(120) + "225\n175") fails Problem.too_large(:metres)
}

test "times that are years apart, to the microsecond, are refused and don't overflow" {
  expect in_metres(
    "0,1\n100000000.000001,2\n200000000.000003,1\n300000000.000004,2"
  ) fails Problem.bad_interval(_)
}

// A pace of up to some 30 years, in microseconds, and how far each step strays from it.
type Digits = Int where 0 <= it <= 14
type Stray = Int where -2 <= it <= 2
type Strays = List<Stray> where it.size <= 30

test "no times make it panic, at any scale" (digits: Digits, lead: Kept, strays: Strays) {
  pace = lead * 10.pow(digits) / 6
  var micros = 0, text = "0,1\n"
  for at, stray in strays {
    micros += (pace + stray).abs()
    text.add("{micros / 1_000_000}.{(micros % 1_000_000).zero_pad(6)},{at % 7}\n")
  }

  _ = in_metres(text) catch _ { return }
}

test "a gauge at the slowest rate opens, though its last time is a little late" {
  times = List.filled_by(1000, at => at * 2000 + if at == 999 { 3 } else { 0 })
  expect in_metres(timed(times)).interval == 2_000_000
}

test "wobbling times open at every rate that's allowed, up to each end of the range" (seed: u32) {
  var rng = random.new(seed)
  for pace in [20, 21, 100, 250, 1000, 1999, 2000] {
    found = in_metres(timed(List.filled_by(400, at => at * pace + rng.below(pace / 5 + 1))))
    expect found.readings.size == 400 and (found.interval - pace * 1000).abs() <= pace
  }

  for pace in [19, 2005] {
    expect in_metres(
      timed(List.filled_by(400, at => at * pace + rng.below(3)))
    ) fails Problem.bad_interval(_)
  }
}

// Every row is within 5 s of its time, which is in milliseconds, and has a gap before it exactly if
// its step is a reading and a half or more.
fn expect_on_time(found: Record, times: [Int]) {
  places =
    List.filled_by(found.readings.size, at => at).filter(at => found.readings[at] is not none)
  expect places.size == times.size
  for i in 1..times.size {
    expect (places[i] * found.interval - (times[i] - times[0]) * 1000).abs() <= 5_000_000
    expect (places[i] > places[i - 1] + 1)
      == ((times[i] - times[i - 1]) * 2000 >= 3 * found.interval)
  }
}

// The gauge takes `Kept` readings and then has a longer step, and does that `Repeats` times.
type Slip = Int where 700 <= it <= 1500
type Outage = Int where 10_000 <= it <= 70_000
type Jump = slip(Slip) | skip(Lost) | outage(Outage)
type Repeats = Int where 1 <= it <= 40
type Spurts = List<(Kept, Jump, Repeats)> where 1 <= it.size <= 3

test "whatever opens has every row within 5 s of its time" (pace: Pace, spurts: Spurts) {
  var times: List<Int> = [0]
  for (kept, jump, repeats) in spurts {
    longer = match jump {
      :slip(late) => pace + late
      :skip(lost) => pace + lost * 250
      :outage(length) => length
    }

    for at in 1..=kept * repeats {
      times.push(times[times.size - 1] + if at % kept == 0 { longer } else { pace })
    }
  }

  found = in_metres(timed(times)) catch _ {
    expect spurts.any(((_, jump, _)) => jump is not :outage(_))
    return
  }

  expect_on_time(found, times)
}

test "gaps that are too short to put the clock right get a record refused, unless a rate fits" {
  slipping = List.filled_by(61, at => at * 669 + at / 4 * 335)
  expect_on_time(in_metres(timed(slipping)), slipping)
  after_a_steady_start = List.filled_by(400, at => at * 669 + max(at - 100, 0) / 4 * 335)
  expect message_for(timed(after_a_steady_start)).contains("speed up or slow down")
}

test "a gap isn't closed by a rate that would keep better time" {
  // The long step is a gap at 2 s a reading, but wouldn't be at 2.001 s.
  times = List.filled_by(12_000, at => at * 2001 + if at < 6000 { 0 } else { 999 })
  expect message_for(timed(times)).contains("speed up or slow down")
}

// Adds `count` outages of `length` ms, each followed by a burst of readings at these offsets.
fn with_bursts(take times: List<Int>, count: Int, length: Int, offsets: [Int]) -> List<Int> {
  for _ in 0..count {
    start = times[times.size - 1] + length
    times.extend(offsets.map(offset => start + offset))
  }

  times
}

test "a record opens though most of its steps are outages" {
  times = with_bursts(List.filled_by(100, at => at * 2000), 150, 11_000, [0])
  expect_on_time(in_metres(timed(times)), times)
}

test "an outage doesn't hide the beat of a gauge that loses most of its readings" {
  stuttering =
    List.filled_by(900, at => at * 1000).filter(time => time <= 150_000 or time % 2000 == 0)
  times = with_bursts(stuttering, 1, 10_300, [0, 1000])
  expect_on_time(in_metres(timed(times)), times)
}

test "a gauge whose first time after each outage is late isn't taken for a faster one" {
  times = with_bursts(List.filled_by(4000, at => at * 500), 400, 10_000, [130, 500, 1000, 1500])
  expect_on_time(in_metres(timed(times)), times)
}

test "a steady gauge that's just past the slowest or the fastest rate keeps time" {
  slow = List.filled_by(6000, at => at * 2001)
  expect_on_time(in_metres(timed(slow)), slow)
  fast = List.filled_by(300_000, at => at * 19_981 / 1000)
  expect_on_time(in_metres(timed(fast)), fast)
}

type AnyPace = Int where 250 <= it <= 2000
type Burst = Int where 1 <= it <= 4
type Many = Int where 100 <= it <= 400
type Blackouts = List<(Outage, Burst, Many)> where it.size <= 2

test "a steady gauge opens whatever its outages, with its times exact, rounded or wobbling" (
  pace: AnyPace,
  blackouts: Blackouts,
  seed: u32,
) {
  var exact = List.filled_by(300, at => at * pace)
  for (length, burst, count) in blackouts {
    exact = with_bursts(exact, count, length + 100, List.filled_by(burst, at => at * pace))
  }

  var rng = random.new(seed)
  rounded = exact.map(time => time / 100 * 100)
  wobbling = exact.map(time => time + rng.below(pace / 10))
  for times in [exact, rounded, wobbling] {
    found = in_metres(timed(times))
    expect found.gap_count() == blackouts.sum(((_, _, count)) => count)
    expect_on_time(found, times)
  }
}
