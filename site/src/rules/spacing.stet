// Finds the time between a gauge's readings from the steps between their times, which may have been
// rounded or cut short. Everything here is in microseconds.
//
// A tick is what the last digit of the times is worth. Rounding moves a step by up to one tick.
import ./faithful
import ./record { Interval, micros_per_second }

// After a gap of more readings than this, the gauge may have started again on another beat.
const longest_skip = 16

// A step this long is an outage, which says nothing about the gauge's rate.
const outage = 10 * micros_per_second

// A slip in the times is a pattern, and not an accident, once it has happened this often.
const often = 12

// Rounded times need two and a half ticks to a reading, as tenths have at four readings a second.
fn least_interval(tick: Int) -> Int { (tick * 5).ceil_div(2) }

// How many intervals a step lasts. If it's more than one, readings were lost.
pub fn slots_in(step: Int, interval: Int) -> Int { (step + interval / 2) / interval }

pub fn is_jump(step: Int, interval: Int) -> Bool {
  claim if interval > 0 { result == (2 * step >= 3 * interval) }

  slots_in(step, interval) > 1
}

// Within the limit in README.md, rounding never makes a step look a reading longer or shorter.
pub proof fn rounding_keeps_the_count(step: Size, slots: Size, interval: Size, tick: Size) {
  require tick > 0 and interval * 2 >= tick * 5
  require slots * interval - tick <= step <= slots * interval + tick

  claim slots_in(step, interval) == slots
}

// Every step has to be positive, and there has to be at least one.
pub fn find_interval(steps: [Int]) -> Int {
  tick = tick_of(steps)
  sorted = steps.sorted()
  (shortest, median) = (sorted[0], sorted[(sorted.size - 1) / 2])
  if is_the_beat(shortest, steps, tick) { return shortest }

  // Rounding splits a steady gauge's steps between two lengths, a tick apart.
  if median <= shortest + tick and sorted.has(shortest + tick) {
    if steady_interval(steps, shortest + tick / 2, tick) is some(interval) { return interval }
  }

  // Otherwise the times are exact, or they wobble.
  middle = middle_of(sorted.filter(step => step * 2 <= median * 3), tick) else median
  single = steps.filter(step => slots_in(step, middle) == 1)
  mean = single.sum() / single.size
  if single.all(step => step == mean) { return mean }
  steady_interval(steps, mean, tick) else mean
}

// What else the interval may be, if outages threw off the one that was found. These are from the
// longest stretch without one: the interval of that alone, and then the one that spans it exactly.
pub fn second_guesses(steps: [Int]) -> List<Int> {
  // It takes three steps to show a wave.
  stretches =
    steps.chunks_by(step => step < outage).filter(run => run[0] < outage and run.size >= 3)
  longest = stretches.max_by(run => run.size) else return []
  own = find_interval(longest)
  [own, longest.sum() / longest.sum(step => slots_in(step, own))]
}

pub fn has_same_jumps(steps: [Int], interval: Int, other: Int) -> Bool {
  steps.all(step => is_jump(step, interval) == is_jump(step, other))
}

// Each step is rounded to a whole reading, and if the rate changes, those errors add up.
pub fn is_steady(steps: [Int], interval: Interval) -> Bool {
  claim result == faithful.keeps_time(steps, interval)

  // These are the most that a run which ends here has gained and lost, beyond a hundredth of its
  // length. They're in hundredths of a microsecond.
  var gained = 0, lost = 0
  for at, step in steps {
    invariant faithful.keeps_time(steps[..at], interval)
    invariant is_the_most(gained, steps[..at], interval, 1)
    invariant is_the_most(lost, steps[..at], interval, -1)

    if is_jump(step, interval) {
      (gained, lost) = (0, 0)
      continue
    }

    gained = max(gained + 99 * interval - 100 * step, 0)
    lost = max(lost + 100 * step - 101 * interval, 0)
    if max(gained, lost) > 100 * micros_per_second { return false }
  }

  true
}

// `most` is the greatest excess of any run of single steps that ends where `steps` does.
spec fn is_the_most(most: Int, steps: [Int], interval: Int, sign: Int) -> Bool {
  (every from in 0..=steps.size {
    if are_single(steps, from, interval) { excess(steps[from..], interval, sign) <= most }
  })
    and any from in 0..=steps.size {
      are_single(steps, from, interval) and excess(steps[from..], interval, sign) == most
    }
}

spec fn are_single(steps: [Int], from: Int, interval: Int) -> Bool {
  require from >= 0

  every i in from..steps.size { 2 * steps[i] < 3 * interval }
}

// How much a run has gained, or lost if `sign` is -1, beyond a hundredth of its length.
spec fn excess(run: [Int], interval: Int, sign: Int) -> Int {
  sign * 100 * (run.size * interval - run.sum()) - run.size * interval
}

// How many steps could come either from rounding or from a lost reading. There are none if the
// times have a digit to spare.
pub fn doubtful_count(steps: [Int], interval: Int) -> Int {
  var tick = tick_of(steps)

  // A fraction that's always even says no more than one that's twice as coarse.
  if tick < micros_per_second and steps.all(step => step % (2 * tick) == 0) { tick *= 2 }
  if interval > 2 * tick { return 0 }
  usual = slots_in(interval, tick) * tick
  steps.count(step => step != usual and step <= 3 * tick)
}

// Rounding shows from end to end. Times that keep step for a stretch are taken to be exact.
pub fn is_too_coarse(steps: [Int], interval: Int) -> Bool {
  doubtful_count(steps, interval) >= often
    and steps.chunks_by(step => step).all(stretch => stretch.size < often)
}

// Readings that are less than a tick apart share their times, again and again.
pub fn is_faster_than_its_times(steps: [Int]) -> Bool {
  steps.all(step => step >= 0)
    and steps.count(step => step == 0) >= often
    and steps.has(tick_of(steps))
}

// Whether the times show a gauge that reads this often, even if most of its steps skip a reading.
fn is_the_beat(shortest: Int, steps: [Int], tick: Int) -> Bool {
  if steps.any(step => step % shortest != 0) { return false }
  if shortest > tick { return steps.count(step => step == shortest) >= often }

  // Rounding can make a step of one tick now and then, but not a stretch of them.
  steps.chunks_by(step => step).any(stretch => stretch[0] == shortest and stretch.size >= often)
}

// The length between two large groups of steps, if rounding could have split them. The median would
// fall in one group, and from there the other can look like lost readings.
fn middle_of(sorted: [Int], tick: Int) -> Int? {
  third = (sorted.size - 1) / 3
  (low, high) = (sorted[third], sorted[sorted.size - 1 - third])
  if 0 < high - low <= 2 * tick { (low + high) / 2 } else { none }
}

// This goes by the values, since a spreadsheet may drop zeros or add them.
fn tick_of(steps: [Int]) -> Int {
  var tick = micros_per_second
  while steps.any(step => step % tick != 0) { tick /= 10 }

  tick
}

// The interval of a steady gauge whose times would round to these, if there is one. A mean won't
// do, since it's a little off, and then 45 s takes one reading more than it does with exact times.
fn steady_interval(steps: [Int], rough: Int, tick: Int) -> Int? {
  // Each time narrows the range that the interval can be in.
  var low = least_interval(tick), high = low + rough
  var elapsed = 0, count = 0
  for step in steps {
    slots = slots_in(step, rough.clamp(low, high))
    if slots == 0 { return none }
    if slots > longest_skip + 1 {
      (elapsed, count) = (0, 0)
      continue
    }

    (elapsed, count) = (elapsed + step, count + slots)
    (low, high) = (max(low, (elapsed - tick) / count), min(high, (elapsed + tick) / count))
    if low > high { return none }
  }

  simplest_between(low, high)
}

// Gauges are set to plain rates, so this is the interval that takes the fewest readings to come to
// a whole number of seconds.
fn simplest_between(low: Int, high: Int) -> Int {
  require 0 < low <= high
  claim low <= result <= high

  // Whole seconds make no difference, and multiplying them could overflow.
  fraction = low % micros_per_second
  for count in 1..micros_per_second {
    seconds = (fraction * count).ceil_div(micros_per_second)
    interval = low - fraction + seconds * micros_per_second / count
    if interval <= high { return interval }
  }

  low
}
