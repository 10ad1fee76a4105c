// Guesses the time between a gauge's readings from the steps between their times, which may have
// been rounded or cut short. Times here are in microseconds, and coarse_times.stet says what a tick
// is.
import ./coarse_times { least_interval, often, tick_of }
import ./record { interval_near, micros_per_second }
import ./spacing { slots_in }

// After a gap of more readings than this, the gauge may have started again on another beat.
const longest_skip = 16

// A step this long is an outage, which says nothing about the gauge's rate.
const outage = 10 * micros_per_second

// The interval of all of the times. If that's just past a limit, it's taken to be that limit.
pub fn first_guess(steps: [Int]) -> Int {
  usual = find_interval(steps)
  interval_near(usual) else usual
}

// What else the interval may be, if outages threw off the one that was found. These are from the
// longest stretch without one: the interval of that alone, and then the one that spans it exactly.
pub fn second_guesses(steps: [Int]) -> List<Int> {
  // It takes three steps to show a wave.
  stretches =
    steps.chunks_by(step => step < outage).filter(run => run[0] < outage and run.size >= 3)
  longest = stretches.max_by(run => run.size) else return []
  own = find_interval(longest)
  [own, longest.sum() / longest.sum(step => slots_in(step, own))]
}

// Every step has to be positive, and there has to be at least one.
fn find_interval(steps: [Int]) -> Int {
  tick = tick_of(steps)
  sorted = steps.sorted()
  (shortest, median) = (sorted[0], sorted[(sorted.size - 1) / 2])
  if is_the_beat(shortest, steps, tick) { return shortest }

  // Rounding splits a steady gauge's steps between two lengths, a tick apart.
  if median <= shortest + tick and sorted.has(shortest + tick) {
    if steady_interval(steps, shortest + tick / 2, tick) is some(interval) { return interval }
  }

  // Otherwise the times are exact, or they wobble.
  middle = middle_of(sorted.filter(step => step * 2 <= median * 3), tick) else median
  single = steps.filter(step => slots_in(step, middle) == 1)
  mean = single.sum() / single.size
  if single.all(step => step == mean) { return mean }
  steady_interval(steps, mean, tick) else mean
}

// Whether the times show a gauge that reads this often, even if most of its steps skip a reading.
fn is_the_beat(shortest: Int, steps: [Int], tick: Int) -> Bool {
  if steps.any(step => step % shortest != 0) { return false }
  if shortest > tick { return steps.count(step => step == shortest) >= often }

  // Rounding can make a step of one tick now and then, but not a stretch of them.
  steps.chunks_by(step => step).any(stretch => stretch[0] == shortest and stretch.size >= often)
}

// The length between two large groups of steps, if rounding could have split them. The median would
// fall in one group, and from there the other can look like lost readings.
fn middle_of(sorted: [Int], tick: Int) -> Int? {
  third = (sorted.size - 1) / 3
  (low, high) = (sorted[third], sorted[sorted.size - 1 - third])
  if 0 < high - low <= 2 * tick { (low + high) / 2 } else { none }
}

// The interval of a steady gauge whose times would round to these, if there is one. A mean won't
// do, since it's a little off, and then 45 s takes one reading more than it does with exact times.
fn steady_interval(steps: [Int], rough: Int, tick: Int) -> Int? {
  // Each time narrows the range that the interval can be in.
  var low = least_interval(tick), high = low + rough
  var elapsed = 0, count = 0
  for step in steps {
    slots = slots_in(step, rough.clamp(low, high))
    if slots == 0 { return none }
    if slots > longest_skip + 1 {
      (elapsed, count) = (0, 0)
      continue
    }

    (elapsed, count) = (elapsed + step, count + slots)
    (low, high) = (max(low, (elapsed - tick) / count), min(high, (elapsed + tick) / count))
    if low > high { return none }
  }

  simplest_between(low, high)
}

// Gauges are set to plain rates, so this is the interval that takes the fewest readings to come to
// a whole number of seconds.
fn simplest_between(low: Int, high: Int) -> Int {
  require 0 < low <= high
  claim low <= result <= high

  // Whole seconds make no difference, and multiplying them could overflow.
  fraction = low % micros_per_second
  for count in 1..micros_per_second {
    seconds = (fraction * count).ceil_div(micros_per_second)
    interval = low - fraction + seconds * micros_per_second / count
    if interval <= high { return interval }
  }

  low
}
