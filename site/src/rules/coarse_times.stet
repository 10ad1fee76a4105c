// Judges whether times have enough digits to tell rounding from a lost reading. Times here are in
// microseconds.
//
// A tick is what the last digit of the times is worth. Rounding moves a step by up to one tick.
import ./record { micros_per_second }
import ./spacing { slots_in }

// A slip in the times is a pattern, and not an accident, once it has happened this often.
pub const often = 12

// This goes by the values, since a spreadsheet may drop zeros or add them.
pub fn tick_of(steps: [Int]) -> Int {
  var tick = micros_per_second
  while steps.any(step => step % tick != 0) { tick /= 10 }

  tick
}

// Rounded times need two and a half ticks to a reading, as tenths have at four readings a second.
pub fn least_interval(tick: Int) -> Int { (tick * 5).ceil_div(2) }

// Within the limit in README.md, rounding never makes a step look a reading longer or shorter.
pub proof fn rounding_keeps_the_count(step: Size, slots: Size, interval: Size, tick: Size) {
  require tick > 0 and interval * 2 >= tick * 5
  require slots * interval - tick <= step <= slots * interval + tick

  claim slots_in(step, interval) == slots
}

// How many steps could come either from rounding or from a lost reading. There are none if the
// times have a digit to spare.
pub fn doubtful_count(steps: [Int], interval: Int) -> Int {
  var tick = tick_of(steps)

  // A fraction that's always even says no more than one that's twice as coarse.
  if tick < micros_per_second and steps.all(step => step % (2 * tick) == 0) { tick *= 2 }
  if interval > 2 * tick { return 0 }
  usual = slots_in(interval, tick) * tick
  steps.count(step => step != usual and step <= 3 * tick)
}

// Rounding shows from end to end. Times that keep step for a stretch are taken to be exact.
pub fn is_too_coarse(steps: [Int], interval: Int) -> Bool {
  doubtful_count(steps, interval) >= often
    and steps.chunks_by(step => step).all(stretch => stretch.size < often)
}

// Readings that are less than a tick apart share their times, again and again.
pub fn is_faster_than_its_times(steps: [Int]) -> Bool {
  steps.all(step => step >= 0)
    and steps.count(step => step == 0) >= often
    and steps.has(tick_of(steps))
}
