// The steps from each row's time to the next, in microseconds, and how many readings each lasts.
import ./faithful
import ./rows { Row }
import ./timestamps { Timestamp, micros_per_day }

pub fn steps_between(timed: [Row]) -> List<Int> {
  claim result.size == max(timed.size - 1, 0)
  claim every i, step in result { faithful.time_between(timed[i], timed[i + 1]) == step }

  var steps = List<Int>()
  for i in 1..timed.size {
    (before, now) = (time_of(timed[i - 1]), time_of(timed[i]))
    var step = now.micros - before.micros

    // No time passes when the clocks are put forward or back.
    if now.zone is some(zone) and before.zone is some(earlier) { step -= zone - earlier }

    // A time of day with no date starts again at midnight.
    if now.style == :clock and step < -micros_per_day / 2 { step += micros_per_day }
    steps.push(step)
  }

  steps
}

pub fn time_of(row: Row) -> Timestamp { row.time else panic("every row has a time") }

// How many intervals a step lasts. If it's more than one, readings were lost.
pub fn slots_in(step: Int, interval: Int) -> Int { (step + interval / 2) / interval }

pub fn is_jump(step: Int, interval: Int) -> Bool {
  claim if interval > 0 { result == (2 * step >= 3 * interval) }

  slots_in(step, interval) > 1
}

pub fn has_same_jumps(steps: [Int], interval: Int, other: Int) -> Bool {
  steps.all(step => is_jump(step, interval) == is_jump(step, other))
}
