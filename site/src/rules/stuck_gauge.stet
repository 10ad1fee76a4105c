// Turns a stuck gauge's readings into a gap, since they would otherwise look like calm water.
import ./faithful { is_flat, is_stuck }

// A gauge that gives the very same reading for this many seconds is stuck.
pub const stuck_seconds = 10

pub fn blank_stuck_runs(edit readings: [Int?], shortest: Size) {
  claim faithful.is_unstuck(readings, old readings, shortest)

  spec before = readings
  var start = 0
  for at in 1..readings.size + 1 {
    invariant readings.size == before.size
      and 0 <= start < at
      and (at <= before.size or start == before.size)
    invariant is_flat(before, start, min(at, before.size))
    invariant start == 0 or start == before.size or before[start - 1] != before[start]
    invariant every i in start..before.size { readings[i] == before[i] }
    invariant every i in 0..start {
      readings[i] == if is_stuck(before, i, shortest) { none } else { before[i] }
    }

    if at < readings.size and readings[at] == readings[start] { continue }

    // A run ends here, and its length settles all of its readings.
    prove every i in start..at { is_stuck(before, i, shortest) == (at - start >= shortest) } by {
      faithful.a_run_is_stuck_if_long(before, start, at, i, shortest)
    }

    if at - start >= shortest { readings[start..at].fill(none) }
    start = at
  }
}
