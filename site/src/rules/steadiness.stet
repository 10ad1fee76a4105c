// Whether a gauge keeps to one rate between its gaps. Times here are in microseconds.
import ./faithful
import ./record { Interval, micros_per_second }
import ./spacing { is_jump }

// Each step is rounded to a whole reading, and if the rate changes, those errors add up.
pub fn is_steady(steps: [Int], interval: Interval) -> Bool {
  claim result == faithful.keeps_time(steps, interval)

  // These are the most that a run which ends here has gained and lost, beyond a hundredth of its
  // length. They're in hundredths of a microsecond.
  var gained = 0, lost = 0
  for at, step in steps {
    invariant faithful.keeps_time(steps[..at], interval)
    invariant is_the_most(gained, steps[..at], interval, 1)
    invariant is_the_most(lost, steps[..at], interval, -1)

    if is_jump(step, interval) {
      (gained, lost) = (0, 0)
      continue
    }

    gained = max(gained + 99 * interval - 100 * step, 0)
    lost = max(lost + 100 * step - 101 * interval, 0)
    if max(gained, lost) > 100 * micros_per_second { return false }
  }

  true
}

// `most` is the greatest excess of any run of single steps that ends where `steps` does.
spec fn is_the_most(most: Int, steps: [Int], interval: Int, sign: Int) -> Bool {
  (every from in 0..=steps.size {
    if are_single(steps, from, interval) { excess(steps[from..], interval, sign) <= most }
  })
    and any from in 0..=steps.size {
      are_single(steps, from, interval) and excess(steps[from..], interval, sign) == most
    }
}

spec fn are_single(steps: [Int], from: Int, interval: Int) -> Bool {
  require from >= 0

  every i in from..steps.size { 2 * steps[i] < 3 * interval }
}

// How much a run has gained, or lost if `sign` is -1, beyond a hundredth of its length.
spec fn excess(run: [Int], interval: Int, sign: Int) -> Int {
  sign * 100 * (run.size * interval - run.sum()) - run.size * interval
}
