// Chooses the rate of a record that has times. Up to three intervals between readings are tried, in
// this order, and the first that fits is taken:
//
// 1. The first guess, which is from all of the times.
// 2. That of the longest stretch between outages, since outages can throw off the first guess.
// 3. The one that spans that stretch exactly.
//
// If none fits, the record is refused for what's wrong with the first.
import ./coarse_times
import ./faithful
import ./placing
import ./problem { Problem }
import ./rate_guesses { first_guess, second_guesses }
import ./record { Interval, most_readings }
import ./rows { Row }
import ./spacing
import ./steadiness

// An interval, and each row's place among readings that are that far apart.
pub data Layout { interval: Interval, places: List<Int> }

// No two rows are less than half an interval apart, each stretch between gaps keeps time, and every
// row is in a place that's on time.
pub spec fn suits(layout: Layout, steps: [Int]) -> Bool {
  (every step in steps { layout.interval <= 2 * step })
    and faithful.keeps_time(steps, layout.interval)
    and faithful.are_places_for(layout.places, steps, layout.interval)
}

// What comes of trying an interval. If it `drifts`, it's steady between the gaps, but no lengths of
// the gaps would keep every row on time.
type Fit = fits(Layout) | drifts | refused(Problem)

// `steps` are the times from each of the rows to the next.
pub fn choose(steps: [Int], timed: [Row]) -> Layout fails Problem {
  proved require steps.size == timed.size - 1
  claim if succeeds { suits(result, steps) }

  if steps.find_where(step => step <= 0) is some(i) {
    if coarse_times.is_faster_than_its_times(steps) { fail Problem.too_coarse }
    fail Problem.out_of_order(timed[i + 1].line)
  }

  first = first_guess(steps)
  match take fit(first, steps, timed) {
    :fits(layout) => layout

    // Such times can't show that any other guess is right.
    :refused(:too_coarse) => fail Problem.too_coarse
    :refused(reason) => first_to_fit(second_guesses(steps), steps, timed) else fail reason

    // Only the clock is wrong, and putting it right mustn't add a gap or close one.
    :drifts => {
      alike = second_guesses(steps).filter(guess => spacing.has_same_jumps(steps, first, guess))
      first_to_fit(alike, steps, timed) else fail Problem.unsteady
    }
  }
}

fn first_to_fit(guesses: [Int], steps: [Int], timed: [Row]) -> Layout? {
  proved require steps.size == timed.size - 1 and every step in steps { step > 0 }
  claim if result is some(layout) { suits(layout, steps) }

  for guess in guesses {
    if take fit(guess, steps, timed) is :fits(layout) { return layout }
  }

  none
}

// If several things are wrong, the first one here is the one that's given.
fn fit(micros: Int, steps: [Int], timed: [Row]) -> Fit {
  proved require steps.size == timed.size - 1 and every step in steps { step > 0 }
  claim if result is :fits(layout) { suits(layout, steps) }

  interval = Interval.of(micros) else return :refused(:bad_interval(micros))
  if coarse_times.is_too_coarse(steps, interval) { return :refused(:too_coarse) }
  if steps.find_where(step => spacing.slots_in(step, interval) == 0) is some(i) {
    return :refused(:too_close(timed[i + 1].line))
  }

  if not steadiness.is_steady(steps, interval) { return :refused(:unsteady) }
  places = placing.place(steps, interval) else return :drifts
  if places[steps.size] >= most_readings { return :refused(:too_long) }
  :fits(Layout { interval, places })
}
