// Turns pasted text into an evenly spaced record. Wherever the gauge can't be trusted, the record
// has a gap, so that it's never mistaken for calm water.
import ./faithful { is_flat, is_stuck }
import ./placing
import ./record { Interval, NominalInterval, Record, micros_per_second }
import ./rows { Row, Unit }
import ./spacing
import ./timestamps { micros_per_day }

// This is a little over a day, at four readings a second.
pub const most_readings = 400_000

// A gauge that gives the very same reading for this many seconds is stuck.
const stuck_seconds = 10

pub type Problem =
  | empty
  | too_large(Unit)
  | unreadable(line: Int, text: Text)
  | unlike_the_first(line: Int)
  | out_of_order(line: Int)
  | too_close(line: Int)
  | too_coarse
  | unsteady
  | adrift(interval: Interval)
  | bad_interval(micros: Int)
  | no_interval
  | too_long

pub fn Problem.message(self) -> Text {
  match self {
    :empty => "There are no readings here. Paste one height to a line, or a time and a height."
    :too_large(unit) =>
      "These heights are too large for {unit.name}. Check the unit under “Heights are in”."
    :unreadable(line, text) =>
      "Line {line} should be a height, or a time and a height, but it says “{text}”."
    :unlike_the_first(line) => "Line {line} isn't laid out like the first reading."
    :out_of_order(line) => "The time on line {line} isn't later than the one before it."
    :too_close(line) =>
      "Line {line} comes too soon after the one before it. Readings must be evenly spaced."
    :too_coarse =>
      "These times are uneven or too coarse, or many readings are missing. Tenths of a "
        + "second will do for up to 4 readings a second, and hundredths for up to 40."
    :unsteady | :adrift(_) =>
      "These readings speed up or slow down. They must be evenly spaced, so if the gauge changed "
        + "its rate, paste each part on its own."
    :bad_interval(micros) => "These readings are {F64(micros) / 1e6} s apart. To show waves, they must be 0.02 to 2 s apart."
    :no_interval => "These readings have no times, so give from 0.5 to 50 readings per second."
    :too_long => "This record is too long. It can have up to {most_readings.with_commas()} readings, counting the gaps."
  }
}

// `has_doubtful_gaps` says that several of its gaps might only come from rounding the times.
pub data Pasted { record: Record, has_doubtful_gaps: Bool = false }

// `interval` is only used if the text has no times.
pub fn read(text: Str, unit: Unit, interval: NominalInterval?) -> Pasted fails Problem {
  claim if succeeds { faithful.is_record_of(result.record, rows.parse(text, unit)) }

  // A column of good heights always opens, and at the rate that was given.
  claim if rows.parse(text, unit) returns column
      and faithful.is_plain_column(column)
      and interval is some(given) {
    succeeds and result.record.interval == given
  }

  found = rows.parse(text, unit) catch bad { fail Problem.unreadable(bad.line, bad.text) }
  has_large = found.any(row => row.height == :too_large)
  last = found.find_last_where(row => row.height is :measured(_)) else {
    fail if has_large { Problem.too_large(unit) } else { Problem.empty }
  }

  measured = found[..last + 1]
  if measured.size > most_readings { fail Problem.too_long }
  if measured.first_where(row => row.time?.style != measured[0].time?.style) is some(odd) {
    fail Problem.unlike_the_first(odd.line)
  }

  var made = if measured[0].time is none or measured.size == 1 {
    space_evenly(measured, interval else fail Problem.no_interval)
  } else {
    space_by_time(measured)
  }

  blank_stuck_runs(edit made.record.readings, made.record.readings_in(stuck_seconds))
  if has_large and made.record.readings.all(it => it is none) { fail Problem.too_large(unit) }
  made
}

fn space_evenly(untimed: [Row], interval: Interval) -> Pasted {
  proved require untimed.size > 0
  proved require every index in 1..untimed.size { untimed[index].time is none }
  claim result.record.interval == interval
  claim faithful.is_laid_out(result.record.readings, untimed, interval)
  claim faithful.keeps_time(faithful.steps_of(untimed, interval), interval)

  readings = untimed.map(row => row.height.reading())

  // Each row's place is its index, at which it's exactly on time.
  spec places = List.filled_by(untimed.size, index => index)
  spec steps = faithful.steps_of(untimed, interval)
  prove every index in 0..untimed.size { steps[..index].sum() == index * interval }
  proof faithful.these_places_lay_it_out(places, readings, untimed, interval)
  Pasted { record: Record { readings, interval } }
}

// A step between times that's longer than the interval leaves a gap.
fn space_by_time(timed: [Row]) -> Pasted fails Problem {
  claim if succeeds {
    faithful.is_laid_out(result.record.readings, timed, result.record.interval)
  }

  claim if succeeds {
    faithful.keeps_time(faithful.steps_of(timed, result.record.interval), result.record.interval)
  }

  steps = steps_between(timed)
  if steps.find_where(step => step <= 0) is some(i) {
    if spacing.is_faster_than_its_times(steps) { fail Problem.too_coarse }
    fail Problem.out_of_order(timed[i + 1].line)
  }

  // Outages can throw off the usual interval. If nothing else fits either, its problem is given.
  usual = spacing.find_interval(steps)
  space_at(record.interval_near(usual) else usual, timed, steps) catch problem {
    if problem == :too_coarse { fail problem }
    for guess in spacing.second_guesses(steps) {
      // If only the clock was wrong, putting it right mustn't add a gap or close one.
      if problem is :adrift(tried) and not spacing.has_same_jumps(steps, tried, guess) { continue }
      return space_at(guess, timed, steps) catch _ { continue }
    }

    fail problem
  }
}

fn space_at(micros: Int, timed: [Row], steps: [Int]) -> Pasted fails Problem {
  proved require steps.size == timed.size - 1 and every step in steps { step > 0 }
  proved require every i, step in steps { faithful.time_between(timed[i], timed[i + 1]) == step }
  claim if succeeds {
    faithful.is_laid_out(result.record.readings, timed, result.record.interval)
  }

  claim if succeeds {
    faithful.keeps_time(faithful.steps_of(timed, result.record.interval), result.record.interval)
  }

  interval = Interval.of(micros) else fail Problem.bad_interval(micros)
  if spacing.is_too_coarse(steps, interval) { fail Problem.too_coarse }
  if steps.find_where(step => spacing.slots_in(step, interval) == 0) is some(i) {
    fail Problem.too_close(timed[i + 1].line)
  }

  if not spacing.is_steady(steps, interval) { fail Problem.unsteady }
  places = placing.place(steps, interval) else fail Problem.adrift(interval)
  if places[steps.size] >= most_readings { fail Problem.too_long }
  readings = readings_at(places, timed)
  prove steps == faithful.steps_of(timed, interval)
  first = time_of(timed[0])
  clock_start = if first.style == :elapsed { 0 } else { first.micros.floor_mod(micros_per_day) }
  Pasted {
    record: Record { readings, interval, clock_start: clock_start / micros_per_second },
    has_doubtful_gaps: spacing.doubtful_count(steps, interval) > 1,
  }
}

fn readings_at(places: [Int], timed: [Row]) -> List<Int?> {
  proved require places.size == timed.size and places.first() == 0
  proved require every i in 1..places.size { places[i - 1] < places[i] }
  claim faithful.has_rows_at(result, timed, places)

  var readings = List<Int?>()
  for i, row in timed {
    invariant readings.size == if i == 0 { 0 } else { places[i - 1] + 1 }
    invariant every index in 0..i { faithful.is_in_place(readings, timed, places, index) }

    readings.grow_by(places[i] - readings.size, none)
    readings.push(row.height.reading())
  }

  readings
}

fn steps_between(timed: [Row]) -> List<Int> {
  claim result.size == max(timed.size - 1, 0)
  claim every i, step in result { faithful.time_between(timed[i], timed[i + 1]) == step }

  var steps = List<Int>()
  for i in 1..timed.size {
    (before, now) = (time_of(timed[i - 1]), time_of(timed[i]))
    var step = now.micros - before.micros

    // No time passes when the clocks are put forward or back.
    if now.zone is some(zone) and before.zone is some(earlier) { step -= zone - earlier }

    // A time of day with no date starts again at midnight.
    if now.style == :clock and step < -micros_per_day / 2 { step += micros_per_day }
    steps.push(step)
  }

  steps
}

fn time_of(row: Row) -> timestamps.Timestamp { row.time else panic("every row has a time") }

fn blank_stuck_runs(edit readings: [Int?], shortest: Size) {
  claim faithful.is_unstuck(readings, old readings, shortest)

  spec before = readings
  var start = 0
  for at in 1..readings.size + 1 {
    invariant readings.size == before.size
      and 0 <= start < at
      and (at <= before.size or start == before.size)
    invariant is_flat(before, start, min(at, before.size))
    invariant start == 0 or start == before.size or before[start - 1] != before[start]
    invariant every i in start..before.size { readings[i] == before[i] }
    invariant every i in 0..start {
      readings[i] == if is_stuck(before, i, shortest) { none } else { before[i] }
    }

    if at < readings.size and readings[at] == readings[start] { continue }

    // A run ends here, and its length settles all of its readings.
    prove every i in start..at { is_stuck(before, i, shortest) == (at - start >= shortest) } by {
      faithful.a_run_is_stuck_if_long(before, start, at, i, shortest)
    }

    if at - start >= shortest { readings[start..at].fill(none) }
    start = at
  }
}
