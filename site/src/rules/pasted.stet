// Turns pasted text into an evenly spaced record. Wherever the gauge can't be trusted, the record
// has a gap, so that it's never mistaken for calm water.
import ./record { Interval, Record, micros_per_second }
import ./rows { Row, Unit }
import ./spacing
import ./timestamps { micros_per_day }

// This is a little over a day, at four readings a second.
pub const most_readings = 400_000

// A gauge that gives the very same reading for this many seconds is stuck.
const stuck_seconds = 30

pub type Problem =
  | empty
  | too_large(Unit)
  | unreadable(line: Int, text: Text)
  | unlike_the_first(line: Int)
  | out_of_order(line: Int)
  | too_close(line: Int)
  | too_coarse
  | bad_interval(micros: Int)
  | no_interval
  | too_long

pub fn Problem.message(self) -> Text {
  match self {
    :empty => "There are no readings here. Paste one height to a line, or a time and a height."
    :too_large(unit) =>
      "These heights are too large for {unit.name}. Check the unit under “Heights are in”."
    :unreadable(line, text) =>
      "Line {line} should be a height, or a time and a height, but it says “{text}”."
    :unlike_the_first(line) => "Line {line} isn't laid out like the first reading."
    :out_of_order(line) => "The time on line {line} isn't later than the one before it."
    :too_close(line) =>
      "Line {line} comes too soon after the one before it. Readings must be evenly spaced."
    :too_coarse =>
      "These times are uneven or too coarse, or many readings are missing. Tenths of a "
        + "second will do for up to 4 readings a second, and hundredths for up to 40."
    :bad_interval(micros) => "These readings are {F64(micros) / 1e6} s apart. To show waves, they must be 0.02 to 2 s apart."
    :no_interval => "These readings have no times, so give from 0.5 to 50 readings per second."
    :too_long => "This record is too long. It can have up to {most_readings.with_commas()} readings, counting the gaps."
  }
}

// `has_doubtful_gaps` says that several of its gaps might only come from rounding the times.
pub data Pasted { record: Record, has_doubtful_gaps: Bool = false }

// `interval` is only used if the text has no times.
pub fn read(text: Str, unit: Unit, interval: Interval?) -> Pasted fails Problem {
  found = rows.parse(text, unit) catch bad { fail Problem.unreadable(bad.line, bad.text) }
  has_large = found.any(row => row.height == :too_large)
  last = found.find_last_where(row => row.height is :measured(_)) else {
    fail if has_large { Problem.too_large(unit) } else { Problem.empty }
  }

  measured = found[..last + 1]
  if measured.size > most_readings { fail Problem.too_long }
  if measured.first_where(row => row.time?.style != measured[0].time?.style) is some(odd) {
    fail Problem.unlike_the_first(odd.line)
  }

  var made = if measured[0].time is none or measured.size == 1 {
    readings = measured.map(row => row.height.reading())
    Pasted { record: Record { readings, interval: interval else fail Problem.no_interval } }
  } else {
    space_by_time(measured)
  }

  blank_stuck_runs(edit made.record.readings, made.record.readings_in(stuck_seconds))
  if has_large and made.record.readings.all(it => it is none) { fail Problem.too_large(unit) }
  made
}

// A step between times that's longer than the interval leaves a gap.
fn space_by_time(timed: [Row]) -> Pasted fails Problem {
  steps = steps_between(timed)
  if steps.find_where(step => step <= 0) is some(i) {
    if spacing.is_faster_than_its_times(steps) { fail Problem.too_coarse }
    fail Problem.out_of_order(timed[i + 1].line)
  }

  usual = spacing.find_interval(steps)
  interval = Interval.of(usual) else fail Problem.bad_interval(usual)
  if spacing.is_too_coarse(steps, interval) { fail Problem.too_coarse }
  var readings: List<Int?> = [timed[0].height.reading()]
  for i, step in steps {
    slots = spacing.slots_in(step, interval)
    if slots == 0 { fail Problem.too_close(timed[i + 1].line) }
    if readings.size + slots > most_readings { fail Problem.too_long }
    readings.grow_by(slots - 1, none)
    readings.push(timed[i + 1].height.reading())
  }

  first = time_of(timed[0])
  clock_start = if first.style == :elapsed { 0 } else { first.micros.floor_mod(micros_per_day) }
  Pasted {
    record: Record { readings, interval, clock_start: clock_start / micros_per_second },
    has_doubtful_gaps: spacing.doubtful_count(steps, interval) > 1,
  }
}

fn steps_between(timed: [Row]) -> List<Int> {
  var steps = List<Int>()
  for i in 1..timed.size {
    (before, now) = (time_of(timed[i - 1]), time_of(timed[i]))
    var step = now.micros - before.micros

    // A time of day with no date starts again at midnight.
    if now.style == :clock and step < -micros_per_day / 2 { step += micros_per_day }
    steps.push(step)
  }

  steps
}

fn time_of(row: Row) -> timestamps.Timestamp { row.time else panic("every row has a time") }

fn blank_stuck_runs(edit readings: [Int?], shortest: Size) {
  var start = 0
  for at in 1..=readings.size {
    if at < readings.size and readings[at] == readings[start] { continue }
    if at - start >= shortest { readings[start..at].fill(none) }
    start = at
  }
}
