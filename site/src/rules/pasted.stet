// Turns pasted text into an evenly spaced record. Wherever the gauge can't be trusted, the record
// has a gap, so that it's never mistaken for calm water.
import ./coarse_times
import ./faithful
import ./problem { Problem }
import ./rate { Layout }
import ./record { Interval, NominalInterval, Record, micros_per_second, most_readings }
import ./rows { Row, Unit }
import ./spacing
import ./stuck_gauge { blank_stuck_runs, stuck_seconds }
import ./timestamps { micros_per_day }

// `has_doubtful_gaps` says that several of its gaps might only come from rounding the times.
pub data Pasted { record: Record, has_doubtful_gaps: Bool = false }

// `interval` is only used if the text has no times.
pub fn read(text: Str, unit: Unit, interval: NominalInterval?) -> Pasted fails Problem {
  claim if succeeds { faithful.is_record_of(result.record, rows.parse(text, unit)) }

  // A column of good heights always opens, and at the rate that was given.
  claim if rows.parse(text, unit) returns column
      and faithful.is_plain_column(column)
      and interval is some(given) {
    succeeds and result.record.interval == given
  }

  found = rows.parse(text, unit) catch bad { fail Problem.unreadable(bad.line, bad.text) }
  has_large = found.any(row => row.height == :too_large)
  last = found.find_last_where(row => row.height is :measured(_)) else {
    fail if has_large { Problem.too_large(unit) } else { Problem.empty }
  }

  measured = found[..last + 1]
  if measured.size > most_readings { fail Problem.too_long }
  if measured.first_where(row => row.time?.style != measured[0].time?.style) is some(odd) {
    fail Problem.unlike_the_first(odd.line)
  }

  var made = if measured[0].time is none or measured.size == 1 {
    space_evenly(measured, interval else fail Problem.no_interval)
  } else {
    space_by_time(measured)
  }

  blank_stuck_runs(edit made.record.readings, made.record.readings_in(stuck_seconds))
  if has_large and made.record.readings.all(it => it is none) { fail Problem.too_large(unit) }
  made
}

fn space_evenly(untimed: [Row], interval: Interval) -> Pasted {
  proved require untimed.size > 0
  proved require every index in 1..untimed.size { untimed[index].time is none }
  claim result.record.interval == interval
  claim faithful.is_laid_out(result.record.readings, untimed, interval)
  claim faithful.keeps_time(faithful.steps_of(untimed, interval), interval)

  readings = untimed.map(row => row.height.reading())

  // Each row's place is its index, at which it's exactly on time.
  spec places = List.filled_by(untimed.size, index => index)
  spec steps = faithful.steps_of(untimed, interval)
  prove every index in 0..untimed.size { steps[..index].sum() == index * interval }
  proof faithful.these_places_lay_it_out(places, readings, untimed, interval)
  Pasted { record: Record { readings, interval } }
}

// A step between times that's longer than the interval leaves a gap.
fn space_by_time(timed: [Row]) -> Pasted fails Problem {
  proved require timed.size > 1
  claim if succeeds {
    faithful.is_laid_out(result.record.readings, timed, result.record.interval)
  }

  claim if succeeds {
    faithful.keeps_time(faithful.steps_of(timed, result.record.interval), result.record.interval)
  }

  steps = spacing.steps_between(timed)
  Layout { interval, places } = rate.choose(steps, timed)
  readings = readings_at(places, timed)
  prove steps == faithful.steps_of(timed, interval)
  first = spacing.time_of(timed[0])
  clock_start = if first.style == :elapsed { 0 } else { first.micros.floor_mod(micros_per_day) }
  Pasted {
    record: Record { readings, interval, clock_start: clock_start / micros_per_second },
    has_doubtful_gaps: coarse_times.doubtful_count(steps, interval) > 1,
  }
}

fn readings_at(places: [Int], timed: [Row]) -> List<Int?> {
  proved require places.size == timed.size and places.first() == 0
  proved require every i in 1..places.size { places[i - 1] < places[i] }
  claim faithful.has_rows_at(result, timed, places)

  var readings = List<Int?>()
  for i, row in timed {
    invariant readings.size == if i == 0 { 0 } else { places[i - 1] + 1 }
    invariant every index in 0..i { faithful.is_in_place(readings, timed, places, index) }

    readings.grow_by(places[i] - readings.size, none)
    readings.push(row.height.reading())
  }

  readings
}
