// What it means for a record to be true to the rows that were pasted. pasted.stet is proved against
// this, so it mustn't call the code there.
import ./record { Record }
import ./rows { Row }

// The record ends at the last row that has a height. Up to there each row is in its place and the
// record keeps their time, and then every stretch of 10 seconds with the very same reading is
// blanked.
pub spec fn is_record_of(record: Record, all: [Row]) -> Bool {
  all.find_last_where(row => row.height is :measured(_)) is some(last)
    and keeps_time(steps_of(all[..last + 1], record.interval), record.interval)
    and any placed: List<Int?> {
      is_laid_out(placed, all[..last + 1], record.interval)
        and is_unstuck(record.readings, placed, 10_000_000.ceil_div(record.interval))
    }
}

pub spec fn is_plain_column(all: [Row]) -> Bool {
  all.size <= 400_000
    and (any row in all { row.height is :measured(_) })
    and every row in all { row.time is none and row.height != :too_large }
}

// No two rows are less than half an interval apart, and there's a place for each.
pub spec fn is_laid_out(readings: [Int?], all: [Row], interval: Int) -> Bool {
  steps = steps_of(all, interval)
  (every step in steps { interval <= 2 * step }) and any places: List<Int> {
    are_places_for(places, steps, interval) and has_rows_at(readings, all, places)
  }
}

pub proof fn these_places_lay_it_out(
  places: List<Int>,
  readings: [Int?],
  all: [Row],
  interval: Int,
) {
  require every step in steps_of(all, interval) { interval <= 2 * step }
  require are_places_for(places, steps_of(all, interval), interval)
  require has_rows_at(readings, all, places)

  claim is_laid_out(readings, all, interval)
}

// Each row has a place of its own, and all the places in between are missing.
pub spec fn has_rows_at(readings: [Int?], all: [Row], places: [Int]) -> Bool {
  places.size == all.size
    and places.last() == readings.size - 1
    and every index in 0..all.size { is_in_place(readings, all, places, index) }
}

pub spec fn is_in_place(readings: [Int?], all: [Row], places: [Int], index: Int) -> Bool {
  require 0 <= index < all.size and index < places.size

  (earlier, place) = (if index == 0 { -1 } else { places[index - 1] }, places[index])
  -1 <= earlier < place < readings.size
    and readings[place] == height_of(all[index])
    and every at in earlier + 1..place { readings[at] is none }
}

// Every row is on time, and has a gap before it exactly if its step is an interval and a half or
// more.
pub spec fn are_places_for(places: [Int], steps: [Int], interval: Int) -> Bool {
  places.size == steps.size + 1
    and places[0] == 0
    and (every i, place in places { is_on_time(place, steps[..i].sum(), interval) })
    and every i, step in steps {
      if 2 * step < 3 * interval {
        places[i + 1] == places[i] + 1
      } else {
        places[i + 1] > places[i] + 1
      }
    }
}

// A row in this place is shown within 5 s of its `time`, counting from the first row.
pub spec fn is_on_time(place: Int, time: Int, interval: Int) -> Bool {
  time - 5_000_000 <= place * interval <= time + 5_000_000
}

// A time of day that goes back by more than 12 hours is the next day's.
pub spec fn time_between(earlier: Row, later: Row) -> Int? {
  (some(from), some(to)) = (earlier.time, later.time) else return none
  apart = match (from.zone, to.zone) {
    (some(from_zone), some(to_zone)) => (to.micros - to_zone) - (from.micros - from_zone)
    else => to.micros - from.micros
  }

  hour = 3_600_000_000
  if to.style == :clock and apart < -12 * hour { apart + 24 * hour } else { apart }
}

// The time from each row to the next. Without times, it's the interval that was given.
pub spec fn steps_of(all: [Row], interval: Int) -> [Int] {
  claim result.size == max(all.size - 1, 0)
  claim every i, step in result { step == (time_between(all[i], all[i + 1]) else interval) }

  range_list(0, max(all.size - 1, 0)).map(i => time_between(all[i], all[i + 1]) else interval)
}

// Any run of steps with no gap among them lasts about as long in the record as it really did.
pub spec fn keeps_time(steps: [Int], interval: Int) -> Bool {
  every to in 0..=steps.size {
    every from in 0..=to {
      if every i in from..to { 2 * steps[i] < 3 * interval } {
        is_about((to - from) * interval, steps[from..to].sum())
      }
    }
  }
}

// The time that's `shown` is out by no more than a second, and a hundredth of itself.
pub spec fn is_about(shown: Int, real: Int) -> Bool {
  -shown <= 100 * (shown - real + 1_000_000) and 100 * (shown - real - 1_000_000) <= shown
}

pub spec fn height_of(row: Row) -> Int? {
  match row.height {
    :measured(millimetres) => millimetres
    :missing | :too_large => none
  }
}

// At least `shortest` readings in a row are the very same, and this is one of them.
pub spec fn is_stuck(readings: [Int?], at: Int, shortest: Int) -> Bool {
  require 0 <= at < readings.size

  any from in 0..=at {
    any to in at + 1..=readings.size { to - from >= shortest and is_flat(readings, from, to) }
  }
}

pub spec fn is_flat(readings: [Int?], from: Int, to: Int) -> Bool {
  require 0 <= from and to <= readings.size

  every at in from..to { readings[at] == readings[from] }
}

// Every stuck reading has become a gap, and all else is as it was.
pub spec fn is_unstuck(after: [Int?], before: [Int?], shortest: Int) -> Bool {
  after.size == before.size and every at, reading in after {
    reading == if is_stuck(before, at, shortest) { none } else { before[at] }
  }
}

pub proof fn a_run_is_stuck_if_long(readings: [Int?], from: Int, to: Int, at: Int, shortest: Int) {
  require 0 <= from <= at < to <= readings.size and is_flat(readings, from, to)
  require from == 0 or readings[from - 1] != readings[from]
  require to == readings.size or readings[to] != readings[from]

  claim is_stuck(readings, at, shortest) == (to - from >= shortest)
}
