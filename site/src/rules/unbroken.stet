// Carries a lull's length, and the rule that it has no missing data, back to the rows that were
// pasted.
import ./faithful { are_places_for, has_rows_at, is_laid_out, steps_of, time_between }
import ./record { Record }
import ./rows { Row }
import ./sea { Sea }
import ./spells { Spell }

// The readings of `stretch` are those of the rows from `first` on, one after another. Each of those
// rows has a height, and came less than an interval and a half after the one before.
pub spec fn comes_from(stretch: [Int?], all: [Row], first: Int, interval: Int) -> Bool {
  0 <= first <= all.size - stretch.size
    and (every i, reading in stretch {
      all[first + i].height is :measured(height) and reading == height
    })
    and every i in first + 1..first + stretch.size {
      if time_between(all[i - 1], all[i]) is some(step) { 2 * step < 3 * interval }
    }
}

// These rows are those of the lull, up to the crossing that ends it, and they took about as long as
// the lull is said to.
pub spec fn is_lull_from(lull: Spell, record: Record, all: [Row], first: Int) -> Bool {
  lull.start <= lull.end < record.readings.size
    and comes_from(record.readings[lull.start..lull.end + 1], all, first, record.interval)
    and faithful.is_about(
      (lull.end - lull.start) * record.interval,
      steps_of(all, record.interval)[first..first + lull.end - lull.start].sum(),
    )
}

pub proof fn a_lull_has_all_its_rows(all: [Row], sea: Sea, limit: Int, lull: Spell) {
  require faithful.is_record_of(sea.record, all)
  require spells.is_spell(lull, sea.waves, limit) and lull.kind == :lull

  claim any first in 0..all.size { is_lull_from(lull, sea.record, all, first) }

  (readings, interval) = (sea.record.readings, sea.record.interval)
  last = all.find_last_where(row => row.height is :measured(_)) else return
  prove every at in lull.start..lull.end { readings[at] is not none } by {
    spells.a_lull_is_calm(sea, limit, lull, at)
  }

  prove lull.start < lull.end < readings.size and readings[lull.end] is not none
  prove every placed: List<Int?> {
    if is_laid_out(placed, all[..last + 1], interval)
        and faithful.is_unstuck(readings, placed, 10_000_000.ceil_div(interval)) {
      any first in 0..all.size { is_lull_from(lull, sea.record, all, first) }
    }
  } by {
    prove readings[lull.start..lull.end + 1] == placed[lull.start..lull.end + 1]
    prove every places: List<Int> {
      if are_places_for(places, steps_of(all[..last + 1], interval), interval)
          and has_rows_at(placed, all[..last + 1], places) {
        any first in 0..all.size { is_lull_from(lull, sea.record, all, first) }
      }
    } by {
      row = row_at(places, last, lull.start)
      rows_follow_on(placed, all[..last + 1], places, interval, row, lull.start, lull.end + 1)
      rows_keep_time(all, last, interval, row, row + lull.end - lull.start)
    }
  }
}

proof fn rows_keep_time(all: [Row], last: Int, interval: Int, from: Int, to: Int) {
  require interval > 0 and 0 <= from <= to <= last < all.size
  require faithful.keeps_time(steps_of(all[..last + 1], interval), interval)
  require every i in from + 1..=to {
    if time_between(all[i - 1], all[i]) is some(step) { 2 * step < 3 * interval }
  }

  claim faithful.is_about((to - from) * interval, steps_of(all, interval)[from..to].sum())

  // None of these steps is a gap, so they're one of the runs that keep time.
  steps = steps_of(all[..last + 1], interval)
  prove every i in from..to { 2 * steps[i] < 3 * interval }
}

// The first row whose place is `at` or later, given that the row at `last` has such a place.
spec fn row_at(places: [Int], last: Int, at: Int) -> Int {
  require 0 <= last < places.size and at <= places[last]
  claim 0 <= result <= last
  claim at <= places[result] and (result == 0 or places[result - 1] < at)

  if last == 0 or places[last - 1] < at { last } else { row_at(places, last - 1, at) }
}

proof fn rows_follow_on(
  placed: [Int?],
  all: [Row],
  places: [Int],
  interval: Int,
  first: Int,
  from: Int,
  to: Int,
) {
  require are_places_for(places, steps_of(all, interval), interval)
  require has_rows_at(placed, all, places)
  require 0 <= from < to <= placed.size and every at in from..to { placed[at] is not none }
  require 0 <= first < all.size
  require from <= places[first] and (first == 0 or places[first - 1] < from)

  claim comes_from(placed[from..to], all, first, interval)
  claim places[first + to - from - 1] == to - 1

  if to - 1 > from {
    rows_follow_on(placed, all, places, interval, first, from, to - 1)
  }
}
