// A part of a record, which is the stretch between two times on the page's clock.
import ./launch
import ./record { Record, micros_per_second }
import ./spells { Spell }
import ./waves { Wave }

// `from` and `to` are in seconds since the first day's midnight, and are trimmed to the record. The
// part has the positions from `start` up to `end`.
pub data Part { from: Int, to: Int, start: Size, end: Size } where start <= end

pub fn Part.has(self, at: Int) -> Bool { @start <= at < @end }

// The clock says `from` or later at this reading, and doesn't yet say `to`.
pub spec fn is_read_between(record: Record, at: Int, from: Int, to: Int) -> Bool {
  spec time = record.clock_start * 1_000_000 + at * record.interval
  0 <= at < record.readings.size and from * 1_000_000 <= time < to * 1_000_000
}

pub fn whole(record: Record) -> Part {
  claim result.start == 0 and result.end == record.readings.size

  size = record.readings.size
  seconds = (size * record.interval).ceil_div(micros_per_second)

  // The last reading may last into a minute, or even a day, that has none of its own.
  end_of_minute = (record.clock_at(size - 1) / 60 + 1) * 60
  to = min(record.clock_start + seconds, end_of_minute)
  Part { from: record.clock_start, to, start: 0, end: size }
}

pub type Refusal = not_after | outside

pub fn choose(record: Record, from: Int, to: Int) -> Part fails Refusal {
  claim succeeds == any at: Int { is_read_between(record, at, from, to) }
  claim (fails :not_after) == (to <= from)
  claim if succeeds {
    every at: Int { result.has(at) == is_read_between(record, at, from, to) }
  }

  if to <= from { fail Refusal.not_after }
  part = between(record, from, to)
  if part.start == part.end { fail Refusal.outside }
  prove is_read_between(record, part.start, from, to)
  part
}

// It has no readings if it's outside the record.
pub fn between(record: Record, from: Int, to: Int) -> Part {
  proved require from <= to
  claim every at: Int { result.has(at) == is_read_between(record, at, from, to) }

  all = whole(record)
  Part {
    from: max(from, all.from),
    to: min(to, all.to),
    start: readings_before(record, from),
    end: readings_before(record, to),
  }
}

fn readings_before(record: Record, time: Int) -> Size {
  min(record.readings_in(max(time - record.clock_start, 0)), record.readings.size)
}

// The whole minutes that the page fills in as From and To.
pub fn Part.in_minutes(self) -> (Int, Int) { (@from / 60 * 60, @to.ceil_div(60) * 60) }

// This is a whole minute from 0:00 to 24:00, on one of the record's days.
spec fn can_be_given(record: Record, seconds: Int) -> Bool {
  (day, time) = record.day_and_time(seconds)
  1 <= day <= record.day_count()
    and 0 <= time <= 24 * 3600
    and time % 60 == 0
    and (day - 1) * 24 * 3600 + time == seconds
}

// By its claims, `choose` accepts these minutes and gives these readings.
spec fn can_be_chosen_again(record: Record, part: Part) -> Bool {
  (from, to) = part.in_minutes()
  can_be_given(record, from)
    and can_be_given(record, to)
    and is_read_between(record, part.start, from, to)
    and every at: Int { part.has(at) == is_read_between(record, at, from, to) }
}

// This covers the whole record, and any part that's chosen by its minutes, as an hour is.
pub proof fn what_is_filled_in_chooses_the_same(record: Record, from: Int, to: Int) {
  require record.readings.size > 0 and record.clock_start >= 0
  require from % 60 == 0 and to % 60 == 0

  claim if whole(record) returns part { can_be_chosen_again(record, part) }
  claim if choose(record, from, to) returns part { can_be_chosen_again(record, part) }
}

// A wave belongs to the part in which it begins, and keeps its height and its end.
pub fn Part.waves_of(self, all: [Wave]) -> [Wave] {
  proved require waves.are_in_order(all)
  claim result == all.filter(wave => @start <= wave.start < @end)

  first = all.partition_point(wave => wave.start < @start)
  all[first..all.partition_point(wave => wave.start < @end)]
}

// An edge never makes a lull of water that isn't one. A launch within a part's lull is clear of all
// the record's waves, including one that began before the part did.
pub proof fn a_lull_of_a_part_is_calm(
  all: [Wave],
  part: Part,
  limit: Int,
  lull: Spell,
  from: Int,
  to: Int,
) {
  require waves.are_in_order(all) and spells.is_spell(lull, part.waves_of(all), limit)
  require lull.kind == :lull and lull.start <= from < to <= lull.end

  claim launch.judge(all, limit, from, to) == :clear

  before = all.partition_point(wave => wave.start < part.start)
  in_whole = Spell { ..lull, first: before + lull.first, past: before + lull.past }
  launch.a_launch_in_a_lull_is_clear(all, limit, in_whole, from, to)
}
