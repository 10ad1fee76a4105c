// How heights and times are written on the page.
import ./rules/parts { Part }
import ./rules/record { Record }

// It rounds up to the centimetre, so a wave that's over the limit never reads the same as the
// limit.
pub fn in_metres(millimetres: Int) -> Text {
  centimetres = millimetres.ceil_div(10)
  "{centimetres / 100}.{(centimetres % 100).zero_pad(2)}"
}

pub fn metres(millimetres: Int) -> Text { "{in_metres(millimetres)} m" }

pub fn duration(seconds: Int) -> Text {
  if seconds < 120 { return "{seconds} s" }
  if seconds < 3600 { return in_two_units(seconds / 60, "min", seconds % 60, "s") }
  in_two_units(seconds / 3600, "h", seconds % 3600 / 60, "min")
}

fn in_two_units(large: Int, large_unit: Str, small: Int, small_unit: Str) -> Text {
  if small == 0 { "{large} {large_unit}" } else { "{large} {large_unit} {small} {small_unit}" }
}

// How long this many of a record's readings last.
pub fn length(record: Record, count: Int) -> Text { duration(record.whole_seconds(count)) }

// What the clock said at one of a record's readings.
pub fn clock(record: Record, at: Int) -> Text {
  seconds = record.clock_at(at)
  "{hour_and_minute(seconds)}:{(seconds % 60).zero_pad(2)}"
}

// The same, with its day if the record passes midnight.
pub fn clock_and_day(record: Record, at: Int) -> Text {
  on_day(record, clock(record, at), record.day_and_time(record.clock_at(at)).0)
}

pub fn hour_and_minute(seconds: Int) -> Text {
  "{seconds / 3600 % 24}:{(seconds / 60 % 60).zero_pad(2)}"
}

// It only has seconds if they aren't zero, and the end of a day is 24:00.
pub fn time_of_day(seconds: Int) -> Text {
  minute = "{seconds / 3600}:{(seconds / 60 % 60).zero_pad(2)}"
  if seconds % 60 == 0 { minute } else { "{minute}:{(seconds % 60).zero_pad(2)}" }
}

// A time on the record's clock, with its day if the record passes midnight.
pub fn moment(record: Record, seconds: Int) -> Text {
  (day, time) = record.day_and_time(seconds)
  on_day(record, time_of_day(time), day)
}

fn on_day(record: Record, time: Str, day: Int) -> Text {
  if record.day_count() == 1 { time } else { "{time} on day {day}" }
}

pub fn stretch(record: Record, part: Part) -> Text {
  "{moment(record, part.from)} to {moment(record, part.to)}"
}

expect metres(1000) == "1.00 m" and metres(1001) == "1.01 m" and metres(50) == "0.05 m"
expect duration(119) == "119 s" and duration(120) == "2 min" and duration(125) == "2 min 5 s"
expect duration(3600) == "1 h" and duration(5459) == "1 h 30 min"
expect clock(Record { readings: [], interval: 500_000, clock_start: 86_399 }, 125) == "0:01:01"
