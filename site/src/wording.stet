// How heights and times are written on the page.
//
// A time is given either as a position, which is the index of a reading, or as seconds on the
// record's clock. A wrapped time starts again from 0:00 at each midnight.
import ./rules/parts { Part }
import ./rules/record { Record }

// It rounds up to the centimetre, so a wave that's over the limit never reads the same as the
// limit.
pub fn in_metres(millimetres: Int) -> Text {
  centimetres = millimetres.ceil_div(10)
  "{centimetres / 100}.{(centimetres % 100).zero_pad(2)}"
}

pub fn metres(millimetres: Int) -> Text { "{in_metres(millimetres)} m" }

pub fn duration(seconds: Int) -> Text {
  if seconds < 120 { return "{seconds} s" }
  if seconds < 3600 { return in_two_units(seconds / 60, "min", seconds % 60, "s") }
  in_two_units(seconds / 3600, "h", seconds % 3600 / 60, "min")
}

fn in_two_units(large: Int, large_unit: Str, small: Int, small_unit: Str) -> Text {
  if small == 0 { "{large} {large_unit}" } else { "{large} {large_unit} {small} {small_unit}" }
}

// How long this many of a record's readings last.
pub fn length(record: Record, count: Int) -> Text { duration(record.whole_seconds(count)) }

// As in 0:01:00. It always has seconds.
pub fn position_as_wrapped_time(record: Record, at: Int) -> Text {
  seconds = record.clock_at(at)
  "{seconds_as_wrapped_minute(seconds)}:{(seconds % 60).zero_pad(2)}"
}

// The same, with its day if the record passes midnight.
pub fn position_as_day_and_time(record: Record, at: Int) -> Text {
  on_day(record, position_as_wrapped_time(record, at), record.day_and_time(record.clock_at(at)).0)
}

// As in 0:01.
pub fn seconds_as_wrapped_minute(seconds: Int) -> Text {
  "{seconds / 3600 % 24}:{(seconds / 60 % 60).zero_pad(2)}"
}

// For seconds into one day, whose end is 24:00. It only has seconds if they aren't zero.
pub fn seconds_as_unwrapped_time(seconds: Int) -> Text {
  minute = "{seconds / 3600}:{(seconds / 60 % 60).zero_pad(2)}"
  if seconds % 60 == 0 { minute } else { "{minute}:{(seconds % 60).zero_pad(2)}" }
}

// The same for any of the record's days, with that day if the record passes midnight.
pub fn seconds_as_day_and_time(record: Record, seconds: Int) -> Text {
  (day, time) = record.day_and_time(seconds)
  on_day(record, seconds_as_unwrapped_time(time), day)
}

fn on_day(record: Record, time: Str, day: Int) -> Text {
  if record.day_count() == 1 { time } else { "{time} on day {day}" }
}

pub fn stretch(record: Record, part: Part) -> Text {
  "{seconds_as_day_and_time(record, part.from)} to {seconds_as_day_and_time(record, part.to)}"
}

expect metres(1000) == "1.00 m" and metres(1001) == "1.01 m" and metres(50) == "0.05 m"
expect duration(119) == "119 s" and duration(120) == "2 min" and duration(125) == "2 min 5 s"
expect duration(3600) == "1 h" and duration(5459) == "1 h 30 min"

expect position_as_wrapped_time(
  Record { readings: [], interval: 500_000, clock_start: 86_399 },
  125,
) == "0:01:01"

expect seconds_as_wrapped_minute(86_400) == "0:00" and seconds_as_unwrapped_time(86_400) == "24:00"
