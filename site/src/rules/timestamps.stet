// Reads the time in a row of a pasted record, or at the edge of a part.
import time
import ./record { micros_per_second }

pub const micros_per_day = 86_400 * micros_per_second

// A timestamp is a number of seconds, a time of day, or a date with a time of day.
pub type Style = elapsed | clock | dated

// `micros` is the time as it was written. `zone` is how far that's ahead of UTC, if it says.
pub data Timestamp { style: Style, micros: Int, zone: Int? = none }

pub fn parse(text: Str) -> Timestamp? {
  if not text.has(':') {
    return Timestamp { style: :elapsed, micros: try parse_seconds(text) }
  }

  (day, rest) = text.cut(if text.has('T') { 'T' } else { ' ' })
  clock = rest else return Timestamp { style: :clock, micros: try parse_clock(text) }
  midnight = (try time.Date.parse(day)).day_number() * micros_per_day
  zoned = clock.trim()
  local = without_zone(zoned)
  Timestamp {
    style: :dated,
    micros: midnight + (try parse_clock(local)),
    zone: parse_zone(zoned[local.size..]),
  }
}

fn without_zone(clock: Str) -> Str { clock.cut('Z').0.cut('+').0.cut('-').0 }

// Reads a zone such as Z, -07, -0700 or -07:00.
fn parse_zone(text: Str) -> Int? {
  if text == "Z" { return 0 }
  digits = text.replace(":", "")
  number = try digits.to_int()
  if digits.size > 5 { return none }
  minutes = if digits.size <= 3 { number * 60 } else { number / 100 * 60 + number % 100 }
  minutes * 60 * micros_per_second
}

fn parse_clock(text: Str) -> Int? {
  [hours, minutes, seconds] = text.split(':').list() else return none
  (hour, minute) = (try hours.parse_digits(10), try minutes.parse_digits(10))
  micros = try parse_seconds(seconds)
  if hour > 23 or minute > 59 or not 0 <= micros < 60 * micros_per_second { return none }
  (Int(hour) * 60 + Int(minute)) * 60 * micros_per_second + micros
}

// Reads a whole minute, from 0:00 to 24:00, as seconds since midnight.
pub fn parse_minute(text: Str) -> Int? {
  [hours, minutes] = text.trim().split(':').list() else return none
  (hour, minute) = (try hours.parse_digits(10), try minutes.parse_digits(10))
  if minutes.size != 2 or minute > 59 or hour > 24 or (hour == 24 and minute > 0) { return none }
  (Int(hour) * 60 + Int(minute)) * 60
}

// The bounds leave room for a Unix time, and keep every difference between two times in range.
fn parse_seconds(text: Str) -> Int? {
  seconds = try text.to_float()
  if not seconds.abs() < 1e11 { return none }
  (seconds * F64(micros_per_second)).round().to_int()
}
