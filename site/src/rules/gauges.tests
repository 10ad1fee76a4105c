// Writes what a gauge would log, and reads it as the page does, for the tests of pasted records.
import ./pasted
import ./problem { Problem }
import ./record { Record }
import ./rows { Unit }
import ./timestamps

pub fn in_metres(text: Str) -> Record fails Problem { pasted.read(text, :metres, 250_000).record }

pub fn message_for(text: Str, unit: Unit = :metres) -> Text {
  _ = pasted.read(text, unit, 250_000) catch problem { return problem.message() }
  "It opens."
}

// The text of a record with a reading at each of these milliseconds.
pub fn timed(times: [Int]) -> Text {
  List.filled_by(times.size, at => "{F64(times[at]) / 1000.0},{at % 7}").join("\n")
}

pub type Rounding = half_up | half_even | cut_short

// How a gauge's times are written. `start` is the first of them, in milliseconds after 23:59:00, so
// that most records pass midnight.
pub data Writing { style: timestamps.Style, rounding: Rounding, start: u16 }

fn Writing.time(self, micros: Int, tick: Int) -> Text {
  exact = 86_340_000_000 + Int(@start) * 1000 + micros
  goes_up = match @rounding {
    :half_up => exact % tick * 2 >= tick
    :half_even => exact % tick * 2 + exact / tick % 2 > tick
    :cut_short => false
  }

  shown = (exact / tick + if goes_up { 1 } else { 0 }) * tick
  (second, fraction) = (shown / 1_000_000, (shown % 1_000_000).zero_pad(6))
  clock = "{second / 3600 % 24}:{second / 60 % 60}:{(second % 60).zero_pad(2)}.{fraction}"
  match @style {
    :elapsed => "{second}.{fraction}"
    :clock => clock
    :dated => "2026-07-0{1 + second / 86_400} {clock}"
  }
}

// A gauge that takes this many readings in this many seconds.
pub data Rate { readings: Int, seconds: Int }

// The text of a record whose times are rounded to `tick` microseconds.
pub fn written(readings: [Int?], rate: Rate, writing: Writing, tick: Int) -> Text {
  var text = ""
  for at, reading in readings {
    time = writing.time(at * rate.seconds * 1_000_000 / rate.readings, tick)
    if reading is some(height) { text.add("{time},{height / 1000}\n") }
  }

  text
}

pub fn readings_where(is_kept: [Bool]) -> List<Int?> {
  List.filled_by(is_kept.size, at => if is_kept[at] { some(at % 7 * 1000) } else { none })
}

pub type Lost = Int where 1 <= it <= 40
pub type Kept = Int where 4 <= it <= 60
pub type Outages = List<(Lost, Kept)> where it.size <= 8

// There's one good stretch, since it takes that to tell a rate from those next to it.
pub fn readings_with(outages: Outages) -> List<Int?> {
  var is_kept = List.filled(300, true)
  for (lost, kept) in outages {
    is_kept += List.filled(lost, false) + List.filled(kept, true)
  }

  readings_where(is_kept)
}

// The milliseconds between a gauge's readings.
pub type Pace = Int where 500 <= it <= 1400
