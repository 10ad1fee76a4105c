// Why a record can't be opened, and how the page says so.
import ./record { most_readings }
import ./rows { Unit }

pub type Problem =
  | empty
  | too_large(Unit)
  | unreadable(line: Int, text: Text)
  | unlike_the_first(line: Int)
  | out_of_order(line: Int)
  | too_close(line: Int)
  | too_coarse
  | unsteady
  | bad_interval(micros: Int)
  | no_interval
  | too_long

pub fn Problem.message(self) -> Text {
  match self {
    :empty => "There are no readings here. Paste one height to a line, or a time and a height."
    :too_large(unit) =>
      "These heights are too large for {unit.name}. Check the unit under “Heights are in”."
    :unreadable(line, text) =>
      "Line {line} should be a height, or a time and a height, but it says “{text}”."
    :unlike_the_first(line) => "Line {line} isn't laid out like the first reading."
    :out_of_order(line) => "The time on line {line} isn't later than the one before it."
    :too_close(line) =>
      "Line {line} comes too soon after the one before it. Readings must be evenly spaced."
    :too_coarse =>
      "These times are uneven or too coarse, or many readings are missing. Tenths of a "
        + "second will do for up to 4 readings a second, and hundredths for up to 40."
    :unsteady =>
      "These readings speed up or slow down. They must be evenly spaced, so if the gauge changed "
        + "its rate, paste each part on its own."
    :bad_interval(micros) => "These readings are {F64(micros) / 1e6} s apart. To show waves, they must be 0.02 to 2 s apart."
    :no_interval => "These readings have no times, so give from 0.5 to 50 readings per second."
    :too_long => "This record is too long. It can have up to {most_readings.with_commas()} readings, counting the gaps."
  }
}
