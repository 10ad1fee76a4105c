// Why a record can't be opened, and how the page says so.
import ./record { most_readings }
import ./rows { Unit }

pub const most_bytes = 40_000_000

pub type Problem =
  | empty
  | too_large(Unit)
  | unreadable(line: Int, text: Text)
  | unlike_the_first(line: Int)
  | out_of_order(line: Int)
  | too_close(line: Int)
  | too_coarse
  | unsteady
  | bad_interval(micros: Int)
  | no_interval
  | too_long
  | no_wave(has_doubtful_gaps: Bool)

const too_coarse_words =
  "These times are uneven or too coarse, or many readings are missing. Tenths "
    + "of a second will do for up to 4 readings a second, and hundredths for up to 40."

const no_wave_words =
  "There's no complete wave in these readings. The water has to rise through its "
    + "mean level twice, with nothing missing in between."

pub fn Problem.message(self) -> Text {
  match self {
    :empty => "There are no readings here. Paste one height to a line, or a time and a height."
    :too_large(unit) =>
      "These heights are too large for {unit.name}. Check the unit under “Heights are in”."
    :unreadable(line, text) =>
      "Line {line} should be a height, or a time and a height, but it says “{text}”."
    :unlike_the_first(line) => "Line {line} isn't laid out like the first reading."
    :out_of_order(line) => "The time on line {line} isn't later than the one before it."
    :too_close(line) =>
      "Line {line} comes too soon after the one before it. Readings must be evenly spaced."
    :too_coarse => too_coarse_words
    :unsteady =>
      "These readings speed up or slow down. They must be evenly spaced, so if the gauge changed "
        + "its rate, paste each part on its own."
    :bad_interval(micros) => "These readings are {F64(micros) / 1e6} s apart. To show waves, they must be 0.02 to 2 s apart."
    :no_interval => "These readings have no times, so give from 0.5 to 50 readings per second."
    :too_long => "This record is too long. It can have up to {most_readings.with_commas()} readings, counting the gaps."
    :no_wave(false) => no_wave_words
    :no_wave(true) => "{no_wave_words} {too_coarse_words}"
  }
}

pub type FileProblem = too_many_bytes | not_read | in_its_text(Problem)

pub fn FileProblem.message(self, name: Str) -> Text {
  match self {
    :too_many_bytes => "{name} is too large. A file can be up to {most_bytes / 1_000_000} MB."
    :not_read => "{name} couldn't be read."
    :in_its_text(problem) => "{name}: {problem.message()}"
  }
}
