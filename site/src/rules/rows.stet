// Reads the lines of a pasted record, each of which has a height and perhaps a time.
import ./timestamps { Timestamp }

// Loggers write a number such as 99, -999 or 9999 when they have no reading. No tide is as much as
// `missing_from`, so anything that large is taken for such a code.
pub table Unit | millimetres: F64 | missing_from: F64 {
  metres       | 1000.0           | 99.0
  centimetres  | 10.0             | 9900.0
  feet         | 304.8            | 99.0
}

// A height that's too large may be a logger's code, or may be in another unit.
pub type Height = measured(millimetres: Int) | missing | too_large

pub fn Height.reading(self) -> Int? {
  if self is :measured(millimetres) { millimetres } else { none }
}

pub data Row { line: Int, time: Timestamp?, height: Height }

pub data Unreadable { line: Int, text: Text }

const words_for_missing: List<Text> = ["", "-", "na", "n/a", "nan", "null", "mm"]

// Comments and a heading are skipped. But once a single column has begun, a blank line is a missing
// reading, and so is one that begins with #, since a comment can't be told from a spreadsheet's
// error.
pub fn parse(text: Str, unit: Unit) -> List<Row> fails Unreadable {
  // Without times, nothing else would show that a reading was lost, so no line between two rows is
  // ever dropped.
  claim if succeeds {
    every i in 1..result.size {
      if result[0].time is none { result[i].line == result[i - 1].line + 1 }
    }
  }

  var found = List<Row>()
  for index, written in text.replace("\u{feff}", "").replace("\"", "").lines() {
    invariant if not found.is_empty() and found[0].time is none {
      found[found.size - 1].line == index
    }

    line = written.trim()
    if line.is_empty() or line.starts_with("#") {
      is_in_a_column = not found.is_empty() and found[0].time is none
      if is_in_a_column {
        found.push(Row { line: index + 1, time: none, height: :missing })
      }

      continue
    }

    // The line isn't trimmed here, since a tab at its end comes before a blank height.
    if parse_row(written, index + 1, unit) is some(row) {
      found.push(row)
    } else if not (found.is_empty() and is_heading(line)) {
      fail Unreadable { line: index + 1, text: line.first_bytes(40) }
    }
  }

  found
}

fn is_heading(line: Str) -> Bool { not (line[0].is_digit() or line[0] is '-' | '+' | '.') }

fn parse_row(line: Str, number: Int, unit: Unit) -> Row? {
  columns = with_commas(line)
  match if columns.has(',') { columns.cut(',') } else { columns.trim().cut_last(' ') } {
    (height, none) => Row {
      line: number,
      time: none,
      height: try parse_height(height.trim(), unit),
    }
    (time, some(height)) => Row {
      line: number,
      time: try timestamps.parse(time.trim()),
      height: try parse_height(height.trim(), unit),
    }
  }
}

// Beside a tab or a semicolon, a comma is a decimal mark.
fn with_commas(line: Str) -> Text {
  if not (line.has('\t') or line.has(';')) { return line }
  line.replace(",", ".").replace("\t", ",").replace(";", ",")
}

// It's none if the text isn't a height.
fn parse_height(text: Str, unit: Unit) -> Height? {
  // Spreadsheets begin their errors with # in every language.
  if words_for_missing.has(text.lower_ascii()) or text.starts_with("#") { return :missing }
  value = try text.to_float()
  if value == -999.0 { return :missing }
  if value.abs() >= unit.missing_from { return :too_large }
  :measured(try (value * unit.millimetres).round().to_int())
}
