fn heights(text: Str, unit: Unit = :metres) -> List<Int?> {
  parse(text, unit).map(row => row.height.reading())
}

test "columns may be set apart by a comma, a tab, a semicolon or spaces" {
  for line in ["0.5,1.25", "0.5\t1.25", "0,5;1,25", "  0.5   1.25 ", `"0.5", "1.25"`] {
    [row] = parse(line, :metres) else panic("there's one row")
    expect row.time?.micros == 500_000 and row.height.reading() == 1250
  }
}

test "a heading, comments and Windows line endings are passed over" {
  expect heights("\u{feff}# Cox Bay\r\ntime,height\r\n0,1\r\n\r\n# later\r\n1,2\r\n")
    == [1000, 2000]
}

test "each way of saying that a reading is missing is understood" {
  expect heights("1\n\nNaN\nNA\n-999\n99.00\n9999\n2")
    == [1000, none, none, none, none, none, none, 2000]
  expect heights("0,1\n1,\n2\t\n3,MM") == [1000, none, none, none]
}

test "heights may be in centimetres or feet" {
  expect heights("250\n-999\n9999", unit: :centimetres) == [2500, none, none]
  expect heights("-2.5", unit: :feet) == [-762]
}

test "a line that can't be read is named, and never skipped" {
  expect parse("height\n1\noops\n2", :metres) fails Unreadable { line: 3, text: "oops" }
  expect parse("0,1,7", :metres) fails Unreadable { line: 1, text: "0,1,7" }
}

test "a spreadsheet's error is a missing reading, and not a comment" {
  error = each(
    "#N/A",
    "#VALUE!",
    "#DIV/0!",
    "#REF!",
    "#NAME?",
    "#NUM!",
    "#VALEUR!",
    "#####",
    "#N/D",
    "#NV",
    "#¡VALOR!",
    "#n/a",
    "##",
    "#Error",
  )
  expect heights("1\n{error}\n2") == [1000, none, 2000]
  expect heights("0,1\n1,{error}\n2,2") == [1000, none, 2000]

  // Here there's nothing before it to be parted from, or the times show what was lost.
  expect heights("{error}\nheight\n1") == [1000]
  expect heights("{error}\n0,1\n{error}\n2,2") == [1000, 2000]
}

// The lines that can stand among a column of heights. Each is a missing reading.
table Filler    | text: Str {
  blank         | ""
  spaces        | " \t"
  empty_cell    | `""`
  dash          | "-"
  not_available | "N/A"
  null          | "NULL"
  not_a_number  | " NaN "
  code          | "-999.0"
  too_high      | "9900"
  too_low       | "-9900"
  error         | "#N/A"
  bare_comment  | "#"
  comment       | "#checked"
  loud_comment  | "# BIG SET!"
}

type Centimetres = Int where -9899 <= it <= 9899
type Line = height(Centimetres) | filler(Filler)

test "in a single column, every line is one reading" (lines: List<Line>, is_windows: Bool) {
  var written: List<Text> = ["0"], expected: List<Int?> = [0]
  for line in lines {
    match line {
      :height(centimetres) => {
        written.push("{centimetres}")
        expected.push(if centimetres == -999 { none } else { centimetres * 10 })
      }
      :filler(filler) => {
        written.push(filler.text)
        expected.push(none)
      }
    }
  }

  ending = if is_windows { "\r\n" } else { "\n" }
  expect heights(written.join(ending) + ending, unit: :centimetres) == expected
}
