fn heights(text: Str, unit: Unit = :metres) -> List<Int?> {
  parse(text, unit).map(row => row.height.reading())
}

test "columns may be set apart by a comma, a tab, a semicolon or spaces" {
  for line in ["0.5,1.25", "0.5\t1.25", "0,5;1,25", "  0.5   1.25 ", `"0.5", "1.25"`] {
    [row] = parse(line, :metres) else panic("there's one row")
    expect row.time?.micros == 500_000 and row.height.reading() == 1250
  }
}

test "a heading, comments and Windows line endings are passed over" {
  expect heights("\u{feff}# Cox Bay\r\ntime,height\r\n0,1\r\n\r\n# later\r\n1,2\r\n")
    == [1000, 2000]
}

test "each way of saying that a reading is missing is understood" {
  expect heights("1\n\nNaN\nNA\n-999\n99.00\n9999\n2")
    == [1000, none, none, none, none, none, none, 2000]
  expect heights("0,1\n1,\n2\t\n3,MM") == [1000, none, none, none]
}

test "heights may be in centimetres or feet" {
  expect heights("250\n-999\n9999", unit: :centimetres) == [2500, none, none]
  expect heights("-2.5", unit: :feet) == [-762]
}

test "a line that can't be read is named, and never skipped" {
  expect parse("height\n1\noops\n2", :metres) fails Unreadable { line: 3, text: "oops" }
  expect parse("0,1,7", :metres) fails Unreadable { line: 1, text: "0,1,7" }
}
