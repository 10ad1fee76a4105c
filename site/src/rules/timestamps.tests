expect parse("12.5") == Timestamp { style: :elapsed, micros: 12_500_000 }
expect parse("01:02:03.25") == Timestamp { style: :clock, micros: 3_723_250_000 }

test "a date may be followed by a T or a space, and by a zone" {
  expected = Timestamp { style: :dated, micros: micros_per_day + 3_723_000_000 }
  for ending in ["T01:02:03", " 01:02:03"] { expect parse("1970-01-02{ending}") == expected }

  for (ending, minutes) in [
    ("T01:02:03Z", 0), ("T01:02:03-07:00", -420), (" 01:02:03+01:00", 60), ("T01:02:03-0330", -210),
    (" 01:02:03-08", -480),
  ] {
    expect parse("1970-01-02{ending}") == Timestamp { ..expected, zone: minutes * 60_000_000 }
  }
}

test "anything else isn't a time" {
  for text in [
    "", "time", "10:30", "24:00:00", "1:60:00", "1:00:-1", "2026-02-30 1:00:00", "1e30",
  ] {
    expect parse(text) is none
  }
}

test "the edge of a part is a whole minute, from 0:00 to 24:00" {
  expect parse_minute("8:03") == 28_980 and parse_minute(" 08:03 ") == 28_980
  expect parse_minute("0:00") == 0 and parse_minute("24:00") == 86_400
  for text in ["", "8", "8:3", "8:60", "8:03:30", "24:01", "25:00", "-1:00", ":30", "8:03 pm"] {
    expect parse_minute(text) is none
  }
}
