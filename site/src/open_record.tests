import test_tabs { BrowserTab, css, open_tab, role }
import ./helpers { drop_file, lede_of, open_as_file, open_with, paste }
import ./samples { lesson, record_of, square_waves }

with test_tabs

test "a mistake is explained, and leaves both the text and the open record as they were" {
  tab = open_tab("/")
  paste(tab, "0,1.2\n1,1.3\n2,one")
  expect tab.texts(role(:alert))
    == ["Line 3 should be a height, or a time and a height, but it says “2,one”."]
  tab.click("Cancel")
  expect tab.value("Record") == "groundswell"
  tab.click("Paste a record")
  expect tab.value("Readings") == "0,1.2\n1,1.3\n2,one" and tab.count(role(:alert)) == 0
}

test "readings with no wave in them are refused" {
  tab = open_tab("/")
  paste(tab, "1\n2\n3\n4")
  expect tab.has_text(role(:alert), "no complete wave")
}

test "a single column is read in the unit and at the rate that she gives" {
  tab = open_tab("/")
  tab.click("Paste a record")
  tab.paste("Readings", "1\n1\n-1\n-1\n".repeat(30))
  tab.type("Heights are in", "feet")
  tab.type("Readings per second", "0")
  tab.click("Find the waves")
  expect tab.texts(role(:alert))
    == ["These readings have no times, so give from 0.5 to 50 readings per second."]
  tab.type("Readings per second", "4")
  tab.click("Find the waves")
  expect tab.texts(css(".spell")) == ["28 s lull"]
  expect tab.texts(css(".wave")) == List.filled(28, "0.61")
}

test "no lull runs through a reading that's missing, however that's written" {
  calm = "0.2\n0.2\n-0.2\n-0.2\n".repeat(20)
  tab = open_tab("/")
  paste(tab, calm + each("\n", "#N/A\n", "#N/D\n", "# 1.9\n", "0.1\n".repeat(60)) + calm)

  // Each side has 18 complete waves. If they were joined, there would be time to get clear.
  expect tab.texts(css(".spell")) == ["36 s lull", "36 s lull"]
}

test "the example opens" {
  tab = open_tab("/")
  tab.click("Paste a record")
  tab.click("Try an example")
  tab.click("Find the waves")
  expect tab.value("Record") == "own" and tab.count(role(:dialog)) == 0
}

test "a dropped file is opened under its own name, and a bad one is named in the message" {
  tab = open_as_file("notes.txt", "1\nsee over")
  expect tab.has_text(role(:alert), "notes.txt: Line 2")
  drop_file(tab, "cox-bay.csv", record_of(lesson))
  expect tab.has_text(css(".choice select"), "cox-bay.csv") and tab.count(css(".wave")) == 25
}

test "her own record is still there after a look at a simulated one" {
  tab = open_with(lesson)
  expect tab.is_disabled("Simulate another morning")
  tab.type("Record", "wind_chop")
  expect tab.count(css(".wave")) > 35
  tab.type("Record", "own")
  expect tab.count(css(".wave")) == 25
}

test "readings that have times don't need a rate" {
  tab = open_tab("/")
  tab.click("Paste a record")
  tab.type("Readings per second", "")
  tab.paste("Readings", record_of(lesson))
  tab.click("Find the waves")
  expect tab.value("Record") == "own"
}

test "the last text is there to correct, or to clear for another" {
  tab = open_with(lesson)
  tab.click("Paste a record")
  expect tab.value("Readings") == record_of(lesson)
  tab.click("Clear")
  expect tab.value("Readings") == ""
}

fn rounded_to_tenths(milliseconds: Int, centimetres: Int) -> Text {
  tenths = (milliseconds + 50) / 100
  "{tenths / 10}.{tenths % 10},{F64(centimetres) / 100.0}"
}

fn clock_cut_to_tenths(milliseconds: Int, centimetres: Int) -> Text {
  (second, tenth) = (milliseconds / 1000, milliseconds / 100 % 10)
  "07:{(second / 60).zero_pad(2)}:{(second % 60).zero_pad(2)}.{tenth},{F64(centimetres) / 100.0}"
}

fn expect_figures(tab: BrowserTab, gaps: Str, waves: Str, lulls: Str) {
  expect tab.texts(role(:alert)) == []
  expect tab.has_text(css(".facts"), "with {gaps} and")
  expect lede_of(tab, "sets").contains("{waves} waves are over your limit, in 6 sets.")
  expect lede_of(tab, "lulls").contains("{lulls} last the 45 s")
}

test "four readings a second open with their times in tenths, however many lines there are" {
  set_time_limit(2m)
  lines = square_waves(rounded_to_tenths)
  for count in [2402, 2401, 2400, 2399, 2398] {
    tab = open_tab("/")
    paste(tab, lines[..count].join("\n"))
    waves = if count == 2402 { "18 of 59" } else { "17 of 58" }
    expect_figures(tab, gaps: "no gaps", waves: waves, lulls: "6 of 6")
  }
}

test "times of day may be cut short to tenths" {
  tab = open_tab("/")
  paste(tab, square_waves(clock_cut_to_tenths).join("\n"))
  expect_figures(tab, gaps: "no gaps", waves: "18 of 59", lulls: "6 of 6")
}

test "one reading that's lost among rounded times is still a gap" {
  for (lines, lost, launch) in [
    (square_waves(rounded_to_tenths), "235.3,", "0:03:30"),
    (square_waves(clock_cut_to_tenths), "07:03:55.2,", "7:03:30"),
  ] {
    tab = open_tab("/")
    paste(tab, lines.filter(line => not line.starts_with(lost)).join("\n"))
    expect_figures(tab, gaps: "1 gap", waves: "18 of 58", lulls: "5 of 7")
    tab.press_in("Launch marker", "home")
    for _ in 0..3 {
      tab.press_in("Launch marker", "pageup")
      tab.press_in("Launch marker", "shift+right")
    }

    expect tab.texts(css(".headline h2")) == ["No telling at {launch}"]
  }
}

test "eight readings a second in tenths are refused, and the times are blamed" {
  tab = open_tab("/")
  paste(tab, square_waves(rounded_to_tenths, count: 4802, per_second: 8).join("\n"))
  expect tab.has_text(role(:alert), "times are uneven or too coarse, or many readings are missing")
  expect tab.value("Record") == "groundswell"
}

test "if times that may be too coarse leave no wave, the message says both" {
  set_time_limit(2m)
  tab = open_tab("/")
  paste(tab, square_waves(rounded_to_tenths, count: 20, per_second: 8).join("\n"))
  expect tab.has_text(role(:alert), "no complete wave") and tab.has_text(role(:alert), "too coarse")
  for text in ["0,1\n1,2\n2,3\n4,4\n5,5", "1\nNaN\n".repeat(50)] {
    tab.type("Readings", text)
    tab.click("Find the waves")
    expect tab.texts(role(:alert)) == [
      "There's no complete wave in these readings. The water has to rise through its mean level twice, with nothing missing in between.",
    ]
  }
}

test "centimetres that are read as metres are refused as too large, until the unit is changed" {
  tab = open_tab("/")
  text = square_waves((time, centimetres) => "{F64(time) / 1000.0},{centimetres}").join("\n")
  paste(tab, text)
  expect tab.texts(role(:alert))
    == ["These heights are too large for metres. Check the unit under “Heights are in”."]
  expect tab.value("Record") == "groundswell" and tab.value("Readings") == text
  expect tab.value("Heights are in") == "metres"
  tab.type("Heights are in", "centimetres")
  tab.click("Find the waves")
  expect_figures(tab, gaps: "no gaps", waves: "18 of 59", lulls: "6 of 6")
}

test "text with nothing but missing heights has no readings" {
  tab = open_tab("/")
  paste(tab, "0,NaN\n1,-999\n2,")
  expect tab.texts(role(:alert))
    == ["There are no readings here. Paste one height to a line, or a time and a height."]
}

test "the longest record opens with its times in tenths" {
  set_time_limit(3m)
  lines = square_waves(rounded_to_tenths, count: 400_000)
  tab = open_as_file("long.csv", lines.join("\n"))
  expect tab.value("Record") == "own"
  expect tab.has_text(css(".facts"), "27 h 46 min of readings, with no gaps")
  expect lede_of(tab, "lulls").contains("1,000 of 1,000 last the 45 s")
}

// A sea whose lulls and sets each last 30 s, read at these hundredths of a second.
fn short_lulls_at(times: [Int]) -> Text {
  times
    .map(time => {
      half = if time % 6000 < 3000 { 0.25 } else { 0.75 }
      "{F64(time) / 100.0},{if time % 1000 < 500 { half } else { -half }}"
    })
    .join("\n")
}

test "a gauge that loses every other reading for most of the record isn't taken for a slower one" {
  tab = open_tab("/")
  times = List.filled_by(900, at => at * 100)
  paste(tab, short_lulls_at(times.filter(time => time <= 15_000 or time % 200 == 0)))
  expect lede_of(tab, "lulls") == "None lasts the 45 s that you need. The longest is 30 s."
  expect tab.has_text(css(".facts"), "with 374 gaps")
}

test "a gauge that changes its rate is refused, since no one rate gives its lulls their length" {
  tab = open_tab("/")
  times = List.filled_by(600, at => at * 25) + List.filled_by(3000, at => 15_000 + at * 45)
  paste(tab, short_lulls_at(times))
  expect tab.has_text(role(:alert), "These readings speed up or slow down.")
  expect tab.value("Record") == "groundswell"
}
