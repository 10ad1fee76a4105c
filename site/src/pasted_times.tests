// What the page makes of a record's times.
import test_tabs { BrowserTab, css, open_tab, role }
import ./helpers {
  choose_part, facts, habit_row, lede_of, open_as_file, open_at_rate, open_text, paste,
}
import ./samples { by_the_clock, clock_of, level_of, square_waves, usual_level }

with test_tabs

// Times that were rounded.

fn rounded_to_tenths(milliseconds: Int, centimetres: Int) -> Text {
  tenths = (milliseconds + 50) / 100
  "{tenths / 10}.{tenths % 10},{F64(centimetres) / 100.0}"
}

fn clock_cut_to_tenths(milliseconds: Int, centimetres: Int) -> Text {
  (second, tenth) = (milliseconds / 1000, milliseconds / 100 % 10)
  "07:{(second / 60).zero_pad(2)}:{(second % 60).zero_pad(2)}.{tenth},{F64(centimetres) / 100.0}"
}

fn expect_figures(tab: BrowserTab, gaps: Str, waves: Str, lulls: Str) {
  expect tab.texts(role(:alert)) == []
  expect tab.has_text(css(".facts"), "with {gaps} and")
  expect lede_of(tab, "sets").contains("{waves} waves are over your limit, in 6 sets.")
  expect lede_of(tab, "lulls").contains("{lulls} last the 45 s")
}

test "four readings a second open with their times in tenths, however many lines there are" {
  set_time_limit(2m)
  lines = square_waves(rounded_to_tenths)
  for count in [2402, 2401, 2400, 2399, 2398] {
    tab = open_tab("/")
    paste(tab, lines[..count].join("\n"))
    waves = if count == 2402 { "18 of 59" } else { "17 of 58" }
    expect_figures(tab, gaps: "no gaps", waves: waves, lulls: "6 of 6")
  }
}

test "times of day may be cut short to tenths" {
  tab = open_tab("/")
  paste(tab, square_waves(clock_cut_to_tenths).join("\n"))
  expect_figures(tab, gaps: "no gaps", waves: "18 of 59", lulls: "6 of 6")
}

test "one reading that's lost among rounded times is still a gap" {
  for (lines, lost, launch) in [
    (square_waves(rounded_to_tenths), "235.3,", "0:03:30"),
    (square_waves(clock_cut_to_tenths), "07:03:55.2,", "7:03:30"),
  ] {
    tab = open_tab("/")
    paste(tab, lines.filter(line => not line.starts_with(lost)).join("\n"))
    expect_figures(tab, gaps: "1 gap", waves: "18 of 58", lulls: "5 of 7")
    tab.press_in("Launch marker", "home")
    for _ in 0..3 {
      tab.press_in("Launch marker", "pageup")
      tab.press_in("Launch marker", "shift+right")
    }

    expect tab.texts(css(".headline h2")) == ["No telling at {launch}"]
  }
}

test "eight readings a second in tenths are refused, and the times are blamed" {
  tab = open_tab("/")
  paste(tab, square_waves(rounded_to_tenths, count: 4802, per_second: 8).join("\n"))
  expect tab.has_text(role(:alert), "times are uneven or too coarse, or many readings are missing")
  expect tab.value("Record") == "groundswell"
}

test "if times that may be too coarse leave no wave, the message says both" {
  set_time_limit(2m)
  tab = open_tab("/")
  paste(tab, square_waves(rounded_to_tenths, count: 20, per_second: 8).join("\n"))
  expect tab.has_text(role(:alert), "no complete wave") and tab.has_text(role(:alert), "too coarse")
  for text in ["0,1\n1,2\n2,3\n4,4\n5,5", "1\nNaN\n".repeat(50)] {
    tab.type("Readings", text)
    tab.click("Find the waves")
    expect tab.texts(role(:alert)) == [
      "There's no complete wave in these readings. The water has to rise through its mean level twice, with nothing missing in between.",
    ]
  }
}

test "the longest record opens with its times in tenths" {
  set_time_limit(3m)
  lines = square_waves(rounded_to_tenths, count: 400_000)
  tab = open_as_file("long.csv", lines.join("\n"))
  expect tab.value("Record") == "own"
  expect tab.has_text(css(".facts"), "27 h 46 min of readings, with no gaps")
  expect lede_of(tab, "lulls").contains("1,000 of 1,000 last the 45 s")
}

// A rate that seems to change.

// A sea whose lulls and sets each last 30 s, read at these hundredths of a second.
fn short_lulls_at(times: [Int]) -> Text {
  times
    .map(time => {
      half = if time % 6000 < 3000 { 0.25 } else { 0.75 }
      "{F64(time) / 100.0},{if time % 1000 < 500 { half } else { -half }}"
    })
    .join("\n")
}

test "a gauge that loses every other reading for most of the record isn't taken for a slower one" {
  tab = open_tab("/")
  times = List.filled_by(900, at => at * 100)
  paste(tab, short_lulls_at(times.filter(time => time <= 15_000 or time % 200 == 0)))
  expect lede_of(tab, "lulls") == "None lasts the 45 s that you need. The longest is 30 s."
  expect tab.has_text(css(".facts"), "with 374 gaps")
}

test "a gauge that changes its rate is refused, since no one rate gives its lulls their length" {
  tab = open_tab("/")
  times = List.filled_by(600, at => at * 25) + List.filled_by(3000, at => 15_000 + at * 45)
  paste(tab, short_lulls_at(times))
  expect tab.has_text(role(:alert), "These readings speed up or slow down.")
  expect tab.value("Record") == "groundswell"
}

// Keeping the page's clock to the times.

test "after 71 short outages, a set is still listed at its own time" {
  var text = "", second = 7 * 3600, steps = 0
  while second < 19 * 3600 {
    height = if 0 <= second - (18 * 3600 + 5 * 60) < 30 { 2.0 } else { 0.7 }
    text.add("{clock_of(second)},{level_of(height, F64(second)).to_fixed(3)}\n")
    steps += 1
    second += if steps % 271 == 0 { 61 } else { 2 }
  }

  tab = open_text(text)
  expect tab.has_text(css(".facts"), "with 71 gaps")
  [listed] = tab.texts(css(".set-table td:first-child")) else panic("there's one set")
  expect "18:04:55" <= listed <= "18:05:07"
  choose_part(tab, "18:04", "18:06")
  expect lede_of(tab, "sets").starts_with("3 of ")
}

// Opens a file of 0.7 m waves from 7:00, with times in hundredths or thousandths. Each piece is a
// number of hours and the seconds between its readings.
fn open_pieces(pieces: [(Int, F64)], digits: Int) -> BrowserTab {
  var text = "", start = 7.0 * 3600.0
  for (hours, pace) in pieces {
    count = (F64(hours) * 3600.0 / pace).round().to_int_clamped()
    for at in 0..count {
      time = (start + F64(at) * pace).round_to(digits)
      fraction = (time - time.floor()).to_fixed(digits)[1..]
      text.add("{clock_of(time.floor().to_int_clamped())}{fraction},")
      text.add("{level_of(0.7, time).to_fixed(3)}\n")
    }

    start += F64(count) * pace
  }

  open_as_file("log.csv", text)
}

fn is_refused(tab: BrowserTab) -> Bool {
  tab.has_text(role(:alert), "speed up or slow down") and tab.value("Record") == "groundswell"
}

test "an hour at another rate is refused, since all that follows would be late" {
  expect is_refused(open_pieces([(1, 0.5), (1, 0.78125), (1, 0.5)], 2))
}

test "a slight change of rate is refused, if it would put the middle a minute out" {
  expect is_refused(open_pieces([(4, 0.504), (4, 0.5)], 3))
}

test "a night's outage needs dates, and then opens as one gap" {
  evening = by_the_clock("17:00:00", "17:09:59", seconds_apart: 1)
  next_day = by_the_clock("07:00:00", "07:09:59", seconds_apart: 1)
  tab = open_text((evening + next_day).join("\n"))
  expect tab.texts(role(:alert)) == ["The time on line 601 isn't later than the one before it."]

  dated = evening.map(line => "2026-07-01 {line}") + next_day.map(line => "2026-07-02 {line}")
  tab.click("Clear")
  tab.paste("Readings", dated.join("\n"))
  tab.click("Find the waves")
  expect facts(tab).starts_with("14 h 10 min of readings, with 1 gap and")
  expect lede_of(tab, "sets").starts_with("34 of 118 waves are over your limit")
  expect lede_of(tab, "habits").starts_with("Too much is unknown to give advice.")
}

test "row numbers are taken for seconds, whatever rate she gives" {
  (is_numbered, length, percent) = each((false, "10 min", "28%"), (true, "40 min", "56%"))
  lines = List.filled_by(2400, row => {
    level = usual_level(2.0 + F64(row) / 4.0).to_fixed(3)
    if is_numbered { "{row},{level}" } else { level }
  })

  tab = open_at_rate(lines.join("\n"), "4")
  expect facts(tab).starts_with("{length} of readings")
  expect habit_row(tab, "Just go").percent == percent
  expect lede_of(tab, "sets").starts_with("18 of 59 waves are over your limit")
}
