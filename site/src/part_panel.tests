import test_tabs { BrowserTab, css, role }
import ./helpers { choose_part, habit_row, lede_of, open_text, scope }
import ./samples { building_sea, by_the_clock, lesson, record_of }

with test_tabs

fn figures(tab: BrowserTab) -> List<Text> {
  tab.texts(css(".scope, .lede, .bins .count, .rate, .set-table td"))
}

fn fields(tab: BrowserTab) -> List<Text> { [tab.value("From"), tab.value("To")] }

test "a part's edges shorten its sets and lulls, and its tries run on past it" {
  tab = open_text(building_sea())
  choose_part(tab, "8:03", "8:09")
  expect scope(tab) == "8:03 to 8:09"
  expect lede_of(tab, "sets")
    == "11 of 36 waves are over your limit, in 4 sets. That's one set in every 90 s, on average."
  expect tab.texts(css(".set-table td"))[..4] == ["8:03:00", "2", "20 s", "1.50 m"]
  expect lede_of(tab, "lulls")
    == "3 of 4 last the 45 s that you need. That's one in every 2 min, on average. The longest is 70 s."
  expect tab.texts(css(".bins .count")).join("") == "0010300000000"
  expect habit_row(tab, "Go after a set").tries() == ["36 of 36", "0", "0"]
  expect habit_row(tab, "Just go").tries() == ["12 of 36", "0", "0"]
  expect habit_row(tab, "Wait for a flat one").tries() == ["No launches", "36", "0"]
  expect tab.texts(css(".habit-table tbody td:nth-child(5)")) == List.filled(6, "0")

  tab.click("8:03:00")
  expect tab.texts(css(".spell.set")) == List.filled(3, "Set of 3")
  expect tab.has_text(css(".swell"), "In the whole record, one comes every 10.0 s")
}

test "a part is trimmed to the record" {
  tab = open_text(building_sea())
  choose_part(tab, "6:00", "9:00")
  expect scope(tab) == "7:00:02 to 9:00" and fields(tab) == ["7:00", "9:00"]
  expect lede_of(tab, "sets").starts_with("108 of 719 waves are over your limit")
  expect lede_of(tab, "habits").starts_with(
    "“Go after a set” does best here, with 100% of launches clear, against 64% for just going."
  )
  choose_part(tab, "9:00", "12:00")
  expect scope(tab) == "9:00 to 10:00"
  expect lede_of(tab, "habits").starts_with("It's a time to stay on the beach.")
}

test "a part that's refused changes nothing, and she can go back to the whole record" {
  tab = open_text(building_sea())
  whole = figures(tab)
  expect scope(tab) == "The whole record" and fields(tab) == ["7:00", "10:00"]
  choose_part(tab, "8:03", "8:09")
  chosen = figures(tab)
  for (from, to, reason) in [
    ("8:30", "8:30", "To has to be after From."),
    ("11:00", "12:00", "That's outside the record, which runs from 7:00:02 to 10:00."),
    ("8:30", "0:00", "To has to be after From. The end of the day is 24:00."),
    (
      "8:30:15",
      "9:00",
      "Give From and To in hours and whole minutes, such as 8:05, from 0:00 to 24:00.",
    ),
  ] {
    choose_part(tab, from, to)
    expect tab.texts(role(:alert)) == [reason] and figures(tab) == chosen
  }

  tab.click("Whole record")
  expect figures(tab) == whole and whole != chosen
  expect tab.count(role(:alert)) == 0 and fields(tab) == ["7:00", "10:00"]
}

test "a setting keeps the part, and every new record starts whole" {
  set_time_limit(2m)
  tab = open_text(building_sea())
  choose_part(tab, "8:03", "8:09")
  tab.type("Manageable height", "1200")
  tab.type("Time to get clear", "30")
  tab.type("Small waves to count", "2")
  expect scope(tab) == "8:03 to 8:09"
  tab.type("Record", "two_swells")
  expect scope(tab) == "The whole record" and fields(tab) == ["7:00", "11:00"]
  choose_part(tab, "8:03", "8:09")
  tab.click("Simulate another morning")
  expect scope(tab) == "The whole record"
  choose_part(tab, "10:03", "10:09")
  tab.click("Paste a record")
  tab.click("Clear")
  tab.paste("Readings", record_of(lesson))
  tab.click("Find the waves")
  expect scope(tab) == "The whole record" and fields(tab) == ["9:00", "9:05"]
}

test "a part in a gap has no complete wave, and a gap elsewhere is still warned of" {
  tab = open_text(building_sea(blank: ("8:20:00", "8:40:00")))
  choose_part(tab, "8:25", "8:35")
  expect lede_of(tab, "sets") == "This part has no complete wave."
  expect lede_of(tab, "lulls") == "This part has no complete wave."
  expect tab.count(css(".bins, .set-table")) == 0
  expect lede_of(tab, "habits")
    == "Too much is unknown to give advice. The record hides the end of 60 of 60 tries at just going."

  choose_part(tab, "7:10", "7:20")
  expect lede_of(tab, "sets") == "No recorded wave is over your limit, but the gaps may hide some."
  expect lede_of(tab, "habits").ends_with("100% of the time (0 of 60 tries unknown).")
}

test "a record that passes midnight has days" {
  tab = open_text(building_sea(first_hour: 23))
  expect fields(tab) == ["23:00", "2:00"]
  expect tab.value("From day") == "1" and tab.value("To day") == "2"
  choose_part(tab, "23:30", "0:30")
  expect scope(tab) == "23:30 on day 1 to 0:30 on day 2"
  expect lede_of(tab, "sets").starts_with("54 of 360 waves are over your limit, in 18 sets.")
  expect lede_of(tab, "lulls").ends_with("The longest is 31 min 10 s.")
  expect lede_of(tab, "habits")
    == "“Go after a set” does best here, with 100% of launches clear, against 65% for just going."

  tab.type("From day", "2")
  choose_part(tab, "0:10", "0:30")
  expect scope(tab) == "0:10 on day 2 to 0:30 on day 2"
}

test "a record that ends at midnight has no days, and runs to 24:00" {
  tab = open_text(building_sea(first_hour: 23, last: "23:59:59.5"))
  expect fields(tab) == ["23:00", "24:00"] and not tab.is_visible("To day")
  choose_part(tab, "23:30", "24:00")
  expect scope(tab) == "23:30 to 24:00"
}

test "a short record has parts too, down to one in which nobody arrives" {
  tab = open_text(building_sea(last: "7:10:00"))
  choose_part(tab, "7:02", "7:05")
  expect habit_row(tab, "Just go").tries() == ["18 of 18", "0", "0"]
  choose_part(tab, "7:10", "7:20")
  expect scope(tab) == "7:10 to 7:10:01"
  expect lede_of(tab, "habits")
    == "Too much is unknown to give advice. No try arrives in this part."
}

test "a record whose last reading is at 23:59:59 has 24:00 as To, which is accepted" {
  tab = open_text(by_the_clock("22:00:01", "23:59:59", seconds_apart: 2).join("\n"))
  expect fields(tab) == ["22:00", "24:00"]
  tab.type("From", "23:00")
  tab.click("Show this part")
  expect scope(tab) == "23:00 to 24:00" and tab.count(role(:alert)) == 0
}

test "a record whose last reading is at 9:59:59 runs to 10:00, and is within one hour" {
  tab = open_text(by_the_clock("09:00:01", "09:59:59", seconds_apart: 2).join("\n"))
  expect fields(tab) == ["9:00", "10:00"] and tab.count(css(".hour-table, #hours-title")) == 0
}

test "every minute of the day is read back as it's written" {
  for seconds in 0..=seconds_per_day by 60 {
    expect timestamps.parse_minute(wording.seconds_as_unwrapped_time(seconds)) == seconds
  }
}
