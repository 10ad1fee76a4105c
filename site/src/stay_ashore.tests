// When the page says to stay ashore, and what it goes on to say.
import test_tabs { BrowserTab, css, open_tab }
import ./helpers { choose_part, habit_row, lede_of, open_text }
import ./samples { morning, two_kinds_of_set }

with test_tabs

fn advice_by_hour(tab: BrowserTab) -> List<Text> { tab.texts(css(".hour-table td:last-child")) }

const no_habit = "to stay on the beach. No habit can be counted on to get you clear."

// The only small waves are in the first 90 s from 8:00.
fn one_lull(second: Int) -> F64 {
  if 3600 <= second < 3690 { 0.7 } else { 1.5 }
}

test "an hour in which 99% of launches are caught is one to stay ashore" {
  tab = open_text(morning(one_lull))
  expect advice_by_hour(tab) == List.filled(3, "Stay ashore")
  expect tab.texts(css(".hour-table td:nth-child(5)"))[1] == "1%, 0 of 360 unknown"
  tab.click("8:00")
  expect lede_of(tab, "habits")
    == "It's a time {no_habit} The best is just going, with 1% of launches clear. "
      + "“Count 3 small waves” scores higher, but gives up at least half the time."

  // With 0%, there's no habit to name.
  tab.click("9:00")
  expect lede_of(tab, "habits") == "It's a time {no_habit}"
}

test "on a day to stay on the beach, the best habit is still compared with just going" {
  tab = open_tab("/")
  tab.type("Record", "wind_chop")
  expect lede_of(tab, "habits").starts_with(
    "It's a day {no_habit} The best is “Go after a set”, with 28% of launches clear, against 21% "
      + "for just going."
  )
}

test "a habit with exactly half of its launches clear still does best" {
  tab = open_text(morning(second => if second < 3600 { 3.0 } else { two_kinds_of_set(second) }))
  choose_part(tab, "8:00", "9:00")
  expect habit_row(tab, "Count 3 small waves").clear == "180 of 360"
  expect lede_of(tab, "habits").starts_with("“Count 3 small waves” does best here, with 50% ")
}

test "an hour's row says to stay ashore at 48%, and names its habit at 51%" {
  tab = open_tab("/")
  tab.type("Record", "two_swells")
  expect advice_by_hour(tab)[0] == "Stay ashore"
  expect advice_by_hour(tab)[3] == "“Go after a set”, 51%"
  tab.click("7:00")
  expect lede_of(tab, "habits").contains("with 48% of launches clear")
}

test "with a gap, the best habit's percentage has its unknown tries beside it" {
  tab = open_text(morning(one_lull, blank: ("7:00:50", "7:01:00")))
  tab.click("8:00")
  expect lede_of(tab, "habits").contains("with 1% of launches clear (0 of 360 tries unknown).")
}
