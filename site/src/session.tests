// The rules are proved for any settings. These tests see that they're given the ones on the page.
import test_tabs { BrowserTab, css }
import ./helpers { habit_row, lede_of, open_at_rate, open_with }
import ./samples { lesson }

with test_tabs

// A lull of this many readings, at 1.28 a second, with the marker at its start. Its waves are
// exactly 1 m, and those around it are 1 mm more. The record is so short that its mean level is
// flat.
fn open_lull(readings: Int) -> BrowserTab {
  big = "0.501\n-0.5\n".repeat(2)
  lull = "0.5\n-0.5\n".repeat(readings / 2) + "-0.5\n".repeat(readings % 2)
  tab = open_at_rate(big + lull + big, "1.28")
  for key in ["Home", "ArrowRight", "ArrowRight"] { tab.press_in("Launch marker", key) }

  tab
}

// At this rate, 45 s is 57.6 readings.
test "a lull that's only just low enough and long enough gets her clear" {
  tab = open_lull(58)
  expect lede_of(tab, "sets").contains("2 of 31 waves are over your limit, in 2 sets.")
  expect tab.texts(css(".spell.long")) == ["45 s lull"]
  expect lede_of(tab, "lulls").contains("1 of 1 lasts the 45 s")
  expect tab.texts(css(".headline h2")) == ["A clear launch at 0:00:03"]
  expect tab.is_visible("Goes at once, gets clear")
}

test "a lull that's one reading too short is too short everywhere on the page" {
  tab = open_lull(57)
  expect tab.texts(css(".spell.lull:not(.long)")) == ["44 s lull"]
  expect lede_of(tab, "lulls").contains("None lasts the 45 s")
  expect tab.texts(css(".headline h2")) == ["Caught out at 0:00:03"]
  expect tab.is_visible("Goes at once, is caught")
}

test "the habits at the marker go by her limit and her count" {
  tab = open_with(lesson)
  tab.type("Manageable height", "1350")
  tab.type("Small waves to count", "4")
  helpers.launch_at(tab, 30)

  // She sees 1.3 m and 1.6 m, and then four that are small. The next that's over 1.35 m is at 150
  // s.
  expect habit_row(tab, "Count 4 small waves").fate == "Waits 60 s, gets clear"
}
