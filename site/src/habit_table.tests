import test_tabs { BrowserTab, css, open_tab }
import ./helpers { habit_row, launch_at, lede_of, open_text, open_with }
import ./samples { lesson, ten_minutes, usual_level }

with test_tabs

fn cells(tab: BrowserTab, selector: Str) -> List<Text> {
  tab.texts(css("[aria-labelledby=habits-title] tbody {selector}"))
}

// The lesson has 30 arrivals, one at the start of each wave. With 30 s needed, a launch is clear
// from 60, 70, 80, 90, 170, 230, 240 and 250.
fn open_lesson() -> BrowserTab {
  tab = open_with(lesson)
  tab.type("Time to get clear", "30")
  tab
}

// These figures come from a separate model, which steps through the list of heights.
test "each habit is scored" {
  tab = open_lesson()
  expect cells(tab, ".habit strong") == [
    "Wait for a big set",
    "Wait for a flat one",
    "Count 3 small waves",
    "Go after a set",
    "Just go",
    "Trust the seventh wave",
  ]
  expect cells(tab, ".rate small")
    == ["4 of 4", "8 of 12", "6 of 12", "5 of 12", "8 of 23", "1 of 10"]
  expect cells(tab, ".rate strong") == ["100%", "66%", "50%", "41%", "34%", "10%"]
  expect cells(tab, "td:nth-child(3)") == ["45 s", "32 s", "42 s", "45 s", "0 s", "88 s"]
  expect cells(tab, "td:nth-child(4)") == ["0", "0", "0", "0", "0", "0"]
  expect cells(tab, "td:nth-child(5)") == ["26", "18", "18", "18", "7", "20"]
  whole = tab.bounding_boxes(css(".meter"))[0].width
  expect (tab.bounding_boxes(css(".fill"))[1].width / whole).is_near(0.66, 0.01)
}

test "it says what each habit would do on arriving at the marker" {
  tab = open_lesson()
  launch_at(tab, 30)
  expect cells(tab, ".status") == [
    "Waits 40 s, gets clear",
    "Waits 50 s, gets clear",
    "Waits 60 s, gets clear",
    "Waits 40 s, gets clear",
    "Goes at once, is caught",
    "Waits 100 s, is caught",
  ]
  launch_at(tab, 190)
  expect cells(tab, ".status") == List.filled(6, "The record can't tell")
}

test "she can change how many small waves are counted" {
  tab = open_lesson()
  tab.type("Small waves to count", "1")
  expect cells(tab, ".habit strong")[2] == "Count 1 small wave"
  expect cells(tab, ".rate small")[2] == "8 of 19"
}

test "in a sea with no sets, waiting for one means giving up" {
  tab = open_with(List.filled(70, 60))
  launch_at(tab, 15)

  // The waves run from 10 s to 690 s, so those who arrive from 10 s to 90 s see all ten minutes.
  expect cells(tab, ".habit strong")[3..]
    == ["Go after a set", "Wait for a flat one", "Wait for a big set"]
  for row in 4..=6 {
    expect cells(tab, "tr:nth-child({row}) td")[1..]
      == ["No launches", "–", "9", "61", "Gives up after 10 min"]
  }
}

test "of the habits that tie, the one with the shortest wait is listed first" {
  tab = open_with(List.filled(30, 40))
  expect cells(tab, ".habit strong")[..3]
    == ["Just go", "Wait for a flat one", "Count 3 small waves"]
}

test "the habits can be sorted by their wait, which doesn't change the advice" {
  tab = open_text(ten_minutes(second => usual_level(second)))
  tab.click("Average wait")
  expect cells(tab, ".habit strong") == [
    "Just go",
    "Count 3 small waves",
    "Go after a set",
    "Wait for a big set",
    "Trust the seventh wave",
    "Wait for a flat one",
  ]
  expect cells(tab, "td:nth-child(3)") == ["0 s", "52 s", "71 s", "71 s", "102 s", "–"]
  expect habit_row(tab, "Wait for a flat one").clear == "No launches"
  expect lede_of(tab, "habits")
    == "“Go after a set” does best here, with 100% of launches clear, against 28% for just going."
}

test "the slider stays in its place, however long the advice beside it is" {
  tab = open_tab("/")
  tab.resize(1280, 900)
  before = tab.bounding_box("Small waves to count").x
  tab.type("Record", "rising_gale")
  expect lede_of(tab, "habits").contains("tries unknown")
  expect tab.bounding_box("Small waves to count").x == before
}
