import test_tabs { BrowserTab, css, open_tab }
import ./helpers { choose_part, launch_at, lede_of, open_text, open_with }
import ./samples { building_sea, lesson }

with test_tabs

fn cells(tab: BrowserTab, selector: Str) -> List<Text> {
  tab.texts(css("[aria-labelledby=habits-title] tbody {selector}"))
}

// The lesson has 30 arrivals, one at the start of each wave. With 30 s needed, a launch is clear
// from 60, 70, 80, 90, 170, 230, 240 and 250.
fn open_lesson() -> BrowserTab {
  tab = open_with(lesson)
  tab.type("Time to get clear", "30")
  tab
}

// These figures come from a separate model, which steps through the list of heights.
test "each habit is scored, and the best is named" {
  tab = open_lesson()
  expect cells(tab, ".habit strong") == [
    "Wait for a big set",
    "Wait for a flat one",
    "Count 3 small waves",
    "Go after a set",
    "Just go",
    "Trust the seventh wave",
  ]
  expect cells(tab, ".rate small")
    == ["4 of 4", "8 of 12", "6 of 12", "5 of 12", "8 of 23", "1 of 10"]
  expect cells(tab, ".rate strong") == ["100%", "66%", "50%", "41%", "34%", "10%"]
  expect cells(tab, "td:nth-child(3)") == ["45 s", "32 s", "42 s", "45 s", "0 s", "88 s"]
  expect cells(tab, "td:nth-child(4)") == ["0", "0", "0", "0", "0", "0"]
  expect cells(tab, "td:nth-child(5)") == ["26", "18", "18", "18", "7", "20"]
  expect lede_of(tab, "habits")
    == "“Wait for a flat one” does best here, with 66% of launches clear (18 of 30 tries unknown), "
      + "against 34% for just going (7 of 30 tries unknown). "
      + "“Wait for a big set” scores higher, but on too few launches."
  whole = tab.bounding_boxes(css(".meter"))[0].width
  expect (tab.bounding_boxes(css(".fill"))[1].width / whole).is_near(0.66, 0.01)
}

test "it says what each habit would do on arriving at the marker" {
  tab = open_lesson()
  launch_at(tab, 30)
  expect cells(tab, ".status") == [
    "Waits 40 s, gets clear",
    "Waits 50 s, gets clear",
    "Waits 60 s, gets clear",
    "Waits 40 s, gets clear",
    "Goes at once, is caught",
    "Waits 100 s, is caught",
  ]
  launch_at(tab, 190)
  expect cells(tab, ".status") == List.filled(6, "The record can't tell")
}

test "she can change how many small waves are counted" {
  tab = open_lesson()
  tab.type("Small waves to count", "1")
  expect cells(tab, ".habit strong")[2] == "Count 1 small wave"
  expect cells(tab, ".rate small")[2] == "8 of 19"
}

test "in a sea with no sets, waiting for one means giving up" {
  tab = open_with(List.filled(70, 60))
  launch_at(tab, 15)
  expect lede_of(tab, "habits")
    == "Waiting gains little here. Just going is clear 100% of the time."

  // The waves run from 10 s to 690 s, so those who arrive from 10 s to 90 s see all ten minutes.
  expect cells(tab, ".habit strong")[3..]
    == ["Go after a set", "Wait for a flat one", "Wait for a big set"]
  for row in 4..=6 {
    expect cells(tab, "tr:nth-child({row}) td")[1..]
      == ["No launches", "–", "9", "61", "Gives up after 10 min"]
  }
}

test "if the calm comes first, waiting only wastes it" {
  // The big wave is at 100 s. Just going is clear from 10 s to 50 s, and caught from 60 s to 100 s.
  tab = open_with(List.filled(10, 60) + [150, 60])
  expect lede_of(tab, "habits") == "Waiting gains little here. Just going is clear 50% of the time."
}

test "a hopeless day and a record that's too short are each called what they are" {
  tab = open_with(lesson)
  tab.type("Manageable height", "100")
  expect lede_of(tab, "habits").starts_with("It's a day to stay on the beach.")
  short = open_with([60, 60, 60])
  short.type("Manageable height", "1000")
  expect lede_of(short, "habits")
    == "Too much is unknown to give advice. The record hides the end of 3 of 3 tries at just going."
}

test "a habit that scores well by seldom going isn't called the best" {
  // The one flat wave comes early, and after the calm behind it every fifth wave is big.
  tab = open_with(
    [60, 40] + List.filled(6, 60) + List.filled_by(70, i => if i % 5 == 0 { 150 } else { 60 })
  )
  expect lede_of(tab, "habits")
    .ends_with("“Wait for a flat one” scores higher, but gives up at least half the time.")
}

test "of the habits that tie, the one with the shortest wait is listed first" {
  tab = open_with(List.filled(30, 40))
  expect cells(tab, ".habit strong")[..3]
    == ["Just go", "Wait for a flat one", "Count 3 small waves"]
}

test "the slider stays in its place, however long the advice beside it is" {
  tab = open_tab("/")
  tab.resize(1280, 900)
  before = tab.bounding_box("Small waves to count").x
  tab.type("Record", "rising_gale")
  expect lede_of(tab, "habits").contains("tries unknown")
  expect tab.bounding_box("Small waves to count").x == before
}

test "the advice adds that the sea changes, going by the hours within the part" {
  tab = open_text(building_sea())
  expect lede_of(tab, "habits")
    == "“Count 3 small waves” does best here, with 50% of launches clear, against 43% for just going. "
      + "“Go after a set” scores higher, but gives up at least half the time. "
      + "The sea changes: just going is 100% clear in the hour from 7:00, and 0% in the hour from 9:00."
  choose_part(tab, "6:00", "9:00")
  expect lede_of(tab, "habits")
    == "“Go after a set” does best here, with 100% of launches clear, against 64% for just going. "
      + "The sea changes: just going is 100% clear in the hour from 7:00, and 30% in the hour from 8:00."
  choose_part(tab, "7:30", "9:00")
  expect lede_of(tab, "habits")
    == "“Go after a set” does best here, with 100% of launches clear, against 53% for just going."
}

test "the hours of a change have their days, and their unknown tries if there's a gap" {
  tab = open_text(building_sea(first_hour: 23, blank: ("0:20:00", "0:40:00")))
  expect lede_of(tab, "habits").ends_with(
    "The sea changes: just going is 100% clear in the hour from 23:00 on day 1 (1 of 360 tries "
      + "unknown), and 0% in the hour from 1:00 on day 2 (1 of 360 tries unknown)."
  )
}

test "a part with no advice says nothing of a change, though two of its hours differ" {
  tab = open_text(building_sea(blank: ("8:00:50", "8:59:10")))
  expect tab.texts(css(".hour-table td:last-child"))
    == ["Just go", "Too much unknown", "Stay ashore"]
  expect lede_of(tab, "habits").starts_with("Too much is unknown")
    and lede_of(tab, "habits").ends_with("at just going.")
}
