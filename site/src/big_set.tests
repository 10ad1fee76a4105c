// The habit of waiting for a big set, wherever the page shows it.
import test_tabs { BrowserTab, css, role, wait }
import ./helpers { choose_part, habit_row, lede_of, open_text }
import ./samples { morning, two_kinds_of_set }

with test_tabs

const big_set = "Wait for a big set"
const after_set = "Go after a set"

// The marker starts outside the part, so it's brought to 8:00:00.
fn open_at_eight(text: Str) -> BrowserTab {
  tab = open_text(text)
  tab.press_in("Launch marker", "Home")
  choose_part(tab, "8:00", "9:00")
  tab
}

// What becomes of going after any set, and of waiting for a big one.
fn fates(tab: BrowserTab) -> List<Text> {
  [habit_row(tab, after_set).fate, habit_row(tab, big_set).fate]
}

test "where the long lulls follow the big sets, waiting for one does best" {
  tab = open_at_eight(morning(two_kinds_of_set))
  expect habit_row(tab, big_set).rule
    == "Go behind the first small wave after a set that tops the sea's size."
  expect habit_row(tab, big_set).tries() == ["360 of 360", "0", "0"]
  expect habit_row(tab, big_set).wait == "2 min 13 s"
  expect habit_row(tab, after_set).clear == "126 of 360"
  expect habit_row(tab, "Count 3 small waves").clear == "180 of 360"
  expect lede_of(tab, "habits")
    == "“Wait for a big set” does best here, with 100% of launches clear, against 35% for just going."
  expect tab.texts(css(".hour-table td:last-child"))[1] == "“Wait for a big set”, 100%"
}

test "it lets a small set go by, and a big one of which she saw only the tail" {
  tab = open_at_eight(morning(two_kinds_of_set))
  expect fates(tab) == ["Waits 30 s, is caught", "Waits 100 s, gets clear"]
  tab.press_in("Launch marker", "PageUp")
  tab.press("shift+ArrowRight")
  expect tab.attribute("Launch marker", "aria-valuetext") == "8:01:10"
  expect fates(tab) == ["Waits 30 s, gets clear", "Waits 30 s, gets clear"]
  tab.press("shift+ArrowRight")
  expect fates(tab) == ["Waits 20 s, gets clear", "Waits 3 min 40 s, gets clear"]
}

test "if every set is big it ties with going after any, and with no sets it gives up" {
  tab = open_at_eight(morning(two_kinds_of_set))
  tab.type("Manageable height", "1500")
  for habit in [after_set, big_set] {
    expect habit_row(tab, habit).tries() == ["360 of 360", "0", "0"]
    expect habit_row(tab, habit).wait == "2 min 3 s"
  }

  expect lede_of(tab, "habits").starts_with("“Go after a set” does best here")
  expect tab.texts(css(".habit strong"))[..2] == [after_set, big_set]
  tab.type("Manageable height", "2100")
  for habit in [after_set, big_set] {
    expect habit_row(tab, habit).tries() == ["No launches", "360", "0"]
  }

  expect lede_of(tab, "habits").starts_with("Waiting gains little here.")
}

test "a gap while she waits makes the try unknown, and one before she arrives doesn't" {
  tab = open_at_eight(morning(two_kinds_of_set, blank: ("8:00:40", "8:00:45")))
  expect habit_row(tab, big_set).tries() == ["355 of 355", "0", "5"]
  expect habit_row(tab, big_set).fate == "The record can't tell"
}

test "if no set stands out from the others, it never goes" {
  tab = open_at_eight(morning(second => if second % 100 < 60 { 0.7 } else { 1.5 }))
  expect habit_row(tab, big_set).tries() == ["No launches", "360", "0"]
  expect habit_row(tab, after_set).tries() == ["360 of 360", "0", "0"]
  expect lede_of(tab, "habits").starts_with("“Go after a set” does best here")
}

test "a storm after the part changes nothing in it, and one before it makes its sets look small" {
  later = open_at_eight(morning(at => if at >= 7800 { 4.0 } else { two_kinds_of_set(at) }))
  expect habit_row(later, big_set).tries() == ["360 of 360", "0", "0"]
  expect habit_row(later, big_set).wait == "2 min 13 s"
  earlier = open_at_eight(morning(at => if at < 3000 { 4.0 } else { two_kinds_of_set(at) }))
  expect habit_row(earlier, big_set).tries() == ["No launches", "360", "0"]
}

test "a round of practice ends with all six habits, which fit a phone" {
  set_time_limit(2m)
  tab = open_at_eight(morning(two_kinds_of_set))

  // The only arrivals are from 8:00:02 to 8:00:52, and they all see the big set that ends at
  // 8:01:30.
  choose_part(tab, "8:00", "8:01")
  tab.resize(375, 667)
  tab.set_frame_rate(5)
  tab.click("Practise launching")
  tab.click("Start watching")
  tab.click("Go now!")
  wait(12s)
  expect tab.texts(css(".rivals dt")) == [
    "Just go",
    "Count 3 small waves",
    "Go after a set",
    "Wait for a flat one",
    "Trust the seventh wave",
    "Wait for a big set",
  ]
  possible = List.filled_by(6, tens => "Waits {98 - tens * 10} s, gets clear")
  expect possible.has(tab.texts(css(".rivals dd"))[5])

  // They're below the waves and the buttons, and are all in sight once the dialog is scrolled.
  for width in [375, 320] {
    tab.resize(width, 667)
    tab.scroll_by(role(:dialog), 0.0, 1000.0)
    expect not tab.overflows_horizontally(role(:dialog))
    frame = tab.bounding_box(role(:dialog))
    expect frame.x + frame.width <= F64(width) and frame.y + frame.height <= 667.0
    for box in tab.bounding_boxes(css(".rivals :is(dt, .status)")) {
      expect frame.x <= box.x and box.x + box.width <= frame.x + frame.width
      expect frame.y <= box.y and box.y + box.height <= frame.y + frame.height
    }
  }
}
