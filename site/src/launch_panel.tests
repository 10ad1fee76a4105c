import test_tabs { BrowserTab, css, open_blank_tab, open_tab }
import ./helpers {
  choose_part, launch_at, open_text, open_with, paste, point_at_second, seconds_under,
}
import ./samples { lesson, morning, record_of, two_kinds_of_set }

with test_tabs

fn says(tab: BrowserTab) -> List<Text> { tab.texts(css(".headline h2, .headline p")) }

fn met(tab: BrowserTab) -> List<Text> { tab.texts(css(".met li")) }

fn time(tab: BrowserTab) -> Text? { tab.attribute("Launch marker", "aria-valuetext") }

test "a launch within a lull is clear, and lists the waves met" {
  tab = open_with(lesson)
  launch_at(tab, 75)
  expect says(tab) == ["A clear launch at 9:01:15", "The biggest wave that you meet is 0.90 m."]
  expect met(tab) == ["0.40 m", "0.50 m", "0.60 m", "0.70 m", "0.90 m"]
  expect tab.is_visible("5 waves met") and seconds_under(tab, ".launch") == [(75, 120)]
}

test "a second later she's caught, until she can manage more or paddle faster" {
  tab = open_with(lesson)
  launch_at(tab, 75)
  tab.press_in("Launch marker", "right")
  expect says(tab) == ["Caught out at 9:01:16", "A 1.10 m wave arrives 44 s after you push off."]
  expect tab.texts(css(".met li.big")) == ["1.10 m"]
  tab.type("Manageable height", "1100")
  expect says(tab)[0] == "A clear launch at 9:01:16"
  tab.type("Manageable height", "1000")
  tab.type("Time to get clear", "40")
  expect says(tab)[0] == "A clear launch at 9:01:16"
}

test "a launch in the middle of a set names the wave that's under way" {
  tab = open_with(lesson)
  launch_at(tab, 35)
  expect says(tab)[1] == "You push off straight into a 1.30 m wave."
}

test "missing data and the end of the record are never called clear" {
  tab = open_with(lesson)
  launch_at(tab, 190)
  expect says(tab)
    == ["No telling at 9:03:10", "The record doesn't have every wave of this launch."]
  expect met(tab) == ["0.50 m", "0.60 m"]
  tab.press_in("Launch marker", "end")
  tab.press_in("Launch marker", "right")
  expect says(tab)[0] == "No telling at 9:04:59" and tab.is_visible("0 waves met")
}

test "the marker follows a drag, and stays where it's let go" {
  tab = open_with(lesson)
  point_at_second(tab, 20)
  tab.pointer_down()
  point_at_second(tab, 100)
  expect time(tab) == "9:01:40"
  tab.pointer_up()
  point_at_second(tab, 200)
  expect time(tab) == "9:01:40"
}

test "Escape puts back a marker that's being dragged, and a right click doesn't move it" {
  tab = open_with(lesson)
  launch_at(tab, 75)
  point_at_second(tab, 20)
  tab.pointer_down()
  tab.press("escape")
  point_at_second(tab, 30)
  tab.pointer_up()
  tab.right_click("Launch marker")
  expect time(tab) == "9:01:15"
}

test "a touch that turns into a scroll leaves the marker alone, and so does a second finger" {
  tab = open_blank_tab()
  tab.add_touch_screen()
  tab.visit("/")
  before = time(tab)
  tab.finger_down("Launch marker", 50.0, 80.0)
  held = time(tab)
  tab.finger_down("Launch marker", 300.0, 80.0, finger: 2)
  expect held != before and time(tab) == held
  tab.cancel_touch()
  expect time(tab) == before
}

test "the arrows go from one long lull to the next, and stop at the ends" {
  tab = open_with(lesson)
  expect time(tab) == "9:03:50" and tab.is_disabled("Next long lull")
  tab.click("Previous long lull")
  expect time(tab) == "9:01:00" and tab.is_disabled("Previous long lull")
  tab.click("Next long lull")
  expect time(tab) == "9:03:50"
}

test "the launch stays in view through zooming, stepping and a change of record" {
  tab = open_tab("/")
  tab.click("2 min")
  for key in ["pageup", "pageup", "home", "end"] {
    tab.press_in("Launch marker", key)
    expect tab.count(css(".launch")) == 1
  }

  paste(tab, record_of(lesson))
  expect time(tab) == "9:03:50" and tab.count(css(".launch")) == 1
}

test "a launch that's dropped at the edge of the close-up is brought into view" {
  tab = open_with(lesson)
  tab.click("Previous long lull")
  tab.click("2 min")

  // The close-up runs from 22.5 s to 142.5 s, and this is nine tenths of the way across it.
  launch_at(tab, 270)
  expect time(tab) == "9:02:10" and met(tab).size == 5
  share = tab.bounding_box(css(".launch")).width / tab.bounding_box(css(".surf")).width
  expect share.is_near(45.0 / 120.0, 0.01)
}

test "choosing a part moves the marker to its start, only if it was outside" {
  tab = open_with(lesson)
  choose_part(tab, "9:03", "9:04")
  expect time(tab) == "9:03:50"
  choose_part(tab, "9:02", "9:03")
  expect time(tab) == "9:02:00"

  // To itself is outside the part.
  choose_part(tab, "9:01", "9:02")
  expect time(tab) == "9:01:00"

  // The marker can leave, and stays out until a part is chosen again.
  tab.click("Next long lull")
  tab.type("Time to get clear", "40")
  choose_part(tab, "9:02", "9:01")
  expect says(tab)[0] == "A clear launch at 9:03:50"
  choose_part(tab, "9:01", "9:02")
  expect time(tab) == "9:01:00"
  tab.click("Whole record")
  expect time(tab) == "9:01:00"
}

test "on a phone, a heading with a day is as tall whatever its verdict" {
  tab = open_text(morning(two_kinds_of_set, first_hour: 23))
  for width in [375, 412, 440, 480, 520] {
    tab.resize(width, 800)
    tab.press_in("Launch marker", "Home")
    tab.press("PageUp")
    expect says(tab)[0] == "Caught out at 23:01:02 on day 1"
    caught = tab.bounding_box(css(".headline h2")).height
    tab.press("PageUp")
    expect says(tab)[0] == "A clear launch at 23:02:02 on day 1"
    expect tab.bounding_box(css(".headline h2")).height.is_near(caught, 0.5)
  }
}
