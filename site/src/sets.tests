import test_tabs { BrowserTab, css }
import ./helpers { choose_part, habit_row, lede_of, open_text, open_with }
import ./samples { lesson, level_of, morning, ten_minutes, two_kinds_of_set }

with test_tabs

fn rows(tab: BrowserTab) -> List<Text> {
  tab.texts(css("[aria-labelledby=sets-title] tbody td")).chunks(4).map(cells => cells.join(" | "))
}

test "the sets are measured and listed, biggest first" {
  tab = open_with(lesson)
  expect lede_of(tab, "sets")
    == "7 of 25 waves are over your limit, in 4 sets. That's one set in every 62 s, on average."
  expect rows(tab) == [
    "9:04:40 | 1 | 10 s | 1.80 m",
    "9:00:30 | 3 | 30 s | 1.60 m",
    "9:02:30 | 2 | 20 s | 1.50 m",
    "9:02:00 | 1 | 10 s | 1.10 m",
  ]
}

test "choosing a set puts the marker at its start" {
  tab = open_with(lesson)
  tab.click("9:02:30")
  expect tab.texts(css(".headline h2")) == ["Caught out at 9:02:30"]
  expect tab.is_focused("Launch marker")
}

test "a sea that's all manageable has no sets" {
  tab = open_with(lesson)
  tab.type("Manageable height", "1800")
  expect lede_of(tab, "sets") == "No recorded wave is over your limit, but the gaps may hide some."
  expect rows(tab) == []
  unbroken = open_with(List.filled(10, 60))
  expect lede_of(unbroken, "sets") == "There are none, since no wave is over your limit."
  expect rows(unbroken) == []
}

// Waves of 0.7 m, and then of 3 m from 590 s until the record ends.
fn open_late_set(last: Int) -> BrowserTab {
  text = ten_minutes(second => level_of(if second < 590.0 { 0.7 } else { 3.0 }, second), last: last)
  open_text(text)
}

test "a big wave at the record's end only counts once it's complete" {
  cut_short = open_late_set(last: 599)
  expect lede_of(cut_short, "sets") == "There are none, since no wave is over your limit."
  expect habit_row(cut_short, "Just go").percent == "100%"
  complete = open_late_set(last: 602)
  expect lede_of(complete, "sets").starts_with("1 of 59 waves is over your limit")
  expect habit_row(complete, "Just go").percent == "91%"
}

// Only the rows in view are drawn, so this scrolls through them all.
fn all_times(tab: BrowserTab) -> List<Text> {
  var times = List<Text>()
  for _ in 0..10 {
    for time in tab.texts(css(".set-table td:first-child")) {
      if not times.has(time) { times.push(time) }
    }

    tab.scroll_by(css(".set-table"), 0.0, 250.0)
  }

  times
}

test "the sets and the launch have their days, only if the record passes midnight" {
  set_time_limit(2m)
  tab = open_text(morning(two_kinds_of_set, first_hour: 23))
  tab.resize(375, 800)
  tab.click("23:00:50 on day 1")
  expect tab.texts(css(".headline h2")) == ["Caught out at 23:00:50 on day 1"]
  tab.type("From day", "2")
  choose_part(tab, "0:00", "1:00")
  expect tab.texts(css(".headline h2")) == ["Caught out at 0:00:00 on day 2"]
  for link in tab.bounding_boxes(css(".set-table .link")) {
    expect link.width <= tab.bounding_boxes(css(".set-table td"))[0].width
  }

  times = all_times(tab)
  expect times.size == 36 and times.all(time => time.ends_with(" on day 2"))

  one_day = open_text(morning(two_kinds_of_set))
  expect one_day.is_visible("7:00:50") and not one_day.has_text(css("main"), "on day")
}
