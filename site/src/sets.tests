import test_tabs { BrowserTab, css }
import ./helpers { lesson, open_with }

with test_tabs

fn lede(tab: BrowserTab) -> Text { tab.texts(css("#sets-title + p")).join("") }

fn rows(tab: BrowserTab) -> List<Text> {
  tab.texts(css("[aria-labelledby=sets-title] tbody td")).chunks(4).map(cells => cells.join(" | "))
}

test "the sets are measured and listed, biggest first" {
  tab = open_with(lesson)
  expect lede(tab)
    == "7 of 25 waves are over your limit, in 4 sets. That's one set in every 62 s, on average."
  expect rows(tab) == [
    "9:04:40 | 1 | 10 s | 1.80 m",
    "9:00:30 | 3 | 30 s | 1.60 m",
    "9:02:30 | 2 | 20 s | 1.50 m",
    "9:02:00 | 1 | 10 s | 1.10 m",
  ]
}

test "choosing a set puts the marker at its start" {
  tab = open_with(lesson)
  tab.click("9:02:30")
  expect tab.texts(css(".headline h2")) == ["Caught out at 9:02:30"]
  expect tab.is_focused("Launch marker")
}

test "a sea that's all manageable has no sets" {
  tab = open_with(lesson)
  tab.type("Manageable height", "1800")
  expect lede(tab) == "No recorded wave is over your limit, but the gaps may hide some."
  expect rows(tab) == []
  unbroken = open_with(List.filled(10, 60))
  expect lede(unbroken) == "There are none, since no wave is over your limit."
  expect rows(unbroken) == []
}
