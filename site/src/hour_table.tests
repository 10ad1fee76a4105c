import test_tabs { BrowserTab, css }
import ./helpers { choose_part, habit_row, lede_of, open_text, scope }
import ./samples { building_sea }

with test_tabs

fn rows(tab: BrowserTab) -> List<Text> {
  tab.texts(css(".hour-table tbody td")).chunks(6).map(cells => cells.join(" | "))
}

fn current(tab: BrowserTab) -> List<Text> { tab.texts(css(".hour[aria-current=true]")) }

// It presses the corner that's furthest from the hour's name.
fn press_row(tab: BrowserTab, number: Int) {
  row = css(".hour-table tbody tr:nth-child({number})")
  box = tab.bounding_box(row)
  tab.point_at(row, box.width - 20.0, box.height - 10.0)
  tab.pointer_down()
  tab.pointer_up()
}

const three_hours: List<Text> = [
  "0 of 359 | 0.71 m | 1 | 100%, 1 of 360 unknown | Just go",
  "108 of 360 | 1.50 m | 36 | 30%, 0 of 360 unknown | “Go after a set”, 100%",
  "359 of 359 | 1.50 m | 0 | 0%, 1 of 360 unknown | Stay ashore",
]

fn rows_from(hours: [Str]) -> List<Text> { List.filled_by(3, i => "{hours[i]} | {three_hours[i]}") }

test "each hour has its own figures and advice, and the whole record keeps its own" {
  tab = open_text(building_sea())
  expect rows(tab) == rows_from(["7:00", "8:00", "9:00"]) and current(tab) == []
  expect lede_of(tab, "sets").starts_with("467 of 1,078 waves are over your limit, in 36 sets.")
  expect lede_of(tab, "habits").starts_with(
    "“Count 3 small waves” does best here, with 50% of launches clear, against 43% for just going."
  )
  expect lede_of(tab, "hours") == "Press a row to choose that hour."
}

test "pressing a row chooses that hour, and a new limit keeps it" {
  tab = open_text(building_sea())
  press_row(tab, 2)
  expect scope(tab) == "8:00 to 9:00" and current(tab) == ["8:00"]
  expect tab.value("From") == "8:00" and tab.value("To") == "9:00"
  expect lede_of(tab, "sets").starts_with("108 of 360 waves are over your limit, in 36 sets.")
  expect lede_of(tab, "lulls").starts_with("36 of 36 last the 45 s")
  expect lede_of(tab, "lulls").ends_with("The longest is 70 s.")
  expect habit_row(tab, "Go after a set").tries() == ["349 of 349", "11", "0"]
  expect habit_row(tab, "Count 3 small waves").clear == "0 of 354"
  expect lede_of(tab, "habits")
    == "“Go after a set” does best here, with 100% of launches clear, against 30% for just going."
  expect rows(tab) == rows_from(["7:00", "8:00", "9:00"])

  tab.type("Manageable height", "1600")
  expect scope(tab) == "8:00 to 9:00"
  expect lede_of(tab, "sets") == "There are none, since no wave is over your limit."
  expect lede_of(tab, "lulls").starts_with("1 of 1 lasts")
  expect lede_of(tab, "lulls").ends_with("The longest is 1 h.")
  expect rows(tab)[1] == "8:00 | 0 of 360 | 1.50 m | 1 | 100%, 0 of 360 unknown | Just go"
}

test "the keyboard chooses an hour too, and keeps its place" {
  tab = open_text(building_sea())
  tab.press_in("7:00", "enter")
  expect scope(tab) == "7:00:02 to 8:00" and tab.is_focused("7:00")
  tab.press("tab")
  tab.press("tab")
  tab.press("space")
  expect scope(tab) == "9:00 to 10:00" and current(tab) == ["9:00"]
  expect tab.attribute("Launch marker", "aria-valuetext") == "9:00:00"
}

test "an hour that's lost twenty minutes has no advice" {
  tab = open_text(building_sea(blank: ("8:20:00", "8:40:00")))
  expect rows(tab)[1]
    == "8:00 | 71 of 239 | 1.50 m | 24 | 30%, 121 of 360 unknown | Too much unknown"
  expect lede_of(tab, "hours").ends_with("gaps may hide waves that are over your limit.")
}

test "an hour that's all lost isn't shown as calm, and its gap puts the unknown beside any habit" {
  tab = open_text(building_sea(blank: ("7:00:00", "7:59:55")))
  expect rows(tab)[0]
    == "7:00 | No complete wave | – | – | No launches, 360 of 360 unknown | Too much unknown"
  expect rows(tab)[1].ends_with("“Go after a set”, 100%, 0 of 360 unknown")
}

test "the rows have their days if the record passes midnight" {
  tab = open_text(building_sea(first_hour: 23))
  expect rows(tab) == rows_from(["23:00 on day 1", "0:00 on day 2", "1:00 on day 2"])
  tab.click("23:00 on day 1")
  expect scope(tab) == "23:00:02 on day 1 to 0:00 on day 2"
}

test "a record within one hour has no table, and a simulated morning has four rows" {
  tab = open_text(building_sea(last: "7:10:00"))
  expect tab.count(css(".hour-table, #hours-title")) == 0
  choose_part(tab, "7:02", "7:05")
  tab.type("Record", "groundswell")
  expect scope(tab) == "The whole record"
  expect tab.texts(css(".hour")) == ["7:00", "8:00", "9:00", "10:00"]
}

test "one reading is enough to touch an hour" {
  tab = open_text(building_sea(last: "8:00:00"))
  expect rows(tab)[1]
    == "8:00 | No complete wave | – | – | No launches, 0 of 0 unknown | Too much unknown"
}

test "every hour of a long record is listed" {
  // Two minutes of waves, and then a last reading after more than four days.
  waves = List.filled_by(60, at => "{at * 2},{if at % 6 < 3 { "0.3" } else { "-0.3" }}\n")
  tab = open_text(waves.join("") + "363600,0.3\n")
  hours = tab.texts(css(".hour"))
  expect hours.size == 102 and hours.last() == "5:00 on day 5"
}

test "the table and the fields fit a phone and a tablet, with days and gaps" {
  set_time_limit(2m)
  tab = open_text(building_sea(first_hour: 23, blank: ("23:00:50", "23:01:00")))
  for width in [320, 375, 640, 704, 768, 900] {
    tab.resize(width, 800)
    expect not tab.overflows_horizontally(css("html"))
    for box in tab.bounding_boxes(css("[aria-labelledby=part-title] :is(th, td, select, button)")) {
      expect box.x + box.width <= F64(width) - 12.0
    }
  }

  tab.resize(375, 800)
  press_row(tab, 3)
  expect current(tab) == ["1:00 on day 2"]
}
