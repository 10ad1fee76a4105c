import test_tabs { BrowserTab, css, open_tab, role, wait }
import ./helpers { choose_part, open_text, open_with }
import ./samples { building_sea }

with test_tabs

// The complete waves run from 10 s to 120 s, which leaves room for just one round. It starts at 10
// s.
const one_round: List<Int> = [50, 60, 130, 140, 40, 50, 60, 70, 80, 90, 150, 60, 50]

fn start_watching() -> BrowserTab {
  tab = open_with(one_round)
  tab.set_frame_rate(5)
  tab.click("Practise launching")
  tab.click("Start watching")
  tab
}

fn commentary(tab: BrowserTab) -> List<Text> { tab.texts(css(".commentary :is(h2, h3, p)")) }

test "nothing is shown of a wave's height until it has passed, or of the water that's to come" {
  tab = start_watching()
  wait(5s)
  expect tab.texts(css("dialog .wave")) == ["0.60", "1.30"]
  expect tab.count(css("dialog .spell")) == 0 and tab.count(css("dialog .edge.big")) == 1
  line = tab.attribute(css("dialog .edge:not(.big)"), "d") else ""
  expect line.contains(" 66,") and not line.contains(" 74,")
}

// The position in the record that the game has reached, which is 65% of the way across the drawing.
fn present(tab: BrowserTab) -> F64? {
  written = try tab.attribute(css("dialog .surface"), "viewBox")
  box = written.split(' ').list().filter_map(it => it.to_float())
  box[0] + 0.65 * box[2]
}

fn last_point_drawn(tab: BrowserTab) -> F64? {
  line = try tab.attribute(css("dialog .edge:not(.big)"), "d")
  (try line.trim().cut_last(' ').1).cut(',').0.to_float()
}

test "no frame gives away a wave early, or draws the water past the next reading" {
  tab = start_watching()
  for _ in 0..25 {
    wait(200ms)
    now = present(tab) else panic("the sea is drawn")

    // A wave lasts 20 readings, and the first whole one ends at 40.
    expect F64(tab.count(css("dialog .wave"))) == (now / 20.0).floor() - 1.0
    expect last_point_drawn(tab) == now.ceil()
  }
}

test "a good call gets clear, and is then compared with the habits" {
  tab = start_watching()
  wait(7s)
  tab.click("Go now!")
  wait(2s)
  expect commentary(tab)[0] == "Paddle!"
    and tab.count(css("dialog .launch:is(.clear, .caught)")) == 0
  wait(8s)
  expect commentary(tab)[1] == "The biggest wave that you meet is 0.80 m."
  expect tab.texts(css(".score")) == ["1 of 1 clear"] and tab.count(css("dialog .spell")) > 0
  expect tab.texts(css(".rivals dd")) == [
    "Goes at once, is caught",
    "Waits 60 s, is caught",
    "Waits 40 s, gets clear",
    "Waits 40 s, gets clear",
    "The record can't tell",  // It goes at 110 s, and the waves run out at 120 s.
    "Waits 40 s, gets clear",
  ]
}

test "a bad call capsizes, and the score adds up over rounds" {
  tab = start_watching()
  wait(1s)
  tab.press("space")

  // Pressing again while paddling does nothing.
  tab.press("space")
  wait(3s)
  expect tab.count(css("dialog .kayak.capsized")) == 1
    and tab.texts(css(".score")) == ["0 of 1 clear"]
  tab.click("Try again")
  wait(7s)
  tab.click("Go now!")
  wait(10s)
  expect tab.texts(css(".score")) == ["1 of 2 clear"]
  tab.click("Close")
  tab.click("Practise launching")
  expect tab.count(css(".score")) == 0
}

test "waiting out the round doesn't count, and it goes by at the chosen speed" {
  tab = start_watching()
  tab.click("10×")
  wait(5s)
  expect commentary(tab)[0] == "Watch the waves"
  wait(2s)
  expect commentary(tab)[0] == "You stayed ashore" and tab.count(css(".score")) == 0
}

test "closing in the middle of a launch abandons it" {
  tab = start_watching()
  tab.click("Go now!")
  tab.press("escape")
  wait(10s)
  expect tab.count(role(:dialog)) == 0
  tab.click("Practise launching")
  expect commentary(tab)[0] == "You're on the beach" and tab.count(css(".score")) == 0
}

test "a double click starts the waves without launching" {
  tab = open_tab("/")
  tab.click("Practise launching")
  tab.double_click("Start watching")
  expect tab.is_visible("Go now!")
}

test "a record with no room for a round says so" {
  tab = open_with([60, 60, 60, 60])
  tab.click("Practise launching")
  expect tab.has_text(role(:dialog), "no unbroken stretch") and not tab.is_visible("Start watching")
}

test "every round begins within the part" {
  set_time_limit(2m)
  tab = open_text(building_sea())
  choose_part(tab, "8:03", "8:09")
  for _ in 0..12 {
    tab.click("Practise launching")
    now = present(tab) else panic("the sea is drawn")

    // These are the readings at 8:03 and 8:09.
    expect 7556.0 <= now.round() < 8276.0
    tab.click("Close")
  }
}

test "a part in which no round can begin says so" {
  tab = open_text(building_sea(blank: ("8:20:00", "8:40:00")))
  choose_part(tab, "8:25", "8:35")
  tab.click("Practise launching")
  expect tab.has_text(role(:dialog), "No round can begin from 8:25 to 8:35")
  expect not tab.is_visible("Start watching")
}
