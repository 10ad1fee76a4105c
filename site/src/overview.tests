import test_tabs { css }
import ./helpers { choose_part, open_with, point_at_second, seconds_under }
import ./samples { lesson }

with test_tabs

test "the overview describes the record, and marks its long lulls and its gap" {
  tab = open_with(lesson)

  // The tide rises 6 cm, but an average flattens out toward each end of so short a record. Worked
  // out separately, it moves by 22 mm.
  expect tab.texts(css(".facts"))
    == ["5 min of readings, with 1 gap and 0.03 m of tide. The heights were read in metres."]
  expect tab.attribute(css("path.long-lull"), "d") == "M120,0H240V1H120ZM460,0H560V1H460Z"
  expect tab.attribute(css("path.missing"), "d") == "M420,0H440V1H420Z"
}

test "the overview draws the water as it was measured" {
  tab = open_with(lesson)

  // At 42 seconds that's 2 m, 8 mm of tide and a crest of 798 mm.
  expect (tab.attribute(css(".levels .water"), "d") else "").contains("M84,-2806H85")
  expect (tab.attribute(css("path.tide"), "d") else "").contains("L84,-20")
}

test "a drag along the overview takes the marker and the close-up with it" {
  tab = open_with(lesson)
  tab.click("2 min")
  tab.type("Time to get clear", "40")
  point_at_second(tab, 20, chart: ".strip")
  tab.pointer_down()
  point_at_second(tab, 140, chart: ".strip")
  tab.pointer_up()
  expect tab.attribute("Launch marker", "aria-valuetext") == "9:02:20"
  expect seconds_under(tab, ".pin", chart: ".strip") == [(140, 140)]
  expect seconds_under(tab, ".close-up", chart: ".strip") == [(100, 220)]
  expect tab.texts(css(".stage + .axis span")) == ["9:02", "9:03"]
}

test "what's outside the part is dimmed, and still shows its long lulls" {
  tab = open_with(lesson)
  expect tab.count(css(".dimmed")) == 0
  choose_part(tab, "9:01", "9:03")
  expect seconds_under(tab, ".dimmed", chart: ".strip") == [(0, 60), (180, 300)]
  expect tab.attribute(css("path.long-lull"), "d") == "M120,0H240V1H120ZM460,0H560V1H460Z"
  choose_part(tab, "8:00", "9:02")
  expect seconds_under(tab, ".dimmed", chart: ".strip") == [(120, 300)]
  tab.click("Whole record")
  expect tab.count(css(".dimmed")) == 0
}
