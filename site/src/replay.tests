import test_tabs { BrowserTab, css, wait }
import ./helpers { launch_at, open_with }
import ./samples { lesson }

with test_tabs

// The second of the lesson that the kayak has reached.
fn kayak_at(tab: BrowserTab) -> Int {
  (chart, kayak) = (tab.bounding_box(css(".surf")), tab.bounding_box(css(".kayak")))
  ((kayak.x + kayak.width / 2.0 - chart.x) / chart.width * 300.0).round().to_int_clamped()
}

fn paddle_from(second: Int) -> BrowserTab {
  tab = open_with(lesson)
  tab.set_frame_rate(5)
  launch_at(tab, second)
  tab.click("Paddle out")
  tab
}

test "a clear launch is paddled to its end" {
  tab = paddle_from(70)
  wait(2s)
  expect 85 < kayak_at(tab) < 100 and tab.count(css(".kayak.paddling")) == 1
  wait(3s)
  expect kayak_at(tab) == 115 and tab.count(css(".kayak.afloat")) == 1
}

test "a bad one capsizes at the crest of the first big wave, and is righted by a new limit" {
  tab = paddle_from(100)
  wait(5s)
  expect kayak_at(tab) == 122 and tab.count(css(".kayak.capsized")) == 1
  tab.type("Manageable height", "1200")
  expect kayak_at(tab) == 100 and tab.count(css(".kayak.afloat")) == 1
}

test "moving the marker stops a launch that's playing" {
  tab = paddle_from(100)
  wait(1s)
  launch_at(tab, 60)
  wait(5s)
  expect kayak_at(tab) == 60 and tab.count(css(".kayak.afloat")) == 1
}

test "the kayak sits high on a crest and low in a trough" {
  tab = open_with(lesson)
  surface = tab.bounding_box(css(".surface"))
  mean_level = surface.y + surface.height / 2.0
  launch_at(tab, 42)
  on_crest = tab.bounding_box(css(".hull"))
  launch_at(tab, 47)
  expect on_crest.y + on_crest.height < mean_level < tab.bounding_box(css(".hull")).y
}
