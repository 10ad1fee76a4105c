import test_tabs { BrowserTab, css }
import ./helpers { lede_of, open_with }
import ./samples { lesson }

with test_tabs

// The indexes of the bins that have a bar of this kind, with each bar's height in percent.
fn bars(tab: BrowserTab, kind: Str) -> List<(Int, Int)> {
  whole = tab.bounding_box(css(".bins"))
  tab.bounding_boxes(css(".bins .{kind}"))
    .filter(bar => bar.height > 0.0)
    .map(
      bar => (
        ((bar.x - whole.x) / whole.width * 13.0).round().to_int_clamped(),
        (bar.height / whole.height * 100.0).round().to_int_clamped(),
      )
    )
}

test "the lulls are counted, and their rate leaves out what wasn't recorded" {
  tab = open_with(lesson)

  // They last 20, 60, 20, 30 and 50 seconds, out of 250 seconds of complete waves.
  expect lede_of(tab, "lulls")
    == "2 of 5 last the 45 s that you need. That's one in every 2 min 5 s, on average. The longest is 60 s."
  expect tab.texts(css(".bins .count")).join("") == "0211100000000"
  expect bars(tab, "short") == [(1, 75), (2, 37)] and bars(tab, "long") == [(3, 37), (4, 37)]
  chart = tab.bounding_box(css(".bins"))
  expect (tab.bounding_box(css(".needed")).x - chart.x).is_near(chart.width * 3.0 / 13.0, 2.0)
}

test "it says so if no lull is long enough, or there are none at all" {
  tab = open_with(lesson)
  tab.type("Time to get clear", "65")
  expect lede_of(tab, "lulls") == "None lasts the 65 s that you need. The longest is 60 s."
  tab.type("Manageable height", "100")
  expect lede_of(tab, "lulls") == "There are none, since every wave is over your limit."
  expect tab.count(css(".bins")) == 0
}
