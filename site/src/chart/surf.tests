import test_tabs { css }
import ../helpers { open_with, seconds_under }
import ../samples { lesson }

with test_tabs

test "each complete wave has one bar, as tall as the wave is with the tide removed" {
  tab = open_with(lesson)
  heights = lesson[1..20] + lesson[23..29]
  expect tab.texts(css(".wave")) == heights.map(it => "{it / 100}.{(it % 100).zero_pad(2)}")

  bars = tab.bounding_boxes(css(".wave"))
  metre = bars[0].y + bars[0].height - tab.bounding_box(css(".limit")).y
  for i, bar in bars {
    expect (bar.height / metre * 100.0).is_near(F64(heights[i]), 4.0)
  }
}

test "sets, lulls and the gap are drawn where they happened" {
  tab = open_with(lesson)
  expect seconds_under(tab, ".spell.set") == [(30, 60), (120, 130), (150, 170), (280, 290)]
  expect seconds_under(tab, ".spell.lull")
    == [(10, 30), (60, 120), (130, 150), (170, 200), (230, 280)]
  expect seconds_under(tab, ".surf .gap") == [(210, 220)]
  expect tab.texts(css(".spell.long")) == ["60 s lull", "50 s lull"]
  expect tab.texts(css(".spell.set"))[0] == "Set of 3"
  expect tab.count(css(".wave.big")) == 7 and tab.count(css(".edge.big")) == 7
}

test "the chart follows both settings" {
  tab = open_with(lesson)
  tab.type("Manageable height", "1150")
  expect seconds_under(tab, ".spell.long") == [(60, 150), (230, 280)]
  tab.type("Time to get clear", "50")
  expect tab.count(css(".spell.long")) == 2
  tab.type("Time to get clear", "55")
  expect seconds_under(tab, ".spell.long") == [(60, 150)]
}

test "the surface is drawn about the mean level, crests upward" {
  tab = open_with(lesson)
  line = tab.attribute(css(".edge:not(.big)"), "d") else ""

  // The 1.60 m wave has its crest at 42 seconds.
  crest = (line.cut_text(" 84,").1 else "").cut(' ').0.to_int() else 0
  expect -820 < crest < -780
  expect (tab.attribute(css(".surface .water"), "d") else "").contains(" 84,{crest} ")
}

test "the limit's label is clear of every bar, whatever the limit and the screen" {
  tab = open_with(List.filled(12, 150))
  for width in [375, 1280] {
    tab.resize(width, 900)
    for (limit, words) in [
      ("100", "Limit 0.10 m"), ("1000", "Limit 1.00 m"), ("3000", "Limit 3.00 m"),
    ] {
      tab.type("Manageable height", limit)
      label = tab.bounding_box(css(".surf span", text: words))

      // No bar is taller than the box that holds them.
      bars = tab.bounding_boxes(css(".heights, .wave"))
      expect bars.size > 1 and bars.all(bar => label.y + label.height <= bar.y)
    }
  }
}
