import test_tabs { css }
import ./helpers { open_with }
import ./samples { lesson }

test "the swell is summed up as a forecast would put it" with test_tabs {
  // The highest nine of the 25 waves are 180, 160, 150, 140, 130, 120, 110, 90 and 90 cm.
  expect open_with(lesson).texts(css(".swell"))
    == ["Here one comes every 10.0 s, and the highest third average 1.30 m."]
}

test "it says how the water is steadied, and what isn't" with test_tabs {
  tab = open_with(lesson)
  for words in ["steadied water", "a quarter of a second on each side", "readings as they are"] {
    expect tab.has_text(css("footer.method"), words)
  }
}
