import test_tabs { css }
import ./helpers { lesson, open_with }

test "the swell is summed up as a forecast would put it" with test_tabs {
  // The highest nine of the 25 waves are 180, 160, 150, 140, 130, 120, 110, 90 and 90 cm.
  expect open_with(lesson).texts(css(".swell"))
    == ["Here one comes every 10.0 s, and the highest third average 1.30 m."]
}
