import test_tabs { css, open_tab }
import ./helpers { facts, launch_at, lede_of, open_as_file }
import ./samples { square_waves, ten_minutes, usual_level }

with test_tabs

test "the page opens on a simulated swell, with sets and lulls" {
  tab = open_tab("/")
  expect tab.count(css(".spell.set")) > 0 and tab.count(css(".spell.lull")) > 0
}

test "the example in README.md goes as it says" {
  tab = open_as_file("waves.csv", ten_minutes(second => usual_level(second)))
  expect facts(tab).starts_with("10 min of readings, with no gaps")
  expect tab.texts(css("output")) == ["1.00 m", "45 s"]
  expect lede_of(tab, "sets").starts_with("18 of 59 waves are over your limit, in 6 sets.")
  expect lede_of(tab, "lulls").starts_with("6 of 6 last the 45 s that you need.")
  expect tab.texts(css(".headline h2")) == ["A clear launch at 0:01:38"]
  launch_at(tab, 60)
  expect tab.texts(css(".headline :is(h2, p)"))
    == ["Caught out at 0:01:00", "A 1.50 m wave arrives 8 s after you push off."]
  expect lede_of(tab, "habits")
    == "“Go after a set” does best here, with 100% of launches clear, against 28% for just going."
  tab.type("Time to get clear", "75")
  expect lede_of(tab, "habits").starts_with("It's a day to stay on the beach.")
}

test "the settings are kept for the next visit" {
  tab = open_tab("/")
  tab.type("Manageable height", "1250")
  tab.type("Time to get clear", "130")
  tab.reload()
  expect tab.texts(css("output")) == ["1.25 m", "2 min 10 s"]
}

test "another morning has other waves" {
  tab = open_tab("/")
  before = tab.texts(css(".wave"))
  tab.click("Simulate another morning")
  expect tab.texts(css(".wave")) != before
}

test "nothing is cut off on a phone or a tablet" {
  tab = open_tab("/")
  for width in [375, 640, 768, 830, 850, 900, 1024, 1160] {
    tab.resize(width, 800)
    expect not tab.overflows_horizontally(css("html"))
    for box in tab.bounding_boxes(css(".rate small, .set-table th, .tools button, .status")) {
      expect box.x + box.width <= F64(width) - 12.0
    }
  }
}

test "no run of clicks and keys breaks the page" {
  set_time_limit(3m)
  tab = open_tab("/")
  tab.set_frame_rate(4)
  tab.run_random_steps(80)
}

test "a whole day at four readings a second can be opened and used" {
  set_time_limit(3m)
  day = square_waves(
    (time, centimetres) => "{F64(time) / 1000.0},{F64(centimetres - 200) / 100.0}",
    count: 24 * 3600 * 4,
  )

  tab = open_as_file("day.csv", day.join("\n"))
  expect tab.value("Record") == "own"
  expect lede_of(tab, "lulls").contains("864 of 864 last the 45 s")
  tab.type("Time to get clear", "65")
  expect lede_of(tab, "lulls").contains("863 of 864 last the 65 s")
}
