// Whether a gauge that flickers or sticks can hide a rough sea's big waves.
import test_tabs { BrowserTab, css }
import ./helpers { lede_of, open_text }
import ./samples { flickering, level_of, ten_minutes, usual_level }

with test_tabs

test "a gauge with no fault shows the sets, the lulls and the habit that suits them" {
  tab = open_text(ten_minutes(second => usual_level(second)))
  expect lede_of(tab, "sets").starts_with("18 of 59 waves are over your limit, in 6 sets.")
  expect lede_of(tab, "lulls").starts_with("6 of 6 last the 45 s")
  expect lede_of(tab, "lulls").ends_with("The longest is 70 s.")
  expect lede_of(tab, "habits")
    == "“Go after a set” does best here, with 100% of launches clear, against 28% for just going."
}

test "a flicker at the mean level doesn't cut the big waves into small ones" {
  set_time_limit(2m)
  tab = open_text(ten_minutes(second => flickering(second), per_second: 25))
  expect lede_of(tab, "sets").starts_with("18 of 59 waves are over your limit, in 6 sets.")
  expect tab.texts(css("[aria-labelledby=sets-title] tbody td"))[3] == "1.56 m"
  expect lede_of(tab, "lulls").starts_with("6 of 6 last the 45 s")
  expect lede_of(tab, "habits")
    == "“Go after a set” does best here, with 100% of launches clear, against 28% for just going."
}

// The gauge reads 2.1 m from 170.5 s, just as a set begins, up to and including this time.
fn open_stuck_until(last: F64) -> BrowserTab {
  open_text(ten_minutes(second => if 170.5 <= second <= last { 2.1 } else { usual_level(second) }))
}

test "a gauge that sticks through a set doesn't join the lulls on each side" {
  tab = open_stuck_until(199.0)
  expect tab.has_text(css(".facts"), "with 1 gap and")
  expect lede_of(tab, "sets").starts_with("15 of 56 waves are over your limit, in 5 sets.")
  expect lede_of(tab, "lulls").contains(" of 6 last the 45 s")
  expect lede_of(tab, "lulls").ends_with("The longest is 70 s.")
}

test "ten seconds of the very same reading are a gap, and one reading fewer isn't" {
  expect open_stuck_until(180.0).has_text(css(".facts"), "with 1 gap and")
  expect open_stuck_until(179.5).has_text(css(".facts"), "with no gaps and")
}

// Waves of 0.7 m with 3 cm of flicker, against a limit of 0.6 m. There are 40 readings to a wave,
// and `time` gives each one's seconds.
fn open_flickering(time: fn(Int) -> F64) -> BrowserTab {
  var text = ""
  for i in 8..=2408 {
    level = level_of(0.7, F64(i) / 4.0 + 0.125) + if i % 2 == 0 { 0.03 } else { -0.03 }
    text.add("{time(i).to_fixed(4)},{level.to_fixed(3)}\n")
  }

  tab = open_text(text)
  tab.type("Manageable height", "600")
  tab
}

test "a few milliseconds' wobble at four readings a second doesn't hide the big waves" {
  (pace, late) = each((0.25, 0.0), (0.25, 0.007), (0.2525, 0.0))
  tab = open_flickering(i => pace * F64(i) + if i == 2408 { late } else { 0.0 })
  expect lede_of(tab, "sets").starts_with("59 of 59 waves are over your limit")
  expect lede_of(tab, "habits").starts_with("It's a day to stay on the beach.")
}

test "readings that are 0.253 s apart aren't steadied" {
  tab = open_flickering(i => 0.253 * F64(i))
  expect lede_of(tab, "sets") == "There are none, since no wave is over your limit."
}
