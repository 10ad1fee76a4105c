// What the whole page says when a gauge fails in a rough sea.
import math { tau }
import test_tabs { BrowserTab, css, open_tab }
import ./helpers { habit_row, lede_of, paste }

with test_tabs

// Ten-second waves about a level of 2 m. Times are in milliseconds, and heights in millimetres.
fn level_at(time: Int, wave_height: Int) -> Int {
  2000 + (F64(wave_height) / 2.0 * (tau * F64(time) / 10_000.0).sin()).round().to_int_clamped()
}

// In every 100 seconds, seven waves are 0.7 m high and then three are 1.5 m.
fn swell(time: Int) -> Int {
  level_at(time, if time % 100_000 < 70_000 { 700 } else { 1500 })
}

// Opens what a gauge reads from 2 s to 602 s, in which each habit has 61 tries.
fn open_gauge(per_second: Int, reading: fn(Int) -> Int?) -> BrowserTab {
  lines = List.filled_by(600 * per_second + 1, at => {
    time = 2000 + at * 1000 / per_second
    height = reading(time).map(millimetres => (F64(millimetres) / 1000.0).to_fixed(3))
    "{F64(time) / 1000.0},{height else ""}"
  })

  tab = open_tab("/")
  paste(tab, lines.join("\n"))
  tab
}

test "a gauge with no fault shows the sets, the lulls and the habit that suits them" {
  tab = open_gauge(2, time => swell(time))
  expect lede_of(tab, "sets").starts_with("18 of 59 waves are over your limit, in 6 sets.")
  expect lede_of(tab, "lulls").starts_with("6 of 6 last the 45 s")
  expect lede_of(tab, "lulls").ends_with("The longest is 70 s.")
  expect lede_of(tab, "habits")
    == "“Go after a set” does best here, with 100% of launches clear, against 28% for just going."
}

// At 25 readings a second, they're 3 cm too high and too low by turns.
fn flickering(time: Int) -> Int {
  swell(time) + if time % 80 == 0 { 30 } else { -30 }
}

test "a flicker at the mean level doesn't cut the big waves into small ones" {
  set_time_limit(2m)
  tab = open_gauge(25, time => flickering(time))
  expect lede_of(tab, "sets").starts_with("18 of 59 waves are over your limit, in 6 sets.")
  expect tab.texts(css("[aria-labelledby=sets-title] tbody td"))[3] == "1.56 m"
  expect lede_of(tab, "lulls").starts_with("6 of 6 last the 45 s")
  expect lede_of(tab, "habits")
    == "“Go after a set” does best here, with 100% of launches clear, against 28% for just going."
}

// The gauge loses every height above 2.6 m, which is the crest of every big wave.
fn without_crests(height: Int) -> Int? {
  if height > 2600 { none } else { height }
}

test "there's no advice if the gauge loses every big crest" {
  tab = open_gauge(2, time => without_crests(swell(time)))
  expect lede_of(tab, "habits")
    == "Too much is unknown to give advice. The record hides the end of 44 of 61 tries at just going."
  expect habit_row(tab, "Just go").clear == "17 of 17"
  expect lede_of(tab, "sets") == "No recorded wave is over your limit, but the gaps may hide some."
}

test "if it loses the crests of just one set, the advice says how much is unknown" {
  tab = open_gauge(2, time => {
    without_crests(level_at(time, if 270_000 <= time < 300_000 { 1500 } else { 700 }))
  })

  expect lede_of(tab, "habits")
    == "Waiting gains little here. Just going is clear 100% of the time (13 of 61 tries unknown)."
  expect lede_of(tab, "sets") == "No recorded wave is over your limit, but the gaps may hide some."
}

test "one lost reading is still a gap, and each percentage then has its own unknown tries" {
  set_time_limit(2m)
  tab = open_gauge(25, time => if time == 133_000 { none } else { flickering(time) })
  expect tab.has_text(css(".facts"), "with 1 gap and")
  expect lede_of(tab, "sets").starts_with("18 of 58 waves are over your limit")
  expect lede_of(tab, "lulls").starts_with("5 of 7 last the 45 s")
  expect lede_of(tab, "habits")
    == "“Go after a set” does best here, with 100% of launches clear (26 of 61 tries unknown), "
      + "against 25% for just going (5 of 61 tries unknown)."
}

test "wherever an outage falls, the advice owns up to the tries that the table calls unknown" {
  set_time_limit(3m)
  (from, seconds) = each((0, 0), (0, 5), (130, 1), (275, 20), (400, 60), (50, 150), (200, 390))
  tab = open_gauge(2, time => if from <= time / 1000 < from + seconds { none } else { swell(time) })
  for limit in ["1000", "1600"] {
    tab.type("Manageable height", limit)
    said = lede_of(tab, "habits")
    unknown = habit_row(tab, "Just go").unknown.to_int() else panic("it's a number")
    if unknown * 4 > 61 {
      expect said.starts_with("Too much is unknown") and said.contains(" {unknown} of 61 tries")
      expect not said.has('%') and not said.contains("best")
    } else if seconds == 0 {
      expect said.has('%') and not said.contains("unknown")
    } else {
      expect said.ends_with(" ({unknown} of 61 tries unknown).")
      if said.starts_with("“") {
        best = said.split_text("”").list()[0].replace("“", "")
        expect said.contains("clear ({habit_row(tab, best).unknown} of 61 tries unknown)")
      }
    }
  }

  expect lede_of(tab, "sets").contains("the gaps may hide some") == (seconds > 0)
}

test "a habit isn't named best on a handful of launches" {
  tab = open_gauge(2, time => if 90_000 <= time < 100_000 {
    level_at(time, 400)
  } else {
    swell(time)
  })

  tab.type("Time to get clear", "65")
  expect lede_of(tab, "habits")
    == "It's a day to stay on the beach. No habit can be counted on to get you clear. "
      + "The best is “Go after a set”, with 14% of launches clear, against 10% for just going. "
      + "“Wait for a flat one” scores higher, but on too few launches."
  expect habit_row(tab, "Wait for a flat one").clear == "8 of 8"
}

// The gauge reads 2.1 m from 170.5 s, just as a set begins, up to and including this time.
fn open_stuck_until(last: Int) -> BrowserTab {
  open_gauge(2, time => if 170_500 <= time <= last { 2100 } else { swell(time) })
}

test "a gauge that sticks through a set doesn't join the lulls on each side" {
  tab = open_stuck_until(199_000)
  expect tab.has_text(css(".facts"), "with 1 gap and")
  expect lede_of(tab, "sets").starts_with("15 of 56 waves are over your limit, in 5 sets.")
  expect lede_of(tab, "lulls").contains(" of 6 last the 45 s")
  expect lede_of(tab, "lulls").ends_with("The longest is 70 s.")
}

test "ten seconds of the very same reading are a gap, and one reading fewer isn't" {
  expect open_stuck_until(180_000).has_text(css(".facts"), "with 1 gap and")
  expect open_stuck_until(179_500).has_text(css(".facts"), "with no gaps and")
}

// Waves of 0.7 m with 3 cm of flicker, against a limit of 0.6 m. There are 40 readings to a wave,
// and `time` gives each one's seconds.
fn open_flickering(time: fn(Int) -> F64) -> BrowserTab {
  var text = ""
  for i in 8..=2408 {
    height = level_at(i * 250 + 125, 700) + if i % 2 == 0 { 30 } else { -30 }
    text.add("{time(i).to_fixed(4)},{(F64(height) / 1000.0).to_fixed(3)}\n")
  }

  tab = open_tab("/")
  paste(tab, text)
  tab.type("Manageable height", "600")
  tab
}

test "a few milliseconds' wobble at four readings a second doesn't hide the big waves" {
  (pace, late) = each((0.25, 0.0), (0.25, 0.007), (0.2525, 0.0))
  tab = open_flickering(i => pace * F64(i) + if i == 2408 { late } else { 0.0 })
  expect lede_of(tab, "sets").starts_with("59 of 59 waves are over your limit")
  expect lede_of(tab, "habits").starts_with("It's a day to stay on the beach.")
}

test "readings that are 0.253 s apart aren't steadied" {
  tab = open_flickering(i => 0.253 * F64(i))
  expect lede_of(tab, "sets") == "There are none, since no wave is over your limit."
}
