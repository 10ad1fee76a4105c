// The advice, in full above the habits' table and in brief in each hour's row.
import test_tabs { BrowserTab, css, open_tab }
import ./helpers { choose_part, habit_row, lede_of, open_text, open_with }
import ./samples {
  building_sea, flickering, lesson, level_of, morning, ten_minutes, two_kinds_of_set, usual_level,
  without_crests,
}

with test_tabs

fn advice_by_hour(tab: BrowserTab) -> List<Text> { tab.texts(css(".hour-table td:last-child")) }

// Which habit is named.

// habit_table.tests has the scores that this comes from.
test "the best habit is named, beside just going and a higher score that's passed over" {
  tab = open_with(lesson)
  tab.type("Time to get clear", "30")
  expect lede_of(tab, "habits")
    == "“Wait for a flat one” does best here, with 66% of launches clear (18 of 30 tries unknown), "
      + "against 34% for just going (7 of 30 tries unknown). "
      + "“Wait for a big set” scores higher, but on too few launches."
}

test "in a sea with no sets, waiting gains little" {
  tab = open_with(List.filled(70, 60))
  expect lede_of(tab, "habits")
    == "Waiting gains little here. Just going is clear 100% of the time."
}

test "if the calm comes first, waiting only wastes it" {
  // The big wave is at 100 s. Just going is clear from 10 s to 50 s, and caught from 60 s to 100 s.
  tab = open_with(List.filled(10, 60) + [150, 60])
  expect lede_of(tab, "habits") == "Waiting gains little here. Just going is clear 50% of the time."
}

test "a habit that scores well by seldom going isn't called the best" {
  // The one flat wave comes early, and after the calm behind it every fifth wave is big.
  tab = open_with(
    [60, 40] + List.filled(6, 60) + List.filled_by(70, i => if i % 5 == 0 { 150 } else { 60 })
  )
  expect lede_of(tab, "habits")
    .ends_with("“Wait for a flat one” scores higher, but gives up at least half the time.")
}

test "a habit isn't named best on a handful of launches" {
  text = ten_minutes(second => {
    if 90.0 <= second < 100.0 { level_of(0.4, second) } else { usual_level(second) }
  })

  tab = open_text(text)
  tab.type("Time to get clear", "65")
  expect lede_of(tab, "habits")
    == "It's a day to stay on the beach. No habit can be counted on to get you clear. "
      + "The best is “Go after a set”, with 14% of launches clear, against 10% for just going. "
      + "“Wait for a flat one” scores higher, but on too few launches."
  expect habit_row(tab, "Wait for a flat one").clear == "8 of 8"
}

test "a habit with exactly half of its launches clear still does best" {
  tab = open_text(morning(second => if second < 3600 { 3.0 } else { two_kinds_of_set(second) }))
  choose_part(tab, "8:00", "9:00")
  expect habit_row(tab, "Count 3 small waves").clear == "180 of 360"
  expect lede_of(tab, "habits").starts_with("“Count 3 small waves” does best here, with 50% ")
}

// Staying ashore.

const no_habit = "to stay on the beach. No habit can be counted on to get you clear."

// The only small waves are in the first 90 s from 8:00.
fn one_lull(second: Int) -> F64 {
  if 3600 <= second < 3690 { 0.7 } else { 1.5 }
}

test "an hour in which 99% of launches are caught is one to stay ashore" {
  tab = open_text(morning(one_lull))
  expect advice_by_hour(tab) == List.filled(3, "Stay ashore")
  expect tab.texts(css(".hour-table td:nth-child(5)"))[1] == "1%, 0 of 360 unknown"
  tab.click("8:00")
  expect lede_of(tab, "habits")
    == "It's a time {no_habit} The best is just going, with 1% of launches clear. "
      + "“Count 3 small waves” scores higher, but gives up at least half the time."

  // With 0%, there's no habit to name.
  tab.click("9:00")
  expect lede_of(tab, "habits") == "It's a time {no_habit}"
}

test "on a day to stay on the beach, the best habit is still compared with just going" {
  tab = open_tab("/")
  tab.type("Record", "wind_chop")
  expect lede_of(tab, "habits").starts_with(
    "It's a day {no_habit} The best is “Go after a set”, with 28% of launches clear, against 21% "
      + "for just going."
  )
}

test "an hour's row says to stay ashore at 48%, and names its habit at 51%" {
  tab = open_tab("/")
  tab.type("Record", "two_swells")
  expect advice_by_hour(tab)[0] == "Stay ashore"
  expect advice_by_hour(tab)[3] == "“Go after a set”, 51%"
  tab.click("7:00")
  expect lede_of(tab, "habits").contains("with 48% of launches clear")
}

test "a hopeless day and a record that's too short are each called what they are" {
  tab = open_with(lesson)
  tab.type("Manageable height", "100")
  expect lede_of(tab, "habits").starts_with("It's a day to stay on the beach.")
  short = open_with([60, 60, 60])
  short.type("Manageable height", "1000")
  expect lede_of(short, "habits")
    == "Too much is unknown to give advice. The record hides the end of 3 of 3 tries at just going."
}

// Tries that are unknown.

test "there's no advice if the gauge loses every big crest" {
  tab = open_text(ten_minutes(second => without_crests(usual_level(second))))
  expect lede_of(tab, "habits")
    == "Too much is unknown to give advice. The record hides the end of 44 of 61 tries at just going."
  expect habit_row(tab, "Just go").clear == "17 of 17"
  expect lede_of(tab, "sets") == "No recorded wave is over your limit, but the gaps may hide some."
}

test "if it loses the crests of just one set, the advice says how much is unknown" {
  text = ten_minutes(second => {
    without_crests(level_of(if 270.0 <= second < 300.0 { 1.5 } else { 0.7 }, second))
  })

  tab = open_text(text)
  expect lede_of(tab, "habits")
    == "Waiting gains little here. Just going is clear 100% of the time (13 of 61 tries unknown)."
  expect lede_of(tab, "sets") == "No recorded wave is over your limit, but the gaps may hide some."
}

test "one lost reading is still a gap, and each percentage then has its own unknown tries" {
  set_time_limit(2m)
  text =
    ten_minutes(second => if second == 133.0 { none } else { flickering(second) }, per_second: 25)
  tab = open_text(text)
  expect tab.has_text(css(".facts"), "with 1 gap and")
  expect lede_of(tab, "sets").starts_with("18 of 58 waves are over your limit")
  expect lede_of(tab, "lulls").starts_with("5 of 7 last the 45 s")
  expect lede_of(tab, "habits")
    == "“Go after a set” does best here, with 100% of launches clear (26 of 61 tries unknown), "
      + "against 25% for just going (5 of 61 tries unknown)."
}

test "wherever an outage falls, the advice owns up to the tries that the table calls unknown" {
  set_time_limit(3m)
  (from, seconds) = each((0, 0), (0, 5), (130, 1), (275, 20), (400, 60), (50, 150), (200, 390))
  text = ten_minutes(second => {
    if F64(from) <= second < F64(from + seconds) { none } else { usual_level(second) }
  })

  tab = open_text(text)
  for limit in ["1000", "1600"] {
    tab.type("Manageable height", limit)
    said = lede_of(tab, "habits")
    unknown = habit_row(tab, "Just go").unknown.to_int() else panic("it's a number")
    if unknown * 4 > 61 {
      expect said.starts_with("Too much is unknown") and said.contains(" {unknown} of 61 tries")
      expect not said.has('%') and not said.contains("best")
    } else if seconds == 0 {
      expect said.has('%') and not said.contains("unknown")
    } else {
      expect said.ends_with(" ({unknown} of 61 tries unknown).")
      if said.starts_with("“") {
        best = said.split_text("”").list()[0].replace("“", "")
        expect said.contains("clear ({habit_row(tab, best).unknown} of 61 tries unknown)")
      }
    }
  }

  expect lede_of(tab, "sets").contains("the gaps may hide some") == (seconds > 0)
}

test "with a gap, the best habit's percentage has its unknown tries beside it" {
  tab = open_text(morning(one_lull, blank: ("7:00:50", "7:01:00")))
  tab.click("8:00")
  expect lede_of(tab, "habits").contains("with 1% of launches clear (0 of 360 tries unknown).")
}

// A sea that changes.

test "the advice adds that the sea changes, going by the hours within the part" {
  tab = open_text(building_sea())
  expect lede_of(tab, "habits")
    == "“Count 3 small waves” does best here, with 50% of launches clear, against 43% for just going. "
      + "“Go after a set” scores higher, but gives up at least half the time. "
      + "The sea changes: just going is 100% clear in the hour from 7:00, and 0% in the hour from 9:00."
  choose_part(tab, "6:00", "9:00")
  expect lede_of(tab, "habits")
    == "“Go after a set” does best here, with 100% of launches clear, against 64% for just going. "
      + "The sea changes: just going is 100% clear in the hour from 7:00, and 30% in the hour from 8:00."
  choose_part(tab, "7:30", "9:00")
  expect lede_of(tab, "habits")
    == "“Go after a set” does best here, with 100% of launches clear, against 53% for just going."
}

test "the hours of a change have their days, and their unknown tries if there's a gap" {
  tab = open_text(building_sea(first_hour: 23, blank: ("0:20:00", "0:40:00")))
  expect lede_of(tab, "habits").ends_with(
    "The sea changes: just going is 100% clear in the hour from 23:00 on day 1 (1 of 360 tries "
      + "unknown), and 0% in the hour from 1:00 on day 2 (1 of 360 tries unknown)."
  )
}

test "a part with no advice says nothing of a change, though two of its hours differ" {
  tab = open_text(building_sea(blank: ("8:00:50", "8:59:10")))
  expect advice_by_hour(tab) == ["Just go", "Too much unknown", "Stay ashore"]
  expect lede_of(tab, "habits").starts_with("Too much is unknown")
    and lede_of(tab, "habits").ends_with("at just going.")
}
