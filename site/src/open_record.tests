// Opening a record, from text or from a file. pasted_times.tests has what becomes of its times.
import test_tabs { BrowserTab, css, open_tab, role, wait }
import ./helpers { drop_file, facts, lede_of, open_as_file, open_at_rate, open_with, paste }
import ./samples { lesson, record_of, square_waves, ten_minutes, usual_level }

with test_tabs

// Text that opens.

test "the example opens" {
  tab = open_tab("/")
  tab.click("Paste a record")
  tab.click("Try an example")
  tab.click("Find the waves")
  expect tab.value("Record") == "own" and tab.count(role(:dialog)) == 0
}

test "a single column is read in the unit and at the rate that she gives" {
  tab = open_tab("/")
  tab.click("Paste a record")
  tab.paste("Readings", "1\n1\n-1\n-1\n".repeat(30))
  tab.type("Heights are in", "feet")
  tab.type("Readings per second", "0")
  tab.click("Find the waves")
  expect tab.texts(role(:alert))
    == ["These readings have no times, so give from 0.5 to 50 readings per second."]
  tab.type("Readings per second", "4")
  tab.click("Find the waves")
  expect tab.texts(css(".spell")) == ["28 s lull"]
  expect tab.texts(css(".wave")) == List.filled(28, "0.61")
}

const one_wave = "2.3\n2.3\n1.7\n1.7\n"

test "a single column opens at 0.5 and at 50 readings a second, and not just past either" {
  set_time_limit(2m)
  for (rate, length) in [("0.5", "13 min 20 s"), ("50", "8 s")] {
    expect facts(open_at_rate(one_wave.repeat(100), rate)).starts_with("{length} of readings")
  }

  for rate in ["0.4998", "50.02"] {
    expect open_at_rate(one_wave.repeat(100), rate).texts(role(:alert))
      == ["These readings have no times, so give from 0.5 to 50 readings per second."]
  }
}

test "readings that have times don't need a rate" {
  tab = open_tab("/")
  tab.click("Paste a record")
  tab.type("Readings per second", "")
  tab.paste("Readings", record_of(lesson))
  tab.click("Find the waves")
  expect tab.value("Record") == "own"
}

test "no lull runs through a reading that's missing, however that's written" {
  calm = "0.2\n0.2\n-0.2\n-0.2\n".repeat(20)
  tab = open_tab("/")
  paste(tab, calm + each("\n", "#N/A\n", "#N/D\n", "# 1.9\n", "0.1\n".repeat(60)) + calm)

  // Each side has 18 complete waves. If they were joined, there would be time to get clear.
  expect tab.texts(css(".spell")) == ["36 s lull", "36 s lull"]
}

test "the last text is there to correct, or to clear for another" {
  tab = open_with(lesson)
  tab.click("Paste a record")
  expect tab.value("Readings") == record_of(lesson)
  tab.click("Clear")
  expect tab.value("Readings") == ""
}

test "her own record is still there after a look at a simulated one" {
  tab = open_with(lesson)
  expect tab.is_disabled("Simulate another morning")
  tab.type("Record", "wind_chop")
  expect tab.count(css(".wave")) > 35
  tab.type("Record", "own")
  expect tab.count(css(".wave")) == 25
}

// Text that's refused.

test "a mistake is explained, and leaves both the text and the open record as they were" {
  tab = open_tab("/")
  paste(tab, "0,1.2\n1,1.3\n2,one")
  expect tab.texts(role(:alert))
    == ["Line 3 should be a height, or a time and a height, but it says “2,one”."]
  tab.click("Cancel")
  expect tab.value("Record") == "groundswell"
  tab.click("Paste a record")
  expect tab.value("Readings") == "0,1.2\n1,1.3\n2,one" and tab.count(role(:alert)) == 0
}

test "readings with no wave in them are refused" {
  tab = open_tab("/")
  paste(tab, "1\n2\n3\n4")
  expect tab.has_text(role(:alert), "no complete wave")
}

test "text with nothing but missing heights has no readings" {
  tab = open_tab("/")
  paste(tab, "0,NaN\n1,-999\n2,")
  expect tab.texts(role(:alert))
    == ["There are no readings here. Paste one height to a line, or a time and a height."]
}

test "centimetres that are read as metres are refused as too large, until the unit is changed" {
  tab = open_tab("/")
  text = square_waves((time, centimetres) => "{F64(time) / 1000.0},{centimetres}").join("\n")
  paste(tab, text)
  expect tab.texts(role(:alert))
    == ["These heights are too large for metres. Check the unit under “Heights are in”."]
  expect tab.value("Record") == "groundswell" and tab.value("Readings") == text
  expect tab.value("Heights are in") == "metres"
  tab.type("Heights are in", "centimetres")
  tab.click("Find the waves")
  expect tab.texts(role(:alert)) == [] and tab.has_text(css(".facts"), "with no gaps and")
  expect lede_of(tab, "sets").contains("18 of 59 waves are over your limit, in 6 sets.")
  expect lede_of(tab, "lulls").contains("6 of 6 last the 45 s")
}

// Files, and what “Find the waves” opens after one has been refused.

test "a dropped file is opened under its own name, and a bad one is named in the message" {
  tab = open_as_file("notes.txt", "1\nsee over")
  expect tab.has_text(role(:alert), "notes.txt: Line 2")
  drop_file(tab, "cox-bay.csv", record_of(lesson))
  expect tab.has_text(css(".choice select"), "cox-bay.csv") and tab.count(css(".wave")) == 25
}

test "the longest file opens, and one that's too long or too large leaves it open" {
  set_time_limit(3m)
  longest = one_wave.repeat(100_000)
  tab = open_as_file("long.csv", longest)
  before = facts(tab)
  expect before.starts_with("55 h 33 min of readings")
  tab.click("Paste a record")
  drop_file(tab, "long.csv", longest + "2.3\n")
  expect tab.texts(role(:alert))
    == ["long.csv: This record is too long. It can have up to 400,000 readings, counting the gaps."]
  expect facts(tab) == before
  drop_file(tab, "big.csv", "1".repeat(40_000_001))
  expect tab.texts(role(:alert)) == ["big.csv is too large. A file can be up to 40 MB."]
  expect facts(tab) == before and name_of_her_record(tab) == ["long.csv"]
}

fn find_the_waves(tab: BrowserTab) {
  tab.click("Find the waves")
  wait(1s)
}

fn name_of_her_record(tab: BrowserTab) -> List<Text> { tab.texts(css("option[value=own]")) }

const check_the_unit =
  "cm.csv: These heights are too large for metres. Check the unit under “Heights are in”."

// The dialog is left open, with the message about cm.csv.
fn refuse_centimetres(has_text: Bool) -> BrowserTab {
  tab = open_tab("/")
  if has_text {
    tab.click("Paste a record")
    tab.click("Try an example")
    tab.click("Find the waves")
  }

  tab.click("Paste a record")
  drop_file(tab, "cm.csv", ten_minutes(second => usual_level(second) * 100.0))
  expect tab.texts(role(:alert)) == [check_the_unit]
  tab
}

test "correcting a file's unit opens that file, whatever is in the box" {
  tab = refuse_centimetres(each(true, false))
  tab.type("Heights are in", "centimetres")
  find_the_waves(tab)
  expect name_of_her_record(tab) == ["cm.csv"] and tab.count(role(:dialog)) == 0
  expect lede_of(tab, "sets").starts_with("18 of 59 waves are over your limit")
  expect lede_of(tab, "habits").ends_with("against 28% for just going.")
  expect tab.has_text(css(".facts"), "The heights were read in centimetres.")
}

test "the facts keep the unit that her record was read in, and a simulated morning has none" {
  tab = refuse_centimetres(false)
  tab.type("Heights are in", "centimetres")
  find_the_waves(tab)
  before = facts(tab)
  tab.click("Paste a record")
  tab.type("Heights are in", "feet")
  tab.click("Cancel")
  expect facts(tab) == before
  tab.type("Record", "groundswell")
  expect facts(tab).ends_with(" m of tide.")
  tab.type("Record", "own")
  expect facts(tab) == before
}

test "the file is refused again if the unit is still wrong, and new text takes its place" {
  tab = refuse_centimetres(true)
  before = lede_of(tab, "sets")
  find_the_waves(tab)
  expect tab.texts(role(:alert)) == [check_the_unit] and lede_of(tab, "sets") == before
  tab.click("Clear")
  tab.paste("Readings", ten_minutes(second => usual_level(second)))
  find_the_waves(tab)
  expect name_of_her_record(tab) == ["Pasted record"]
  expect tab.has_text(css(".facts"), "The heights were read in metres.")
  expect lede_of(tab, "sets").starts_with("18 of 59 waves are over your limit")
}

// What she does between the refusal and pressing the button.
type Detour = nothing | another_file | types | pastes | tries_the_example | cancels | escapes

test "the button opens the file that the message is about, or else the text" {
  set_time_limit(3m)
  tab = open_tab("/")
  tab.click("Paste a record")

  // The file needs both another unit and a rate, and it's refused for one or the other.
  column = "200\n200\n190\n190\n".repeat(30)
  tab.type("Heights are in", each("metres", "centimetres"))
  tab.type("Readings per second", "")
  detour = each(Detour.all)
  if detour != :tries_the_example { tab.paste("Readings", "1\n1\n-1\n-1\n".repeat(20)) }
  drop_file(tab, "first.csv", column)
  expect tab.has_text(role(:alert), "first.csv: ")
  match detour {
    :nothing => {}
    :another_file => drop_file(tab, "second.csv", column)
    :types => tab.type("Readings", "2\n2\n-2\n-2\n".repeat(20))
    :pastes => tab.paste("Readings", "2\n2\n-2\n-2\n".repeat(20))
    :tries_the_example => tab.click("Try an example")
    :cancels => tab.click("Cancel")
    :escapes => tab.press_in("Readings", "escape")
  }

  if detour is :cancels | :escapes { tab.click("Paste a record") }
  tab.type("Heights are in", "centimetres")
  tab.type("Readings per second", "1")
  about = tab.texts(role(:alert)).first().map(message => Text(message.cut(':').0))
  expect (about is none) == (detour is not :nothing | :another_file)
  find_the_waves(tab)
  expect name_of_her_record(tab) == [about else "Pasted record"]
  expect tab.has_text(css(".facts"), "2 min of readings") == (about is not none)
}
