// What “Find the waves” opens after a file has been refused.
import test_tabs { BrowserTab, css, open_tab, role, wait }
import ./helpers { drop_file, lede_of }
import ./samples { ten_minutes, usual_level }

with test_tabs

fn find_the_waves(tab: BrowserTab) {
  tab.click("Find the waves")
  wait(1s)
}

fn name_of_her_record(tab: BrowserTab) -> List<Text> { tab.texts(css("option[value=own]")) }

const check_the_unit =
  "cm.csv: These heights are too large for metres. Check the unit under “Heights are in”."

// The dialog is left open, with the message about cm.csv.
fn refuse_centimetres(has_text: Bool) -> BrowserTab {
  tab = open_tab("/")
  if has_text {
    tab.click("Paste a record")
    tab.click("Try an example")
    tab.click("Find the waves")
  }

  tab.click("Paste a record")
  drop_file(tab, "cm.csv", ten_minutes(second => usual_level(second) * 100.0))
  expect tab.texts(role(:alert)) == [check_the_unit]
  tab
}

test "correcting a file's unit opens that file, whatever is in the box" {
  tab = refuse_centimetres(each(true, false))
  tab.type("Heights are in", "centimetres")
  find_the_waves(tab)
  expect name_of_her_record(tab) == ["cm.csv"] and tab.count(role(:dialog)) == 0
  expect lede_of(tab, "sets").starts_with("18 of 59 waves are over your limit")
  expect lede_of(tab, "habits").ends_with("against 28% for just going.")
  expect tab.has_text(css(".facts"), "The heights were read in centimetres.")
}

test "the facts keep the unit that her record was read in, and a simulated morning has none" {
  tab = refuse_centimetres(false)
  tab.type("Heights are in", "centimetres")
  find_the_waves(tab)
  facts = tab.texts(css(".facts"))
  tab.click("Paste a record")
  tab.type("Heights are in", "feet")
  tab.click("Cancel")
  expect tab.texts(css(".facts")) == facts
  tab.type("Record", "groundswell")
  expect tab.texts(css(".facts"))[0].ends_with(" m of tide.")
  tab.type("Record", "own")
  expect tab.texts(css(".facts")) == facts
}

test "the file is refused again if the unit is still wrong, and new text takes its place" {
  tab = refuse_centimetres(true)
  before = lede_of(tab, "sets")
  find_the_waves(tab)
  expect tab.texts(role(:alert)) == [check_the_unit] and lede_of(tab, "sets") == before
  tab.click("Clear")
  tab.paste("Readings", ten_minutes(second => usual_level(second)))
  find_the_waves(tab)
  expect name_of_her_record(tab) == ["Pasted record"]
  expect tab.has_text(css(".facts"), "The heights were read in metres.")
  expect lede_of(tab, "sets").starts_with("18 of 59 waves are over your limit")
}

// What she does between the refusal and pressing the button.
type Detour = nothing | another_file | types | pastes | tries_the_example | cancels | escapes

test "the button opens the file that the message is about, or else the text" {
  set_time_limit(3m)
  tab = open_tab("/")
  tab.click("Paste a record")

  // The file needs both another unit and a rate, and it's refused for one or the other.
  column = "200\n200\n190\n190\n".repeat(30)
  tab.type("Heights are in", each("metres", "centimetres"))
  tab.type("Readings per second", "")
  detour = each(Detour.all)
  if detour != :tries_the_example { tab.paste("Readings", "1\n1\n-1\n-1\n".repeat(20)) }
  drop_file(tab, "first.csv", column)
  expect tab.has_text(role(:alert), "first.csv: ")
  match detour {
    :nothing => {}
    :another_file => drop_file(tab, "second.csv", column)
    :types => tab.type("Readings", "2\n2\n-2\n-2\n".repeat(20))
    :pastes => tab.paste("Readings", "2\n2\n-2\n-2\n".repeat(20))
    :tries_the_example => tab.click("Try an example")
    :cancels => tab.click("Cancel")
    :escapes => tab.press_in("Readings", "escape")
  }

  if detour is :cancels | :escapes { tab.click("Paste a record") }
  tab.type("Heights are in", "centimetres")
  tab.type("Readings per second", "1")
  about = tab.texts(role(:alert)).first().map(message => Text(message.cut(':').0))
  expect (about is none) == (detour is not :nothing | :another_file)
  find_the_waves(tab)
  expect name_of_her_record(tab) == [about else "Pasted record"]
  expect tab.has_text(css(".facts"), "2 min of readings") == (about is not none)
}
