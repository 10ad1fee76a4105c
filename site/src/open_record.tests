import test_tabs { css, open_tab, role, wait }
import ./helpers { lesson, open_with, paste, record_of }

with test_tabs

test "a mistake is explained, and leaves both the text and the open record as they were" {
  tab = open_tab("/")
  paste(tab, "0,1.2\n1,1.3\n2,one")
  expect tab.texts(role(:alert))
    == ["Line 3 should be a height, or a time and a height, but it says “2,one”."]
  tab.click("Cancel")
  expect tab.value("Record") == "groundswell"
  tab.click("Paste a record")
  expect tab.value("Readings") == "0,1.2\n1,1.3\n2,one" and tab.count(role(:alert)) == 0
}

test "readings with no wave in them are refused" {
  tab = open_tab("/")
  paste(tab, "1\n2\n3\n4")
  expect tab.has_text(role(:alert), "no complete wave")
}

test "a single column is read in the unit and at the rate that she gives" {
  tab = open_tab("/")
  tab.click("Paste a record")
  tab.paste("Readings", "1\n1\n-1\n-1\n".repeat(30))
  tab.type("Heights are in", "feet")
  tab.type("Readings per second", "0")
  tab.click("Find the waves")
  expect tab.texts(role(:alert))
    == ["These readings have no times, so give from 0.5 to 50 readings per second."]
  tab.type("Readings per second", "4")
  tab.click("Find the waves")
  expect tab.texts(css(".spell")) == ["28 s lull"]
  expect tab.texts(css(".wave")) == List.filled(28, "0.61")
}

test "the example opens" {
  tab = open_tab("/")
  tab.click("Paste a record")
  tab.click("Try an example")
  tab.click("Find the waves")
  expect tab.value("Record") == "own" and tab.count(role(:dialog)) == 0
}

test "a dropped file is opened under its own name, and a bad one is named in the message" {
  tab = open_tab("/")
  tab.add_file("notes.txt", "text/plain", "1\nsee over".bytes)
  tab.add_file("cox-bay.csv", "text/csv", record_of(lesson).bytes)
  tab.click("Paste a record")
  tab.drop_files(css(".drop-zone"), ["notes.txt"])
  wait(1s)
  expect tab.has_text(role(:alert), "notes.txt: Line 2")
  tab.drop_files(css(".drop-zone"), ["cox-bay.csv"])
  wait(1s)
  expect tab.has_text(css(".choice select"), "cox-bay.csv") and tab.count(css(".wave")) == 25
}

test "her own record is still there after a look at a simulated one" {
  tab = open_with(lesson)
  expect tab.is_disabled("Simulate another morning")
  tab.type("Record", "wind_chop")
  expect tab.count(css(".wave")) > 35
  tab.type("Record", "own")
  expect tab.count(css(".wave")) == 25
}

test "readings that have times don't need a rate" {
  tab = open_tab("/")
  tab.click("Paste a record")
  tab.type("Readings per second", "")
  tab.paste("Readings", record_of(lesson))
  tab.click("Find the waves")
  expect tab.value("Record") == "own"
}

test "the last text is there to correct, or to clear for another" {
  tab = open_with(lesson)
  tab.click("Paste a record")
  expect tab.value("Readings") == record_of(lesson)
  tab.click("Clear")
  expect tab.value("Readings") == ""
}
