// How the page's tests work the page, and read it back. The records are in tests.
import test_tabs { BrowserTab, becomes_true, css, open_tab, role }
import ./samples { record_of }

pub fn paste(tab: BrowserTab, text: Str) {
  tab.click("Paste a record")
  tab.paste("Readings", text)
  tab.click("Find the waves")
}

pub fn open_text(text: Str) -> BrowserTab {
  tab = open_tab("/")
  tab.resize(1280, 900)
  paste(tab, text)
  tab
}

// Pastes text with this as “Readings per second”.
pub fn open_at_rate(text: Str, per_second: Str) -> BrowserTab {
  tab = open_tab("/")
  tab.click("Paste a record")
  tab.paste("Readings", text)
  tab.type("Readings per second", per_second)
  tab.click("Find the waves")
  tab
}

// Drops a file on the dialog, and waits until it has been opened or refused.
pub fn drop_file(tab: BrowserTab, name: Str, text: Str) {
  tab.add_file(name, if name.ends_with(".csv") { "text/csv" } else { "text/plain" }, text.bytes)
  tab.drop_files(css(".drop-zone"), [name])
  expect becomes_true(10s, () => {
    tab.count(role(:dialog)) == 0 or tab.texts(role(:alert)).any(said => said.starts_with(name))
  })
}

pub fn open_as_file(name: Str, text: Str) -> BrowserTab {
  tab = open_tab("/")
  tab.click("Paste a record")
  drop_file(tab, name, text)
  tab
}

pub fn open_with(heights: [Int]) -> BrowserTab { open_text(record_of(heights)) }

// The seconds of the lesson that each of these boxes covers, measured on the screen.
pub fn seconds_under(tab: BrowserTab, selector: Str, chart: Str = ".surf") -> List<(Int, Int)> {
  whole = tab.bounding_box(css(chart))
  tab.bounding_boxes(css(selector)).map(box => {
    left = (box.x - whole.x) / whole.width * 300.0
    right = left + box.width / whole.width * 300.0
    (left.round().to_int_clamped(), right.round().to_int_clamped())
  })
}

// Holds the pointer over this second of the lesson, on a chart that shows all of it.
pub fn point_at_second(tab: BrowserTab, second: Int, chart: Str = ".stage") {
  width = tab.bounding_box(css(chart)).width
  tab.point_at(css(chart), F64(second) / 300.0 * width, 40.0)
}

pub fn launch_at(tab: BrowserTab, second: Int) {
  point_at_second(tab, second)
  tab.pointer_down()
  tab.pointer_up()
}

pub fn choose_part(tab: BrowserTab, from: Str, to: Str) {
  tab.type("From", from)
  tab.type("To", to)
  tab.click("Show this part")
}

pub fn facts(tab: BrowserTab) -> Text { tab.texts(css(".facts")).join("") }

pub fn lede_of(tab: BrowserTab, panel: Str) -> Text {
  tab.texts(css("#{panel}-title + p")).join("")
}

// The part that the habits, the lulls and the sets all say that they describe.
pub fn scope(tab: BrowserTab) -> Text {
  names = tab.texts(css(":is(#habits-title, #lulls-title, #sets-title) .scope"))
  expect names == List.filled(3, names[0])
  names[0]
}

// What a habit's row says. `clear` is as in "8 of 12", and `fate` is from arriving at the marker.
pub data ShownHabit {
  rule: Text,
  percent: Text?,
  clear: Text,
  wait: Text,
  gave_up: Text,
  unknown: Text,
  fate: Text,
}

pub fn habit_row(tab: BrowserTab, habit: Str) -> ShownHabit {
  row = tab.texts(css(".habit strong")).find(habit) else panic("every habit has a row")
  in_row = ".habit-table tbody tr:nth-child({row + 1})"
  cells = ":is(small, .muted, td:nth-child(3), td:nth-child(4), td:nth-child(5), .status)"
  texts = tab.texts(css("{in_row} {cells}"))
  [rule, clear, wait, gave_up, unknown, fate] = texts else panic("every row has these")
  percent = tab.texts(css("{in_row} .rate strong")).first()
  ShownHabit { rule, percent, clear, wait, gave_up, unknown, fate }
}

// Its launches that were clear, its tries that gave up, and those that are unknown.
pub fn ShownHabit.tries(self) -> List<Text> { [@clear, @gave_up, @unknown] }
