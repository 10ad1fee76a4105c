import math { tau }
import test_tabs { BrowserTab, becomes_true, css, open_tab, role }

// The heights of five minutes of ten-second waves, in centimetres. The 0 is ten seconds that are
// missing. The waves at each end and on each side of the gap are incomplete, which leaves these
// spells:
//
//     lull 10-30, set 30-60, lull 60-120, set 120-130, lull 130-150, set 150-170, lull 170-200,
//     lull 230-280, set 280-290
pub const lesson: List<Int> = [
  50, 60, 70, 130, 160, 120, 80, 40, 50, 60, 70, 90, 110, 60, 70,
  140, 150, 90, 60, 50, 60, 0, 50, 60, 70, 80, 30, 60, 180, 50,
]

// Two readings a second from 9:00:00, on a rising tide, so that a count of readings can't pass for
// a count of seconds. Each wave has its crest after two seconds. It's half a centimetre short, so
// that it's shown as its height in the list once it has been rounded up.
pub fn record_of(heights: [Int]) -> Text {
  crest = [0.4, 0.6, 0.8, 0.9, 1.0, 0.9, 0.8, 0.6, 0.5, 0.4]
  var text = "time,height\n"
  for at in 0..heights.size * 20 {
    if heights[at / 20] == 0 { continue }
    half = (F64(heights[at / 20]) - 0.5) / if at % 20 < 10 { 200.0 } else { -200.0 }
    level = 2.0 + F64(at) * 0.0001 + half * crest[at % 10]
    clock = "09:{(at / 120).zero_pad(2)}:{(at / 2 % 60).zero_pad(2)}.{at % 2 * 5}"
    text.add("{clock},{level.to_fixed(4)}\n")
  }

  text
}

pub fn paste(tab: BrowserTab, text: Str) {
  tab.click("Paste a record")
  tab.paste("Readings", text)
  tab.click("Find the waves")
}

pub fn open_text(text: Str) -> BrowserTab {
  tab = open_tab("/")
  tab.resize(1280, 900)
  paste(tab, text)
  tab
}

// Drops a file on the dialog, and waits until it has been opened or refused.
pub fn drop_file(tab: BrowserTab, name: Str, text: Str) {
  tab.add_file(name, if name.ends_with(".csv") { "text/csv" } else { "text/plain" }, text.bytes)
  tab.drop_files(css(".drop-zone"), [name])
  expect becomes_true(10s, () => {
    tab.count(role(:dialog)) == 0 or tab.texts(role(:alert)).any(said => said.starts_with(name))
  })
}

pub fn open_as_file(name: Str, text: Str) -> BrowserTab {
  tab = open_tab("/")
  tab.click("Paste a record")
  drop_file(tab, name, text)
  tab
}

pub fn open_with(heights: [Int]) -> BrowserTab { open_text(record_of(heights)) }

// The seconds of the lesson that each of these boxes covers, measured on the screen.
pub fn seconds_under(tab: BrowserTab, selector: Str, chart: Str = ".surf") -> List<(Int, Int)> {
  whole = tab.bounding_box(css(chart))
  tab.bounding_boxes(css(selector)).map(box => {
    left = (box.x - whole.x) / whole.width * 300.0
    right = left + box.width / whole.width * 300.0
    (left.round().to_int_clamped(), right.round().to_int_clamped())
  })
}

// Holds the pointer over this second of the lesson, on a chart that shows all of it.
pub fn point_at_second(tab: BrowserTab, second: Int, chart: Str = ".stage") {
  width = tab.bounding_box(css(chart)).width
  tab.point_at(css(chart), F64(second) / 300.0 * width, 40.0)
}

pub fn launch_at(tab: BrowserTab, second: Int) {
  point_at_second(tab, second)
  tab.pointer_down()
  tab.pointer_up()
}

// Three hours of ten-second waves, read twice a second from 7:00:02. `height` gives their metres at
// each second from 7:00. The times are `hours_later`, `blank` has the readings that are lost, and
// `last` is the last one. Those two count half seconds from 7:00.
pub fn morning(
  height: fn(Int) -> F64,
  hours_later: Int = 0,
  blank: (Int, Int) = (0, 0),
  last: Int = 21_599,
) -> Text {
  var text = ""
  for at in 4..=last {
    level = 2.0 + height(at / 2) / 2.0 * (tau * F64(at) / 20.0).sin()
    hour = (7 + hours_later + at / 7200) % 24
    text.add("{hour.zero_pad(2)}:{(at / 120 % 60).zero_pad(2)}:{(at / 2 % 60).zero_pad(2)}")
    text.add(".{at % 2 * 5},{if blank.0 <= at < blank.1 { "" } else { level.to_fixed(3) }}\n")
  }

  text
}

// A morning whose waves are all 0.7 m in the first hour and all 1.5 m in the third. In the second,
// every 100 s has seven small and then three big.
pub fn building_sea(hours_later: Int = 0, blank: (Int, Int) = (0, 0), last: Int = 21_599) -> Text {
  morning(
    second => if second < 3600 or (second < 7200 and second % 100 < 70) { 0.7 } else { 1.5 },
    hours_later,
    blank,
    last,
  )
}

// The level of ten-second waves that are `height` metres high, about a mean of 2 m.
pub fn level_of(height: F64, second: F64) -> F64 {
  2.0 + height / 2.0 * (tau * second / 10.0).sin()
}

// In every 100 s, seven waves are 0.7 m high and then three are 1.5 m.
pub fn in_sets(second: Int) -> F64 {
  if second % 100 < 70 { 0.7 } else { 1.5 }
}

pub fn clock_of(second: Int) -> Text {
  "{(second / 3600).zero_pad(2)}:{(second / 60 % 60).zero_pad(2)}:{(second % 60).zero_pad(2)}"
}

// Every 200 s has a small set with a short lull behind it, and then a big set with a long one.
pub fn two_kinds_of_set(second: Int) -> F64 {
  match second % 200 {
    0..=19 | 80..=89 => 1.2
    50..=79 => 2.0
    else => 0.7
  }
}

// From 8:20:00.0 to 8:39:59.5 of the building sea.
pub const twenty_minutes = (9600, 12_000)

pub fn choose_part(tab: BrowserTab, from: Str, to: Str) {
  tab.type("From", from)
  tab.type("To", to)
  tab.click("Show this part")
}

pub fn lede_of(tab: BrowserTab, panel: Str) -> Text {
  tab.texts(css("#{panel}-title + p")).join("")
}

// The part that the habits, the lulls and the sets all say that they describe.
pub fn scope(tab: BrowserTab) -> Text {
  names = tab.texts(css(":is(#habits-title, #lulls-title, #sets-title) .scope"))
  expect names == List.filled(3, names[0])
  names[0]
}

// What a habit's row says. `clear` is as in "8 of 12", and `fate` is from arriving at the marker.
pub data ShownHabit {
  rule: Text,
  clear: Text,
  wait: Text,
  gave_up: Text,
  unknown: Text,
  fate: Text,
}

pub fn habit_row(tab: BrowserTab, habit: Str) -> ShownHabit {
  row = tab.texts(css(".habit strong")).find(habit) else panic("every habit has a row")
  cells = ":is(small, .muted, td:nth-child(3), td:nth-child(4), td:nth-child(5), .status)"
  texts = tab.texts(css(".habit-table tbody tr:nth-child({row + 1}) {cells}"))
  [rule, clear, wait, gave_up, unknown, fate] = texts else panic("a row says six things")
  ShownHabit { rule, clear, wait, gave_up, unknown, fate }
}

// Its launches that were clear, its tries that gave up, and those that are unknown.
pub fn ShownHabit.tries(self) -> List<Text> { [@clear, @gave_up, @unknown] }
