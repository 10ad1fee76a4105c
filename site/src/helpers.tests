import test_tabs { BrowserTab, css, open_tab }

// The heights of five minutes of ten-second waves, in centimetres. The 0 is ten seconds that are
// missing. The waves at each end and on each side of the gap are incomplete, which leaves these
// spells:
//
//     lull 10-30, set 30-60, lull 60-120, set 120-130, lull 130-150, set 150-170, lull 170-200,
//     lull 230-280, set 280-290
pub const lesson: List<Int> = [
  50, 60, 70, 130, 160, 120, 80, 40, 50, 60, 70, 90, 110, 60, 70,
  140, 150, 90, 60, 50, 60, 0, 50, 60, 70, 80, 30, 60, 180, 50,
]

// Two readings a second from 9:00:00, on a rising tide, so that a count of readings can't pass for
// a count of seconds. Each wave has its crest after two seconds. It's half a centimetre short, so
// that it's shown as its height in the list once it has been rounded up.
pub fn record_of(heights: [Int]) -> Text {
  crest = [0.4, 0.6, 0.8, 0.9, 1.0, 0.9, 0.8, 0.6, 0.5, 0.4]
  var text = "time,height\n"
  for at in 0..heights.size * 20 {
    if heights[at / 20] == 0 { continue }
    half = (F64(heights[at / 20]) - 0.5) / if at % 20 < 10 { 200.0 } else { -200.0 }
    level = 2.0 + F64(at) * 0.0001 + half * crest[at % 10]
    clock = "09:{(at / 120).zero_pad(2)}:{(at / 2 % 60).zero_pad(2)}.{at % 2 * 5}"
    text.add("{clock},{level.to_fixed(4)}\n")
  }

  text
}

pub fn paste(tab: BrowserTab, text: Str) {
  tab.click("Paste a record")
  tab.paste("Readings", text)
  tab.click("Find the waves")
}

pub fn open_with(heights: [Int]) -> BrowserTab {
  tab = open_tab("/")
  tab.resize(1280, 900)
  paste(tab, record_of(heights))
  tab
}

// The seconds of the lesson that each of these boxes covers, measured on the screen.
pub fn seconds_under(tab: BrowserTab, selector: Str, chart: Str = ".surf") -> List<(Int, Int)> {
  whole = tab.bounding_box(css(chart))
  tab.bounding_boxes(css(selector)).map(box => {
    left = (box.x - whole.x) / whole.width * 300.0
    right = left + box.width / whole.width * 300.0
    (left.round().to_int_clamped(), right.round().to_int_clamped())
  })
}

// Holds the pointer over this second of the lesson, on a chart that shows all of it.
pub fn point_at_second(tab: BrowserTab, second: Int, chart: Str = ".stage") {
  width = tab.bounding_box(css(chart)).width
  tab.point_at(css(chart), F64(second) / 300.0 * width, 40.0)
}

pub fn launch_at(tab: BrowserTab, second: Int) {
  point_at_second(tab, second)
  tab.pointer_down()
  tab.pointer_up()
}
