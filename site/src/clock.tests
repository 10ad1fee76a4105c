// Whether the page's clock keeps to the times that were pasted.
import test_tabs { BrowserTab, css, role }
import ./helpers { choose_part, lede_of, open_as_file, open_text }
import ./samples { clock_of, level_of }

with test_tabs

test "after 71 short outages, a set is still listed at its own time" {
  var text = "", second = 7 * 3600, steps = 0
  while second < 19 * 3600 {
    height = if 0 <= second - (18 * 3600 + 5 * 60) < 30 { 2.0 } else { 0.7 }
    text.add("{clock_of(second)},{level_of(height, F64(second)).to_fixed(3)}\n")
    steps += 1
    second += if steps % 271 == 0 { 61 } else { 2 }
  }

  tab = open_text(text)
  expect tab.has_text(css(".facts"), "with 71 gaps")
  [listed] = tab.texts(css(".set-table td:first-child")) else panic("there's one set")
  expect "18:04:55" <= listed <= "18:05:07"
  choose_part(tab, "18:04", "18:06")
  expect lede_of(tab, "sets").starts_with("3 of ")
}

// Opens a file of 0.7 m waves from 7:00, with times in hundredths or thousandths. Each piece is a
// number of hours and the seconds between its readings.
fn open_pieces(pieces: [(Int, F64)], digits: Int) -> BrowserTab {
  var text = "", start = 7.0 * 3600.0
  for (hours, pace) in pieces {
    count = (F64(hours) * 3600.0 / pace).round().to_int_clamped()
    for at in 0..count {
      time = (start + F64(at) * pace).round_to(digits)
      fraction = (time - time.floor()).to_fixed(digits)[1..]
      text.add("{clock_of(time.floor().to_int_clamped())}{fraction},")
      text.add("{level_of(0.7, time).to_fixed(3)}\n")
    }

    start += F64(count) * pace
  }

  open_as_file("log.csv", text)
}

fn is_refused(tab: BrowserTab) -> Bool {
  tab.has_text(role(:alert), "speed up or slow down") and tab.value("Record") == "groundswell"
}

test "an hour at another rate is refused, since all that follows would be late" {
  expect is_refused(open_pieces([(1, 0.5), (1, 0.78125), (1, 0.5)], 2))
}

test "a slight change of rate is refused, if it would put the middle a minute out" {
  expect is_refused(open_pieces([(4, 0.504), (4, 0.5)], 3))
}
