fn in_metres(text: Str) -> Record fails Problem { read(text, :metres, 250_000) }

test "a single column takes the interval that it's given, and ends at its last reading" {
  expect in_metres("1.5\n\n-0.25\n\n\n")
    == Record { readings: [1500, none, -250], interval: 250_000 }
}

test "times set the interval, and a jump in them is a gap" {
  expect in_metres("10,1\n10.5,2\n11,3\n12.5,4\n13,5")
    == Record { readings: [1000, 2000, 3000, none, none, 4000, 5000], interval: 500_000 }
}

test "times that were rounded don't drift or open false gaps" {
  text = List.filled_by(1281, i => "{(F64(i) / 1.28).to_fixed(1)},{i % 7}").join("\n")
  found = in_metres(text)
  expect found.interval == 781_250 and found.readings.size == 1281 and found.gap_count() == 0
}

test "a clock is kept, and may pass midnight" {
  expect in_metres("23:59:58,1\n23:59:59,2\n00:00:00,3")
    == Record { readings: [1000, 2000, 3000], interval: 1_000_000, clock_start: 86_398 }
  expect in_metres("2026-07-01 06:00:00 1\n2026-07-01 06:00:01 2").clock_start == 6 * 3600
}

test "a gauge that's stuck for 30 seconds isn't a calm sea" {
  expect in_metres("1\n" + "2\n".repeat(119) + "1").gap_count() == 0
  expect in_metres("1\n" + "2\n".repeat(120) + "1").readings.count(it => it is none) == 120
  expect in_metres("1\n" + "2\n".repeat(120)).readings.count(it => it is none) == 120
}

test "each mistake is explained" {
  expect in_metres(" \n") fails Problem.empty
  expect in_metres("height\nNaN") fails Problem.empty
  expect in_metres("1\n2 m") fails Problem.unreadable(2, "2 m")
  expect in_metres("0,1\n2") fails Problem.unlike_the_first(2)
  expect in_metres("0,1\n0:00:01,2") fails Problem.unlike_the_first(2)
  expect in_metres("0,1\n1,2\n1,3") fails Problem.out_of_order(3)
  expect in_metres("0,1\n1,2\n2,3\n2.1,4") fails Problem.too_close(4)
  expect in_metres("0,1\n60,2\n120,3") fails Problem.bad_interval(60_000_000)
  expect in_metres("0,1\n1,2\n2,3\n99999999999,4") fails Problem.too_long
}

test "every reading lands at its own time, whichever rows were left out" (is_kept: List<Bool>) {
  // The steady start makes one second the usual step.
  kept = List.filled(is_kept.size + 2, true) + is_kept + [true]
  var text = ""
  for second, keeps in kept {
    if keeps { text.add("{second},{second % 50}\n") }
  }

  expect in_metres(text).readings
    == List.filled_by(kept.size, i => if kept[i] { some(i % 50 * 1000) } else { none })
}

test "no text makes it panic" (text: Text, unit: Unit) {
  _ = read(text, unit, 500_000) catch _ { return }
}
