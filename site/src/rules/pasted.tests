import ./gauges { Kept, in_metres, message_for }

test "a single column takes the interval that it's given, and ends at its last reading" {
  expect in_metres("1.5\n\n-0.25\n\n\n")
    == Record { readings: [1500, none, -250], interval: 250_000 }
}

test "times set the interval, and a jump in them is a gap" {
  expect in_metres("10,1\n10.5,2\n11,3\n12.5,4\n13,5")
    == Record { readings: [1000, 2000, 3000, none, none, 4000, 5000], interval: 500_000 }
}

test "each mistake is explained" {
  expect in_metres(" \n") fails Problem.empty
  expect in_metres("height\nNaN") fails Problem.empty
  expect in_metres("1\n2 m") fails Problem.unreadable(2, "2 m")
  expect in_metres("0,1\n2") fails Problem.unlike_the_first(2)
  expect in_metres("0,1\n0:00:01,2") fails Problem.unlike_the_first(2)
  expect in_metres("0,1\n1,2\n1,3") fails Problem.out_of_order(3)
  expect in_metres("0,1\n1,2\n2,3\n2.1,4") fails Problem.too_close(4)
  expect in_metres("0,1\n60,2\n120,3") fails Problem.bad_interval(60_000_000)
  expect in_metres("0,1\n1,2\n2,3\n99999999999,4") fails Problem.too_long
}

test "every reading lands at its own time, whichever rows were left out" (is_kept: List<Bool>) {
  // The steady start makes one second the usual step.
  kept = List.filled(is_kept.size + 2, true) + is_kept + [true]
  var text = ""
  for second, keeps in kept {
    if keeps { text.add("{second},{second % 50}\n") }
  }

  expect in_metres(text).readings
    == List.filled_by(kept.size, i => if kept[i] { some(i % 50 * 1000) } else { none })
}

test "no text makes it panic" (text: Text, unit: Unit) {
  _ = read(text, unit, 500_000) catch _ { return }
}

type Excess = Int where 0 <= it <= 100_000

// The ways that a height can be left out. A large one is this far past 99 m, or 99 ft.
type Dropped = blank | word | code | large(Excess) | large_below(Excess)

test "a record with no height that can be used is refused for the true reason" (
  heights: List<Dropped>,
  unit: Unit,
  has_times: Bool,
) {
  (limit, name) = match unit {
    :metres => (99, "metres")
    :centimetres => (9900, "centimetres")
    :feet => (99, "feet")
  }

  var text = ""
  for second, height in heights {
    if has_times { text.add("{second},") }
    text.add(match height {
      :blank => "\n"
      :word => "NaN\n"
      :code => "-999\n"
      :large(excess) => "{limit + excess}\n"
      :large_below(excess) => "-{limit + excess}.5\n"
    })
  }

  if heights.any(height => height is :large(_) | :large_below(_)) {
    expect message_for(text, unit: unit).contains("too large for {name}.")
  } else {
    expect message_for(text, unit: unit).starts_with("There are no readings here.")
  }

  // One good height is enough to make the rest gaps.
  text.add(if has_times { "{heights.size},2" } else { "2" })
  expect message_for(text, unit: unit) == "It opens."
}

test "a stuck gauge doesn't hide that the other heights are too large" {
  expect in_metres("0\n".repeat(120) + "225\n175") fails Problem.too_large(:metres)
}

test "times that are years apart, to the microsecond, are refused and don't overflow" {
  expect in_metres(
    "0,1\n100000000.000001,2\n200000000.000003,1\n300000000.000004,2"
  ) fails Problem.bad_interval(_)
}

// A pace of up to some 30 years, in microseconds, and how far each step strays from it.
type Digits = Int where 0 <= it <= 14
type Stray = Int where -2 <= it <= 2
type Strays = List<Stray> where it.size <= 30

test "no times make it panic, at any scale" (digits: Digits, lead: Kept, strays: Strays) {
  pace = lead * 10.pow(digits) / 6
  var micros = 0, text = "0,1\n"
  for at, stray in strays {
    micros += (pace + stray).abs()
    text.add("{micros / 1_000_000}.{(micros % 1_000_000).zero_pad(6)},{at % 7}\n")
  }

  _ = in_metres(text) catch _ { return }
}
