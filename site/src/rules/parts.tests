import ./helpers { train }

fn time(hour: Int, minute: Int) -> Int { hour * 3600 + minute * 60 }

// Two readings a second, from 7:00:02 to 7:10:00.
const short = Record { readings: List.filled(1197, none), interval: 500_000, clock_start: 25_202 }

test "a part includes From and leaves out To" {
  expect choose(short, time(7, 3), time(7, 9))
    == Part { from: time(7, 3), to: time(7, 9), start: 356, end: 1076 }
}

test "a part is trimmed to the record, down to its last reading" {
  expect choose(short, time(6, 0), time(7, 1))
    == Part { from: time(7, 0) + 2, to: time(7, 1), start: 0, end: 116 }
  expect choose(short, time(7, 10), time(8, 0))
    == Part { from: time(7, 10), to: time(7, 10) + 1, start: 1196, end: 1197 }
  expect choose(short, time(6, 0), time(8, 0)) == whole(short)
}

test "a part is refused if To isn't after From, or it has no reading" {
  expect choose(short, time(7, 5), time(7, 5)) fails :not_after
  expect choose(short, time(7, 5), time(7, 4)) fails :not_after
  expect choose(short, time(6, 0), time(7, 0)) fails :outside
  expect choose(short, time(7, 11), time(8, 0)) fails :outside
}

test "an edge that falls between two readings leaves the earlier one before it" {
  // A minute is 76.8 readings.
  record = Record { readings: List.filled(300, none), interval: 781_250 }
  expect choose(record, 60, 120) == Part { from: 60, to: 120, start: 77, end: 154 }
}

test "a wave belongs to the part in which it begins" {
  all = train([100, 200, 300, 400])
  expect Part { from: 0, to: 0, start: 10, end: 30 }.waves_of(all) == all[1..3]
  expect Part { from: 0, to: 0, start: 11, end: 31 }.waves_of(all) == all[2..4]
  expect Part { from: 0, to: 0, start: 11, end: 20 }.waves_of(all).is_empty()
}
