test "a frame stays inside the record" {
  expect around(500.0, 200, 1000) == Frame { start: 400.0, span: 200.0 }
  expect around(10.0, 200, 1000).start == 0.0 and around(990.0, 200, 1000).start == 800.0
  expect around(10.0, 200, 50) == Frame { start: 0.0, span: 50.0 }
}

test "a stretch is cut off at the frame's edges" {
  frame = Frame { start: 400.0, span: 200.0 }
  expect frame.place(300, 450) == (0.0, 25.0) and frame.place(550, 900) == (75.0, 25.0)
  expect frame.reading_at(0.25) == 450 and frame.reading_at(1.5) == 600
}

test "ticks fall on whole minutes of the clock" {
  record = Record { readings: [], interval: 500_000, clock_start: 3630 }
  expect Frame { start: 0.0, span: 240.0 }.ticks(record)
    == [Tick { seconds: 3660, across: 25.0 }, Tick { seconds: 3720, across: 75.0 }]
}
