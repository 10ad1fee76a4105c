import ./problem { Problem }
import ./record { Record }
import ./gauges { in_metres, timed }

test "a clock is kept, and may pass midnight" {
  expect in_metres("23:59:58,1\n23:59:59,2\n00:00:00,3")
    == Record { readings: [1000, 2000, 3000], interval: 1_000_000, clock_start: 86_398 }
  expect in_metres("2026-07-01 06:00:00 1\n2026-07-01 06:00:01 2").clock_start == 6 * 3600
}

fn on_a_day_of_change(clocks: [Str]) -> Record fails Problem {
  in_metres(List.filled_by(clocks.size, i => "2025-11-02T{clocks[i]},{i}").join("\n"))
}

test "a change of time zone neither hides a gap nor makes one" {
  an_hour_lost = on_a_day_of_change(["01:29:58-07:00", "01:29:59-07:00", "01:30:00-08:00"])
  expect an_hour_lost.readings.count(it => it is none) == 3600
  for changed in ["01:00:00-08:00", "03:00:00-06:00"] {
    expect on_a_day_of_change(["01:59:58-07:00", "01:59:59-07:00", changed])
      == Record { readings: [0, 1000, 2000], interval: 1_000_000, clock_start: 7198 }
  }
}

test "among exact times, a lone step of one and a half is still a gap" {
  for interval in [100, 200, 400, 1000, 2000] {
    found = in_metres(
      timed(List.filled_by(100, at => at * interval + if at < 50 { 0 } else { interval / 2 }))
    )
    expect found.interval == interval * 1000 and found.gap_count() == 1
  }
}
