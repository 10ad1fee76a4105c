import random
import ./gauges { Kept, Pace, in_metres, timed }

// A gauge that takes `Kept` readings at each of these paces, in milliseconds.
type Paces = List<(Pace, Kept)> where 1 <= it.size <= 4

test "whatever opens lasts as long as its times say, between any two readings" (paces: Paces) {
  var times: List<Int> = [0]
  for (pace, count) in paces {
    for _ in 0..count { times.push(times[times.size - 1] + pace) }
  }

  found = in_metres(timed(times)) catch _ {
    expect paces.any(((pace, _)) => pace != paces[0].0)
    return
  }

  if found.gap_count() > 0 { return }
  for to, end in times {
    for from, start in times[..to] {
      shown = found.seconds(to - from)
      expect shown.is_near(F64(end - start) / 1000.0, 1.0001 + shown / 100.0)
    }
  }
}

test "a gauge whose times wobble, and whose clock wanders a little, still opens" (seed: u32) {
  var rng = random.new(seed)
  times = List.filled_by(2000, at => at * 1000 + max(at - 1000, 0) * 5 + rng.below(401))
  expect in_metres(timed(times)).readings.size == 2000
}
