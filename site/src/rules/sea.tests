import math { tau }
import random
import ./pasted

test "waves are found on top of any level, and summed up as a forecast would" {
  var readings: List<Int?> = [4000, 3900, 4100, 3900]
  for half in [100, 500, 200, 700, 300, 400] {
    readings.extend([4000 + half, 4000 + half, 4000 - half, 4000 - half])
  }

  readings.extend([4100, 3900])
  sea = Sea(Record { readings, interval: 2_000_000 })
  expect sea.waves.map(wave => wave.height) == [200, 200, 1000, 400, 1400, 600, 800]
  expect sea.overall_size() == (1400 + 1000 + 800) / 3
  expect sea.sizes == [200, 200, 1000, 700, 1200, 1200, 1066]
  expect sea.mean_period() == 52.0 / 7.0
  expect sea.tide_range() == 0
}

test "a record with no waves has no figures" {
  sea = Sea(Record { readings: [none, none], interval: 500_000 })
  expect sea.overall_size() is none and sea.mean_period() is none
  expect sea.tide_range() is none
}

test "the mean level draws on no reading more than three minutes away, at any rate" {
  // Each case is an interval, and how many readings on each side should feel a spike.
  (interval, reach) = each((500_000, 360), (781_250, 230), (333_333, 540), (1_999_999, 90))
  var readings: List<Int?> = List.filled(2001, some(0))
  readings[1000] = 1_000_000
  levels = Sea(Record { readings, interval }).mean_level
  expect levels.find_where(level => level != 0) == 1000 - reach
  expect levels.find_last_where(level => level != 0) == 1000 + reach
}

type Rate = Int where 4 <= it <= 50
type Height = Int where 700 <= it <= 3000
type Heights = List<Height> where 1 <= it.size <= 6

test "3 cm of noise neither splits a wave nor shaves it, from 4 readings a second up" (
  per_second: Rate,
  heights: Heights,
  seed: u32,
) {
  var rng = random.new(seed)
  ten_second_waves = ([1000] + heights + [1000]).map(height => {
    List.filled_by(10 * per_second, at => {
      swell = F64(height) / 2.0 * (tau * F64(at) / F64(10 * per_second)).sin()
      2000 + swell.round().to_int_clamped() + rng.below(61) - 30
    })
  })

  // The first and last are cut short, and each of the others is as high as its readings say.
  all = ten_second_waves.flat_map(wave => wave.map(reading => some(reading)))
  readings = all[3 * per_second..all.size - 3 * per_second]
  expect Sea(Record { readings, interval: 1_000_000 / per_second }).waves.map(wave => wave.height)
    == ten_second_waves[1..heights.size + 1].map(wave => (wave.max() else 0) - (wave.min() else 0))
}

// How far a gauge's clock is out, in millionths.
type Skew = Int where -9000 <= it <= 9000

test "times that wobble, from a clock that's a little out, give the waves that exact times do" (
  skew: Skew,
  seed: u32,
) {
  var rng = random.new(seed)
  for per_second in [4, 5, 8, 12, 16, 24] {
    var exact = "", wobbly = ""
    for at in 0..40 * per_second {
      swell = 0.35 * (tau * F64(at) / F64(10 * per_second)).sin()
      height = (swell + F64(rng.below(61) - 30) / 1000.0).to_fixed(3)
      time = F64(at) / F64(per_second)
      exact.add("{time.to_fixed(6)},{height}\n")
      wobbly.add("{(time * (1.0 + F64(skew) / 1e6) + rng.float() / 200.0).to_fixed(6)},{height}\n")
    }

    expect waves_in(wobbly) == waves_in(exact)
  }
}

fn waves_in(text: Str) -> List<Wave> { Sea(pasted.read(text, :metres, none).record).waves }

test "the water is steadied over 0.2525 s on each side, and no more" {
  // Each case is an interval, and how many readings ahead of a spike the water should rise.
  (interval, reach) = each(
    (252_501, 0),
    (252_500, 1),
    (250_000, 1),
    (126_251, 1),
    (126_250, 2),
    (125_000, 2),
    (84_167, 3),
    (41_667, 6),
    (40_000, 6),
    (20_000, 12),
  )

  spike = List.filled(30, some(-100)) + [some(6000)] + List.filled(30, some(-100))
  expect Sea(Record { readings: spike + spike, interval }).waves
    == [Wave { start: 30 - reach, end: 91 - reach, height: 6100 }]
}

test "steadying doesn't fill a gap, even of one reading" {
  wave = List.filled(30, some(500)) + List.filled(30, some(-500))
  var readings = wave + wave + wave + wave + wave
  readings[each(135, 165)] = none
  expect Sea(Record { readings, interval: 40_000 }).waves.map(found => found.start) == [60, 180]
}
