// Makes up a morning's record from a tide and a few trains of waves. Nothing here asks for sets or
// lulls. They come about as they do at sea, when waves of nearly the same period drift in and out
// of step.
import math { tau }
import random
import ./record { Record }

const hours = 4
const readings_per_second = 2
const reading_count = hours * 3600 * readings_per_second

pub table Day | title: Str            | story: Str {
  groundswell | "Long Pacific swell"  | "Slow, even waves from a distant storm, with well-marked sets."
  two_swells  | "Two swells crossing" | "They drift in and out of step, so the sets come almost on a beat."
  wind_chop   | "Local wind chop"     | "Short, jumbled waves, in which one says little about the next."
  rising_gale | "Rising gale"         | "The sea builds all morning, and the gauge drops out now and then."
}

// A train is a sum of sine waves, or ripples. `height` is its significant height in metres, and
// `spread` is how much the ripples' frequencies differ, as a fraction of their mean.
data Train { height: F64, period: F64, spread: F64, ripples: Int = 80 }

fn trains_of(day: Day) -> List<Train> {
  breeze = Train { height: 0.15, period: 5.0, spread: 0.15 }
  match day {
    :groundswell => [Train { height: 1.35, period: 13.0, spread: 0.06 }, breeze]
    :two_swells => [
      Train { height: 1.05, period: 11.0, spread: 0.0, ripples: 1 },
      Train { height: 1.05, period: 12.0, spread: 0.0, ripples: 1 },
      Train { height: 0.45, period: 11.5, spread: 0.05 },
      breeze,
    ]
    :wind_chop => [Train { height: 1.15, period: 6.5, spread: 0.22 }]
    :rising_gale => [Train { height: 1.35, period: 9.5, spread: 0.1 }, breeze]
  }
}

// The same day and seed always give the same record.
pub fn simulate(day: Day, seed: Int) -> Record {
  var rng = random.new(seed)
  var swell = List.filled(reading_count, 0.0)
  for train in trains_of(day) { add_train(edit swell, train, edit rng) }

  hours_since_high_water = rng.float() * 12.0
  var readings = List.filled_by(reading_count, at => {
    progress = F64(at) / F64(reading_count)
    growth = if day == :rising_gale { 0.55 + 0.9 * progress } else { 1.0 }
    metres = tide_at(hours_since_high_water + F64(hours) * progress) + growth * swell[at]
    (metres * 1000.0).round().to_int()
  })

  if day == :rising_gale { drop_out(edit readings, edit rng) }
  Record {
    readings,
    interval: record.micros_per_second / readings_per_second,
    clock_start: 7 * 3600,
  }
}

// This coast has two unequal tides a day. The level is in metres above chart datum.
fn tide_at(hour: F64) -> F64 {
  2.1 + 1.2 * (tau * hour / 12.42).cos() + 0.45 * (tau * hour / 23.93).cos()
}

fn add_train(edit swell: [F64], train: Train, edit rng: random.Rng) {
  // A sea's significant height is four times its standard deviation.
  amplitude = train.height / 4.0 * (2.0 / F64(train.ripples)).sqrt()
  for _ in 0..train.ripples {
    frequency = (train.spread * rng.normal()).exp() / train.period
    add_ripple(edit swell, amplitude, tau * frequency / F64(readings_per_second), tau * rng.float())
  }
}

// Each point of a sine wave follows from the two before it, which is much quicker than calling sin.
fn add_ripple(edit swell: [F64], amplitude: F64, turn: F64, phase: F64) {
  factor = 2.0 * turn.cos()
  var before = amplitude * (phase - turn).sin(), now = amplitude * phase.sin()
  for edit level in swell {
    level += now
    (before, now) = (now, factor * now - before)
  }
}

// The gauge loses between one and four minutes in each hour.
fn drop_out(edit readings: [Int?], edit rng: random.Rng) {
  for hour in 0..hours {
    start = (hour * 3600 + rng.between(300, 3000)) * readings_per_second
    length = rng.between(60, 240) * readings_per_second
    readings[start..start + length].fill(none)
  }
}
