// How far ahead a habit's decision can be swayed from. It sees no later wave, but the mean level
// from which the earlier ones are measured draws on later readings, and so does the steadied water.
import ./habits { Watcher }
import ./record { micros_per_second }
import ./sea { Sea, steadied_surface_of }
import ./tide
import ./waves

// Take two records whose first `shared` readings are the same, so that they only part more than
// three minutes after `now`. If she has gone by then in one, she went at the same moment in the
// other.
pub proof fn later_readings_are_ignored(
  watcher: Watcher,
  one: Sea,
  other: Sea,
  shared: Size,
  arrival: Int,
  now: Size,
  deadline: Int,
) {
  require one.record.interval == other.record.interval and arrival <= deadline
  require begin_alike(one.record.readings, other.record.readings, shared)
  require (shared - now) * one.record.interval > 3 * 60 * micros_per_second

  claim if watcher.launch_time(one.waves, one.sizes, arrival, deadline) is some(time)
      and time <= now {
    watcher.launch_time(other.waves, other.sizes, arrival, deadline) == time
  }

  surfaces_agree(one, other, shared, now)
  passed = passed_by(one.waves, now)
  prove every i in 0..passed { i < other.waves.size and one.waves[i] == other.waves[i] } by {
    waves_agree(one, other, now, i)
  }

  prove every i in passed..other.waves.size { other.waves[i].end > now } by {
    if other.waves[i].end <= now { waves_agree(other, one, now, i) }
  }

  habits.the_future_is_ignored(
    watcher, one.waves, one.sizes, other.waves, other.sizes, passed, arrival, now, deadline,
  )
}

pub spec fn begin_alike(one: [Int?], other: [Int?], count: Int) -> Bool {
  count <= one.size and count <= other.size and every at in 0..count { one[at] == other[at] }
}

// Up to `now`, the two have the same water, both as it was read and once it's steadied.
spec fn look_alike(one: Sea, other: Sea, now: Int) -> Bool {
  begin_alike(one.surface, other.surface, now + 1)
    and begin_alike(steadied_surface_of(one.record), steadied_surface_of(other.record), now + 1)
}

// How many of the waves have ended by `now`.
spec fn passed_by(all: [waves.Wave], now: Int) -> Int {
  require waves.are_in_order(all)
  claim 0 <= result <= all.size
  claim every i, wave in all { (i < result) == (wave.end <= now) }

  all.find_where(wave => wave.end > now) else all.size
}

// Each averaging brings a difference `reach` readings nearer.
proof fn averages_agree(one: [Int?], other: [Int?], shared: Int, reach: Int) {
  require reach >= 0 and begin_alike(one, other, shared)

  claim begin_alike(tide.averaged(one, reach), tide.averaged(other, reach), shared - reach)
}

proof fn surfaces_agree(one: Sea, other: Sea, shared: Int, now: Int) {
  require one.record.interval == other.record.interval
  require begin_alike(one.record.readings, other.record.readings, shared)
  require (shared - now) * one.record.interval > 3 * 60 * micros_per_second

  claim look_alike(one, other, now)

  reach = 90 * micros_per_second / one.record.interval
  (readings, others) = (one.record.readings, other.record.readings)

  // The first averaging for the tide uses up half of the three minutes.
  averages_agree(readings, others, shared, reach)

  // The second uses up the other half.
  averages_agree(
    tide.averaged(readings, reach),
    tide.averaged(others, reach),
    shared - reach,
    reach,
  )

  // The steadying starts from the readings, so its quarter of a second isn't added to that.
  averages_agree(readings, others, shared, 2 * 252_500 / (2 * one.record.interval - 1))
}

// A wave that has ended by `now` in one sea is in the other too, at the same index.
proof fn waves_agree(one: Sea, other: Sea, now: Int, index: Int) {
  require look_alike(one, other, now)
  require 0 <= index < one.waves.size and one.waves[index].end <= now

  claim index < other.waves.size and other.waves[index] == one.waves[index]

  if index > 0 { waves_agree(one, other, now, index - 1) }
  wave_is_shared(one, other, now, index)
  wave_is_shared(other, one, now, index)
}

proof fn wave_is_shared(one: Sea, other: Sea, now: Int, index: Int) {
  require look_alike(one, other, now)
  require 0 <= index < one.waves.size and one.waves[index].end <= now

  claim other.waves.has(one.waves[index])

  wave = one.waves[index]
  prove waves.is_complete(steadied_surface_of(other.record), wave.start, wave.end)
  prove one.surface[wave.start..wave.end] == other.surface[wave.start..wave.end]
}
