// Cuts a sea surface into individual waves.
//
// A surface is a list of evenly spaced readings, in millimetres above the mean level, with none
// where a reading is missing. All the rules count time in positions of that list.
import ./tide

// A wave covers the positions from `start` up to, but not including, `end`. Its height is measured
// from its crest to its trough, in millimetres.
pub data Wave { key start: Size, end: Size, height: Int } where start < end

pub fn Wave.is_over(self, limit: Int) -> Bool { @height > limit }

// The water was below the mean level at the reading before, and has now reached it.
pub spec fn crosses_upward(surface: [Int?], at: Int) -> Bool {
  1 <= at < surface.size
    and surface[at - 1] is some(before)
    and surface[at] is some(now)
    and before < 0 <= now
}

// A wave began at `start`, and up to `end` there has been no other crossing and nothing missing.
pub spec fn is_under_way(surface: [Int?], start: Int, end: Int) -> Bool {
  start < end <= surface.size
    and crosses_upward(surface, start)
    and every at in start + 1..end { surface[at] is not none and not crosses_upward(surface, at) }
}

// A complete wave runs from one upward crossing to the next.
pub spec fn is_complete(surface: [Int?], start: Int, end: Int) -> Bool {
  is_under_way(surface, start, end) and crosses_upward(surface, end)
}

pub spec fn leave_none_out(waves: [Wave], surface: [Int?]) -> Bool {
  every end in 0..surface.size {
    every start in 0..end {
      if is_complete(surface, start, end) {
        any wave in waves { wave.start == start and wave.end == end }
      }
    }
  }
}

// Each wave ends before the next begins, so no moment belongs to two of them.
pub spec fn are_in_order(waves: [Wave]) -> Bool {
  every later in 0..waves.size {
    every earlier in 0..later { waves[earlier].end <= waves[later].start }
  }
}

pub spec fn is_in_a_wave(waves: [Wave], at: Int) -> Bool {
  any wave in waves { wave.start <= at < wave.end }
}

// Waves that follow one another without a break leave no moment out.
pub proof fn leave_no_hole(waves: [Wave], first: Int, past: Int, at: Int) {
  require 0 <= first < past <= waves.size
  require every i in first + 1..past { waves[i - 1].end == waves[i].start }
  require waves[first].start <= at < waves[past - 1].end

  claim is_in_a_wave(waves, at)

  if at < waves[past - 1].start { leave_no_hole(waves, first, past - 1, at) }
}

// `height` is the difference between the highest and the lowest of the readings.
pub spec fn is_range_of(readings: [Int?], height: Int) -> Bool {
  readings.filter_map(reading => reading).max() is some(crest)
    and readings.filter_map(reading => reading).min() is some(trough)
    and height == crest - trough
}

// The crossings are those of the `steadied` water, so that noise makes fewer of its own. The
// heights are from the `surface` as it was read, so that no crest is shaved.
pub fn cut(steadied: [Int?], surface: [Int?]) -> List<Wave> {
  proved require tide.has_same_gaps(steadied, surface)

  // Only complete waves are counted, none is left out, and none is counted twice.
  claim every wave in result { is_complete(steadied, wave.start, wave.end) }
  claim leave_none_out(result, steadied)
  claim are_in_order(result)
  claim every wave in result { is_range_of(surface[wave.start..wave.end], wave.height) }

  var waves = List<Wave>()
  var last_crossing: Size? = none
  for at, reading in steadied {
    invariant every wave in waves {
      is_complete(steadied, wave.start, wave.end) and wave.end < at
    }

    // `last_crossing` is the start of the wave that's under way, whenever there is one.
    invariant if last_crossing is some(start) {
      is_under_way(steadied, start, at) and every wave in waves { wave.end <= start }
    }

    invariant every start in 0..at {
      if is_under_way(steadied, start, at) { last_crossing == start }
    }

    invariant every end in 0..at {
      every start in 0..end {
        if is_complete(steadied, start, end) {
          any wave in waves { wave.start == start and wave.end == end }
        }
      }
    }

    if reading is none {
      last_crossing = none
    } else if rises_at(steadied, at) {
      if last_crossing is some(start) {
        waves.push(Wave { start, end: at, height: range_of(surface[start..at]) })
      }

      last_crossing = at
    }
  }

  waves
}

fn rises_at(surface: [Int?], at: Size) -> Bool {
  if at == 0 { return false }
  (some(before), some(now)) = (surface[at - 1], surface[at]) else return false
  before < 0 and now >= 0
}

fn range_of(readings: [Int?]) -> Int {
  levels = readings.filter_map(reading => reading)
  (some(crest), some(trough)) = (levels.max(), levels.min()) else panic("a wave has readings")
  crest - trough
}
