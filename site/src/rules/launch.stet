// What a paddler meets between pushing off at `from` and getting clear at `to`.
import ./sea { Sea }
import ./spells { Spell }
import ./waves { Wave }

// A launch is `unknown` if no big wave was recorded, but there's a hole in which one could hide.
pub type Verdict = clear | caught | unknown

// A wave counts in full even if she's only out for part of it.
pub spec fn is_met(wave: Wave, from: Int, to: Int) -> Bool { from < wave.end and wave.start < to }

// The indexes of the first wave that's met, and of the one after the last.
fn find_met(all: [Wave], from: Int, to: Int) -> (Size, Size) {
  proved require waves.are_in_order(all) and from < to
  claim result.0 <= result.1 <= all.size
  claim every i, wave in all { is_met(wave, from, to) == (result.0 <= i < result.1) }

  (all.partition_point(wave => wave.end <= from), all.partition_point(wave => wave.start < to))
}

pub fn waves_met(all: [Wave], from: Int, to: Int) -> [Wave] {
  proved require waves.are_in_order(all) and from < to
  claim every wave in result { all.has(wave) and is_met(wave, from, to) }
  claim every wave in all {
    if is_met(wave, from, to) { result.has(wave) }
  }

  claim waves.are_in_order(result)

  (first, past) = find_met(all, from, to)
  all[first..past]
}

// Whether every moment from `from` up to `to` is part of a complete wave.
pub fn is_recorded(all: [Wave], from: Int, to: Int) -> Bool {
  proved require waves.are_in_order(all) and from < to
  claim result == every at in from..to { waves.is_in_a_wave(all, at) }

  (first, past) = find_met(all, from, to)
  if first == past or all[first].start > from { return false }
  if all[past - 1].end < to { return false }

  for i in first + 1..past {
    if all[i - 1].end != all[i].start {
      // The hole begins where the earlier wave ends.
      prove not waves.is_in_a_wave(all, all[i - 1].end)
      return false
    }
  }

  prove every at in from..to { waves.is_in_a_wave(all, at) } by {
    waves.leave_no_hole(all, first, past, at)
  }

  true
}

pub fn judge(all: [Wave], limit: Int, from: Int, to: Int) -> Verdict {
  proved require waves.are_in_order(all) and from < to
  spec meets_big_wave = any wave in all { is_met(wave, from, to) and wave.height > limit }
  claim (result == :caught) == meets_big_wave
  claim (result == :clear)
    == (not meets_big_wave and every at in from..to { waves.is_in_a_wave(all, at) })

  if waves_met(all, from, to).any(wave => wave.is_over(limit)) { return :caught }
  if is_recorded(all, from, to) { :clear } else { :unknown }
}

// All that the page says about one launch. `stopper` is the first wave that's too big, if any is.
pub data Launch { from: Int, to: Int, met: List<Wave>, verdict: Verdict, stopper: Wave? }

pub fn make(sea: Sea, limit: Int, from: Int, need: Size) -> Launch {
  require need > 0
  claim result.from == from and result.to == from + need
  claim result.met == waves_met(sea.waves, from, result.to)
  claim result.verdict == judge(sea.waves, limit, from, result.to)
  claim (result.stopper is none) == (result.verdict != :caught)
  claim if result.stopper is some(stopper) {
    sea.waves.has(stopper)
      and is_met(stopper, from, result.to)
      and stopper.height > limit
      and every wave in result.met { wave.start >= stopper.start or wave.height <= limit }
  }

  to = from + need
  met = waves_met(sea.waves, from, to)
  verdict = judge(sea.waves, limit, from, to)
  Launch { from, to, met, verdict, stopper: met.first_where(wave => wave.is_over(limit)) }
}

// The page never shows a lull as long enough, and then says that a launch within it goes wrong.
pub proof fn a_launch_in_a_lull_is_clear(all: [Wave], limit: Int, lull: Spell, from: Int, to: Int) {
  require waves.are_in_order(all) and spells.is_spell(lull, all, limit) and lull.kind == :lull
  require lull.start <= from < to <= lull.end

  claim judge(all, limit, from, to) == :clear

  prove every at in from..to { waves.is_in_a_wave(all, at) } by {
    waves.leave_no_hole(all, lull.first, lull.past, at)
  }
}
