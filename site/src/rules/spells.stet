// Groups waves into spells: sets of waves above the limit, and lulls of waves that aren't.
import ./sea { Sea }
import ./waves { Wave }

pub type Kind = set | lull

// A spell is the waves from index `first` up to `past`, which cover the positions from `start` up
// to `end`.
pub data Spell { kind: Kind, first: Size, past: Size, key start: Size, end: Size }
  where first < past

pub fn Spell.length(self) -> Int { @end - @start }

pub fn Spell.wave_count(self) -> Int { @past - @first }

// The height of the spell's biggest wave.
pub fn Spell.highest(self, all: [Wave]) -> Int {
  all[@first..@past].map(wave => wave.height).max() else panic("a spell has a wave")
}

// Its waves follow one another without a break, and are all on its side of the limit.
pub spec fn is_spell(spell: Spell, all: [Wave], limit: Int) -> Bool {
  spell.past <= all.size
    and spell.start == all[spell.first].start
    and spell.end == all[spell.past - 1].end
    and (every i in spell.first..spell.past { (all[i].height > limit) == (spell.kind == :set) })
    and every i in spell.first + 1..spell.past { all[i - 1].end == all[i].start }
}

// The second spell takes up where the first left off, and the two couldn't have been one.
pub spec fn follows(before: Spell, after: Spell) -> Bool {
  before.past == after.first and (before.kind != after.kind or before.end != after.start)
}

pub fn group(all: [Wave], limit: Int) -> List<Spell> {
  claim every spell in result { is_spell(spell, all, limit) }

  // Every wave is in exactly one spell, and each spell is as long as it can be.
  claim result.is_empty() == all.is_empty()
  claim if not all.is_empty() {
    result[0].first == 0 and result[result.size - 1].past == all.size
  }

  claim every i in 1..result.size { follows(result[i - 1], result[i]) }

  var spells = List<Spell>()
  for index, wave in all {
    invariant if index > 0 {
      spells[0].first == 0 and spells[spells.size - 1].past == index
    }

    kind: Kind = if wave.is_over(limit) { :set } else { :lull }
    if spells.last() is some(latest) and latest.kind == kind and latest.end == wave.start {
      spells[spells.size - 1] = Spell { ..latest, past: index + 1, end: wave.end }
    } else {
      spells.push(Spell { kind, first: index, past: index + 1, start: wave.start, end: wave.end })
    }
  }

  spells
}

// This is the rule as a paddler would put it: at every moment of a lull the gauge was working, and
// no wave above the limit was passing.
pub proof fn a_lull_is_calm(sea: Sea, limit: Int, lull: Spell, at: Int) {
  require is_spell(lull, sea.waves, limit) and lull.kind == :lull
  require lull.start <= at < lull.end

  claim sea.record.readings[at] is not none
  claim every wave in sea.waves {
    if wave.start <= at < wave.end { wave.height <= limit }
  }

  waves.leave_no_hole(sea.waves, lull.first, lull.past, at)
}
