// The sets and lulls of a record or a part of it, for one paddler's limit and speed.
import ./record { Record }
import ./spells { Spell }
import ./waves { Wave }

pub data Survey {
  sets: List<Spell>,
  lulls: List<Spell>,
  // A lull is long if it lasts long enough to get clear.
  long_lulls: List<Spell>,
  // How many readings are part of a complete wave. Rates are out of this, so that a gap in the
  // record isn't taken for a time without sets or lulls.
  recorded: Int,
}

pub fn survey(all: [Wave], limit: Int, need: Size) -> Survey {
  claim result.sets == spells.group(all, limit).filter(spell => spell.kind == :set)
  claim result.lulls == spells.group(all, limit).filter(spell => spell.kind == :lull)
  claim every set in result.sets { set.kind == :set and spells.is_spell(set, all, limit) }
  claim every lull in result.lulls { lull.kind == :lull and spells.is_spell(lull, all, limit) }
  claim every lull in result.long_lulls { result.lulls.has(lull) and lull.end - lull.start >= need }
  claim every lull in result.lulls {
    if lull.end - lull.start >= need { result.long_lulls.has(lull) }
  }

  grouped = spells.group(all, limit)
  lulls = grouped.filter(spell => spell.kind == :lull)
  Survey {
    sets: grouped.filter(spell => spell.kind == :set),
    long_lulls: lulls.filter(lull => lull.length() >= need),
    lulls,
    recorded: all.sum(wave => wave.end - wave.start),
  }
}

pub fn Survey.big_wave_count(self) -> Int { @sets.sum(set => set.wave_count()) }

// The mean time from one set to the next, in readings.
pub fn Survey.set_spacing(self) -> Int? {
  if @sets.is_empty() { none } else { @recorded / @sets.size }
}

// The mean time from one long lull to the next, in readings.
pub fn Survey.long_lull_spacing(self) -> Int? {
  if @long_lulls.is_empty() { none } else { @recorded / @long_lulls.size }
}

pub fn Survey.longest_lull(self) -> Spell? { @lulls.max_by(lull => lull.length()) }

// The sets that have the highest waves, biggest first.
pub fn Survey.biggest_sets(self, all: [Wave], count: Size) -> List<Spell> {
  var ranked = @sets.sorted_by(set => -set.highest(all))
  ranked.truncate(count)
  ranked
}

// The lulls that last from `from` seconds up to the next bin's, by whether they're long enough.
pub data Bin { key from: Int, short: Int, long: Int }

// The last of the `count` bins also takes every lull that's longer.
pub fn Survey.bins(self, record: Record, seconds_each: Int, count: Size) -> List<Bin> {
  List.filled_by(count, index => {
    lulls = @lulls.count(lull => bin_of(lull, record, seconds_each, count) == index)
    long = @long_lulls.count(lull => bin_of(lull, record, seconds_each, count) == index)
    Bin { from: index * seconds_each, short: lulls - long, long }
  })
}

fn bin_of(lull: Spell, record: Record, seconds_each: Int, count: Int) -> Int {
  min(record.whole_seconds(lull.length()) / seconds_each, count - 1)
}
