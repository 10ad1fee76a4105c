// A record with its tide removed and its waves cut out.
import ./record { Record }
import ./sea_size
import ./tide
import ./waves { Wave }

// The tide is averaged over this many seconds on each side of a reading, twice.
const tide_reach = 90

// The water is steadied over this many microseconds on each side of a reading. That's a quarter of
// a second and a hundredth of it, since wobbling times can put a gauge just under its true rate.
const steadying_reach = 252_500

// What README.md means by the mean level: the mean of the 90 seconds on each side, taken twice.
pub spec fn mean_level_of(record: Record) -> [Int?] {
  reach = 90_000_000 / record.interval
  tide.averaged(tide.averaged(record.readings, reach), reach)
}

// What README.md means by the steadied water: the mean of the readings up to 0.2525 s away. This is
// its height above the mean level.
pub spec fn steadied_surface_of(record: Record) -> [Int?] {
  // An interval may have been rounded up by half a microsecond, as it is at 24 readings a second.
  reach = 2 * 252_500 / (2 * record.interval - 1)
  (water, levels) = (tide.averaged(record.readings, reach), mean_level_of(record))
  range_list(0, water.size).map(at => {
    if water[at] is some(height) and levels[at] is some(level) { height - level } else { none }
  })
}

pub type Sea {
  pub readonly record: Record,
  pub readonly mean_level: List<Int?>,
  pub readonly surface: List<Int?>,
  pub readonly waves: List<Wave>,
  // The sea's size so far, as each of the waves ends.
  pub readonly sizes: List<Int>,
}
  claim tide.has_same_gaps(@surface, @record.readings)
  claim @mean_level == mean_level_of(@record)
  claim every at, height in @surface {
    if height is some(above) {
      @mean_level[at] is some(level) and @record.readings[at] == some(level + above)
    }
  }
  claim waves.are_in_order(@waves)
  claim every wave in @waves {
    waves.is_complete(steadied_surface_of(@record), wave.start, wave.end)
  }
  claim every wave in @waves {
    waves.is_range_of(@surface[wave.start..wave.end], wave.height)
  }
  claim waves.leave_none_out(@waves, steadied_surface_of(@record))
  claim sea_size.are_sizes_of(@sizes, @waves)

pub fn Sea.new(take record: Record) -> Sea {
  claim result.record == old record
  claim result.waves == waves.cut(steadied_surface_of(result.record), result.surface)
  claim result.surface == tide.remove(result.record.readings, result.mean_level)

  mean_level = tide.mean_level(record.readings, record.readings_within(tide_reach))
  surface = tide.remove(record.readings, mean_level)

  // The half microsecond keeps the last reading in reach, if the interval was rounded up.
  water = tide.moving_mean(record.readings, 2 * steadying_reach / (2 * record.interval - 1))
  all = waves.cut(tide.remove(water, mean_level), surface)
  Sea { sizes: sea_size.after_each(all), waves: all, record, mean_level, surface }
}

// Readings that are more than 0.2525 s apart are out of each other's reach.
pub proof fn a_slow_gauge_is_not_steadied(sea: Sea) {
  require sea.record.interval > 252_500

  claim steadied_surface_of(sea.record) == sea.surface
}

pub fn Sea.reading_count(self) -> Size { @record.readings.size }

// The sea's size once every wave has passed, which forecasts call the significant height.
pub fn Sea.overall_size(self) -> Int? { @sizes.last() }

// The mean time from one wave to the next, in seconds.
pub fn Sea.mean_period(self) -> F64? {
  if @waves.is_empty() { return none }
  @record.seconds(@waves.sum(wave => wave.end - wave.start)) / F64(@waves.size)
}

// How far the mean level moves between its lowest and its highest, in millimetres.
pub fn Sea.tide_range(self) -> Int? {
  levels = @mean_level.filter_map(level => level)
  (try levels.max()) - (try levels.min())
}
