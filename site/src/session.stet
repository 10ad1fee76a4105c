// The record that's open, the instructor's settings, and what follows from them.
import json { Json }
import storage
import ./rules/comparison
import ./rules/habits { Count, Habit, Watcher }
import ./rules/hours
import ./rules/launch { Launch }
import ./rules/parts { Part }
import ./rules/rows { Unit }
import ./rules/sea { Sea }
import ./rules/simulation { Day }
import ./rules/survey
import ./rules/trial { Attempt }

pub type Limit = Int where 100 <= it <= 3000
pub type Seconds = Int where 10 <= it <= 180

// `limit` is the manageable height in millimetres, and `seconds` is the time needed to get clear.
data Settings { limit: Limit = 1000, seconds: Seconds = 45 }
Settings is Json

live settings = storage.slot("settings", Settings {})
pub live limit = @settings.value.limit
pub live seconds = @settings.value.seconds

pub fn set_limit(limit: Limit) { @settings.change(it => it.limit = limit) }

pub fn set_seconds(seconds: Seconds) { @settings.change(it => it.seconds = seconds) }

pub type Source = simulated(Day) | own

// `unit` is the one that its heights were read in.
pub data OwnRecord { name: Text, unit: Unit, sea: Sea }

pub var source = Source.simulated(:groundswell)
pub var sea = Sea(simulation.simulate(:groundswell, 1))
var seed = 1

// The stretch of the record that the habits, the lulls and the sets describe.
pub var part = parts.whole(@sea.record)
pub live is_whole = @part.start == 0 and @part.end == @sea.reading_count()

pub fn set_part(part: Part) { @part = part }

// This counts the changes of record, for whatever has to start over at each.
pub var changes = 0

// Her own record is kept while she looks at a simulated one.
pub var own_record: OwnRecord? = none

// The time needed to get clear, in readings.
pub live need = @sea.record.readings_in(@seconds)

// The charts and the marker go by the whole record's spells, which no edge of a part cuts short.
pub live whole_survey = survey.survey(@sea.waves, @limit, @need)
pub live part_waves = @part.waves_of(@sea.waves).list()
pub live part_survey = survey.survey(@part_waves, @limit, @need)
pub live has_gaps = @sea.record.gap_count() > 0
pub live overall_size = @sea.overall_size() else 0

// How many small waves the counting habit waits for.
pub var count: Count = 3
live timing = comparison.timing(@sea, @seconds)
pub live by_hour = hours.summarise(@sea, @limit, @count, @timing)

// Adding up the hours is quicker, and is proved to give the same scores.
pub live scores = if @is_whole {
  hours.total(@by_hour)
} else {
  comparison.compare(@sea, @part, @limit, @count, @timing)
}

pub fn set_count(count: Count) { @count = count }

pub fn launch_at(from: Int) -> Launch { launch.make(@sea, @limit, from, @need) }

pub fn attempt(habit: Habit, arrival: Size) -> Attempt {
  watcher = Watcher { habit, limit: @limit, count: @count }
  current = @sea
  trial.attempt(watcher, current.waves, current.sizes, arrival, @timing)
}

pub fn choose(source: Source) {
  @sea = match source {
    :simulated(day) => Sea(simulation.simulate(day, @seed))
    :own => @own_record?.sea else return
  }

  @source = source
  @part = parts.whole(@sea.record)
  @changes += 1
}

pub fn simulate_another() {
  @seed += 1
  choose(@source)
}

pub fn open(take record: OwnRecord) {
  @own_record = record
  choose(:own)
}

// How far an animation moves in one frame. A hidden tab gets no frames, so a long one is cut short.
pub fn readings_played(milliseconds: F64, speed: F64) -> F64 {
  min(milliseconds, 250.0) / 1000.0 * speed / @sea.record.seconds(1)
}
