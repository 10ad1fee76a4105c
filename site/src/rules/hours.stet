// The sea hour by hour.
import ./adding_up { Column, figure_of, in_column, run_up_to }
import ./advice { Advice }
import ./comparison { Score }
import ./habits { Count, Habit }
import ./parts { Part }
import ./sea { Sea }
import ./survey
import ./trial { Tally, Timing }

const seconds_per_hour = 3600

// `begins` is on the hour, even if the record begins later.
pub data Hour {
  key begins: Int,
  part: Part,
  waves: Size,
  big_waves: Int,
  highest: Int?,
  long_lulls: Size,
  scores: List<Score>,
  advice: Advice?,
}

pub fn Hour.tally_of(self, habit: Habit) -> Tally {
  advice.tally_of(@scores, habit) else panic("every habit has a score")
}

// Each figure is what choosing that hour gives.
pub spec fn is_as_chosen(hour: Hour, sea: Sea, limit: Int, count: Count, timing: Timing) -> Bool {
  own = hour.part.waves_of(sea.waves)
  found = survey.survey(own, limit, timing.need)
  scores = comparison.compare(sea, hour.part, limit, count, timing)
  (parts.choose(sea.record, hour.begins, hour.begins + 3600) returns part and part == hour.part)
    and hour.waves == own.size
    and hour.big_waves == found.big_wave_count()
    and hour.highest == own.map(wave => wave.height).max()
    and hour.long_lulls == found.long_lulls.size
    and hour.scores == scores
    and hour.advice == advice.advise(scores, sea.record)
}

pub fn summarise(sea: Sea, limit: Int, count: Count, timing: Timing) -> List<Hour> {
  claim every hour in result { is_as_chosen(hour, sea, limit, count, timing) }

  // These are the clock's hours, in order.
  claim every i, hour in result {
    hour.begins == (sea.record.clock_start.floor_div(3600) + i) * 3600
  }

  // Every reading, and so every wave and every try, is in exactly one hour.
  claim run_up_to(result, sea.reading_count())
  claim every at in 0..sea.reading_count() { result.count(hour => hour.part.has(at)) == 1 }
  claim result.sum(hour => hour.waves) == sea.waves.size

  if sea.reading_count() == 0 { return [] }
  first = sea.record.clock_at(0).floor_div(seconds_per_hour)
  last = sea.record.clock_at(sea.reading_count() - 1).floor_div(seconds_per_hour)
  all = List.filled_by(last - first + 1, i => {
    hour_from((first + i) * seconds_per_hour, sea, limit, count, timing)
  })

  prove run_up_to(all, sea.reading_count())
  prove every at in 0..sea.reading_count() { all.count(hour => hour.part.has(at)) == 1 } by {
    adding_up.each_position_is_in_one(all, sea.reading_count(), at)
  }

  proof adding_up.the_waves_add_up(all, sea)
  all
}

// The scores of the whole record, without making every try a second time.
pub fn total(all: [Hour]) -> List<Score> {
  claim result.map(score => score.habit) == Habit.all
  claim every i, score in result {
    every column: Column {
      in_column(score.tally, column) == all.sum(hour => figure_of(hour, i, column))
    }
  }

  List.filled_by(Habit.all.size, i => Score {
    habit: Habit.all[i],
    tally: Tally {
      clear: all.sum(hour => hour.scores[i].tally.clear),
      caught: all.sum(hour => hour.scores[i].tally.caught),
      gave_up: all.sum(hour => hour.scores[i].tally.gave_up),
      unknown: all.sum(hour => hour.scores[i].tally.unknown),
      waited: all.sum(hour => hour.scores[i].tally.waited),
    },
  })
}

fn hour_from(begins: Int, sea: Sea, limit: Int, count: Count, timing: Timing) -> Hour {
  part = parts.between(sea.record, begins, begins + seconds_per_hour)
  own = part.waves_of(sea.waves)
  found = survey.survey(own, limit, timing.need)
  scores = comparison.compare(sea, part, limit, count, timing)
  Hour {
    begins,
    part,
    waves: own.size,
    big_waves: found.big_wave_count(),
    highest: own.map(wave => wave.height).max(),
    long_lulls: found.long_lulls.size,
    advice: advice.advise(scores, sea.record),
    scores,
  }
}
