// The sea hour by hour.
import ./advice { Advice }
import ./comparison
import ./habits { Count }
import ./parts { Part }
import ./sea { Sea }
import ./survey
import ./trial { Tally, Timing }

const seconds_per_hour = 3600

// `begins` is on the hour, even if the record begins later. `rash` is how just going does.
pub data Hour {
  key begins: Int,
  part: Part,
  waves: Size,
  big_waves: Int,
  highest: Int?,
  long_lulls: Size,
  rash: Tally,
  advice: Advice?,
}

// Each figure is what choosing that hour gives.
pub spec fn is_as_chosen(hour: Hour, sea: Sea, limit: Int, count: Count, timing: Timing) -> Bool {
  own = hour.part.waves_of(sea.waves)
  found = survey.survey(own, limit, timing.need)
  scores = comparison.compare(sea, hour.part, limit, count, timing)
  (parts.choose(sea.record, hour.begins, hour.begins + 3600) returns part and part == hour.part)
    and hour.waves == own.size
    and hour.big_waves == found.big_wave_count()
    and hour.highest == own.map(wave => wave.height).max()
    and hour.long_lulls == found.windows.size
    and advice.just_going(scores) == hour.rash
    and hour.advice == advice.advise(scores)
}

pub fn summarise(sea: Sea, limit: Int, count: Count, timing: Timing) -> List<Hour> {
  claim every hour in result { is_as_chosen(hour, sea, limit, count, timing) }

  // These are the clock's hours, in order.
  claim every i, hour in result {
    hour.begins == (sea.record.clock_start.floor_div(3600) + i) * 3600
  }

  // Every reading, and so every wave and every try, is in exactly one hour.
  claim every at in 0..sea.size() { result.count(hour => hour.part.has(at)) == 1 }
  claim result.sum(hour => hour.waves) == sea.waves.size
  claim result.sum(hour => hour.rash.tries()) == comparison.arrivals(sea).size

  if sea.size() == 0 { return [] }
  first = sea.record.clock_at(0).floor_div(seconds_per_hour)
  last = sea.record.clock_at(sea.size() - 1).floor_div(seconds_per_hour)
  List.filled_by(last - first + 1, i => {
    hour_from((first + i) * seconds_per_hour, sea, limit, count, timing)
  })
}

fn hour_from(begins: Int, sea: Sea, limit: Int, count: Count, timing: Timing) -> Hour {
  part = parts.between(sea.record, begins, begins + seconds_per_hour)
  own = part.waves_of(sea.waves)
  found = survey.survey(own, limit, timing.need)
  scores = comparison.compare(sea, part, limit, count, timing)
  Hour {
    begins,
    part,
    waves: own.size,
    big_waves: found.big_wave_count(),
    highest: own.map(wave => wave.height).max(),
    long_lulls: found.windows.size,
    rash: advice.just_going(scores) else panic("every habit has a score"),
    advice: advice.advise(scores),
  }
}
