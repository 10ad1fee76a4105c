// Puts every habit through the same arrivals, all through a record.
import ./habits { Count, Habit, Watcher }
import ./record { micros_per_second }
import ./sea { Sea }
import ./trial { Tally, Timing }

pub const seconds_between_arrivals = 10
pub const patience_minutes = 10

pub data Score { key habit: Habit, tally: Tally }

pub fn timing(sea: Sea, seconds_needed: Size) -> Timing {
  claim sea.record.just_covers(result.need, seconds_needed)
  claim sea.record.just_covers(result.patience, 10 * 60)

  Timing {
    need: sea.record.readings_in(seconds_needed),
    patience: sea.record.readings_in(patience_minutes * 60),
  }
}

pub fn arrivals(sea: Sea) -> List<Size> {
  // Someone arrives every ten seconds, from the start of the record to its end.
  claim every i, time in result { sea.record.just_covers(time, i * 10) and time < sea.size() }
  claim result.size * 10 * micros_per_second > (sea.size() - 1) * sea.record.interval

  var times = List<Size>()
  loop {
    time = sea.record.readings_in(times.size * seconds_between_arrivals)
    if time >= sea.size() { return times }
    times.push(time)
  }
}

pub fn compare(sea: Sea, limit: Int, count: Count, allowed: Timing) -> List<Score> {
  // Each habit has one score, which is its own, and all are from the same arrivals and settings.
  claim result.map(score => score.habit) == Habit.all
  claim every score in result {
    score.tally == trial.tally(
      Watcher { habit: score.habit, limit, count },
      sea.waves,
      arrivals(sea),
      allowed,
    )
  }

  times = arrivals(sea)
  Habit.all.map(habit => Score {
    habit,
    tally: trial.tally(Watcher { habit, limit, count }, sea.waves, times, allowed),
  })
}

pub spec fn goes_more_often_than_not(tally: Tally) -> Bool {
  tally.clear + tally.caught > tally.gave_up
}

// It goes by the rounded figures, since those are what the page shows.
pub spec fn is_as_good(one: Tally, other: Tally) -> Bool {
  one.percent_clear() is some(percent)
    and other.percent_clear() is some(other_percent)
    and one.mean_wait() is some(wait)
    and other.mean_wait() is some(other_wait)
    and (percent > other_percent or (percent == other_percent and wait <= other_wait))
}

// The habit whose launches are most often clear. One that gives up more often than it goes is
// passed over, since a few lucky launches would otherwise win. They still can if the record is too
// broken for anyone to give up. A tie goes to the shorter wait.
pub fn best(scores: [Score]) -> Score? {
  claim if result is some(winner) {
    scores.has(winner) and goes_more_often_than_not(winner.tally)
  }

  claim every score in scores {
    if goes_more_often_than_not(score.tally) {
      result is some(winner) and is_as_good(winner.tally, score.tally)
    }
  }

  scores
    .filter(score => score.tally.launches() > score.tally.gave_up)
    .min_by(score => (-(score.tally.percent_clear() else 0), score.tally.mean_wait() else 0))
}
