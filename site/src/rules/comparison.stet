// Puts every habit through the same arrivals, all through a record.
import ./habits { Count, Habit, Watcher }
import ./sea { Sea }
import ./trial { Tally, Timing }

pub const seconds_between_arrivals = 10
pub const patience_minutes = 10

pub data Score { key habit: Habit, tally: Tally }

pub fn timing(sea: Sea, seconds_needed: Size) -> Timing {
  Timing {
    need: sea.record.readings_in(seconds_needed),
    patience: sea.record.readings_in(patience_minutes * 60),
  }
}

pub fn arrivals(sea: Sea) -> List<Size> {
  var times = List<Size>()
  loop {
    time = sea.record.readings_in(times.size * seconds_between_arrivals)
    if time >= sea.size() { return times }
    times.push(time)
  }
}

pub fn compare(sea: Sea, limit: Int, count: Count, allowed: Timing) -> List<Score> {
  times = arrivals(sea)
  Habit.all.map(habit => Score {
    habit,
    tally: trial.tally(Watcher { habit, limit, count }, sea.waves, times, allowed),
  })
}

// The habit whose launches are most often clear. One that gives up more often than it goes is
// passed over, since a few lucky launches would otherwise win. A tie goes to the shorter wait.
pub fn best(scores: [Score]) -> Score? {
  scores
    .filter(score => score.tally.launches() > score.tally.gave_up)
    .min_by(score => (-(score.tally.percent_clear() else 0), score.tally.mean_wait() else 0))
}
