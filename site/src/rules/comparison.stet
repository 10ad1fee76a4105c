// Puts every habit through the same arrivals, all through a part of a record.
import ./adding_up
import ./habits { Count, Habit, Watcher }
import ./parts { Part }
import ./record { Record, micros_per_second }
import ./sea { Sea }
import ./trial { Tally, Timing }

pub const seconds_between_arrivals = 10
pub const patience_minutes = 10

pub data Score { key habit: Habit, tally: Tally }

pub fn timing(sea: Sea, seconds_needed: Size) -> Timing {
  claim sea.record.just_covers(result.need, seconds_needed)
  claim sea.record.just_covers(result.patience, 10 * 60)

  Timing {
    need: sea.record.readings_in(seconds_needed),
    patience: sea.record.readings_in(patience_minutes * 60),
  }
}

pub spec fn arrivals(sea: Sea) -> [Int] {
  // Someone arrives every ten seconds, from the start of the record to its end.
  claim every i, time in result {
    sea.record.just_covers(time, i * 10) and time < sea.reading_count()
  }

  claim result.size * 10 * micros_per_second > (sea.reading_count() - 1) * sea.record.interval

  interval = sea.record.interval
  count = ((sea.reading_count() - 1) * interval).floor_div(10_000_000) + 1
  range_list(0, count).map(i => (i * 10_000_000).ceil_div(interval))
}

// A part has those of the whole record's arrivals that fall in it. They're found without going
// through the rest, since a long record has hundreds of hours to score.
pub fn arrivals_in(sea: Sea, part: Part) -> List<Size> {
  claim result == arrivals(sea).filter(at => part.start <= at < part.end)

  first = arrivals_before(sea.record, min(part.start, sea.reading_count()))
  past = arrivals_before(sea.record, min(part.end, sea.reading_count()))
  times = List.filled_by(past - first, i => {
    sea.record.readings_in((first + i) * seconds_between_arrivals)
  })

  // The arrivals are in order, so those in the part are one run of them.
  spec all = arrivals(sea)
  prove every i, time in all { (first <= i < past) == (part.start <= time < part.end) }
  prove every i, time in times { time == all[first + i] }
  proof filter_none(all[..first], at => part.start <= at < part.end)
  proof filter_all(all[first..past], at => part.start <= at < part.end)
  proof filter_none(all[past..], at => part.start <= at < part.end)
  times
}

fn arrivals_before(record: Record, at: Size) -> Size {
  claim (result - 1) * 10 * micros_per_second <= (at - 1) * record.interval
  claim (at - 1) * record.interval < result * 10 * micros_per_second

  record.whole_seconds(at - 1).floor_div(seconds_between_arrivals) + 1
}

pub fn compare(sea: Sea, part: Part, limit: Int, count: Count, allowed: Timing) -> List<Score> {
  // Each habit has one score, which is its own, and all are from the same arrivals and settings.
  // Every try meets the whole record's waves, so the part has no say in how it ends.
  claim result.map(score => score.habit) == Habit.all
  claim every score in result {
    score.tally == trial.tally(
      Watcher { habit: score.habit, limit, count },
      sea.waves,
      sea.sizes,
      arrivals_in(sea, part),
      allowed,
    )
  }

  // Each has a try for every arrival, and just going never gives up.
  claim every score in result {
    tally = score.tally
    tally.clear + tally.caught + tally.gave_up + tally.unknown == arrivals_in(sea, part).size
      and if score.habit == :just_go { tally.gave_up == 0 }
  }

  // Each tally is the part's share of the whole record's tries.
  claim every score in result {
    adding_up.is_share_of(
      score.tally,
      part,
      Watcher { habit: score.habit, limit, count },
      sea,
      allowed,
    )
  }

  times = arrivals_in(sea, part)
  Habit.all.map(habit => {
    watcher = Watcher { habit, limit, count }
    tally = trial.tally(watcher, sea.waves, sea.sizes, times, allowed)
    proof adding_up.a_tally_is_a_share(part, watcher, sea, allowed, times)
    Score { habit, tally }
  })
}

// It goes more often than it gives up, and on at least a quarter of its tries.
pub spec fn can_be_counted_on(tally: Tally) -> Bool {
  launches = tally.clear + tally.caught
  launches > tally.gave_up and 4 * launches >= launches + tally.gave_up + tally.unknown
}

pub type Flaw = gives_up | too_few_launches

// Why a habit can't be the best, however well it scores. If both reasons hold, it's giving up.
pub fn flaw_of(tally: Tally) -> Flaw? {
  claim (result is none) == can_be_counted_on(tally)
  claim (result == :gives_up) == (tally.gave_up >= tally.clear + tally.caught)

  if tally.launches() <= tally.gave_up { return :gives_up }
  if tally.launches() * 4 < tally.tries() { return :too_few_launches }
  none
}

// It goes by the rounded figures, since those are what the page shows.
pub spec fn is_as_good(one: Tally, other: Tally) -> Bool {
  one.percent_clear() is some(percent)
    and other.percent_clear() is some(other_percent)
    and one.mean_wait() is some(wait)
    and other.mean_wait() is some(other_wait)
    and (percent > other_percent or (percent == other_percent and wait <= other_wait))
}

// The table shows the same percentage for both, and the same wait, which is in whole seconds.
spec fn look_tied(one: Tally, other: Tally, record: Record) -> Bool {
  one.percent_clear() == other.percent_clear()
    and one.mean_wait() is some(wait)
    and other.mean_wait() is some(other_wait)
    and wait * record.interval / 1_000_000 == other_wait * record.interval / 1_000_000
}

// Of two habits with the same percentage, the one with the lower of these comes first. That's the
// shorter wait, except that waiting for a big set can't win by less than the table shows.
pub fn tie_break(score: Score, record: Record) -> (i128, Bool, Int) {
  wait = score.tally.mean_wait() else 0
  seconds = i128(wait) * record.interval / micros_per_second
  (seconds, score.habit == :big_set, wait)
}

// The habit whose launches are most often clear. One with a flaw is passed over, since a few lucky
// launches would otherwise win.
pub fn best(scores: [Score], record: Record) -> Score? {
  claim if result is some(winner) { scores.has(winner) and can_be_counted_on(winner.tally) }

  claim every score in scores {
    if can_be_counted_on(score.tally) {
      result is some(winner)
        and (is_as_good(winner.tally, score.tally)
          or (score.habit == :big_set and look_tied(winner.tally, score.tally, record)))
    }
  }

  // Waiting for a big set is never named over an older habit that it ties with.
  claim if result is some(winner) and winner.habit == :big_set {
    every score in scores {
      if score.habit != :big_set and can_be_counted_on(score.tally) {
        not look_tied(winner.tally, score.tally, record)
      }
    }
  }

  scores
    .filter(score => flaw_of(score.tally) is none)
    .min_by(score => (-(score.tally.percent_clear() else 0), tie_break(score, record)))
}

// The whole record leaves nothing out, so its figures are from every wave and every arrival.
pub proof fn the_whole_has_everything(sea: Sea) {
  claim if parts.whole(sea.record) returns whole {
    whole.waves_of(sea.waves) == sea.waves and arrivals_in(sea, whole) == arrivals(sea)
  }
}
