// Proves that the hours add up to the whole record.
import ./comparison
import ./habits { Count, Habit, Watcher }
import ./hours { Hour }
import ./parts { Part }
import ./sea { Sea }
import ./trial { Tally, Timing }

// The hours run from the record's first position up to `end`, and each begins where the last ended.
pub spec fn run_up_to(all: [Hour], end: Int) -> Bool {
  if all.is_empty() { return end == 0 }
  all[0].part.start == 0
    and all[all.size - 1].part.end == end
    and every i in 1..all.size { all[i - 1].part.end == all[i].part.start }
}

pub proof fn each_position_is_in_one(all: [Hour], end: Int, at: Int) {
  require run_up_to(all, end)

  claim all.count(hour => hour.part.has(at)) == if 0 <= at < end { 1 } else { 0 }

  if all.last() is some(last) {
    each_position_is_in_one(all[..all.size - 1], last.part.start, at)
  }
}

// Each item has a `place` in the record, and is `worth` something to the `figure` of its hour.
proof fn figures_add_up<T: Exact>(
  all: [Hour],
  end: Int,
  figure: fn(Hour) -> Int,
  items: [T],
  place: fn(T) -> Int,
  worth: fn(T) -> Int,
) {
  require run_up_to(all, end)
  require every hour in all {
    figure(hour) == items.filter(it => hour.part.start <= place(it) < hour.part.end).sum(worth)
  }

  claim all.sum(figure) == items.filter(it => 0 <= place(it) < end).sum(worth)

  if all.last() is some(last) {
    figures_add_up(all[..all.size - 1], last.part.start, figure, items, place, worth)
    a_sum_splits(items, place, worth, last.part.start, end)
  }
}

proof fn a_sum_splits<T: Exact>(
  items: [T],
  place: fn(T) -> Int,
  worth: fn(T) -> Int,
  middle: Int,
  end: Int,
) {
  require 0 <= middle <= end

  claim items.filter(it => 0 <= place(it) < end).sum(worth)
    == items.filter(it => 0 <= place(it) < middle).sum(worth)
      + items.filter(it => middle <= place(it) < end).sum(worth)
}

pub proof fn the_waves_add_up(all: [Hour], sea: Sea) {
  require run_up_to(all, sea.reading_count())
  require every hour in all { hour.waves == hour.part.waves_of(sea.waves).size }

  claim all.sum(hour => hour.waves) == sea.waves.size

  figures_add_up(
    all,
    sea.reading_count(),
    hour => hour.waves,
    sea.waves,
    wave => wave.start,
    _ => 1,
  )
}

// A tally's five figures are all sums over its tries, so one proof does for them all.
pub type Column = clear | caught | gave_up | unknown | waited

pub spec fn in_column(tally: Tally, column: Column) -> Int {
  match column {
    :clear => tally.clear
    :caught => tally.caught
    :gave_up => tally.gave_up
    :unknown => tally.unknown
    :waited => tally.waited
  }
}

// What the try that arrives then adds to a column. No part has a say in it.
spec fn worth_of(watcher: Watcher, sea: Sea, timing: Timing, column: Column, at: Int) -> Int {
  arrival = Size.of(at) else return 0
  tried = trial.attempt(watcher, sea.waves, sea.sizes, arrival, timing)
  match column {
    :clear => Int(tried.outcome == :clear)
    :caught => Int(tried.outcome == :caught)
    :gave_up => Int(tried.outcome == :gave_up)
    :unknown => Int(tried.outcome == :unknown)
    :waited => trial.counted_wait(tried, arrival)
  }
}

// The tally is of just those of the whole record's tries that arrive in the part.
pub spec fn is_share_of(
  tally: Tally,
  part: Part,
  watcher: Watcher,
  sea: Sea,
  timing: Timing,
) -> Bool {
  opaque
  every column: Column {
    in_column(tally, column)
      == comparison.arrivals(sea)
        .filter(at => part.start <= at < part.end)
        .sum(at => worth_of(watcher, sea, timing, column, at))
  }
}

pub proof fn a_tally_is_a_share(
  part: Part,
  watcher: Watcher,
  sea: Sea,
  timing: Timing,
  times: [Size],
) {
  require trial.tally(watcher, sea.waves, sea.sizes, times, timing) returns _
  require times == comparison.arrivals(sea).filter(at => part.start <= at < part.end)

  spec tally = trial.tally(watcher, sea.waves, sea.sizes, times, timing)
  claim is_share_of(tally, part, watcher, sea, timing)

  prove every column: Column {
    in_column(tally, column)
      == comparison.arrivals(sea)
        .filter(at => part.start <= at < part.end)
        .sum(at => worth_of(watcher, sea, timing, column, at))
  } by {
    prove in_column(tally, column)
        == times.sum(at => worth_of(watcher, sea, timing, column, at)) by {
      cases column
    }

    same_sum(
      times,
      comparison.arrivals(sea).filter(at => part.start <= at < part.end),
      at => worth_of(watcher, sea, timing, column, at),
    )
  }
}

// The code's arrivals are Sizes, and the spec's are Ints.
proof fn same_sum(sizes: [Size], numbers: [Int], worth: fn(Int) -> Int) {
  require sizes == numbers

  claim sizes.sum(at => worth(at)) == numbers.sum(worth)

  if sizes.size > 0 {
    same_sum(sizes[..sizes.size - 1], numbers[..sizes.size - 1], worth)
  }
}

// One column of the hour's score for the habit at `index`.
pub spec fn figure_of(hour: Hour, index: Int, column: Column) -> Int {
  if 0 <= index < hour.scores.size { in_column(hour.scores[index].tally, column) } else { 0 }
}

proof fn shares_add_up(
  all: [Hour],
  index: Int,
  whole: Part,
  tally: Tally,
  watcher: Watcher,
  sea: Sea,
  timing: Timing,
  column: Column,
) {
  require whole.start == 0
    and run_up_to(all, whole.end)
    and is_share_of(tally, whole, watcher, sea, timing)
  require every hour in all {
    0 <= index < hour.scores.size
      and is_share_of(hour.scores[index].tally, hour.part, watcher, sea, timing)
  }

  claim all.sum(hour => figure_of(hour, index, column)) == in_column(tally, column)

  figures_add_up(
    all,
    whole.end,
    hour => figure_of(hour, index, column),
    comparison.arrivals(sea),
    at => at,
    at => worth_of(watcher, sea, timing, column, at),
  )
  filter_same(
    comparison.arrivals(sea),
    at => whole.start <= at < whole.end,
    at => 0 <= at < whole.end,
  )
}

// Every try is in exactly one hour, and ends there as it does in the whole record.
pub proof fn the_tries_add_up(sea: Sea, limit: Int, count: Count, timing: Timing) {
  claim if hours.summarise(sea, limit, count, timing) returns all
      and hours.total(all) returns sums
      and parts.whole(sea.record) returns whole
      and comparison.compare(sea, whole, limit, count, timing) returns scores {
    sums == scores
  }

  if hours.summarise(sea, limit, count, timing) returns all
      and hours.total(all) returns sums
      and parts.whole(sea.record) returns whole
      and comparison.compare(sea, whole, limit, count, timing) returns scores {
    prove every i in 0..Habit.all.size { sums[i] == scores[i] } by {
      watcher = Watcher { habit: Habit.all[i], limit, count }
      prove scores[i].habit == watcher.habit
      prove every hour in all {
        i < hour.scores.size and is_share_of(hour.scores[i].tally, hour.part, watcher, sea, timing)
      } by {
        own = comparison.compare(sea, hour.part, limit, count, timing)
        prove is_share_of(own[i].tally, hour.part, watcher, sea, timing)
      }

      prove every column: Column {
        in_column(sums[i].tally, column) == in_column(scores[i].tally, column)
      } by {
        shares_add_up(all, i, whole, scores[i].tally, watcher, sea, timing, column)
        prove in_column(sums[i].tally, column) == all.sum(hour => figure_of(hour, i, column))
      }

      same_columns(sums[i].tally, scores[i].tally)
    }
  }
}

proof fn same_columns(one: Tally, other: Tally) {
  require every column: Column { in_column(one, column) == in_column(other, column) }

  claim one == other
}
