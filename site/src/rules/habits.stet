// Habits of waiting on the beach, and the moment at which each would push off.
import ./waves { Wave }

pub type Habit = just_go | count_small | after_set | flat_one | seventh_wave

pub type Count = Int where 1 <= it <= 12

// Someone who follows a habit. `count` is how many small waves she waits for, if she counts them.
pub data Watcher { habit: Habit, limit: Int, count: Count }

// `seen` is all that a habit is ever told: the waves that have passed since she arrived.
pub fn Watcher.says_go(self, seen: [Wave]) -> Bool {
  // These are the rules as the page words them.
  spec last = seen.size - 1
  claim result == match @habit {
    :just_go => true
    :count_small => seen.size >= @count
      and every i in seen.size - @count..=last { seen[i].height <= @limit }
    :after_set => seen.size >= 2 and seen[last].height <= @limit < seen[last - 1].height
    :flat_one => seen.size >= 1 and seen[last].height * 2 <= @limit
    :seventh_wave => seen.size >= 7
      and every i in last - 6..last { seen[i].height <= seen[last].height }
  }

  match @habit {
    :just_go => true
    :count_small => latest(seen, @count) is some(run) and not run.any(wave => wave.is_over(@limit))
    :after_set =>
      latest(seen, 2) is some([big, small]) and big.is_over(@limit) and not small.is_over(@limit)
    :flat_one => seen.last() is some(wave) and wave.height * 2 <= @limit
    :seventh_wave => latest(seen, 7) is some(run) and run.all(wave => wave.height <= run[6].height)
  }
}

// The last few waves, if she has seen that many.
fn latest(seen: [Wave], count: Size) -> [Wave]? {
  if seen.size < count { return none }
  seen[seen.size - count..]
}

// The index of the first wave that she sees from its beginning.
fn first_seen(all: [Wave], arrival: Int) -> Size {
  proved require waves.are_in_order(all)
  claim result <= all.size
  claim every i, wave in all { (i < result) == (wave.start < arrival) }

  all.partition_point(wave => wave.start < arrival)
}

// She decides on arriving, and again as each wave ends. It's none if she hasn't gone by `deadline`.
pub fn Watcher.launch_time(self, all: [Wave], arrival: Int, deadline: Int) -> Int? {
  proved require waves.are_in_order(all) and arrival <= deadline
  spec first = first_seen(all, arrival)
  claim if result is some(time) { arrival <= time <= deadline }

  // She goes at the first moment when the habit says so, and at no other.
  claim @says_go([]) == (result == arrival)
  claim if result is some(time) and time != arrival {
    any last in first..all.size { all[last].end == time and @says_go(all[first..last + 1]) }
  }

  claim every last in first..all.size {
    if all[last].end <= deadline and @says_go(all[first..last + 1]) {
      result is some(time) and time <= all[last].end
    }
  }

  if @says_go([]) { return arrival }
  from = first_seen(all, arrival)
  for last in from..all.size {
    if all[last].end > deadline { break }
    if @says_go(all[from..last + 1]) { return all[last].end }
  }

  none
}

// Take two seas that had the same waves up to `now`, and go on in any two ways. If she has gone by
// then in one, she went at the same moment in the other, so no habit can make use of the future.
pub proof fn the_future_is_ignored(
  watcher: Watcher,
  one: [Wave],
  other: [Wave],
  passed: Size,
  arrival: Int,
  now: Int,
  deadline: Int,
) {
  require waves.are_in_order(one) and waves.are_in_order(other) and arrival <= deadline
  require passed <= one.size and passed <= other.size and one[..passed] == other[..passed]
  require every i in passed..one.size { one[i].end > now }
  require every i in passed..other.size { other[i].end > now }

  claim if watcher.launch_time(one, arrival, deadline) is some(time) and time <= now {
    watcher.launch_time(other, arrival, deadline) == time
  }
}
