// Habits of waiting on the beach, and the moment at which each would push off.
import ./sea_size
import ./waves { Wave }

pub type Habit = just_go | count_small | after_set | flat_one | seventh_wave | big_set

pub type Count = Int where 1 <= it <= 12

// Someone who follows a habit. `count` is how many small waves she waits for, if she counts them.
pub data Watcher { habit: Habit, limit: Int, count: Count }

// This is all that a habit is ever told: the waves that she has `seen` pass since she arrived, and
// the sea's `size` as the last of them ended.
pub fn Watcher.says_go(self, seen: [Wave], size: Int) -> Bool {
  // These are the rules as the page words them.
  spec last = seen.size - 1
  claim result == match @habit {
    :just_go => true
    :count_small => seen.size >= @count
      and every i in seen.size - @count..=last { seen[i].height <= @limit }
    :after_set => seen.size >= 2 and seen[last].height <= @limit < seen[last - 1].height
    :flat_one => seen.size >= 1 and seen[last].height * 2 <= @limit
    :seventh_wave => seen.size >= 7
      and every i in last - 6..last { seen[i].height <= seen[last].height }
    :big_set => seen.size >= 2 and seen[last].height <= @limit and any peak in 0..last {
      seen[peak].height > size and every i in peak..last { seen[i].height > @limit }
    }
  }

  match @habit {
    :just_go => true
    :count_small => latest(seen, @count) is some(run) and not run.any(wave => wave.is_over(@limit))
    :after_set =>
      latest(seen, 2) is some([big, small]) and big.is_over(@limit) and not small.is_over(@limit)
    :flat_one => seen.last() is some(wave) and wave.height * 2 <= @limit
    :seventh_wave => latest(seen, 7) is some(run) and run.all(wave => wave.height <= run[6].height)
    :big_set => seen.last() is some(small)
      and not small.is_over(@limit)
      and ends_in_big_set(seen[..seen.size - 1], @limit, size)
  }
}

// Whether the run of waves over the limit, with which these end, has one above the sea's size.
fn ends_in_big_set(seen: [Wave], limit: Int, size: Int) -> Bool {
  for wave in reverse seen {
    if not wave.is_over(limit) { break }
    if wave.height > size { return true }
  }

  false
}

// The last few waves, if she has seen that many.
fn latest(seen: [Wave], count: Size) -> [Wave]? {
  if seen.size < count { return none }
  seen[seen.size - count..]
}

// The index of the first wave that she sees from its beginning.
fn first_seen(all: [Wave], arrival: Int) -> Size {
  proved require waves.are_in_order(all)
  claim result <= all.size
  claim every i, wave in all { (i < result) == (wave.start < arrival) }

  all.partition_point(wave => wave.start < arrival)
}

// She decides on arriving, and again as each wave ends. It's none if she hasn't gone by `deadline`.
pub fn Watcher.launch_time(self, all: [Wave], sizes: [Int], arrival: Int, deadline: Int) -> Int? {
  proved require waves.are_in_order(all) and sea_size.are_sizes_of(sizes, all)
  proved require arrival <= deadline
  spec first = first_seen(all, arrival)
  claim if result is some(time) { arrival <= time <= deadline }

  // She goes at the first moment when the habit says so, and at no other.
  claim @says_go([], 0) == (result == arrival)
  claim if result is some(time) and time != arrival {
    any last in first..all.size {
      all[last].end == time and @says_go(all[first..last + 1], sizes[last])
    }
  }

  claim every last in first..all.size {
    if all[last].end <= deadline and @says_go(all[first..last + 1], sizes[last]) {
      result is some(time) and time <= all[last].end
    }
  }

  // On arriving she has seen no wave, so the sea's size has no say.
  if @says_go([], 0) { return arrival }
  from = first_seen(all, arrival)
  for last in from..all.size {
    if all[last].end > deadline { break }
    if @says_go(all[from..last + 1], sizes[last]) { return all[last].end }
  }

  none
}

// Take two seas that had the same waves up to `now`, and go on in any two ways. If she has gone by
// then in one, she went at the same moment in the other, so no habit can make use of the future.
pub proof fn the_future_is_ignored(
  watcher: Watcher,
  one: [Wave],
  sizes: [Int],
  other: [Wave],
  other_sizes: [Int],
  passed: Size,
  arrival: Int,
  now: Int,
  deadline: Int,
) {
  require waves.are_in_order(one) and waves.are_in_order(other) and arrival <= deadline
  require sea_size.are_sizes_of(sizes, one) and sea_size.are_sizes_of(other_sizes, other)
  require passed <= one.size and passed <= other.size and one[..passed] == other[..passed]
  require every i in passed..one.size { one[i].end > now }
  require every i in passed..other.size { other[i].end > now }

  claim if watcher.launch_time(one, sizes, arrival, deadline) is some(time) and time <= now {
    watcher.launch_time(other, other_sizes, arrival, deadline) == time
  }
}
