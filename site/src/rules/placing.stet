// Gives each row its place among a record's evenly spaced readings. Rows with no gap between them
// have to be neighbours, so only the length of a gap can bring the page's clock back to their
// times. Times here are in microseconds, counting from the first row.
import ./faithful
import ./record { Interval, micros_per_second }
import ./spacing { is_jump, slots_in }

// No row is shown further than this from its time.
const most_drift = 5 * micros_per_second

// A gap is left as its step says if the row after it is this near to its time. Otherwise the
// rounding of times would make a difference to gaps.
const harmless_drift = micros_per_second

// The places that a row can have, such that both it and all the later rows can be on time.
data Room { first: Int, last: Int }

// `steps` are the times from each row to the next. It's none only if there's no way to place them.
pub fn place(steps: [Int], interval: Interval) -> List<Int>? {
  claim if result is some(places) { faithful.are_places_for(places, steps, interval) }
  claim every places: List<Int> {
    if faithful.are_places_for(places, steps, interval) { result is not none }
  }

  times = times_of(steps)
  rooms = try rooms_for(steps, times, interval)
  if not rooms[0].first <= 0 <= rooms[0].last { return none }
  var places: List<Int> = [0]
  for i, step in steps {
    // Each room leads into the next, so a row that's in its own never leaves the next without one.
    invariant places.size == i + 1 and places[0] == 0
    invariant every at, own in places { rooms[at].first <= own <= rooms[at].last }

    if is_jump(step, interval) {
      room = rooms[i + 1]
      wanted = place_after_gap(places[i] + slots_in(step, interval), times[i + 1], interval)
      places.push(wanted.clamp(max(room.first, places[i] + 2), room.last))
    } else {
      places.push(places[i] + 1)
    }
  }

  places
}

fn place_after_gap(by_its_step: Int, time: Int, interval: Interval) -> Int {
  is_near = (by_its_step * interval - time).abs() <= harmless_drift
  if is_near { by_its_step } else { slots_in(time, interval) }
}

fn times_of(steps: [Int]) -> List<Int> {
  claim result.size == steps.size + 1
  claim every i, time in result { time == steps[..i].sum() }

  var times: List<Int> = [0]
  for i, step in steps { times.push(times[i] + step) }

  times
}

// This works back from the last row, so that a gap can make room for the drift that follows it.
fn rooms_for(steps: [Int], times: [Int], interval: Interval) -> List<Room>? {
  proved require times.size == steps.size + 1
  proved require every i, time in times { time == steps[..i].sum() }
  claim if result is some(rooms) {
    rooms.size == times.size
      and (every i, room in rooms { is_all_on_time(room, times[i], interval) })
      and every i, step in steps { leads_into(rooms[i], rooms[i + 1], step, interval) }
  }

  claim every places: List<Int> {
    if faithful.are_places_for(places, steps, interval) {
      result is some(rooms) and rooms[0].first <= 0 <= rooms[0].last
    }
  }

  var rooms = times.map(time => Room {
    first: (time - most_drift).ceil_div(interval),
    last: (time + most_drift).floor_div(interval),
  })

  for i in reverse 0..steps.size {
    invariant rooms.size == times.size
    invariant every at, room in rooms { is_all_on_time(room, times[at], interval) }
    invariant every at in i + 1..steps.size {
      leads_into(rooms[at], rooms[at + 1], steps[at], interval)
    }

    invariant every places: List<Int> {
      if faithful.are_places_for(places, steps, interval) {
        every at, room in rooms { room.first <= places[at] <= room.last }
      }
    }

    (own, next) = (rooms[i], rooms[i + 1])
    rooms[i] = if is_jump(steps[i], interval) {
      Room { first: own.first, last: min(own.last, next.last - 2) }
    } else {
      Room { first: max(own.first, next.first - 1), last: min(own.last, next.last - 1) }
    }

    if rooms[i].first > rooms[i].last { return none }
  }

  rooms
}

spec fn is_all_on_time(room: Room, time: Int, interval: Int) -> Bool {
  room.first <= room.last
    and time - 5_000_000 <= room.first * interval
    and room.last * interval <= time + 5_000_000
}

// From any place in `room`, the step can reach one in `next`.
spec fn leads_into(room: Room, next: Room, step: Int, interval: Int) -> Bool {
  if 2 * step < 3 * interval {
    next.first <= room.first + 1 and room.last + 1 <= next.last
  } else {
    room.last + 2 <= next.last
  }
}
