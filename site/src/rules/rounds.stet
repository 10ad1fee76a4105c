// Chooses where in a record a round of practice can be played.
import ./comparison
import ./launch
import ./parts { Part }
import ./sea { Sea }
import ./waves

// The player gets as many minutes to choose as the habits do, if the record has room for that.
const minutes_to_choose: List<Size> = [comparison.patience_minutes, 5, 2, 1]

// The player arrives at `arrival`, and may push off at any moment up to `deadline`.
pub data Round { arrival: Size, deadline: Size }

// None of these has anything missing, however long the player waits. They begin within the part,
// and may run past it.
pub fn playable(sea: Sea, part: Part, need: Size) -> List<Round> {
  require need > 0
  claim every round in result {
    every at in round.arrival..round.deadline + need { waves.is_in_a_wave(sea.waves, at) }
  }

  claim every round in result { part.start <= round.arrival < part.end }

  // The page only says that none can begin if nobody who arrives in the part has a minute to watch.
  claim if result.is_empty() {
    every arrival in comparison.arrivals_in(sea, part) {
      not launch.is_recorded(sea.waves, arrival, arrival + sea.record.readings_in(60) + need)
    }
  }

  arrivals = comparison.arrivals_in(sea, part)
  for tried, minutes in minutes_to_choose {
    invariant if tried == minutes_to_choose.size {
      every arrival in arrivals {
        not launch.is_recorded(sea.waves, arrival, arrival + sea.record.readings_in(60) + need)
      }
    }

    watch = sea.record.readings_in(minutes * 60)
    var found = List<Round>()
    for done, arrival in arrivals {
      invariant if found.is_empty() {
        every at in arrivals[..done] { not launch.is_recorded(sea.waves, at, at + watch + need) }
      }

      if launch.is_recorded(sea.waves, arrival, arrival + watch + need) {
        found.push(Round { arrival, deadline: arrival + watch })
      }
    }

    if not found.is_empty() { return found }
  }

  []
}
