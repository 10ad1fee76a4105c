// Chooses where in a record a round of practice can be played.
import ./comparison
import ./launch
import ./sea { Sea }
import ./waves

// The player gets as many minutes to choose as the habits do, if the record has room for that.
const minutes_to_choose: List<Size> = [comparison.patience_minutes, 5, 2, 1]

// The player arrives at `arrival`, and may push off at any moment up to `deadline`.
pub data Round { arrival: Size, deadline: Size }

// None of these has anything missing, however long the player waits.
pub fn playable(sea: Sea, need: Size) -> List<Round> {
  require need > 0
  claim every round in result {
    every at in round.arrival..round.deadline + need { waves.is_in_a_wave(sea.waves, at) }
  }

  arrivals = comparison.arrivals(sea)
  for minutes in minutes_to_choose {
    watch = sea.record.readings_in(minutes * 60)
    var found = List<Round>()
    for arrival in arrivals {
      if launch.is_recorded(sea.waves, arrival, arrival + watch + need) {
        found.push(Round { arrival, deadline: arrival + watch })
      }
    }

    if not found.is_empty() { return found }
  }

  []
}
