// Plays the launch at the marker, with the kayak riding the waves that it meets.
import ./chart/trip { Stage, Trip }
import ./marker
import ./session

const speed = 12.0

// How many readings the kayak has come from the marker.
var progress = 0.0
var stage = Stage.afloat

pub live trip = Trip {
  from: marker.position,
  at: F64(marker.position) + @progress,
  verdict: marker.launch.verdict,
  stage: @stage,
}

pub action play() {
  restart if running

  marker.keep_in_view()
  length = F64(trip.last_position(marker.launch) - marker.position)
  (@progress, @stage) = (0.0, :paddling)
  var last_frame = await Window.next_frame()
  while @progress < length {
    now = await Window.next_frame()
    @progress = min(@progress + session.readings_played(now - last_frame, speed), length)
    last_frame = now
  }

  @stage = trip.last_stage(marker.launch)
}

// Any change makes it another launch, so the kayak goes back to the marker.
task go_back {
  restart on marker.position, session.limit, session.need, session.changes

  play.stop()
  (@progress, @stage) = (0.0, :afloat)
}
