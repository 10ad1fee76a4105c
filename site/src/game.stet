// The state of a game of practice, in which the waves come one at a time and the player says when.
import ./chart/trip
import ./rules/launch { Launch, Verdict }
import ./rules/rounds { Round }
import ./session

pub type Phase = ready | watching | paddling(Launch) | finished(Launch) | timed_out

pub var is_open = false
pub var phase = Phase.ready
pub var round: Round? = none
pub var now = 0.0
pub var speed = 5

// How each launch of this game turned out.
pub var results = List<Verdict>()

live playable = rounds.playable(session.sea, session.part, session.need)

pub live is_running = @phase is :watching | :paddling(_)
pub live moment = @now.floor().to_int_clamped(0)

pub fn set_speed(speed: Int) { @speed = speed }

pub fn begin() {
  @is_open = true
  @results.clear()
  deal()
}

// Stops the waves, without counting a launch that was under way.
pub fn end() { (@is_open, @phase) = (false, :ready) }

fn deal() {
  @round = if @playable.is_empty() { none } else { @playable[Random.below(@playable.size)] }
  @now = F64(@round?.arrival else 0)
  @phase = :ready
}

// One button plays the whole game.
pub fn press() {
  match @phase {
    :ready => @phase = :watching
    :watching => @phase = :paddling(session.launch_at(@moment))
    :paddling(_) => return
    :finished(_) | :timed_out => {
      deal()
      @phase = :watching
    }
  }
}

task roll {
  run while @is_running

  var last_frame = await Window.next_frame()
  loop {
    frame_time = await Window.next_frame()
    advance(session.readings_played(frame_time - last_frame, F64(@speed)))
    last_frame = frame_time
  }
}

fn advance(readings: F64) {
  if @phase == :watching and @round is some(round) {
    @now = min(@now + readings, F64(round.deadline))
    if @moment == round.deadline { @phase = :timed_out }
  } else if @phase is :paddling(taken) {
    last = trip.last_position(taken)
    @now = min(@now + readings, F64(last))
    if @moment == last {
      @results.push(taken.verdict)
      @phase = :finished(taken)
    }
  }
}
