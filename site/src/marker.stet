// The launch marker, and the stretch of the record that's shown around it.
import ./chart/frame
import ./session

pub var position = 0

// The middle of the close-up. It stays put while the marker is dragged within it.
var middle = 0
pub var minutes_shown = if Window.size().0 < 640 { 2 } else { 5 }

pub live launch = session.launch_at(@position)

pub live shown = frame.around(
  F64(@middle),
  session.sea.record.readings_in(@minutes_shown * 60),
  session.sea.reading_count(),
)

// These are the nearest long lulls on each side.
pub live earlier_long_lull =
  session.whole_survey.long_lulls.last_where(lull => lull.start < @position)

pub live later_long_lull =
  session.whole_survey.long_lulls.first_where(lull => lull.start > @position)

// The first long lull after the biggest set shows what the page is about.
fn opening_position() -> Int {
  biggest = session.whole_survey.biggest_sets(session.sea.waves, 1).first()?.start else 0
  long_lulls = session.whole_survey.long_lulls
  (long_lulls.first_where(lull => lull.start > biggest) else long_lulls.last())?.start else biggest
}

task start_over {
  restart on session.changes

  jump_to(opening_position())
}

pub fn drop_at(at: Int) { @position = at.clamp(0, session.sea.reading_count() - 1) }

pub fn jump_to(at: Int) {
  drop_at(at)
  centre()
}

pub fn move_into_part() {
  if not session.part.has(@position) { jump_to(session.part.start) }
}

pub fn step_by(seconds: Int) {
  drop_at(@position + seconds.sign() * session.sea.record.readings_in(seconds.abs()))
  keep_in_view()
}

pub fn show_minutes(minutes: Int) {
  @minutes_shown = minutes
  centre()
}

// Moves the close-up if the launch runs off it, or is hard against its left edge.
pub fn keep_in_view() {
  if @shown.across(F64(@position)) < 2.0 or F64(@launch.to) > @shown.end() { centre() }
}

// If the whole launch won't fit, its start is what has to be seen.
fn centre() {
  room = (@shown.span * 0.9).to_int_clamped(0)
  @middle = @position + min(session.need, room) / 2
}

// The pointer that's dragging the marker, and where things were before it began.
data Drag { pointer: Int, position: Int, middle: Int }

var drag: Drag? = none

// A second finger is ignored.
pub fn grab(event: PointerEvent) {
  if event.button != 0 or (event.touch and @drag is not none) { return }
  @drag = Drag { pointer: event.id, position: @position, middle: @middle }
}

pub fn is_held_by(event: PointerEvent) -> Bool { @drag?.pointer == event.id }

pub fn release(event: PointerEvent) {
  if not is_held_by(event) { return }
  @drag = none
  keep_in_view()
}

// The browser cancels a touch that turns out to be a scroll, which shouldn't move the marker.
pub fn cancel_drag() {
  held = @drag.take() else return
  (@position, @middle) = (held.position, held.middle)
}
