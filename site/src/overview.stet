// The whole record as it was measured, tide and all. It shows where the close-up is, and moves it.
import ./chart/envelope
import ./chart/frame { Frame }
import ./chart/paths
import ./chart/surf { Axis }
import ./marker
import ./session
import ./wording

const column_count = 600

live whole = Frame { start: 0.0, span: F64(session.sea.reading_count()) }

pub view Overview() {
  live close_up = @whole.place(marker.shown.first(), marker.shown.past() - 1)

  <section class="overview" aria-label="The whole record">
    <header>
      <p class="facts">{describe()}</p>
      <ul class="legend">
        <li><i class="tide"></i>"Tide"</li>
        <li><i class="long-lull"></i>"Long enough to launch"</li>
      </ul>
    </header>
    <div
      class="strip"
      on.pointerdown={
        marker.grab(event)
        follow(event)
      }
      on.pointermove={follow(event)}
      on.pointerup={marker.release(event)}
      on.pointercancel={marker.cancel_drag()}
    >
      <Levels/>
      <Ribbon/>
      <Dimmed from={0} to={session.part.start}/>
      <Dimmed from={session.part.end} to={session.sea.reading_count()}/>
      <div class="close-up" style.left="{@close_up.0}%" style.width="{@close_up.1}%"></div>
      <div class="pin" style.left="{@whole.across(F64(marker.position))}%"></div>
    </div>
    <Axis frame={@whole}/>
  </section>
}

fn follow(event: PointerEvent) {
  if marker.is_held_by(event) { marker.jump_to(@whole.reading_at(event.x / event.width)) }
}

fn describe() -> Text {
  record = session.sea.record
  tide = wording.metres(session.sea.tide_range() else 0)
  gaps = if record.gap_count() == 0 {
    "no gaps"
  } else {
    record.gap_count().with_noun("gap", "gaps")
  }

  facts =
    "{wording.length(record, record.readings.size)} of readings, with {gaps} and {tide} of tide."
  if session.source is :simulated(day) { return "{day.story} {facts}" }
  unit = session.own_record?.unit else panic("her own record is open")
  "{facts} The heights were read in {unit.name}."
}

view Dimmed(from: Int, to: Int) {
  live place = @whole.place(from, to)

  if from < to {
    <div class="dimmed" style.left="{@place.0}%" style.width="{@place.1}%"></div>
  }
}

view Levels() {
  live water = envelope.columns(session.sea.record.readings, column_count)
  live top = (@water.map(column => column.high).max() else 0) + 50
  live bottom = (@water.map(column => column.low).min() else 0) - 50

  <svg
    class="levels"
    viewBox="0 {-@top} {session.sea.reading_count()} {@top - @bottom}"
    preserveAspectRatio="none"
    aria-hidden="true"
  >
    <path class="water" d={envelope.area(@water)}/>
    <path class="tide" d={envelope.line(envelope.columns(session.sea.mean_level, column_count))}/>
  </svg>
}

view Ribbon() {
  live long_lulls =
    session.whole_survey.long_lulls.map(lull => block(lull.start, lull.end)).join("")
  live gaps = paths.gaps(session.sea.surface, 0, session.sea.reading_count())

  <svg
    class="ribbon"
    viewBox="0 0 {session.sea.reading_count()} 1"
    preserveAspectRatio="none"
    aria-hidden="true"
  >
    <path class="long-lull" d={@long_lulls}/>
    <path class="missing" d={@gaps.map(gap => block(gap.start, gap.end)).join("")}/>
  </svg>
}

fn block(start: Int, end: Int) -> Text { "M{start},0H{end}V1H{start}Z" }
