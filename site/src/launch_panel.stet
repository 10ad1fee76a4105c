// The close-up with its launch marker, and what a launch from there would meet.
import icons { Icon }
import ./chart/surf { Axis, Surf }
import ./marker
import ./replay
import ./session
import ./verdict { Headline, WavesMet }
import ./wording

pub view LaunchPanel() {
  <section class="panel" aria-label="Launch">
    <header>
      <Headline launch={marker.launch}/>
      <Tools/>
    </header>
    <div
      id="launch-marker"
      class="stage"
      role="slider"
      tabindex="0"
      aria-label="Launch marker"
      aria-valuemin="0"
      aria-valuemax={session.sea.reading_count() - 1}
      aria-valuenow={marker.position}
      aria-valuetext={wording.position_as_wrapped_time(session.sea.record, marker.position)}
      on.pointerdown={
        marker.grab(event)
        follow(event)
      }
      on.pointermove={follow(event)}
      on.pointerup={marker.release(event)}
      on.pointercancel={marker.cancel_drag()}
      on.keydown={press(event)}
    >
      <Surf frame={marker.shown} trip={replay.trip}/>
    </div>
    <Axis frame={marker.shown}/>
    <footer>
      <WavesMet met={marker.launch.met}/>
      <p class="muted">"Click or drag on the waves to launch anywhere."</p>
    </footer>
  </section>
}

fn follow(event: PointerEvent) {
  if marker.is_held_by(event) {
    marker.drop_at(marker.shown.reading_at(event.x / event.width))
  }
}

fn press(event: KeyEvent) {
  if event.ctrl or event.alt or event.meta { return }
  seconds = if event.shift { 10 } else { 1 }
  match event.key {
    "ArrowLeft" | "ArrowDown" => marker.step_by(-seconds)
    "ArrowRight" | "ArrowUp" => marker.step_by(seconds)
    "PageDown" => marker.step_by(-60)
    "PageUp" => marker.step_by(60)
    "Home" => marker.jump_to(0)
    "End" => marker.jump_to(session.sea.reading_count())
    "Escape" => marker.cancel_drag()
    else => return
  }

  event.prevent_default()
}

view Tools() {
  <div class="tools">
    <button on.click={replay.play()}><Icon name={icons.play}/>"Paddle out"</button>
    <div class="segmented" role="group" aria-label="Minutes shown">
      for minutes in [2, 5, 15] {
        <button
          aria-pressed={minutes == marker.minutes_shown}
          on.click={marker.show_minutes(minutes)}
        >
          "{minutes} min"
        </button>
      }
    </div>
    <button
      class="icon"
      aria-label="Previous long lull"
      data-tip="Previous long lull"
      disabled={marker.earlier_long_lull is none}
      on.click={if marker.earlier_long_lull is some(lull) { marker.jump_to(lull.start) }}
    >
      <Icon name={icons.chevron_left}/>
    </button>
    <button
      class="icon"
      aria-label="Next long lull"
      data-tip="Next long lull"
      disabled={marker.later_long_lull is none}
      on.click={if marker.later_long_lull is some(lull) { marker.jump_to(lull.start) }}
    >
      <Icon name={icons.chevron_right}/>
    </button>
  </div>
}
