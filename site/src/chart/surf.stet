// The close-up chart: the sets and lulls, the surface below them, and then each wave's height.
import ../rules/spells { Spell }
import ../rules/waves { Wave }
import ../session
import ../wording
import ./band { Band }
import ./frame { Frame }
import ./paths
import ./trip { Kayak, Trip, LaunchBand }

// If there's a `now`, it shows only what someone on the beach could know by then. That leaves out
// the sets and lulls, and the height of the wave that's still passing.
pub view Surf(frame: Frame, trip: Trip?, now: F64? = none) {
  live past = if now is some(moment) { moment.ceil().to_int_clamped(0) + 1 } else { frame.past() }
  live shown = session.sea.waves.filter(wave => {
    frame.overlaps(wave.start, wave.end) and F64(wave.end) <= (now else F64.infinity())
  })

  // The scale only changes for an unusual wave, so that two stretches can be compared by eye.
  live scale = max(
    max(session.overall_size * 3 / 2, session.limit * 6 / 5),
    @shown.map(wave => wave.height).max() else 0,
  )

  // This is how far the drawing of the surface goes above and below the mean level.
  live reach = max(@scale * 3 / 5, furthest(frame.first(), @past) * 11 / 10)

  <div class="surf">
    <div class="spells">
      if now is none { <Spells frame={frame}/> }
    </div>
    <div class="sea">
      <Surface frame={frame} past={@past} shown={@shown} reach={@reach}/>
      if trip is some(taken) { <Kayak frame={frame} trip={taken} reach={@reach}/> }
    </div>
    <Heights frame={frame} shown={@shown} scale={@scale}/>
    for gap in paths.gaps(session.sea.surface, frame.first(), @past) {
      <Band class="gap" frame={frame} from={gap.start} to={gap.end}><span>"No data"</span></Band>
    }
    if now is some(moment) {
      <div class="future" style.left="{frame.across(moment)}%">"Still to come"</div>
    }
    if trip is some(taken) { <LaunchBand frame={frame} trip={taken}/> }
  </div>
}

fn furthest(from: Int, to: Int) -> Int {
  surface = session.sea.surface
  readings = surface[min(from, surface.size)..min(to, surface.size)]
  readings.filter_map(reading => reading.map(height => height.abs())).max() else 0
}

view Spells(frame: Frame) {
  for spell in session.whole_survey.sets + session.whole_survey.lulls
      if frame.overlaps(spell.start, spell.end) {
    <Band
      class="spell {spell.kind.name}"
      class.long={spell.kind == :lull and spell.length() >= session.need}
      frame={frame}
      from={spell.start}
      to={spell.end}
    >
      <span>{label(spell)}</span>
    </Band>
  }
}

fn label(spell: Spell) -> Text {
  match spell.kind {
    :set => "Set of {spell.wave_count()}"
    :lull => "{wording.length(session.sea.record, spell.length())} lull"
  }
}

view Surface(frame: Frame, past: Int, shown: [Wave], reach: Int) {
  <svg
    class="surface"
    viewBox="{frame.start} {-reach} {frame.span} {reach * 2}"
    preserveAspectRatio="none"
    aria-hidden="true"
  >
    <path class="water" d={paths.area(session.sea.surface, frame.first(), past, reach)}/>
    <path class="mean" d="M{frame.first()},0H{frame.past()}"/>
    <path class="edge" d={paths.line(session.sea.surface, frame.first(), past)}/>
    for wave in shown if wave.is_over(session.limit) {
      <path class="edge big" d={paths.line(session.sea.surface, wave.start, wave.end + 1)}/>
    }
  </svg>
}

view Heights(frame: Frame, shown: [Wave], scale: Int) {
  <div class="depths">
    <span class="key">"Limit {wording.metres(session.limit)}"</span>
    <div class="heights">
      for wave in shown {
        <Band
          class="wave"
          class.big={wave.is_over(session.limit)}
          style.height="{percent(wave.height, scale)}%"
          frame={frame}
          from={wave.start}
          to={wave.end}
        >
          <span>{wording.in_metres(wave.height)}</span>
        </Band>
      }
      <div class="limit" style.bottom="{percent(session.limit, scale)}%"></div>
    </div>
  </div>
}

fn percent(height: Int, scale: Int) -> F64 { (F64(height) / F64(scale) * 100.0).round_to(2) }

pub view Axis(frame: Frame) {
  <div class="axis" aria-hidden="true">
    for tick in frame.ticks(session.sea.record) if 3.0 < tick.across < 97.0 {
      <span style.left="{tick.across}%">{wording.seconds_as_wrapped_minute(tick.seconds)}</span>
    }
  </div>
}
