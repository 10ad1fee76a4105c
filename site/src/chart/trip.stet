// A launch as it's drawn on the close-up: the time that it takes, and the kayak.
import ../rules/launch { Launch, Verdict }
import ../session
import ../wording
import ./band { Band }
import ./frame { Frame }

// The kayak pushed off at `from`, and has got as far as `at`. There's no verdict while it's a
// secret.
pub data Trip { from: Int, at: F64, verdict: Verdict?, stage: Stage = :afloat }

pub type Stage = afloat | paddling | capsized

// A trip ends at the crest of the first wave that's too big, or else once it's clear.
pub fn last_position(taken: Launch) -> Int {
  wave = taken.stopper else return min(taken.to, session.sea.reading_count() - 1)
  heights = session.sea.surface[wave.start..wave.end].filter_map(reading => reading)
  crest = heights.find(heights.max() else 0) else panic("a wave has a crest")
  (wave.start + crest).clamp(taken.from, taken.to)
}

pub fn last_stage(taken: Launch) -> Stage {
  if taken.verdict == :caught { :capsized } else { :afloat }
}

pub view LaunchBand(frame: Frame, trip: Trip) {
  if frame.overlaps(trip.from, trip.from + session.need) {
    <Band
      class="launch"
      class.clear={trip.verdict == :clear}
      class.caught={trip.verdict == :caught}
      frame={frame}
      from={trip.from}
      to={trip.from + session.need}
    >
      <span class="flag">"{wording.duration(session.seconds)} out"</span>
    </Band>
  }
}

pub view Kayak(frame: Frame, trip: Trip, reach: Int) {
  live second = F64(session.sea.record.readings_in(1))
  live rise = (level_at(trip.at + @second) - level_at(trip.at - @second)) / F64(reach)

  <svg
    class="kayak {trip.stage.name}"
    viewBox="-40 -30 80 60"
    aria-hidden="true"
    style.left="{frame.across(trip.at)}%"
    style.top="{(50.0 - 50.0 * level_at(trip.at) / F64(reach)).round_to(2)}%"
    style.rotate="{(-40.0 * @rise).clamp(-35.0, 35.0).round_to(1)}deg"
  >
    <g class="boat">
      <path class="jacket" d="M-6 -3 L-4 -15 Q0 -18 4 -14 L5 -3Z"/>
      <circle class="helmet" cx="1" cy="-21" r="4.2"/>
      <path class="hull" d="M-38 -6 Q-18 -3 0 -4 Q22 -4 39 -9 Q28 4 0 4 Q-26 4 -38 -6Z"/>
      <g class="paddle">
        <path class="shaft" d="M-5 -23 L17 4"/>
        <path class="blade" d="M-9 -28 L-5 -23 M16 3 L20 8"/>
      </g>
    </g>
  </svg>
}

// The height of the surface, between two readings if need be. In a gap it's the mean level.
fn level_at(at: F64) -> F64 {
  before = at.floor().to_int_clamped()
  (a, b) = (height_at(before), height_at(before + 1))
  a + (b - a) * (at - at.floor())
}

fn height_at(at: Int) -> F64 {
  if session.sea.surface.get(at) is some(some(height)) { F64(height) } else { 0.0 }
}
