// How a launch turns out, in words.
import icons { Icon }
import ./rules/launch { Launch, Verdict }
import ./rules/waves { Wave }
import ./session
import ./wording

pub view Headline(launch: Launch) {
  <div class="headline {launch.verdict.name}" role="status">
    match launch.verdict {
      :clear => <Icon name={icons.circle_check}/>
      :caught => <Icon name={icons.triangle_alert}/>
      :unknown => <Icon name={icons.circle_dashed}/>
    }
    <h2 class.with-day={session.sea.record.day_count() > 1}>
      "{title(launch.verdict)} at {wording.position_as_day_and_time(session.sea.record, launch.from)}"
    </h2>
    <p>{reason(launch)}</p>
  </div>
}

table title(verdict: Verdict) -> Str {
  :clear   => "A clear launch"
  :caught  => "Caught out"
  :unknown => "No telling"
}

fn reason(launch: Launch) -> Text {
  if launch.stopper is some(wave) {
    height = wording.metres(wave.height)
    if wave.start <= launch.from { return "You push off straight into a {height} wave." }
    delay = wording.length(session.sea.record, wave.start - launch.from)
    return "A {height} wave arrives {delay} after you push off."
  }

  if launch.verdict == :clear and launch.met.max_by(wave => wave.height) is some(biggest) {
    return "The biggest wave that you meet is {wording.metres(biggest.height)}."
  }

  "The record doesn't have every wave of this launch."
}

pub view WavesMet(met: [Wave]) {
  <div class="met">
    <strong>"{met.size.with_noun("wave", "waves")} met"</strong>
    <ol aria-label="Waves met">
      for wave in met {
        <li class.big={wave.is_over(session.limit)}>{wording.metres(wave.height)}</li>
      }
    </ol>
  </div>
}
