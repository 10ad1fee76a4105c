// How a launch turns out, in words.
import icons { Icon }
import ./rules/launch { Verdict }
import ./rules/waves { Wave }
import ./session
import ./wording

pub view Headline(verdict: Verdict, from: Int, met: [Wave]) {
  <div class="headline {verdict.name}" role="status">
    match verdict {
      :clear => <Icon name={icons.circle_check}/>
      :caught => <Icon name={icons.triangle_alert}/>
      :unknown => <Icon name={icons.circle_dashed}/>
    }
    <h2>"{title(verdict)} at {wording.clock(session.sea.record, from)}"</h2>
    <p>{reason(verdict, from, met)}</p>
  </div>
}

table title(verdict: Verdict) -> Str {
  :clear   => "A clear launch"
  :caught  => "Caught out"
  :unknown => "No telling"
}

fn reason(verdict: Verdict, from: Int, met: [Wave]) -> Text {
  if met.first_where(wave => wave.is_over(session.limit)) is some(wave) {
    height = wording.metres(wave.height)
    if wave.start <= from { return "You push off straight into a {height} wave." }
    return "A {height} wave arrives {wording.length(session.sea.record, wave.start - from)} after you push off."
  }

  if verdict == :clear and met.max_by(wave => wave.height) is some(biggest) {
    return "The biggest wave that you meet is {wording.metres(biggest.height)}."
  }

  "The record doesn't have every wave of this launch."
}

pub view WavesMet(met: [Wave]) {
  <div class="met">
    <strong>"{met.size.with_noun("wave", "waves")} met"</strong>
    <ol aria-label="Waves met">
      for wave in met {
        <li class.big={wave.is_over(session.limit)}>{wording.metres(wave.height)}</li>
      }
    </ol>
  </div>
}
