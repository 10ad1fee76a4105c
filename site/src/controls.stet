// The choice of record, and the instructor's two settings.
import icons { Icon }
import ./open_record { OpenRecord }
import ./rules/simulation { Day }
import ./session
import ./wording

pub view Controls() {
  <div class="controls">
    <RecordChoice/>
    <div class="setting">
      <label for="limit">"Manageable height"</label>
      <output for="limit">{wording.metres(session.limit)}</output>
      <input
        id="limit"
        type="range"
        min="100"
        max="3000"
        step="50"
        aria-valuetext={wording.metres(session.limit)}
        value={session.limit}
        on.input={session.set_limit(value)}
      />
    </div>
    <div class="setting">
      <label for="seconds">"Time to get clear"</label>
      <output for="seconds">{wording.duration(session.seconds)}</output>
      <input
        id="seconds"
        type="range"
        min="10"
        max="180"
        step="5"
        aria-valuetext={wording.duration(session.seconds)}
        value={session.seconds}
        on.input={session.set_seconds(value)}
      />
    </div>
  </div>
}

view RecordChoice() {
  var is_opening = false
  live chosen = if session.source is :simulated(day) { day.name } else { "own" }

  <div class="choice">
    <select aria-label="Record" value={@chosen} on.change={choose(value)}>
      <optgroup label="Simulated">
        for day in Day.all { <option value={day.name}>{day.title}</option> }
      </optgroup>
      if session.own_record is some(own) {
        <optgroup label="Yours"><option value="own">{own.name}</option></optgroup>
      }
    </select>
    <button
      class="icon"
      aria-label="Simulate another morning"
      data-tip="Simulate another morning"
      disabled={session.source == :own}
      on.click={session.simulate_another()}
    >
      <Icon name={icons.dices}/>
    </button>
    <button on.click={@is_opening = true}>
      <Icon name={icons.clipboard_paste}/>"Paste a record"
    </button>
  </div>
  if @is_opening { <OpenRecord on.close={@is_opening = false}/> }
}

fn choose(name: Str) {
  session.choose(if Day.from_name(name) is some(day) { :simulated(day) } else { :own })
}
