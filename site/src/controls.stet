// The choice of record, and the instructor's two settings.
import icons { Icon }
import ./rules/simulation { Day }
import ./session
import ./wording

pub view Controls() {
  <div class="controls">
    <RecordChoice/>
    <div class="setting">
      <label for="limit">"Manageable height"</label>
      <output for="limit">{wording.metres(session.limit)}</output>
      <input
        id="limit"
        type="range"
        min="100"
        max="3000"
        step="50"
        aria-valuetext={wording.metres(session.limit)}
        value={session.limit}
        on.input={session.set_limit(value)}
      />
    </div>
    <div class="setting">
      <label for="seconds">"Time to get clear"</label>
      <output for="seconds">{wording.duration(session.seconds)}</output>
      <input
        id="seconds"
        type="range"
        min="10"
        max="180"
        step="5"
        aria-valuetext={wording.duration(session.seconds)}
        value={session.seconds}
        on.input={session.set_seconds(value)}
      />
    </div>
  </div>
}

view RecordChoice() {
  <div class="choice">
    <select aria-label="Record" value={session.day} on.change={session.simulate(value)}>
      for day in Day.all { <option value={day.name}>{day.title}</option> }
    </select>
    <button
      class="icon"
      aria-label="Simulate another morning"
      data-tip="Simulate another morning"
      on.click={session.simulate_another()}
    >
      <Icon name={icons.dices}/>
    </button>
  </div>
}
