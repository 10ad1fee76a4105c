// How the page measures things, and what it can't tell.
import ./session
import ./wording

pub view Method() {
  <footer class="method">
    <div>
      <h2>"Waves"</h2>
      <p>
        "The tide is the mean level over the nearest few minutes, and is taken away first. A wave "
        "runs from one upward crossing of that level by the steadied water to the next, and is "
        "measured from crest to trough. "
        if session.sea.mean_period() is some(period) {
          <span class="swell">
            if session.is_whole { "Here " } else { "In the whole record, " }
            "one comes every {period.to_fixed(1)} s, and the highest third average "
            "{wording.metres(session.overall_size)}."
          </span>
        }
      </p>
    </div>
    <div>
      <h2>"Steadied water"</h2>
      <p>
        "This is the mean of the readings within a quarter of a second on each side, which evens "
        "out a gauge's flicker. The mean level and the heights come from the readings as they are. "
        "If readings are more than 0.2525 s apart, nothing is steadied."
      </p>
    </div>
    <div>
      <h2>"Sets and lulls"</h2>
      <p>
        "A set is a run of waves over your limit of {wording.metres(session.limit)}, and a lull is "
        "a run with none. Missing data ends a lull, since a big wave could be hiding in it."
      </p>
    </div>
    <div>
      <h2>"On a real beach"</h2>
      <p>
        "This is for teaching, and isn't a forecast. A gauge measures one spot, and waves grow and "
        "steepen as they reach the shallows."
      </p>
    </div>
  </footer>
}
