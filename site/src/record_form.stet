// The dialog's form, in which she gives a record's text or its file, and how to read it.
import icons { Icon }
import uploads
import widgets/dialog
import ./rules/rows { Unit }
import ./rules/simulation

// These outlast the dialog, so that closing it by mistake loses nothing.
pub var draft = ""
pub var unit = Unit.metres
pub var per_second: F64? = 2.0

// `on.edit` hears of every change to the text.
pub view RecordForm(refusal: Text?, on.edit, on.file: File, on.submit, on.close) {
  fn set_draft(take text: Text) {
    @draft = text
    on.edit()
  }

  fn try_example() {
    @unit = :metres
    set_draft(example())
  }

  <dialog.Dialog aria-labelledby="open-title" class="open-record" on.close={on.close()}>
    <uploads.DropZone on.files={if value.first() is some(file) { on.file(file) }}>
      <form on.submit={on.submit()}>
        <h2 id="open-title">"Paste a record"</h2>
        <p class="muted">
          "Give one height to a line, or a time and a height. A time is in seconds, or like "
          "07:30:12.5, with or without an ISO date. Blanks, NaN, -999 and jumps in time count as "
          "missing data. There's no need to remove the tide, and nothing leaves this device."
        </p>
        <textarea
          aria-label="Readings"
          autofocus
          spellcheck="false"
          placeholder={"seconds,height\n0.0,2.41\n0.5,2.58\n1.0,2.69"}
          value={@draft}
          on.input={set_draft(value)}
        ></textarea>
        <Measures/>
        if refusal is some(message) { <p class="alert danger" role="alert">{message}</p> }
        <footer>
          <uploads.FileButton
            accept=".csv,.tsv,.txt,text/*"
            multiple={false}
            on.files={if value.first() is some(file) { on.file(file) }}
          >
            <Icon name={icons.folder_open}/>
            "Open a file"
          </uploads.FileButton>
          if @draft.is_blank() {
            <button type="button" class="ghost" on.click={try_example()}>"Try an example"</button>
          } else {
            <button type="button" class="ghost" on.click={set_draft("")}>"Clear"</button>
          }
          <button type="button" class="ghost end" on.click={on.close()}>"Cancel"</button>
          <button class="primary">"Find the waves"</button>
        </footer>
      </form>
    </uploads.DropZone>
  </dialog.Dialog>
}

view Measures() {
  <div class="measures">
    <label>
      "Heights are in"
      <select value={edit @unit}>
        for choice in Unit.all { <option value={choice.name}>{choice.name}</option> }
      </select>
    </label>
    <label>
      "Readings per second"
      <input aria-label="Readings per second" inputmode="decimal" value={edit @per_second}/>
      <small>"Only used if there are no times"</small>
    </label>
  </div>
}

// Ten minutes of a simulated swell, to show the layout.
fn example() -> Text {
  sample = simulation.simulate(:groundswell, 0)
  var text = "seconds,height\n"
  for at, reading in sample.readings[..sample.readings_in(600)] {
    if reading is some(height) {
      text.add("{sample.seconds(at).to_fixed(1)},{(F64(height) / 1000.0).to_fixed(3)}\n")
    }
  }

  text
}
