// The dialog for pasting a record, or opening one from a file.
import icons { Icon }
import uploads
import widgets/dialog
import ./rules/opening
import ./rules/problem { FileProblem, Problem, most_bytes }
import ./rules/rows { Unit }
import ./rules/simulation
import ./session

// These outlast the dialog, so that closing it by mistake loses nothing.
var draft = ""
var unit = Unit.metres
var per_second: F64? = 2.0

fn open(name: Str, text: Str) fails Problem {
  sea = opening.sea_of(text, @unit, @per_second)
  session.open(session.OwnRecord { name, unit: @unit, sea })
}

fn read_and_open(file: File) fails FileProblem {
  if Files.size(file) > most_bytes { fail FileProblem.too_many_bytes }
  bytes = await Files.read_bytes(file) else fail FileProblem.not_read
  open(Files.name(file), bytes.utf8_lossy()) catch reason { fail FileProblem.in_its_text(reason) }
}

// Ten minutes of a simulated swell, to show the layout.
fn fill_in_example() {
  sample = simulation.simulate(:groundswell, 0)
  @draft = "seconds,height\n"
  @unit = :metres
  for at, reading in sample.readings[..sample.readings_in(600)] {
    if reading is some(height) {
      @draft.add("{sample.seconds(at).to_fixed(1)},{(F64(height) / 1000.0).to_fixed(3)}\n")
    }
  }
}

pub view OpenRecord(on.close) {
  var problem: Text? = none

  // The file that's being read, or that the problem is about. It takes the place of the text.
  var chosen: File? = none

  fn submit() {
    if @chosen is some(file) { return open_file(file) }
    open("Pasted record", @draft) catch reason {
      @problem = reason.message()
      return
    }

    on.close()
  }

  fn go_back_to_text() {
    open_file.stop()
    (@chosen, @problem) = (none, none)
  }

  action open_file(file: File) {
    restart if running

    (@chosen, @problem) = (file, none)
    await read_and_open(file) catch reason {
      @problem = reason.message(Files.name(file))
      return
    }

    await on.close()
  }

  <dialog.Dialog aria-labelledby="open-title" class="open-record" on.close={on.close()}>
    <uploads.DropZone on.files={if value.first() is some(file) { open_file(file) }}>
      <form on.submit={submit()}>
        <h2 id="open-title">"Paste a record"</h2>
        <p class="muted">
          "Give one height to a line, or a time and a height. A time is in seconds, or like "
          "07:30:12.5, with or without an ISO date. Blanks, NaN, -999 and jumps in time count as "
          "missing data. There's no need to remove the tide, and nothing leaves this device."
        </p>
        <textarea
          aria-label="Readings"
          autofocus
          spellcheck="false"
          placeholder={"seconds,height\n0.0,2.41\n0.5,2.58\n1.0,2.69"}
          value={edit @draft}
          on.input={go_back_to_text()}
        ></textarea>
        <Measures/>
        if @problem is some(message) { <p class="alert danger" role="alert">{message}</p> }
        <footer>
          <uploads.FileButton
            accept=".csv,.tsv,.txt,text/*"
            multiple={false}
            on.files={if value.first() is some(file) { open_file(file) }}
          >
            <Icon name={icons.folder_open}/>
            "Open a file"
          </uploads.FileButton>
          if @draft.is_blank() {
            <button
              type="button"
              class="ghost"
              on.click={
                fill_in_example()
                go_back_to_text()
              }
            >
              "Try an example"
            </button>
          } else {
            <button
              type="button"
              class="ghost"
              on.click={
                @draft = ""
                go_back_to_text()
              }
            >
              "Clear"
            </button>
          }
          <button type="button" class="ghost end" on.click={on.close()}>"Cancel"</button>
          <button class="primary">"Find the waves"</button>
        </footer>
      </form>
    </uploads.DropZone>
  </dialog.Dialog>
}

view Measures() {
  <div class="measures">
    <label>
      "Heights are in"
      <select value={edit @unit}>
        for choice in Unit.all { <option value={choice.name}>{choice.name}</option> }
      </select>
    </label>
    <label>
      "Readings per second"
      <input aria-label="Readings per second" inputmode="decimal" value={edit @per_second}/>
      <small>"Only used if there are no times"</small>
    </label>
  </div>
}
