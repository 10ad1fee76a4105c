// Opens her own record, from the text in the form or from a file.
import ./record_form { RecordForm }
import ./rules/opening
import ./rules/problem { FileProblem, Problem, most_bytes }
import ./session

// What “Find the waves” opens. A file takes the place of the text from when it's chosen until the
// text is changed or the dialog is closed.
type Target = text | file(File)

pub view OpenRecord(on.close) {
  var target = Target.text
  var refusal: Text? = none

  fn find_the_waves() {
    match @target {
      :text => try_text()
      :file(file) => try_file(file)
    }
  }

  fn try_text() {
    open("Pasted record", record_form.draft) catch reason {
      @refusal = reason.message()
      return
    }

    on.close()
  }

  action try_file(file: File) {
    restart if running

    (@target, @refusal) = (:file(file), none)
    await read_and_open(file) catch reason {
      @refusal = reason.message(Files.name(file))
      return
    }

    await on.close()
  }

  fn go_back_to_text() {
    try_file.stop()
    (@target, @refusal) = (:text, none)
  }

  <RecordForm
    refusal={@refusal}
    on.edit={go_back_to_text()}
    on.file={try_file(value)}
    on.submit={find_the_waves()}
    on.close={on.close()}
  />
}

fn read_and_open(file: File) fails FileProblem {
  if Files.size(file) > most_bytes { fail FileProblem.too_many_bytes }
  bytes = await Files.read_bytes(file) else fail FileProblem.not_read
  open(Files.name(file), bytes.utf8_lossy()) catch reason { fail FileProblem.in_its_text(reason) }
}

fn open(name: Str, text: Str) fails Problem {
  sea = opening.sea_of(text, record_form.unit, record_form.per_second)
  session.open(session.OwnRecord { name, unit: record_form.unit, sea })
}
