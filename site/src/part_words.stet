// How the panels speak of the part that's chosen.
import ./session
import ./wording

pub const no_wave = "This part has no complete wave."

pub view Scope() {
  <span class="badge scope" class.primary={not session.is_whole}>
    if session.is_whole {
      "The whole record"
    } else {
      "{wording.stretch(session.sea.record, session.part)}"
    }
  </span>
}
