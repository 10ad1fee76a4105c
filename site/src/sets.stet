// How often the sets come, and a table of them.
import fields
import extra/data_table
import ./marker
import ./part_words { Scope, no_wave }
import ./rules/spells { Spell }
import ./session
import ./wording

data SetRow { start: Int, waves: Int, length: Int, highest: Int }
SetRow is fields.Fields

const columns = [
  data_table.column("start", "Begins"),
  data_table.column("waves", "Waves"),
  data_table.column("length", "Lasts"),
  data_table.column("highest", "Highest"),
]

pub view Sets() {
  <section class="panel padded" aria-labelledby="sets-title">
    <hgroup>
      <h2 id="sets-title">"The sets " <Scope/></h2>
      <p class="lede">{summary()}</p>
    </hgroup>
    if not session.part_survey.sets.is_empty() { <SetTable/> }
  </section>
}

fn summary() -> Text {
  if session.part_waves.is_empty() { return no_wave }
  found = session.part_survey
  spacing = found.set_spacing() else {
    if session.has_gaps {
      return "No recorded wave is over your limit, but the gaps may hide some."
    }

    return "There are none, since no wave is over your limit."
  }

  big = found.big_wave_count()
  "{big.with_commas()} of {session.part_waves.size.with_noun("wave", "waves")} "
    + "{if big == 1 { "is" } else { "are" }} over your limit, in {found.sets.size.with_noun("set", "sets")}. "
    + "That's one set in every {wording.length(session.sea.record, spacing)}, on average."
}

fn row_of(set: Spell) -> SetRow {
  SetRow {
    start: set.start,
    waves: set.wave_count(),
    length: set.length(),
    highest: set.highest(session.part_waves),
  }
}

view SetTable() {
  live table = data_table.table(
    session.part_survey.sets.map(set => row_of(set)),
    row => "{row.start}",
    columns,
    default_sort: "-highest",
    is_paged: false,
  )

  <data_table.Table
    table={@table}
    label="Sets"
    class="set-table"
    cards={false}
    style.max-height="16.5rem"
  >
    view cell(row, field) {
      match field {
        "start" => <button class="link" data-tip="Launch into this set" on.click={show(row.start)}>
          {wording.position_as_day_and_time(session.sea.record, row.start)}
        </button>
        "waves" => "{row.waves}"
        "length" => "{wording.length(session.sea.record, row.length)}"
        else => "{wording.metres(row.highest)}"
      }
    }
  </data_table.Table>
}

fn show(start: Int) {
  marker.jump_to(start)
  Window.focus("launch-marker")
}
