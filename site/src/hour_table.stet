// The table of the sea hour by hour, in which pressing a row chooses that hour.
import fields
import extra/data_table
import ./advice_words
import ./rules/parts { Part }
import ./session
import ./wording

data HourRow {
  index: Size,
  hour: Text,
  over: Text,
  highest: Text,
  lulls: Text,
  just_going: Text,
  advice: Text,
}

HourRow is fields.Fields

const columns = [
  data_table.column("hour", "Hour", sortable: false),
  data_table.column("over", "Over the limit", sortable: false, numeric: true),
  data_table.column("highest", "Highest", sortable: false, numeric: true),
  data_table.column("lulls", "Long lulls", sortable: false, numeric: true),
  data_table.column("just_going", "Just going", sortable: false, cell_class: "wrap"),
  data_table.column("advice", "Advice", sortable: false, cell_class: "wrap"),
]

fn row_of(index: Size) -> HourRow {
  hour = session.by_hour[index]
  tally = hour.tally_of(:just_go)
  percent = if tally.percent_clear() is some(clear) { "{clear}%" } else { "No launches" }
  HourRow {
    index,
    hour: wording.seconds_as_day_and_time(session.sea.record, hour.begins),
    over: if hour.waves == 0 {
      "No complete wave"
    } else {
      "{hour.big_waves.with_commas()} of {hour.waves.with_commas()}"
    },
    highest: hour.highest.map(height => wording.metres(height)) else "–",
    lulls: if hour.waves == 0 { "–" } else { "{hour.long_lulls}" },
    just_going: "{percent}, {tally.unknown} of {tally.tries()} unknown",
    advice: advice_words.in_brief(hour.advice),
  }
}

pub view HourTable(on.choose: Part) {
  // One page holds every hour.
  live table = data_table.table(
    List.filled_by(session.by_hour.size, index => row_of(index)),
    row => row.hour,
    columns,
    data_table.Query { page_size: session.by_hour.size },
  )

  <hgroup>
    <h3 id="hours-title">"Hour by hour"</h3>
    <p>
      "Press a row to choose that hour."
      if session.has_gaps {
        " The record's gaps may hide waves that are over your limit."
      }
    </p>
  </hgroup>
  <data_table.Table table={@table} label="Hours" class="hour-table" cards={false}>
    view cell(row, field) {
      if field == "hour" {
        <button
          class="link row-link hour"
          aria-current={session.by_hour.get(row.index)?.part == session.part}
          on.click={on.choose(session.by_hour[row.index].part)}
        >
          {row.hour}
        </button>
      } else {
        "{@table.cell_text(row, field)}"
      }
    }
  </data_table.Table>
}
