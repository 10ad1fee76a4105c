// The summary that compares the habits of waiting.
import fields
import extra/data_table
import ./advice_words
import ./habit_words { Fate }
import ./marker
import ./part_words { Scope }
import ./rules/comparison { Score }
import ./rules/habits { Habit }
import ./session
import ./wording

data HabitRow {
  habit: Habit,
  percent: Int?,
  clear: Int,
  launches: Int,
  wait: Int?,
  gave_up: Int,
  unknown: Int,
}

HabitRow is fields.Fields

fn row_of(score: Score) -> HabitRow {
  tally = score.tally
  HabitRow {
    habit: score.habit,
    percent: tally.percent_clear(),
    clear: tally.clear,
    launches: tally.launches(),
    wait: tally.mean_wait(),
    gave_up: tally.gave_up,
    unknown: tally.unknown,
  }
}

pub view Habits() {
  <section class="panel padded" aria-labelledby="habits-title">
    <header>
      <hgroup>
        <h2 id="habits-title">"Which habit of waiting works? " <Scope/></h2>
        <p class="lede">{advice_words.in_full()}</p>
      </hgroup>
      <div class="counter">
        <label for="count">"Small waves to count"</label>
        <input
          id="count"
          type="range"
          min="1"
          max="12"
          value={session.count}
          on.input={session.set_count(value)}
        />
        <strong>{session.count}</strong>
      </div>
    </header>
    <HabitTable/>
    <p class="method">
      "Each habit is tried by someone arriving every {comparison.seconds_between_arrivals} s, who "
      "sees only the waves that have passed since, and gives up after {comparison.patience_minutes} min. "
      "She also knows the sea's size, which is the average height of the highest third of all the "
      "record's waves so far. "
      "A try is unknown if a gap or the record's end hides how it ends. Neighbouring tries share their waves, so a few "
      "points either way is luck."
    </p>
  </section>
}

const columns = [
  data_table.column("habit", "Habit", sortable: false, cell_class: "wrap"),
  data_table.column("percent", "Got clear"),
  data_table.column("wait", "Average wait"),
  data_table.column("gave_up", "Gave up"),
  data_table.column("unknown", "Unknown"),
  data_table.column("fate", "Arriving at the marker", cell_class: "wrap", has_data: false),
]

view HabitTable() {
  // The rows start in order of waiting, so that a tie is settled as it is for the best habit.
  live table = data_table.table(
    session.scores
      .sorted_by(score => comparison.tie_break(score, session.sea.record))
      .map(score => row_of(score)),
    row => row.habit.name,
    columns,
    default_sort: "-percent",
  )

  <data_table.Table table={@table} label="Habits" class="in-pane habit-table">
    view cell(row, field) {
      match field {
        "habit" => <div class="habit">
          <strong>{habit_words.title(row.habit)}</strong>
          <small>{habit_words.rule(row.habit)}</small>
        </div>
        "percent" => <Rate row={row}/>
        "wait" => if row.wait is some(wait) {
          "{wording.length(session.sea.record, wait)}"
        } else {
          "–"
        }
        "gave_up" => "{row.gave_up.with_commas()}"
        "unknown" => "{row.unknown.with_commas()}"
        else => <Fate habit={row.habit} arrival={marker.position}/>
      }
    }
  </data_table.Table>
}

view Rate(row: HabitRow) {
  if row.percent is some(percent) {
    <div class="rate">
      <div class="meter"><div class="fill" style.width="{percent}%"></div></div>
      <strong>"{percent}%"</strong>
      <small>"{row.clear.with_commas()} of {row.launches.with_commas()}"</small>
    </div>
  } else {
    <span class="muted">"No launches"</span>
  }
}
