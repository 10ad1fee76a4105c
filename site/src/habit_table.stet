// The summary that compares the habits of waiting.
import fields
import extra/data_table
import ./habit_words { Fate }
import ./marker
import ./part_words { Scope }
import ./rules/advice { Advice, Figure }
import ./rules/change { Rating }
import ./rules/comparison { Score }
import ./rules/habits { Habit }
import ./session
import ./wording

data HabitRow {
  habit: Habit,
  percent: Int?,
  clear: Int,
  launches: Int,
  wait: Int?,
  gave_up: Int,
  unknown: Int,
}

HabitRow is fields.Fields

fn row_of(score: Score) -> HabitRow {
  tally = score.tally
  HabitRow {
    habit: score.habit,
    percent: tally.percent_clear(),
    clear: tally.clear,
    launches: tally.launches(),
    wait: tally.mean_wait(),
    gave_up: tally.gave_up,
    unknown: tally.unknown,
  }
}

pub view Habits() {
  <section class="panel padded" aria-labelledby="habits-title">
    <header>
      <hgroup>
        <h2 id="habits-title">"Which habit of waiting works? " <Scope/></h2>
        <p class="lede">{finding()}</p>
      </hgroup>
      <div class="counter">
        <label for="count">"Small waves to count"</label>
        <input
          id="count"
          type="range"
          min="1"
          max="12"
          value={session.count}
          on.input={session.set_count(value)}
        />
        <strong>{session.count}</strong>
      </div>
    </header>
    <HabitTable/>
    <p class="method">
      "Each habit is tried by someone arriving every {comparison.seconds_between_arrivals} s, who "
      "sees only the waves that have passed since, and gives up after {comparison.patience_minutes} min. "
      "She also knows the sea's size, which is the average height of the highest third of all the "
      "record's waves so far. "
      "A try is unknown if a gap or the record's end hides how it ends. Neighbouring tries share their waves, so a few "
      "points either way is luck."
    </p>
  </section>
}

fn finding() -> Text {
  given = advice.advise(session.scores, session.sea.record) else return too_much_unknown()
  found = change.find(session.by_hour, session.part, session.sea.record) else return in_full(given)
  "{in_full(given)} The sea changes: just going is {found.best.rash.percent}% clear "
    + "{in_hour(found.best)}, and {found.worst.rash.percent}% {in_hour(found.worst)}."
}

fn in_hour(rating: Rating) -> Text {
  "in the hour from {wording.moment(session.sea.record, rating.begins)}{caveat(rating.rash)}"
}

fn in_full(given: Advice) -> Text {
  rash = given.without_waiting
  verdict = match given.course {
    :stay_ashore => "It's a {if session.is_whole { "day" } else { "time" }} to stay on the beach. "
      + "No habit can be counted on to get you clear.{best_of_a_bad_lot(given)}"
    :just_go =>
      "Waiting gains little here. Just going is clear {rash.percent}% of the time{caveat(rash)}."
    :wait => "“{habit_words.title(given.best)}” does best here, {figures(given)}."
  }

  (shy, flaw) = given.shy else return verdict
  reason = match flaw {
    :gives_up => "gives up at least half the time"
    :too_few_launches => "on too few launches"
  }

  "{verdict} “{habit_words.title(shy)}” scores higher, but {reason}."
}

// She still teaches from these figures, though nobody should go.
fn best_of_a_bad_lot(given: Advice) -> Text {
  if given.with_best.percent == 0 { return "" }
  name = if given.best == :just_go { "just going" } else { "“{habit_words.title(given.best)}”" }
  " The best is {name}, {figures(given)}."
}

// The best habit's percentage, and just going's if that's another habit.
fn figures(given: Advice) -> Text {
  (best, rash) = (given.with_best, given.without_waiting)
  own = "with {best.percent}% of launches clear{caveat(best)}"
  if given.best == :just_go { return own }
  "{own}, against {rash.percent}% for just going{caveat(rash)}"
}

fn too_much_unknown() -> Text {
  rash = advice.just_going(session.scores) else panic("every habit has a score")
  if rash.tries() == 0 {
    return "Too much is unknown to give advice. No try arrives in this part."
  }

  "Too much is unknown to give advice. The record hides the end of "
    + "{rash.unknown.with_commas()} of {rash.tries().with_noun("try", "tries")} at just going."
}

// A gauge may lose just the biggest waves, so with any gap a percentage can't stand alone.
fn caveat(figure: Figure) -> Text {
  if not session.has_gaps { return "" }
  " ({figure.unknown.with_commas()} of {figure.tries.with_noun("try", "tries")} unknown)"
}

const columns = [
  data_table.column("habit", "Habit", sortable: false, cell_class: "wrap"),
  data_table.column("percent", "Got clear"),
  data_table.column("wait", "Average wait"),
  data_table.column("gave_up", "Gave up"),
  data_table.column("unknown", "Unknown"),
  data_table.column("fate", "Arriving at the marker", cell_class: "wrap", has_data: false),
]

view HabitTable() {
  // The rows start in order of waiting, so that a tie is settled as it is for the best habit.
  live table = data_table.table(
    session.scores
      .sorted_by(score => comparison.tie_break(score, session.sea.record))
      .map(score => row_of(score)),
    row => row.habit.name,
    columns,
    default_sort: "-percent",
  )

  <data_table.Table table={@table} label="Habits" class="in-pane habit-table">
    view cell(row, field) {
      match field {
        "habit" => <div class="habit">
          <strong>{habit_words.title(row.habit)}</strong>
          <small>{habit_words.rule(row.habit)}</small>
        </div>
        "percent" => <Rate row={row}/>
        "wait" => if row.wait is some(wait) {
          "{wording.length(session.sea.record, wait)}"
        } else {
          "–"
        }
        "gave_up" => "{row.gave_up.with_commas()}"
        "unknown" => "{row.unknown.with_commas()}"
        else => <Fate habit={row.habit} arrival={marker.position}/>
      }
    }
  </data_table.Table>
}

view Rate(row: HabitRow) {
  if row.percent is some(percent) {
    <div class="rate">
      <div class="meter"><div class="fill" style.width="{percent}%"></div></div>
      <strong>"{percent}%"</strong>
      <small>"{row.clear.with_commas()} of {row.launches.with_commas()}"</small>
    </div>
  } else {
    <span class="muted">"No launches"</span>
  }
}
