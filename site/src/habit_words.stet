// What each habit is called, and what became of someone who followed it.
import ./rules/comparison
import ./rules/habits { Habit }
import ./session
import ./wording

pub fn title(habit: Habit) -> Text {
  match habit {
    :just_go => "Just go"
    :count_small => "Count {session.count.with_noun("small wave", "small waves")}"
    :after_set => "Go after a set"
    :flat_one => "Wait for a flat one"
    :seventh_wave => "Trust the seventh wave"
    :big_set => "Wait for a big set"
  }
}

pub fn rule(habit: Habit) -> Text {
  match habit {
    :just_go => "Push off the moment you arrive."
    :count_small => "Go after that many in a row within your limit."
    :after_set => "Go behind the first small wave after a big one."
    :flat_one => "Go behind a wave of half your limit or less."
    :seventh_wave => "Go behind the biggest wave of seven."
    :big_set => "Go behind the first small wave after a set that tops the sea's size."
  }
}

pub view Fate(habit: Habit, arrival: Size) {
  live tried = session.attempt(habit, arrival)
  live start = match @tried.launched_at {
    some(time) if time == arrival => "Goes at once"
    some(time) => "Waits {wording.length(session.sea.record, time - arrival)}"
    none => ""
  }

  match @tried.outcome {
    :clear => <span class="status success">"{@start}, gets clear"</span>
    :caught => <span class="status danger">"{@start}, is caught"</span>
    :gave_up => <span class="status">"Gives up after {comparison.patience_minutes} min"</span>
    :unknown => <span class="status">"The record can't tell"</span>
  }
}
