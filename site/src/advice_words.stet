// How the advice is worded: in brief for an hour's row, and in full for the part that's chosen.
import ./habit_words
import ./rules/advice { Advice, Figure }
import ./rules/change { Rating }
import ./rules/habits { Habit }
import ./session
import ./wording

pub fn in_brief(given: Advice?) -> Text {
  Advice { course, best, with_best, .. } = given else return "Too much unknown"
  match course {
    :stay_ashore => "Stay ashore"
    :just_go => "Just go"
    :wait => "{quoted(best)}, {with_best.percent}%{unknown_tries(with_best, :brief)}"
  }
}

pub fn in_full() -> Text {
  given = advice.advise(session.scores, session.sea.record) else return why_there_is_none()
  [what_to_do(given), why_one_was_passed_over(given), how_the_sea_changes()]
    .filter_map(sentence => sentence)
    .join(" ")
}

fn why_there_is_none() -> Text {
  tally = advice.tally_of(session.scores, :just_go) else panic("every habit has a score")
  if tally.tries() == 0 {
    return "Too much is unknown to give advice. No try arrives in this part."
  }

  "Too much is unknown to give advice. The record hides the end of "
    + "{tally.unknown.with_commas()} of {tally.tries().with_noun("try", "tries")} at just going."
}

fn what_to_do(given: Advice) -> Text {
  match given.course {
    :stay_ashore => stay_ashore(given)
    :just_go => "Waiting gains little here. Just going is clear {given.just_going.percent}% of the "
      + "time{unknown_tries(given.just_going, :full)}."
    :wait => "{quoted(given.best)} does best here, {percentages(given)}."
  }
}

// It goes on to name the best habit, since she still teaches from the figures.
fn stay_ashore(given: Advice) -> Text {
  warning = "It's a {if session.is_whole { "day" } else { "time" }} to stay on the beach. "
    + "No habit can be counted on to get you clear."
  if given.with_best.percent == 0 { return warning }
  name = if given.best == :just_go { "just going" } else { quoted(given.best) }
  "{warning} The best is {name}, {percentages(given)}."
}

// The best habit's percentage, and just going's if that's another habit.
fn percentages(given: Advice) -> Text {
  Advice { best, with_best, just_going, .. } = given
  own = "with {with_best.percent}% of launches clear{unknown_tries(with_best, :full)}"
  if best == :just_go { return own }
  "{own}, against {just_going.percent}% for just going{unknown_tries(just_going, :full)}"
}

fn why_one_was_passed_over(given: Advice) -> Text? {
  (habit, flaw) = try given.passed_over
  reason = match flaw {
    :gives_up => "gives up at least half the time"
    :too_few_launches => "on too few launches"
  }

  "{quoted(habit)} scores higher, but {reason}."
}

fn how_the_sea_changes() -> Text? {
  found = try change.find(session.by_hour, session.part, session.sea.record)
  "The sea changes: just going is {found.best.just_going.percent}% clear {in_hour(found.best)}, "
    + "and {found.worst.just_going.percent}% {in_hour(found.worst)}."
}

fn in_hour(rating: Rating) -> Text {
  hour = wording.seconds_as_day_and_time(session.sea.record, rating.begins)
  "in the hour from {hour}{unknown_tries(rating.just_going, :full)}"
}

type Form = brief | full

// A gauge may lose just the biggest waves, so with any gap a percentage can't stand alone.
fn unknown_tries(figure: Figure, form: Form) -> Text {
  if not session.has_gaps { return "" }
  match form {
    :brief => ", {figure.unknown} of {figure.tries} unknown"
    :full => " ({figure.unknown.with_commas()} of {figure.tries.with_noun("try", "tries")} unknown)"
  }
}

fn quoted(habit: Habit) -> Text { "“{habit_words.title(habit)}”" }
