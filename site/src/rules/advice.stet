// What the page advises, once the habits have been scored.
import ./comparison { Score, goes_more_often_than_not }
import ./habits { Habit }

pub type Course = stay_ashore | just_go | wait

// `percent` is how often the `best` habit gets clear, and `without_waiting` how often just going
// does. `shy` is a habit that scores higher still, but was passed over.
pub data Advice { course: Course, best: Habit, percent: Int, without_waiting: Int, shy: Habit? }

pub spec fn has_scored(scores: [Score], habit: Habit, percent: Int) -> Bool {
  any score in scores {
    score.habit == habit and score.tally.percent_clear() == percent
  }
}

pub spec fn beats(score: Score, percent: Int) -> Bool {
  score.tally.percent_clear() is some(own) and own > percent
}

// Some habit that can be counted on to go does better than this.
pub spec fn can_be_beaten(scores: [Score], percent: Int) -> Bool {
  any score in scores {
    goes_more_often_than_not(score.tally) and beats(score, percent)
  }
}

// Just going has a score, and no more than a quarter of its tries are unknown.
pub spec fn is_enough_known(scores: [Score]) -> Bool {
  scores.first_where(score => score.habit == :just_go)?.tally is some(tally)
    and 4 * tally.unknown <= tally.clear + tally.caught + tally.gave_up + tally.unknown
}

// It's none if there's too little data to compare the habits.
pub fn advise(scores: [Score]) -> Advice? {
  claim (result is none)
    == (comparison.best(scores) is none
      or scores.first_where(score => score.habit == :just_go)?.tally.percent_clear() is none)

  // The unknown tries may be the very ones that met a set.
  claim if not is_enough_known(scores) { result is none }

  // Each figure belongs to the habit that it's given for.
  claim if result is some(advice) {
    comparison.best(scores)?.habit == advice.best
      and has_scored(scores, advice.best, advice.percent)
      and has_scored(scores, :just_go, advice.without_waiting)
      and not can_be_beaten(scores, advice.percent)
  }

  // She's never sent out on a hopeless day, and is told to wait exactly when that does better.
  claim if result is some(advice) {
    (advice.course == :stay_ashore) == (not can_be_beaten(scores, 0))
      and (advice.course == :wait) == can_be_beaten(scores, advice.without_waiting)
  }

  // A higher score in the table never goes unexplained, and the reason that's given is true.
  claim if result is some(advice) {
    match advice.shy {
      none => every score in scores { not beats(score, advice.percent) }
      some(habit) => any score in scores {
        score.habit == habit
          and beats(score, advice.percent)
          and score.tally.gave_up >= score.tally.clear + score.tally.caught
      }
    }
  }

  best = try comparison.best(scores)
  percent = best.tally.percent_clear() else panic("the best habit has launches")
  rash = try scores.first_where(score => score.habit == :just_go)
  without_waiting = try rash.tally.percent_clear()
  course: Course = if percent == 0 {
    :stay_ashore
  } else if percent <= without_waiting {
    :just_go
  } else {
    :wait
  }

  shy = scores.first_where(score => (score.tally.percent_clear() else 0) > percent)
  Advice { course, best: best.habit, percent, without_waiting, shy: shy?.habit }
}
