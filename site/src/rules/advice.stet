// What the page advises, once the habits have been scored.
import ./comparison { Flaw, Score, can_be_counted_on }
import ./habits { Count, Habit }
import ./parts { Part }
import ./record { Record }
import ./sea { Sea }
import ./trial { Tally, Timing }

const least_percent_to_go = 50

pub type Course = stay_ashore | just_go | wait

// How often a habit gets clear, and how many of its tries that leaves out as unknown.
pub data Figure { percent: Int, unknown: Int, tries: Int }

// `with_best` is how the `best` habit does. `passed_over` is a habit that scores higher still, and
// why it isn't the best.
pub data Advice {
  course: Course,
  best: Habit,
  with_best: Figure,
  just_going: Figure,
  passed_over: (Habit, Flaw)?,
}

pub spec fn has_scored(scores: [Score], habit: Habit, figure: Figure) -> Bool {
  any score in scores {
    tally = score.tally
    score.habit == habit
      and tally.percent_clear() == figure.percent
      and tally.unknown == figure.unknown
      and tally.clear + tally.caught + tally.gave_up + tally.unknown == figure.tries
  }
}

pub spec fn beats(score: Score, percent: Int) -> Bool {
  score.tally.percent_clear() is some(own) and own > percent
}

// Some habit that can be counted on to go does better than this.
pub spec fn can_be_beaten(scores: [Score], percent: Int) -> Bool {
  any score in scores { can_be_counted_on(score.tally) and beats(score, percent) }
}

// Some habit that can be counted on to go does at least as well as this.
pub spec fn can_be_reached(scores: [Score], percent: Int) -> Bool {
  any score in scores {
    can_be_counted_on(score.tally) and score.tally.percent_clear() is some(own) and own >= percent
  }
}

// Just going has a score, and no more than a quarter of its tries are unknown.
pub spec fn is_enough_known(scores: [Score]) -> Bool {
  scores.first_where(score => score.habit == :just_go)?.tally is some(tally)
    and 4 * tally.unknown <= tally.clear + tally.caught + tally.gave_up + tally.unknown
}

// It's none if too much is unknown, since the unknown tries may be the very ones that met a set.
pub fn advise(scores: [Score], record: Record) -> Advice? {
  claim (result is none)
    == (not is_enough_known(scores)
      or comparison.best(scores, record) is none
      or scores.first_where(score => score.habit == :just_go)?.tally.percent_clear() is none)

  // No habit is named on launches from fewer than a quarter of its tries.
  claim if result is some(advice) {
    any score in scores {
      score.habit == advice.best
        and score.tally.percent_clear() == advice.with_best.percent
        and 4 * (score.tally.clear + score.tally.caught) >= advice.with_best.tries
    }
  }

  // Each figure belongs to the habit that it's given for.
  claim if result is some(advice) {
    comparison.best(scores, record)?.habit == advice.best
      and has_scored(scores, advice.best, advice.with_best)
      and has_scored(scores, :just_go, advice.just_going)
      and not can_be_beaten(scores, advice.with_best.percent)
  }

  // She stays ashore exactly when no habit reaches 50%. Otherwise she's told to wait exactly when
  // that does better.
  claim if result is some(advice) {
    (advice.course == :stay_ashore) == (not can_be_reached(scores, 50))
      and (advice.course == :wait)
        == (can_be_reached(scores, 50) and can_be_beaten(scores, advice.just_going.percent))
  }

  // Nobody is sent out by a habit that's caught more often than it's clear.
  claim if result is some(advice) {
    match advice.course {
      :stay_ashore => true
      :just_go => tally_of(scores, :just_go) is some(tally) and tally.caught <= tally.clear
      :wait => comparison.best(scores, record)?.tally is some(tally) and tally.caught <= tally.clear
    }
  }

  // A higher score in the table never goes unexplained, and the reason that's given is true.
  claim if result is some(advice) {
    match advice.passed_over {
      none => every score in scores { not beats(score, advice.with_best.percent) }
      some((habit, flaw)) => any score in scores {
        launches = score.tally.clear + score.tally.caught
        score.habit == habit and beats(score, advice.with_best.percent) and match flaw {
          :gives_up => score.tally.gave_up >= launches
          :too_few_launches => score.tally.gave_up < launches
            and 4 * launches < launches + score.tally.gave_up + score.tally.unknown
        }
      }
    }
  }

  just_going = try figure_of(try tally_of(scores, :just_go))
  if just_going.unknown * 4 > just_going.tries { return none }
  best = try comparison.best(scores, record)
  with_best = figure_of(best.tally) else panic("the best habit has launches")
  course: Course = if with_best.percent < least_percent_to_go {
    :stay_ashore
  } else if with_best.percent <= just_going.percent {
    :just_go
  } else {
    :wait
  }

  passed_over = scores
    .first_where(score => (score.tally.percent_clear() else 0) > with_best.percent)
    .map(score => (score.habit, comparison.flaw_of(score.tally) else panic("it was passed over")))
  Advice { course, best: best.habit, with_best, just_going, passed_over }
}

pub fn tally_of(scores: [Score], habit: Habit) -> Tally? {
  scores.first_where(score => score.habit == habit)?.tally
}

fn figure_of(tally: Tally) -> Figure? {
  Figure { percent: try tally.percent_clear(), unknown: tally.unknown, tries: tally.tries() }
}

// In a real record there's no other cause for giving no advice, so the page's reason is true. A
// part can have no tries, if it's the record's last few seconds, but the whole record always has
// some.
pub proof fn only_the_unknown_withholds_advice(
  sea: Sea,
  part: Part,
  limit: Int,
  count: Count,
  timing: Timing,
) {
  require sea.reading_count() > 0

  claim if comparison.compare(sea, part, limit, count, timing) returns scores {
    tally_of(scores, :just_go) is some(tally)
      and tally.tries() == comparison.arrivals_in(sea, part).size
      and (advise(scores, sea.record) is none)
        == (4 * tally.unknown > tally.tries() or tally.tries() == 0)
      and if part.has(0) { tally.tries() > 0 }
  }
}
