// Whether the sea changes so much from hour to hour that one piece of advice would mislead.
import ./advice { Figure }
import ./hours { Hour }
import ./parts { Part }
import ./record { Record }

const shortest_minutes = 30
const least_points = 40

// How just going does in the hour that `begins` then.
pub data Rating { begins: Int, just_going: Figure }

pub data Change { best: Rating, worst: Rating }

// The hour lies within the part, has advice, and spans at least 30 minutes of the record.
pub spec fn counts(hour: Hour, part: Part, record: Record) -> Bool {
  part.start <= hour.part.start
    and hour.part.end <= part.end
    and hour.advice is not none
    and (hour.part.end - hour.part.start) * record.interval >= 30 * 60 * 1_000_000
}

// Just going's percentage, for an hour that has advice.
pub spec fn percent_of(hour: Hour) -> Int { hour.advice?.just_going.percent else 0 }

pub spec fn is_from(rating: Rating, all: [Hour], part: Part, record: Record) -> Bool {
  any hour in all {
    counts(hour, part, record)
      and hour.begins == rating.begins
      and hour.advice?.just_going == rating.just_going
  }
}

pub fn find(all: [Hour], part: Part, record: Record) -> Change? {
  claim (result is not none) == any one in all {
    any other in all {
      counts(one, part, record)
        and counts(other, part, record)
        and percent_of(one) - percent_of(other) >= 40
    }
  }

  // Each hour is named with its own figure.
  claim if result is some(change) {
    is_from(change.best, all, part, record) and is_from(change.worst, all, part, record)
  }

  // No hour is better than the best or worse than the worst, and a tie goes to the earlier.
  claim if result is some(change) {
    every hour in all {
      if counts(hour, part, record) {
        change.worst.just_going.percent <= percent_of(hour) <= change.best.just_going.percent
          and (percent_of(hour) < change.best.just_going.percent
            or change.best.begins <= hour.begins)
          and (percent_of(hour) > change.worst.just_going.percent
            or change.worst.begins <= hour.begins)
      }
    }
  }

  ratings = all.filter_map(hour => rating_of(hour, part, record))
  best = try ratings.min_by(rating => (-rating.just_going.percent, rating.begins))
  worst = try ratings.min_by(rating => (rating.just_going.percent, rating.begins))
  if best.just_going.percent - worst.just_going.percent < least_points { return none }
  Change { best, worst }
}

fn rating_of(hour: Hour, part: Part, record: Record) -> Rating? {
  if hour.part.start < part.start or hour.part.end > part.end { return none }
  if record.whole_seconds(hour.part.end - hour.part.start) < shortest_minutes * 60 { return none }
  Rating { begins: hour.begins, just_going: (try hour.advice).just_going }
}
