import ./advice { Advice }

const each_second = Record { readings: [], interval: 1_000_000 }

fn seconds(start: Size, end: Size) -> Part { Part { from: start, to: end, start, end } }

// Hours from midnight in which just going does this well, or which have no advice. The record ends
// `last` seconds into the last of them.
fn day(percents: [Int?], last: Size = 3600) -> List<Hour> {
  List.filled_by(percents.size, i => Hour {
    begins: i * 3600,
    part: seconds(i * 3600, i * 3600 + if i == percents.size - 1 { last } else { 3600 }),
    waves: 0,
    big_waves: 0,
    highest: none,
    long_lulls: 0,
    scores: [],
    advice: percents[i].map(percent => Advice {
      course: :wait,
      best: :after_set,
      with_best: Figure { percent: 100, unknown: 0, tries: 360 },
      just_going: Figure { percent, unknown: 0, tries: 360 },
      passed_over: none,
    }),
  })
}

// The best hour and the worst.
fn named(all: [Hour], part: Part = seconds(0, 86_400)) -> (Int, Int)? {
  find(all, part, each_second).map(it => (it.best.begins / 3600, it.worst.begins / 3600))
}

test "forty points is a change, and thirty-nine isn't" {
  expect named(day([50, 30, 70])) == (2, 1) and named(day([50, 31, 70])) is none
  expect named(day([])) is none and named(day([100])) is none
}

test "a tie goes to the earlier hour" { expect named(day([50, 10, 90, 10, 90])) == (2, 1) }

test "an hour counts if it has advice, spans thirty minutes, and is all in the part" {
  expect named(day([90, none, 80])) is none
  expect named(day([90, 10], last: 1800)) == (0, 1) and named(day([90, 10], last: 1799)) is none
  all = day([100, 60, 20, 0])
  expect named(all, seconds(3600, 10_800)) == (1, 2) and named(all, seconds(1, 14_399)) == (1, 2)
}
