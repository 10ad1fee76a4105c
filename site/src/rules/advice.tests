import ./trial { Tally }

fn advice_on(scores: [Score]) -> Advice? {
  advise(scores, Record { readings: [], interval: 500_000 })
}

fn scored(habit: Habit, clear: Size, caught: Size, gave_up: Size = 0, unknown: Size = 0) -> Score {
  Score { habit, tally: Tally { clear, caught, gave_up, unknown } }
}

test "waiting is only advised if it gains a whole point" {
  just_go_score = scored(:just_go, 500, 500)
  expect advice_on([just_go_score, scored(:after_set, 509, 491)])?.course == :just_go
  expect advice_on([just_go_score, scored(:after_set, 510, 490)]) == Advice {
    course: :wait,
    best: :after_set,
    with_best: Figure { percent: 51, unknown: 0, tries: 1000 },
    just_going: Figure { percent: 50, unknown: 0, tries: 1000 },
    passed_over: none,
  }
}

test "she stays ashore if one more launch is caught than clear, and goes if they're level" {
  just_go_score = scored(:just_go, 100, 900)
  expect advice_on([just_go_score, scored(:after_set, 500, 501)])?.course == :stay_ashore
  expect advice_on([just_go_score, scored(:after_set, 500, 500)])?.course == :wait
  expect advice_on([scored(:just_go, 500, 501)])?.course == :stay_ashore
  expect advice_on([scored(:just_go, 500, 500)])?.course == :just_go
}

test "a habit that gives up half the time doesn't save a hopeless day" {
  just_go_score = scored(:just_go, 9, 991)
  expect advice_on([just_go_score, scored(:flat_one, 5, 0, gave_up: 5)]) == Advice {
    course: :stay_ashore,
    best: :just_go,
    with_best: Figure { percent: 0, unknown: 0, tries: 1000 },
    just_going: Figure { percent: 0, unknown: 0, tries: 1000 },
    passed_over: (:flat_one, :gives_up),
  }

  expect advice_on([just_go_score, scored(:flat_one, 5, 0, gave_up: 4)])?.course == :wait
}

test "there's no advice without a figure for just going" {
  expect advice_on([]) is none
  expect advice_on([scored(:just_go, 0, 0), scored(:after_set, 1, 0)]) is none
}

test "a quarter of just going's tries may be unknown, and one more stops any advice" {
  (clear, waiting) = (each(0, 45), scored(:after_set, each(0, 30), 30))
  expect advice_on([scored(:just_go, clear, 45 - clear, unknown: 15), waiting]) is not none
  expect advice_on([scored(:just_go, clear, 45 - clear, unknown: 16), waiting]) is none
}

test "a habit needs launches from a quarter of its tries, and giving up is the first reason" {
  just_go_score = scored(:just_go, 30, 30)
  expect advice_on([just_go_score, scored(:flat_one, 15, 0, unknown: 45)])?.best == :flat_one
  expect advice_on([just_go_score, scored(:flat_one, 14, 0, gave_up: 13, unknown: 33)])?.passed_over
    == (:flat_one, :too_few_launches)
  expect advice_on([just_go_score, scored(:flat_one, 14, 0, gave_up: 14, unknown: 32)])?.passed_over
    == (:flat_one, :gives_up)
}
