import ./trial { Tally }

fn scored(habit: Habit, clear: Size, caught: Size, gave_up: Size = 0) -> Score {
  Score { habit, tally: Tally { clear, caught, gave_up } }
}

test "waiting is only advised if it gains a whole point" {
  rash = scored(:just_go, 500, 500)
  expect advise([rash, scored(:after_set, 509, 491)])?.course == :just_go
  expect advise([rash, scored(:after_set, 510, 490)])
    == Advice { course: :wait, best: :after_set, percent: 51, without_waiting: 50, shy: none }
}

test "a habit that gives up half the time doesn't save a hopeless day" {
  rash = scored(:just_go, 9, 991)
  expect advise([rash, scored(:flat_one, 5, 0, gave_up: 5)]) == Advice {
    course: :stay_ashore,
    best: :just_go,
    percent: 0,
    without_waiting: 0,
    shy: :flat_one,
  }

  expect advise([rash, scored(:flat_one, 5, 0, gave_up: 4)])?.course == :wait
}

test "there's no advice without a figure for just going" {
  expect advise([]) is none
  expect advise([scored(:just_go, 0, 0), scored(:after_set, 1, 0)]) is none
}
