// Tries a habit on a record: once from a given arrival, or over and over for a score.
import ./habits { Watcher }
import ./launch
import ./waves { Wave }

// `need` is how long it takes to get clear, and `patience` is how long anyone will wait.
pub data Timing { need: Size, patience: Size } where need > 0 and patience > 0

pub type Outcome = clear | caught | gave_up | unknown

pub data Attempt { outcome: Outcome, launched_at: Int? = none }

// If the record has a hole while she's waiting, there's no telling what she saw or did.
pub fn attempt(watcher: Watcher, all: [Wave], arrival: Size, timing: Timing) -> Attempt {
  proved require waves.are_in_order(all)
  spec chosen = watcher.launch_time(all, arrival, arrival + timing.patience)
  spec saw_it_all = every at in arrival..(chosen else arrival + timing.patience) {
    waves.is_in_a_wave(all, at)
  }

  claim result.launched_at == if saw_it_all { chosen } else { none }
  claim (result.outcome == :gave_up) == (saw_it_all and chosen is none)
  claim (result.outcome == :clear)
    == (result.launched_at is some(time)
      and launch.judge(all, watcher.limit, time, time + timing.need) == :clear)
  claim (result.outcome == :caught)
    == (result.launched_at is some(time)
      and launch.judge(all, watcher.limit, time, time + timing.need) == :caught)

  deadline = arrival + timing.patience
  decision = watcher.launch_time(all, arrival, deadline)
  waited_until = decision else deadline
  if waited_until > arrival and not launch.is_recorded(all, arrival, waited_until) {
    return Attempt { outcome: :unknown }
  }

  time = decision else return Attempt { outcome: :gave_up }
  outcome: Outcome = match launch.judge(all, watcher.limit, time, time + timing.need) {
    :clear => :clear
    :caught => :caught
    :unknown => :unknown
  }

  Attempt { outcome, launched_at: time }
}

// `waited` adds up the waits before the launches that were clear or caught.
pub data Tally {
  clear: Int = 0,
  caught: Int = 0,
  gave_up: Int = 0,
  unknown: Int = 0,
  waited: Int = 0,
}

pub fn Tally.launches(self) -> Int { @clear + @caught }

// It rounds down, so 100% means that no launch was caught.
pub fn Tally.percent_clear(self) -> Int? {
  if @launches() == 0 { return none }
  @clear * 100 / @launches()
}

pub fn Tally.mean_wait(self) -> Int? {
  if @launches() == 0 { return none }
  @waited / @launches()
}

pub fn tally(watcher: Watcher, all: [Wave], arrivals: [Size], timing: Timing) -> Tally {
  proved require waves.are_in_order(all)
  claim result.clear + result.caught + result.gave_up + result.unknown == arrivals.size

  var sums = Tally {}
  for arrival in arrivals {
    tried = attempt(watcher, all, arrival, timing)
    match tried.outcome {
      :clear => sums.clear += 1
      :caught => sums.caught += 1
      :gave_up => sums.gave_up += 1
      :unknown => sums.unknown += 1
    }

    if tried.outcome != :unknown and tried.launched_at is some(time) {
      sums.waited += time - arrival
    }
  }

  sums
}
