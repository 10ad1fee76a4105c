// Tries a habit on a record: once from a given arrival, or over and over for a score.
import ./habits { Count, Watcher }
import ./launch
import ./sea_size
import ./waves { Wave }

// `need` is how long it takes to get clear, and `patience` is how long anyone will wait.
pub data Timing { need: Size, patience: Size } where need > 0 and patience > 0

pub type Outcome = clear | caught | gave_up | unknown

pub data Attempt { outcome: Outcome, launched_at: Int? = none }

// If the record has a hole while she's waiting, there's no telling what she saw or did.
pub fn attempt(
  watcher: Watcher,
  all: [Wave],
  sizes: [Int],
  arrival: Size,
  timing: Timing,
) -> Attempt {
  proved require waves.are_in_order(all) and sea_size.are_sizes_of(sizes, all)
  spec chosen = watcher.launch_time(all, sizes, arrival, arrival + timing.patience)
  spec saw_it_all = every at in arrival..(chosen else arrival + timing.patience) {
    waves.is_in_a_wave(all, at)
  }

  claim result.launched_at == if saw_it_all { chosen } else { none }
  claim (result.outcome == :gave_up) == (saw_it_all and chosen is none)
  claim (result.outcome == :clear)
    == (result.launched_at is some(time)
      and launch.judge(all, watcher.limit, time, time + timing.need) == :clear)
  claim (result.outcome == :caught)
    == (result.launched_at is some(time)
      and launch.judge(all, watcher.limit, time, time + timing.need) == :caught)

  deadline = arrival + timing.patience
  decision = watcher.launch_time(all, sizes, arrival, deadline)
  waited_until = decision else deadline
  if waited_until > arrival and not launch.is_recorded(all, arrival, waited_until) {
    return Attempt { outcome: :unknown }
  }

  time = decision else return Attempt { outcome: :gave_up }
  outcome: Outcome = match launch.judge(all, watcher.limit, time, time + timing.need) {
    :clear => :clear
    :caught => :caught
    :unknown => :unknown
  }

  Attempt { outcome, launched_at: time }
}

// From the same arrival, waiting for a big set only goes if going after any set has gone by then.
pub proof fn a_big_set_is_never_sooner(
  limit: Int,
  count: Count,
  all: [Wave],
  sizes: [Int],
  arrival: Size,
  timing: Timing,
) {
  require waves.are_in_order(all) and sea_size.are_sizes_of(sizes, all)

  spec choosy = attempt(Watcher { habit: :big_set, limit, count }, all, sizes, arrival, timing)
  spec eager = attempt(Watcher { habit: :after_set, limit, count }, all, sizes, arrival, timing)
  claim if choosy.launched_at is some(time) { eager.launched_at is some(sooner) and sooner <= time }
}

// `waited` adds up the waits before the launches that were clear or caught.
pub data Tally {
  clear: Size = 0,
  caught: Size = 0,
  gave_up: Size = 0,
  unknown: Size = 0,
  waited: Size = 0,
}

pub fn Tally.launches(self) -> Int { @clear + @caught }

pub fn Tally.tries(self) -> Int { @clear + @caught + @gave_up + @unknown }

// It rounds down, so 100% means that no launch was caught.
pub fn Tally.percent_clear(self) -> Int? {
  spec known = @clear + @caught
  claim (result is none) == (known == 0)
  claim if result is some(percent) { percent * known <= @clear * 100 < (percent + 1) * known }
  claim (result == 100) == (@clear > 0 and @caught == 0)

  if @launches() == 0 { return none }
  @clear * 100 / @launches()
}

pub fn Tally.mean_wait(self) -> Int? {
  spec known = @clear + @caught
  claim (result is none) == (known == 0)
  claim if result is some(wait) { wait * known <= @waited < (wait + 1) * known }

  if @launches() == 0 { return none }
  @waited / @launches()
}

// How long she waited, if she made a launch whose end is known.
pub spec fn counted_wait(tried: Attempt, arrival: Int) -> Int {
  if tried.outcome is :clear | :caught and tried.launched_at is some(time) {
    time - arrival
  } else {
    0
  }
}

pub fn tally(
  watcher: Watcher,
  all: [Wave],
  sizes: [Int],
  arrivals: [Size],
  timing: Timing,
) -> Tally {
  proved require waves.are_in_order(all) and sea_size.are_sizes_of(sizes, all)
  claim result.clear + result.caught + result.gave_up + result.unknown == arrivals.size
  claim result.clear
    == arrivals.count(at => attempt(watcher, all, sizes, at, timing).outcome == :clear)
  claim result.caught
    == arrivals.count(at => attempt(watcher, all, sizes, at, timing).outcome == :caught)
  claim result.gave_up
    == arrivals.count(at => attempt(watcher, all, sizes, at, timing).outcome == :gave_up)
  claim result.unknown
    == arrivals.count(at => attempt(watcher, all, sizes, at, timing).outcome == :unknown)
  claim result.waited
    == arrivals.sum(at => counted_wait(attempt(watcher, all, sizes, at, timing), at))
  claim if watcher.habit == :just_go { result.gave_up == 0 }

  var sums = Tally {}
  for done, arrival in arrivals {
    // Without this, the proof takes a long search.
    invariant sums.waited
      == arrivals[..done].sum(at => counted_wait(attempt(watcher, all, sizes, at, timing), at))

    tried = attempt(watcher, all, sizes, arrival, timing)
    match tried.outcome {
      :clear => sums.clear += 1
      :caught => sums.caught += 1
      :gave_up => sums.gave_up += 1
      :unknown => sums.unknown += 1
    }

    if tried.outcome != :unknown and tried.launched_at is some(time) {
      sums.waited += time - arrival
    }
  }

  sums
}
