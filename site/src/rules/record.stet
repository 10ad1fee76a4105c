// A record of water height, and the conversions between its readings and real time.

pub const micros_per_second = 1_000_000
pub const seconds_per_day = 86_400

// The time between a gauge's readings, in microseconds. More than two seconds can't show a wave's
// shape.
pub type NominalInterval = Int where 20_000 <= it <= 2_000_000

// Wobbling times, or a clock that's a little off, can put a gauge at either limit just past it. So
// this allows a thousandth.
pub type Interval = Int where 19_980 <= it <= 2_002_000

// The most readings that a record can have, counting the gaps. That's a little over a day, at
// four readings a second.
pub const most_readings = 400_000

pub fn interval_near(micros: Int) -> NominalInterval? {
  claim (result is none) == (micros < 19_980 or micros > 2_002_000)
  claim if 20_000 <= micros <= 2_000_000 { result == micros }

  nearest = micros.clamp(20_000, 2_000_000)
  if (micros - nearest).abs() > nearest / 1000 { return none }
  nearest
}

pub data Record {
  // The height of the water in millimetres, or none where a reading is missing.
  readings: List<Int?>,
  interval: Interval,
  // What the clock said at the first reading, in seconds since midnight.
  clock_start: Int = 0,
}

// `count` readings last this long, and one fewer wouldn't.
pub spec fn Record.just_covers(self, count: Int, seconds: Int) -> Bool {
  (count - 1) * @interval < seconds * micros_per_second <= count * @interval
}

// The fewest readings that last this long. It rounds up, so a paddler is never left short of time.
pub fn Record.readings_in(self, seconds: Size) -> Size {
  claim result * @interval >= seconds * micros_per_second
  claim (result - 1) * @interval < seconds * micros_per_second

  (seconds * micros_per_second).ceil_div(@interval)
}

// The most readings that fit in this time.
pub fn Record.readings_within(self, seconds: Size) -> Size {
  claim result * @interval <= seconds * micros_per_second < (result + 1) * @interval

  seconds * micros_per_second / @interval
}

// How long this many readings last. It rounds down, so a lull never sounds longer than it is.
pub fn Record.whole_seconds(self, count: Int) -> Int {
  claim result * micros_per_second <= count * @interval < (result + 1) * micros_per_second

  (count * @interval).floor_div(micros_per_second)
}

// A lull that's shown as 45 s is long enough for someone who needs 45 s, and one shown as 44 s
// isn't.
pub proof fn the_roundings_agree(record: Record, count: u32, needed: u32) {
  claim (record.whole_seconds(count) >= needed) == (count >= record.readings_in(needed))
}

// What the page's clock says at a reading, in seconds since the first day's midnight.
pub fn Record.clock_at(self, at: Int) -> Int { @clock_start + @whole_seconds(at) }

// How many of the clock's days have a reading.
pub fn Record.day_count(self) -> Int { @clock_at(@readings.size - 1) / seconds_per_day + 1 }

// The day, counted from 1, and the seconds into it. If the record ends at a midnight, that's 24:00
// on its last day.
pub fn Record.day_and_time(self, seconds: Int) -> (Int, Int) {
  day = min(seconds / seconds_per_day + 1, @day_count())
  (day, seconds - (day - 1) * seconds_per_day)
}

pub fn Record.seconds(self, count: Int) -> F64 { F64(count * @interval) / F64(micros_per_second) }

// The number of separate stretches of missing readings.
pub fn Record.gap_count(self) -> Int {
  var count = 0
  for at, reading in @readings {
    if reading is none and (at == 0 or @readings[at - 1] is not none) { count += 1 }
  }

  count
}
