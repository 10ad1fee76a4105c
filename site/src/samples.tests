// The records that the page's tests open, and the seas that they're made from.
import math { tau }

// The heights of five minutes of ten-second waves, in centimetres. The 0 is ten seconds that are
// missing. The waves at each end and on each side of the gap are incomplete, which leaves these
// spells:
//
//     lull 10-30, set 30-60, lull 60-120, set 120-130, lull 130-150, set 150-170, lull 170-200,
//     lull 230-280, set 280-290
pub const lesson: List<Int> = [
  50, 60, 70, 130, 160, 120, 80, 40, 50, 60, 70, 90, 110, 60, 70,
  140, 150, 90, 60, 50, 60, 0, 50, 60, 70, 80, 30, 60, 180, 50,
]

// Two readings a second from 9:00:00, on a rising tide, so that a count of readings can't pass for
// a count of seconds. Each wave has its crest after two seconds. It's half a centimetre short, so
// that it's shown as its height in the list once it has been rounded up.
pub fn record_of(heights: [Int]) -> Text {
  crest = [0.4, 0.6, 0.8, 0.9, 1.0, 0.9, 0.8, 0.6, 0.5, 0.4]
  var text = "time,height\n"
  for at in 0..heights.size * 20 {
    if heights[at / 20] == 0 { continue }
    half = (F64(heights[at / 20]) - 0.5) / if at % 20 < 10 { 200.0 } else { -200.0 }
    level = 2.0 + F64(at) * 0.0001 + half * crest[at % 10]
    clock = "09:{(at / 120).zero_pad(2)}:{(at / 2 % 60).zero_pad(2)}.{at % 2 * 5}"
    text.add("{clock},{level.to_fixed(4)}\n")
  }

  text
}

// The level of ten-second waves that are `height` metres high, about a mean of 2 m. It's to the
// millimetre.
pub fn level_of(height: F64, second: F64) -> F64 {
  (2.0 + height / 2.0 * (tau * second / 10.0).sin()).round_to(3)
}

// In every 100 s, seven waves are small and then three are big.
fn is_in_a_set(second: Int) -> Bool { second % 100 >= 70 }

// The height of the usual waves.
fn usual_height(second: Int) -> F64 {
  if is_in_a_set(second) { 1.5 } else { 0.7 }
}

pub fn usual_level(second: F64) -> F64 { level_of(usual_height(second.to_int_clamped()), second) }

// Every 200 s has a small set with a short lull behind it, and then a big set with a long one.
pub fn two_kinds_of_set(second: Int) -> F64 {
  match second % 200 {
    0..=19 | 80..=89 => 1.2
    50..=79 => 2.0
    else => 0.7
  }
}

pub fn clock_of(second: Int) -> Text {
  "{(second / 3600 % 24).zero_pad(2)}:{(second / 60 % 60).zero_pad(2)}:{(second % 60).zero_pad(2)}"
}

// The seconds since midnight of a time such as "8:00:40" or "23:59:59.5".
fn seconds_of(clock: Str) -> F64 {
  [hours, minutes, seconds] = clock.split(':').list().filter_map(part => part.to_float())
    else panic("a time has three numbers")
  (hours * 60.0 + minutes) * 60.0 + seconds
}

// Three hours of ten-second waves, read twice a second from 2 s past `first_hour`. `height` gives
// their metres at each second from that hour. The heights are blank from the first time in `blank`
// until the second, and `last` ends the record early, with a reading at that time.
pub fn morning(
  height: fn(Int) -> F64,
  first_hour: Int = 7,
  blank: (Str, Str)? = none,
  last: Str? = none,
) -> Text {
  lost = blank.map(((from, to)) => (half_seconds(from, first_hour), half_seconds(to, first_hour)))
  count = last.map(clock => half_seconds(clock, first_hour) + 1) else (3 * 7200)
  var text = ""
  for at in 4..count {
    is_lost = lost is some((from, to)) and from <= at < to
    level = if is_lost { "" } else { level_of(height(at / 2), F64(at) / 2.0).to_fixed(3) }
    text.add("{clock_of(first_hour * 3600 + at / 2)}.{at % 2 * 5},{level}\n")
  }

  text
}

// How many half seconds it is from `hour` to the next time that the clock says this.
fn half_seconds(clock: Str, hour: Int) -> Int {
  ((seconds_of(clock) * 2.0).to_int_clamped() - hour * 7200).floor_mod(24 * 7200)
}

// A morning whose waves are all 0.7 m in the first hour, the usual ones in the second, and all 1.5
// m in the third.
pub fn building_sea(first_hour: Int = 7, blank: (Str, Str)? = none, last: Str? = none) -> Text {
  morning(
    second => if second < 3600 { 0.7 } else if second < 7200 { usual_height(second) } else { 1.5 },
    first_hour,
    blank,
    last,
  )
}

// What a gauge reads from 2 s to 602 s, with its times in seconds. Each habit has 61 tries in it.
// `level` gives the reading at each time, or none if that one is lost. `last` ends it sooner.
pub fn ten_minutes(level: fn(F64) -> F64?, per_second: Int = 2, last: Int = 602) -> Text {
  lines = List.filled_by((last - 2) * per_second + 1, at => {
    second = F64(2000 + at * 1000 / per_second) / 1000.0
    "{second},{level(second).map(metres => metres.to_fixed(3)) else ""}"
  })

  lines.join("\n")
}

// The lines of a record of the usual waves, with a time of day in whole seconds on each.
pub fn by_the_clock(first: Str, last: Str, seconds_apart: Int) -> List<Text> {
  var lines = List<Text>()
  for second in seconds_of(first).to_int_clamped()..=seconds_of(last)
      .to_int_clamped() by seconds_apart {
    lines.push("{clock_of(second)},{usual_level(F64(second)).to_fixed(3)}")
  }

  lines
}

// The lines of a record of square ten-second waves about a level of 2 m, which are 1.5 m high in
// the sets and 0.5 m between them. `line` writes a reading, given its milliseconds and centimetres.
// It takes 2,402 readings to show ten minutes, since the steadied water only ends the last wave at
// the reading after 600 s.
pub fn square_waves(
  line: fn(Int, Int) -> Text,
  count: Int = 2402,
  per_second: Int = 4,
) -> List<Text> {
  List.filled_by(count, at => {
    second = at / per_second
    half = if is_in_a_set(second) { 75 } else { 25 }
    line(at * 1000 / per_second, if second % 10 < 5 { 200 + half } else { 200 - half })
  })
}

// The reading of a gauge that loses every level above 2.6 m, which is the crest of every big wave.
pub fn without_crests(level: F64) -> F64? {
  if level > 2.6 { none } else { level }
}

// The usual waves, whose readings at 25 a second are 3 cm too high and too low by turns.
pub fn flickering(second: F64) -> F64 {
  usual_level(second) + if (second * 25.0).round().to_int_clamped() % 2 == 0 { 0.03 } else { -0.03 }
}
