// The stretch of a record that a chart shows. It's measured in readings, and may start between two.
import ../rules/record { Record }

pub data Frame { start: F64, span: F64 }

// A frame of `span` readings that's as near to centred on `middle` as the record's ends allow.
pub fn around(middle: F64, span: Int, size: Int) -> Frame {
  shown = F64(max(min(span, size), 1))
  Frame { start: (middle - shown / 2.0).clamp(0.0, max(F64(size) - shown, 0.0)), span: shown }
}

pub fn Frame.end(self) -> F64 { @start + @span }

// The readings to draw are those from `first` up to `past`, which reach just beyond each edge.
pub fn Frame.first(self) -> Int { @start.floor().to_int_clamped(0) }

pub fn Frame.past(self) -> Int { @end().ceil().to_int_clamped(0) + 1 }

pub fn Frame.overlaps(self, from: Int, to: Int) -> Bool { @start < F64(to) and F64(from) < @end() }

// How far across the chart a position is, in percent.
pub fn Frame.across(self, at: F64) -> F64 { ((at - @start) / @span * 100.0).round_to(3) }

// The left edge and the width, in percent, of as much of a stretch as is in the frame.
pub fn Frame.place(self, from: Int, to: Int) -> (F64, F64) {
  (left, right) = (@across(F64(from)).clamp(0.0, 100.0), @across(F64(to)).clamp(0.0, 100.0))
  (left, (right - left).round_to(3))
}

// The reading that's this fraction of the way across.
pub fn Frame.reading_at(self, fraction: F64) -> Int {
  (@start + fraction.clamp(0.0, 1.0) * @span).round().to_int_clamped(0)
}

pub data Tick { key seconds: Int, across: F64 }

const tick_minutes: List<Int> = [1, 2, 5, 10, 15, 30, 60, 120, 180, 360, 720]

// Round times on the record's clock, of which there are at most six or so.
pub fn Frame.ticks(self, record: Record) -> List<Tick> {
  seconds_each = record.seconds(1)
  from = F64(record.clock_start) + @start * seconds_each
  length = @span * seconds_each
  step = 60 * (tick_minutes.first_where(minutes => F64(minutes) * 360.0 >= length) else 1440)
  first = from.ceil().to_int_clamped(0).ceil_div(step) * step
  var found = List<Tick>()
  for seconds in first..=(from + length).floor().to_int_clamped(0) by step {
    found.push(Tick { seconds, across: @across(F64(seconds - record.clock_start) / seconds_each) })
  }

  found
}
