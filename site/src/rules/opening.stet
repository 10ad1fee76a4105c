// Takes a record from its text to its waves, or says why it can't be opened.
import ./faithful
import ./pasted
import ./problem { Problem }
import ./record { NominalInterval, micros_per_second }
import ./rows { Unit }
import ./sea { Sea }

// `per_second` is only used if the text has no times.
pub fn sea_of(text: Str, unit: Unit, per_second: F64?) -> Sea fails Problem {
  claim if succeeds { faithful.is_record_of(result.record, rows.parse(text, unit)) }
  claim if succeeds { not result.waves.is_empty() }

  found = pasted.read(text, unit, interval_of(per_second))
  opened = Sea(found.record)
  if opened.waves.is_empty() { fail Problem.no_wave(found.has_doubtful_gaps) }
  opened
}

fn interval_of(rate: F64?) -> NominalInterval? {
  NominalInterval.of(try (F64(micros_per_second) / (try rate)).round().to_int())
}
