import ./sea { Sea }

test "a seed always gives the same record, and another seed gives another" {
  expect simulate(:wind_chop, 1) == simulate(:wind_chop, 1)
  expect simulate(:wind_chop, 1) != simulate(:wind_chop, 2)
}

test "the waves that are cut from a simulated swell have the height and period that it was given" {
  sea = Sea(simulate(:groundswell, 1))
  expect sea.overall_size() is some(height) and 1250 < height < 1450
  expect sea.mean_period() is some(period) and 11.0 < period < 13.5
  expect sea.record.gap_count() == 0
}

test "the gale builds, and its gauge drops out four times" {
  sea = Sea(simulate(:rising_gale, 1))
  early = sea.waves[..200].sum(wave => wave.height)
  late = sea.waves[sea.waves.size - 200..].sum(wave => wave.height)
  expect late > early * 3 / 2
  expect sea.record.gap_count() == 4
}
