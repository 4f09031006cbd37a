fn good(pressure: Pressure, value: Value) -> Sample { Sample { pressure, value } }

fn flagged(pressure: Pressure, value: Value) -> Sample {
  Sample { pressure, value, is_flagged: true }
}

// Writes each reading as its pressure and its value, as in "1000:5.25 1100:4.5".
pub fn readings(series: Series) -> Text {
  series.readings.map(reading => "{F64(reading.pressure)}:{F64(reading.value)}").join(" ")
}

test "a value between two readings is on the line between them" {
  series = Series.of([good(1100, 3), good(1000, 4)])
  expect series.value_at(1000, 100) == 4
  expect series.value_at(1025, 100) == 3.75
  expect series.value_at(1100, 100) == 3
}

test "there's no value beyond the measured depths" {
  series = Series.of([good(1000, 4), good(1010, 3)])
  expect series.value_at(999.99, 100) is none
  expect series.value_at(1010.01, 100) is none
  expect Series.of([]).value_at(1000, 100) is none
}

test "a gap may be as wide as the limit, and no wider" {
  series = Series.of([good(1000, 4), good(1100.01, 3)])
  expect series.value_at(1050, 100) is none
  expect series.value_at(1050, 100.01) == 3.5
  expect series.value_at(1000, 100) == 4  // A reading at the edge of a gap is still a reading.
}

test "a flagged reading leaves a gap" {
  series = Series.of([good(1000, 4), flagged(1060, 30), good(1120, 3), flagged(1130, 3)])
  expect series.value_at(1060, 100) is none
  expect series.value_at(1060, 120) == 3.5
  expect series.value_at(1125, 120) is none
}

test "the first good reading at a pressure counts, from either side" {
  series = Series.of([flagged(10, 9), good(10, 2), good(20, 4), good(10, 7), good(0, 0)])
  expect series.readings == [good(0, 0), good(10, 2), good(20, 4)]
}

test "flagged samples change nothing" (samples: List<Sample>, noise: List<Sample>) {
  all_flagged = noise.map(sample => flagged(sample.pressure, sample.value))
  expect Series.of(all_flagged + samples + all_flagged) == Series.of(samples)
}
