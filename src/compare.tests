import ./series { Sample }

const method = Method { deep: 1000, step: 50, max_gap: 100, min_levels: 3 }

fn series_of(readings: [(Pressure, Value)]) -> Series {
  Series.of(readings.map(((pressure, value)) => Sample { pressure, value }))
}

test "profiles are compared at common levels, whatever depths each was measured at" {
  ship = series_of([(1000, 5), (1100, 4), (1200, 3)])
  probe = series_of([(990, 5.35), (1080, 4.45), (1170, 3.55)])
  expect by_pressure(ship, probe, method) == Comparison {
    matches: [
      Match { level: 1000, ship_pressure: 1000, ship: 5, probe: 5.25 },
      Match { level: 1050, ship_pressure: 1050, ship: 4.5, probe: 4.75 },
      Match { level: 1100, ship_pressure: 1100, ship: 4, probe: 4.25 },
      Match { level: 1150, ship_pressure: 1150, ship: 3.5, probe: 3.75 },
    ],
    offset: 0.25,
  }
}

test "shallow water doesn't count" {
  ship = series_of([(850, 9), (900, 9), (950, 9), (1000, 4), (1100, 4)])
  probe = series_of([(850, 20), (900, 20), (950, 20), (1000, 3.9), (1100, 3.9)])
  expect by_pressure(ship, probe, method).matches.map(found => found.level) == [1000, 1050, 1100]
  expect by_pressure(ship, probe, method).offset == -0.1
}

test "a gap in either profile leaves out its levels, and too few give no offset" {
  whole = series_of([(1000, 4), (1100, 4), (1200, 4)])
  gapped = series_of([(1000, 4), (1200, 4)])
  for comparison in [by_pressure(whole, gapped, method), by_pressure(gapped, whole, method)] {
    expect comparison.matches.map(found => found.level) == [1000, 1200]
    expect comparison.offset is none
  }
}

test "the typical offset ignores a spike" {
  expect typical([0.02, 9, 0.01]) == 0.02
  expect typical([0.02, 9, 0.01, -4]) == 0.015
  expect typical([]) is none
}

test "impossible numbers aren't values" {
  expect Quantity.salinity.value_of(34.567_89) == 34.5679
  expect Quantity.temperature.value_of(-1.9) == -1.9
  expect Quantity.salinity.value_of(-1.9) is none
  number = each(99_999.0, -999.0, 1e300, F64.nan(), F64.infinity())
  expect each(Quantity.all).value_of(number) is none
  expect pressure_of(number) is none
}

// Each level has the probe's offset, and how much deeper it was than the ship's water.
fn comparison_of(levels: [(Value, Decibars)], min_levels: LevelCount = 1) -> Comparison {
  found = levels.map(((offset, shift)) => {
    Match { level: 2000, ship_pressure: 2000 - shift, ship: 0, probe: offset }
  })

  Comparison.of(found, min_levels)
}

test "spread and shift are medians, and need an offset" {
  levels: [(Value, Decibars)] = [(0.01, -40), (0.02, -43), (0.05, 900)]
  expect (comparison_of(levels).spread(), comparison_of(levels).shift()) == (0.01, -40)
  expect (comparison_of(levels, 4).spread(), comparison_of(levels, 4).shift()) == (none, none)
}

test "a shift is rounded once, with halves to even" {
  expect comparison_of([(0, 2), (0, 3)]).shift() == 2
  expect comparison_of([(0, -3), (0, -4)]).shift() == -4
  expect comparison_of([(0, 1.49), (0, 1.5)]).shift() == 1
}
