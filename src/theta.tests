import ./series { Sample, Series }

const method = Method { deep: 1000, step: 10, max_gap: 100, min_levels: 1 }

fn water(pressure: Pressure, theta: Amount, salinity: Value = 34.5) -> Water {
  Water { pressure, theta, salinity }
}

// Each row has a pressure, a temperature and a salinity.
fn profile_of(rows: [(Pressure, Value, Value)]) -> Profile {
  Profile {
    temperature: Series.of(rows.map(((pressure, value, _)) => Sample { pressure, value })),
    salinity: Series.of(rows.map(((pressure, _, value)) => Sample { pressure, value })),
  }
}

test "between two points, salinity and pressure are linear in θ" {
  points = [water(1000, 4, 34.5), water(1100, 3, 34.6)]
  expect nearest(points, water(1060, 3.75), 100, 250) == water(1025, 3.75, 34.525)
}

test "nothing is extrapolated" {
  points = [water(1000, 4), water(1100, 3)]
  expect nearest(points, water(1050, each(4.0001, 2.9999)), 100, 250) is none
  expect nearest([], water(1050, 4), 100, 250) is none
}

test "an oversized gap has no match, but the points at its edges do" {
  points = [water(1000, 4), water(1100.01, 3)]
  expect nearest(points, water(1050, 3.5), 100, 250) is none
  expect nearest(points, water(1050, 3.5), 100.01, 250) == water(1050, 3.5)
  expect nearest(points, water(1050, 4), 100, 250) == points[0]
  expect nearest(points, water(1050, 3), 100, 250) == points[1]
}

test "of several places the nearest is the match, and the shallower of two that tie" {
  points = [water(1000, 3, 34.5), water(1100, 2, 34.6), water(1200, 3, 34.7)]
  expect nearest(points, water(1100, 2.5), 100, 250) == water(1050, 2.5, 34.55)
  expect nearest(points, water(1100.01, 2.5), 100, 250) == water(1150, 2.5, 34.65)
}

test "where θ doesn't change, it's found at the points and not between them" {
  points = [water(1000, 3, 34.5), water(1100, 3, 34.6)]
  expect nearest(points, water(1050, 3), 100, 250) == points[0]
  expect nearest(points, water(1060, 3), 100, 250) == points[1]
}

test "of two places that round to one pressure, the upper is the match" {
  points = [water(1099, 4, 30), water(1100, 2, 34.6), water(1101, 4, 40)]
  expect nearest(points, water(each(1090, 1110), 2.0001), 100, 250) == water(1100, 2.0001, 34.5998)
}

test "a match may be as far away as the limit, and no further" {
  points = [water(1000, 5), water(1400, 4), water(1500, 3), water(2000, 2)]
  expect nearest(points, water(each(1200, 1700), 3.5), 100, 250) == water(1450, 3.5)
  expect nearest(points, water(each(1199.99, 1700.01), 3.5), 100, 250) is none
  expect nearest(points, water(1450, 3.5), 100, 0) == water(1450, 3.5)
}

test "halves go to even" {
  expect interpolate(water(1000.01, 4, 34.5001), water(1000.02, 3, 34.5002), 3.5)
    == water(1000.02, 3.5, 34.5002)
  expect interpolate(water(1000.01, 3, 34.5001), water(1000.04, 4, 34.5), 3.5)
    == water(1000.02, 3.5, 34.5)
}

test "the ship has a point only where it's deep, and has a good reading of both" {
  var ship = profile_of([(990, 4, 34.5), (1000, 4, 34.5), (1013, 4, 34.5), (1030, 4, 34.5)])
  ship.temperature = Series.of(ship.temperature.readings + [Sample { pressure: 1005, value: 4 }])
  ship.salinity = Series.of(ship.salinity.readings + [Sample { pressure: 1020, value: 34.5 }])
  expect points_of(ship, 1000).map(point => point.pressure) == [1000, 1013, 1030]
}

test "a level is matched with the ship's water of its θ, wherever that is" {
  ship = profile_of([(1000, 3, 34.5), (1100, 2, 34.6), (1200, 3, 34.7)])
  probe = profile_of([(1020, 2.5, 34.6), (1140, 2.5, 34.6)])
  expect matches(ship, probe, method, 250).map(found => (found.level, found.offset()))
    == [(1020, 0.0502), (1140, -0.0501)]
}

test "water that the ship only met above --deep has no match" {
  ship = profile_of([(950, 5, 34.4), (1010, 4, 34.5), (1100, 3, 34.6)])
  expect matches(ship, profile_of([(1000, 4.05, 34.5)]), method, 250).is_empty()
}
