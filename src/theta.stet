// Matches a probe's salinity with the ship's at the same potential temperature (θ). The ocean lifts
// and sinks its layers between two casts, but each layer keeps its θ.
import ./compare { Gap, Match, Method, Profile }
import ./seawater
import ./series { Amount, Decibars, Pressure, Value }

data Water { pressure: Pressure, theta: Amount, salinity: Value }

// Returns none unless the profile has both a temperature and a salinity at this pressure.
fn water_at(profile: Profile, pressure: Pressure, max_gap: Gap) -> Water? {
  temperature = try profile.temperature.value_at(pressure, max_gap)
  salinity = try profile.salinity.value_at(pressure, max_gap)
  Water { pressure, theta: seawater.theta(salinity, temperature, pressure), salinity }
}

// Whether both quantities were measured at some pressure, however shallow.
pub fn has_any(ship: Profile) -> Bool {
  ship.salinity.readings.any(reading => water_at(ship, reading.pressure, max_gap: 0) is not none)
}

// Returns the water at each pressure, from `deep` down, where both quantities were measured.
fn points_of(ship: Profile, deep: Pressure) -> List<Water> {
  ship.salinity.readings.filter_map(reading => {
    if reading.pressure >= deep { water_at(ship, reading.pressure, max_gap: 0) } else { none }
  })
}

// Returns the water with this θ, on the line between two points.
fn interpolate(above: Water, below: Water, theta: Amount) -> Water {
  require above.theta < theta < below.theta or below.theta < theta < above.theta

  // The whole sum is rounded, and not its change from `above`, so that halves go to even.
  (upper, lower) = ((below.theta - theta).abs().units, (theta - above.theta).abs().units)
  pressure = Decibars.units(above.pressure.units * upper + below.pressure.units * lower)
  salinity = Amount.units(above.salinity.units * upper + below.salinity.units * lower)
  Water {
    pressure: pressure.div(upper + lower, :half_even),
    theta,
    salinity: salinity.div(upper + lower, :half_even),
  }
}

// Looks for a θ at one point, and between it and the next.
fn find_at(points: [Water], at: Size, theta: Amount, max_gap: Gap) -> Water? {
  require at < points.size

  above = points[at]
  if above.theta == theta { return above }
  below = try points.get(at + 1)
  if not (min(above.theta, below.theta) < theta < max(above.theta, below.theta)) { return none }
  if below.pressure - above.pressure > max_gap { return none }
  interpolate(above, below, theta)
}

// Water can get warmer with depth, so a θ may be in several places. This returns the nearest to the
// probe's water, or the shallower of two.
fn nearest(points: [Water], water: Water, max_gap: Gap, max_shift: Gap) -> Water? {
  // A cast has thousands of points, so only those in range are tried, and the one above them.
  first = points.partition_point(point => water.pressure - point.pressure > max_shift)
  end = points.partition_point(point => point.pressure - water.pressure <= max_shift)
  var places = List<Water>()
  for at in max(first - 1, 0)..end {
    if find_at(points, at, water.theta, max_gap) is some(place) { places.push(place) }
  }

  best = try places.min_by(place => ((place.pressure - water.pressure).abs(), place.pressure))
  if (best.pressure - water.pressure).abs() <= max_shift { best } else { none }
}

// Returns both salinities for each common level that has a match, from the top down.
pub fn matches(ship: Profile, probe: Profile, method: Method, max_shift: Gap) -> List<Match> {
  var found = List<Match>()
  bottom = probe.salinity.readings.last() else return found
  points = points_of(ship, method.deep)
  for units in method.deep.units..=bottom.pressure.units by method.step.units {
    level: Pressure = Decibars.units(units)
    water = water_at(probe, level, method.max_gap) else continue
    place = nearest(points, water, method.max_gap, max_shift) else continue
    found.push(Match {
      level,
      ship_pressure: place.pressure,
      ship: place.salinity,
      probe: water.salinity,
    })
  }

  found
}
