// Matches a probe's salinity with the ship's at the same potential temperature (θ). The ocean lifts
// and sinks its layers between two casts, but each layer keeps its θ.
import ./compare { Gap, Match, Method, Profile }
import ./seawater
import ./series { Amount, Decibars, Pressure, Value }

data Water { pressure: Pressure, theta: Amount, salinity: Value }

spec fn has_both_around(profile: Profile, pressure: Pressure, max_gap: Gap) -> Bool {
  profile.temperature.covers(pressure, max_gap) and profile.salinity.covers(pressure, max_gap)
}

// Returns none unless the profile has both a temperature and a salinity at this pressure.
fn water_at(profile: Profile, pressure: Pressure, max_gap: Gap) -> Water? {
  claim (result is not none) == has_both_around(profile, pressure, max_gap)
  claim if result is some(water) { water.pressure == pressure }

  temperature = try profile.temperature.value_at(pressure, max_gap)
  salinity = try profile.salinity.value_at(pressure, max_gap)
  Water { pressure, theta: seawater.theta(salinity, temperature, pressure), salinity }
}

// Whether both quantities have a good reading at this pressure.
spec fn has_both(ship: Profile, pressure: Pressure) -> Bool {
  ship.temperature.readings.any(reading => reading.pressure == pressure)
    and ship.salinity.readings.any(reading => reading.pressure == pressure)
}

// Whether this water comes from a good reading of each quantity, at its own pressure.
spec fn is_measured(ship: Profile, water: Water) -> Bool {
  any temperature in ship.temperature.readings {
    any salinity in ship.salinity.readings {
      temperature.pressure == water.pressure
        and salinity.pressure == water.pressure
        and water.salinity == salinity.value
        and water.theta == seawater.theta(salinity.value, temperature.value, water.pressure)
    }
  }
}

spec fn is_top_down(points: [Water]) -> Bool {
  every lower in 0..points.size {
    every upper in 0..lower { points[upper].pressure < points[lower].pressure }
  }
}

// Whether there's a point at this pressure, or one on each side of it, at most `max_gap` apart.
spec fn is_spanned(points: [Water], pressure: Pressure, max_gap: Gap) -> Bool {
  any above in points {
    any below in points {
      above.pressure <= pressure <= below.pressure and below.pressure - above.pressure <= max_gap
    }
  }
}

// Whether both quantities were measured at some pressure, however shallow.
pub fn has_any(ship: Profile) -> Bool {
  claim result == any reading in ship.salinity.readings { has_both(ship, reading.pressure) }

  ship.salinity.readings.any(reading => water_at(ship, reading.pressure, max_gap: 0) is not none)
}

// Returns the water at each pressure, from `deep` down, where both quantities were measured.
fn points_of(ship: Profile, deep: Pressure) -> List<Water> {
  claim every point in result { point.pressure >= deep and is_measured(ship, point) }
  claim every pressure: Pressure {
    if pressure >= deep and has_both(ship, pressure) {
      result.any(point => point.pressure == pressure)
    }
  }

  claim is_top_down(result)
  claim every pressure: Pressure {
    every max_gap: Gap {
      if is_spanned(result, pressure, max_gap) {
        pressure >= deep and has_both_around(ship, pressure, max_gap)
      }
    }
  }

  ship.salinity.readings.filter_map(reading => {
    if reading.pressure >= deep { water_at(ship, reading.pressure, max_gap: 0) } else { none }
  })
}

// Whether `value` is `part / whole` of the way between two numbers, with a half going to even.
spec fn is_part_way(from: Int, to: Int, part: Int, whole: Int, value: Int) -> Bool {
  error = 2 * (value * whole - (from * (whole - part) + to * part))
  -whole < error < whole or ((error == whole or error == -whole) and value % 2 == 0)
}

// It's the sum that's rounded, and not the change from `from`, so that halves go to even.
fn part_way(from: Int, to: Int, part: Int, whole: Int) -> Int {
  require 0 < part < whole
  claim is_part_way(from, to, part, whole, result)
  claim every other: Int {
    if is_part_way(from, to, part, whole, other) { other == result }
  }

  claim min(from, to) <= result <= max(from, to)

  Amount.units(from * (whole - part) + to * part).div(whole, :half_even).units
}

// Whether a place's θ is strictly between two points', with its pressure and salinity linear in θ.
spec fn is_between(above: Water, below: Water, place: Water) -> Bool {
  part = (place.theta.units - above.theta.units).abs()
  whole = (below.theta.units - above.theta.units).abs()
  (above.theta < place.theta < below.theta or below.theta < place.theta < above.theta)
    and is_part_way(above.pressure.units, below.pressure.units, part, whole, place.pressure.units)
    and is_part_way(above.salinity.units, below.salinity.units, part, whole, place.salinity.units)
}

// Returns the water with this θ, on the line between two points.
fn interpolate(above: Water, below: Water, theta: Amount) -> Water {
  require above.theta < theta < below.theta or below.theta < theta < above.theta
  claim result.theta == theta and is_between(above, below, result)
  claim every other: Water {
    if other.theta == theta and is_between(above, below, other) { other == result }
  }

  claim min(above.pressure, below.pressure)
    <= result.pressure
    <= max(above.pressure, below.pressure)

  (part, whole) = ((theta - above.theta).abs().units, (below.theta - above.theta).abs().units)
  Water {
    pressure: Decibars.units(part_way(above.pressure.units, below.pressure.units, part, whole)),
    theta,
    salinity: Amount.units(part_way(above.salinity.units, below.salinity.units, part, whole)),
  }
}

// Whether a place is one point, or is between it and the next, which it's joined to.
spec fn is_at(points: [Water], at: Int, place: Water, max_gap: Gap) -> Bool {
  0 <= at < points.size
    and (place == points[at]
      or (at + 1 < points.size
        and points[at + 1].pressure.units - points[at].pressure.units <= max_gap.units
        and is_between(points[at], points[at + 1], place)))
}

// Looks for a θ at one point, and between it and the next.
fn find_at(points: [Water], at: Size, theta: Amount, max_gap: Gap) -> Water? {
  require at < points.size
  claim if result is some(place) { place.theta == theta and is_at(points, at, place, max_gap) }
  claim every place: Water {
    if place.theta == theta and is_at(points, at, place, max_gap) { result == place }
  }

  above = points[at]
  if above.theta == theta { return above }
  below = try points.get(at + 1)
  if not (min(above.theta, below.theta) < theta < max(above.theta, below.theta)) { return none }
  if below.pressure - above.pressure > max_gap { return none }
  interpolate(above, below, theta)
}

spec fn distance(a: Water, b: Water) -> Int { (a.pressure.units - b.pressure.units).abs() }

// Whether the ship met the water's θ at this place, and no more than `max_shift` away.
spec fn is_candidate(
  points: [Water],
  water: Water,
  place: Water,
  max_gap: Gap,
  max_shift: Gap,
) -> Bool {
  place.theta == water.theta
    and distance(place, water) <= max_shift.units
    and any at in 0..points.size { is_at(points, at, place, max_gap) }
}

// Water can get warmer with depth, so a θ may be in several places. This returns the nearest to the
// probe's water, or the shallower of two.
fn nearest(points: [Water], water: Water, max_gap: Gap, max_shift: Gap) -> Water? {
  proved require is_top_down(points)
  claim if result is some(best) { is_candidate(points, water, best, max_gap, max_shift) }
  claim every other: Water {
    if is_candidate(points, water, other, max_gap, max_shift) {
      result is some(best)
        and (distance(best, water) < distance(other, water)
          or (distance(best, water) == distance(other, water) and best.pressure <= other.pressure))
    }
  }

  // A cast has thousands of points, so only those in range are tried, and the one above them.
  first = points.partition_point(point => water.pressure - point.pressure > max_shift)
  end = points.partition_point(point => point.pressure - water.pressure <= max_shift)
  prove every at in 0..points.size {
    every place: Water {
      if is_at(points, at, place, max_gap) and distance(place, water) <= max_shift.units {
        first - 1 <= at < end
      }
    }
  }

  var places = List<Water>()
  for at in max(first - 1, 0)..end {
    invariant every place in places {
      place.theta == water.theta
        and any done in 0..points.size { is_at(points, done, place, max_gap) }
    }

    invariant every done in max(first - 1, 0)..at {
      every place: Water {
        if place.theta == water.theta and is_at(points, done, place, max_gap) { places.has(place) }
      }
    }

    if find_at(points, at, water.theta, max_gap) is some(place) { places.push(place) }
  }

  best = try places.min_by(place => ((place.pressure - water.pressure).abs(), place.pressure))
  if (best.pressure - water.pressure).abs() <= max_shift { best } else { none }
}

fn match_at(
  points: [Water],
  probe: Profile,
  level: Pressure,
  max_gap: Gap,
  max_shift: Gap,
) -> Match? {
  proved require is_top_down(points)
  claim (result is not none)
    == (water_at(probe, level, max_gap) is some(water)
      and nearest(points, water, max_gap, max_shift) is not none)

  // The ship's side of a match is the nearest water with the θ of the probe's own two values.
  claim if result is some(found) {
    found.level == level
      and probe.salinity.value_at(level, max_gap) == found.probe
      and probe.temperature.value_at(level, max_gap) is some(temperature)
      and water_at(probe, level, max_gap) is some(water)
      and nearest(points, water, max_gap, max_shift) == Water {
        pressure: found.ship_pressure,
        theta: seawater.theta(found.probe, temperature, level),
        salinity: found.ship,
      }
  }

  claim if result is some(found) {
    (level - found.ship_pressure).abs() <= max_shift
      and is_spanned(points, found.ship_pressure, max_gap)
  }

  water = try water_at(probe, level, max_gap)
  place = try nearest(points, water, max_gap, max_shift)
  prove every at in 0..points.size {
    if is_at(points, at, place, max_gap) { is_spanned(points, place.pressure, max_gap) }
  }

  Match { level, ship_pressure: place.pressure, ship: place.salinity, probe: water.salinity }
}

// Returns both salinities for each common level that has a match, from the top down.
pub fn matches(ship: Profile, probe: Profile, method: Method, max_shift: Gap) -> List<Match> {
  spec ship_points = points_of(ship, method.deep)
  claim every found in result {
    method.is_level(found.level)
      and match_at(ship_points, probe, found.level, method.max_gap, max_shift) == found
  }

  // It's deep on both sides, and they're at most `max_shift` apart.
  claim every found in result {
    found.level >= method.deep
      and found.ship_pressure >= method.deep
      and (found.level - found.ship_pressure).abs() <= max_shift
  }

  // A probe that never reached deep water has none.
  claim if probe.salinity.readings.all(reading => reading.pressure < method.deep) {
    result.is_empty()
  }

  // Neither side is in an oversized gap, or beyond the measured depths, of either quantity.
  claim every found in result {
    has_both_around(probe, found.level, method.max_gap)
      and has_both_around(ship, found.ship_pressure, method.max_gap)
  }

  // No level is skipped or counted twice.
  claim every level: Pressure {
    if method.is_level(level)
        and match_at(ship_points, probe, level, method.max_gap, max_shift) is not none {
      result.any(found => found.level == level)
    }
  }

  claim every at in 1..result.size { result[at - 1].level < result[at].level }

  var found = List<Match>()
  bottom = probe.salinity.readings.last() else return found
  points = points_of(ship, method.deep)
  for level in method.levels_to(bottom.pressure) {
    found.push(match_at(points, probe, level, method.max_gap, max_shift) else continue)
  }

  found
}
