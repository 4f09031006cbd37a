// Compares a probe's profile with the ship's, at common depths in deep water. Water is matched by
// pressure here, and by potential temperature in theta.stet.
import ./series { Amount, Decibars, Pressure, Series, Value }

// `lowest` and `highest` are the limits of what seawater can be, by Argo's range test and the
// practical salinity scale.
pub table Quantity | lowest: Value | highest: Value {
  temperature      | -2.5          | 40
  salinity         | 0             | 42
}

// Returns a number from a file as a value, or none if seawater can't have it.
pub fn Quantity.value_of(self, number: F64) -> Value? {
  amount = try Amount.from_float(number, :half_even)
  if @lowest <= amount <= @highest { Value.of(amount) } else { none }
}

// Returns a number from a file as a pressure, or none if no ocean has it.
pub fn pressure_of(decibars: F64) -> Pressure? {
  Pressure.of(try Decibars.from_float(decibars, :half_even))
}

pub data Profile { temperature: Series, salinity: Series }

pub fn Profile.of(self, quantity: Quantity) -> read Series {
  match quantity {
    :temperature => @temperature
    :salinity => @salinity
  }
}

pub type Step = Decibars where 1 <= it <= 12_000
pub type Gap = Decibars where it >= 0
pub type LevelCount = Int where it >= 1

// How salinity is matched. Temperature is always compared at matching pressures.
pub type Matching = pressure | theta(max_shift: Gap)

// The common levels are at `deep`, and at every `step` below it.
pub data Method {
  deep: Pressure,
  step: Step,
  max_gap: Gap,
  min_levels: LevelCount,
  matching: Matching = :pressure,
}

pub spec fn Method.is_level(self, level: Pressure) -> Bool {
  level >= @deep and (level.units - @deep.units) % @step.units == 0
}

// Returns the common levels from the top down, as far as `bottom`.
pub fn Method.levels_to(self, bottom: Pressure) -> List<Pressure> {
  claim every level in result { @is_level(level) }
  claim every level: Pressure {
    if @is_level(level) and level <= bottom { result.has(level) }
  }

  claim every lower in 0..result.size {
    every upper in 0..lower { result[upper] < result[lower] }
  }

  var levels = List<Pressure>()
  for units in @deep.units..=bottom.units by @step.units { levels.push(Decibars.units(units)) }
  levels
}

// The probe's value at a common level, and the ship's that it's compared with, at `ship_pressure`.
pub data Match { level: Pressure, ship_pressure: Pressure, ship: Value, probe: Value }

pub type Offset = Amount where -100 <= it <= 100

// An offset is positive if the probe reads higher than the ship.
pub fn Match.offset(self) -> Offset {
  claim @ship + result == @probe

  @probe - @ship
}

// Returns both values at each common level that has both, from the top down.
pub fn matches_by_pressure(ship: Series, probe: Series, method: Method) -> List<Match> {
  claim every found in result {
    method.is_level(found.level)
      and found.ship_pressure == found.level
      and ship.value_at(found.level, method.max_gap) == found.ship
      and probe.value_at(found.level, method.max_gap) == found.probe
  }

  claim every found in result {
    ship.covers(found.level, method.max_gap) and probe.covers(found.level, method.max_gap)
  }

  // A probe that never reached deep water has none.
  claim if probe.readings.all(reading => reading.pressure < method.deep) { result.is_empty() }

  // No level is skipped or counted twice.
  claim every level: Pressure {
    if method.is_level(level)
        and ship.covers(level, method.max_gap)
        and probe.covers(level, method.max_gap) {
      result.any(found => found.level == level)
    }
  }

  claim every at in 1..result.size { result[at - 1].level < result[at].level }

  var found = List<Match>()
  bottom = probe.readings.last() else return found
  for level in method.levels_to(bottom.pressure) {
    ship_value = ship.value_at(level, method.max_gap) else continue
    probe_value = probe.value_at(level, method.max_gap) else continue
    found.push(Match { level, ship_pressure: level, ship: ship_value, probe: probe_value })
  }

  found
}

// The median, which a few wild levels or one odd profile can't drag away.
pub fn typical(amounts: [Amount]) -> Amount? {
  claim (result is none) == amounts.is_empty()
  claim if result is some(middle) {
    2 * amounts.count(amount => amount < middle) <= amounts.size
      and 2 * amounts.count(amount => amount > middle) <= amounts.size
  }

  if amounts.is_empty() { return none }
  sorted = amounts.sorted()
  (sorted[(sorted.size - 1) / 2] + sorted[sorted.size / 2]).div(2, :half_even)
}

// One quantity of one profile, set against one station. It has no offset if there are too few
// levels.
pub data Comparison { matches: List<Match>, offset: Offset? }

pub fn Comparison.of(take levels: List<Match>, min_levels: LevelCount) -> Comparison {
  claim result.matches == old levels
  claim (result.offset is not none) == (result.matches.size >= min_levels)
  claim if result.offset is not none {
    result.offset == typical(result.matches.map(found => found.offset()))
  }

  if levels.size < min_levels { return Comparison { matches: levels, offset: none } }
  Comparison { offset: typical(levels.map(found => found.offset())), matches: levels }
}

// How far the levels' differences typically are from the offset.
pub fn Comparison.spread(self) -> Amount? {
  offset = try @offset
  typical(@matches.map(found => (found.offset() - offset).abs()))
}

// How much deeper the probe typically met the water than the ship did, in whole dbar.
pub fn Comparison.shift(self) -> Int? {
  if @offset is none { return none }

  // With four decimal places the median is exact, so it's only rounded once.
  shifts = @matches.map(found => Amount.units(100 * (found.level - found.ship_pressure).units))
  typical(shifts).map(shift => shift.to_int(:half_even))
}

pub fn by_pressure(ship: Series, probe: Series, method: Method) -> Comparison {
  claim result.matches == matches_by_pressure(ship, probe, method)
  claim result == Comparison.of(result.matches, method.min_levels)

  Comparison.of(matches_by_pressure(ship, probe, method), method.min_levels)
}
