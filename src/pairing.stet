// Pairs a probe's dive with one of the ship's stations, or says why none will do.
import ./argo { Dive }
import ./compare { Comparison, Method, Quantity }
import ./place { Separation }
import ./series { Pressure }
import ./stations { Station }

pub data Pairing {
  station: Text,
  separation: Separation,
  is_adjusted: Bool,
  temperature: Comparison,
  salinity: Comparison,
}

pub fn Pairing.of(self, quantity: Quantity) -> read Comparison {
  match quantity {
    :temperature => @temperature
    :salinity => @salinity
  }
}

pub type Mismatch =
  | flagged_fix
  | out_of_reach
  | no_good_readings
  | too_shallow(deepest: Pressure)
  | too_few_levels(most: Size)

fn compare_with(dive: Dive, station: Station, separation: Separation, method: Method) -> Pairing {
  Pairing {
    station: station.name,
    separation,
    is_adjusted: dive.is_adjusted,
    temperature: compare.compare(station.profile.temperature, dive.profile.temperature, method),
    salinity: compare.compare(station.profile.salinity, dive.profile.salinity, method),
  }
}

// Chooses the nearest station within reach that gives an offset, so a shallow cast doesn't hide a
// deep one that's a little further away. Ties go to the closest in time, and then to the first.
pub fn pair(dive: Dive, stations: [Station], reach: Separation, method: Method) -> Pairing {
  claim if succeeds {
    result.temperature.offset is not none or result.salinity.offset is not none
  }

  claim if succeeds {
    any station in stations {
      station.name == result.station
        and result.temperature
          == compare.compare(station.profile.temperature, dive.profile.temperature, method)
        and result.salinity
          == compare.compare(station.profile.salinity, dive.profile.salinity, method)
    }
  }

  fix = dive.fix else fail Mismatch.flagged_fix
  var nearby = List<(Size, Separation)>()
  for at, station in stations {
    separation = place.separation(station.fix, fix)
    if separation.is_within(reach) { nearby.push((at, separation)) }
  }

  if nearby.is_empty() { fail Mismatch.out_of_reach }
  deepest = deepest_reading(dive) else fail Mismatch.no_good_readings
  if deepest < method.deep { fail Mismatch.too_shallow(deepest) }

  var most_levels: Size = 0
  for (at, separation) in nearby.sorted_by(((_, apart)) => (apart.km, apart.time)) {
    pairing = compare_with(dive, stations[at], separation, method)
    if Quantity.all.any(quantity => pairing.of(quantity).offset is not none) { return pairing }
    for quantity in Quantity.all {
      most_levels = max(most_levels, pairing.of(quantity).matches.size)
    }
  }

  fail Mismatch.too_few_levels(most_levels)
}

fn deepest_reading(dive: Dive) -> Pressure? {
  Quantity.all.filter_map(quantity => dive.profile.of(quantity).readings.last()?.pressure).max()
}
