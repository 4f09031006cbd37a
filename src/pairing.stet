// Pairs a probe's dive with one of the ship's stations, or says why none will do.
import ./argo { Dive }
import ./compare { Comparison, Match, Matching, Method, Offset, Profile, Quantity }
import ./place { Fix, Separation }
import ./series { Pressure }
import ./stations { Station }
import ./theta

pub data Pairing {
  station: Text,
  separation: Separation,
  is_adjusted: Bool,
  temperature: Comparison,
  salinity: Comparison,
}

pub fn Pairing.of(self, quantity: Quantity) -> read Comparison {
  match quantity {
    :temperature => @temperature
    :salinity => @salinity
  }
}

pub type Mismatch =
  | flagged_fix
  | out_of_reach
  | no_good_readings
  | too_shallow(deepest: Pressure)
  | too_few_levels(most: Size)

fn compare_salinity(ship: Profile, probe: Profile, method: Method) -> Comparison {
  match method.matching {
    :pressure => compare.by_pressure(ship.salinity, probe.salinity, method)
    :theta(max_shift) => {
      Comparison.of(theta.matches(ship, probe, method, max_shift), method.min_levels)
    }
  }
}

fn compare_with(dive: Dive, station: Station, separation: Separation, method: Method) -> Pairing {
  Pairing {
    station: station.name,
    separation,
    is_adjusted: dive.is_adjusted,
    temperature: compare.by_pressure(station.profile.temperature, dive.profile.temperature, method),
    salinity: compare_salinity(station.profile, dive.profile, method),
  }
}

// The nearest station that's a first choice wins, or else the nearest that's a last resort.
type Preference = first_choice | last_resort | unusable

// Ranks a station by the offsets that it gives. Matching by theta is for judging salinity, so there
// a station that gives only temperature's is a last resort.
table preference(matching: Matching, salinity: Offset?, temperature: Offset?) -> Preference {
  _         | some(_) | _       => :first_choice
  :pressure | none    | some(_) => :first_choice
  :theta(_) | none    | some(_) => :last_resort
  _         | none    | none    => :unusable
}

// A station, by its position in the ship's file, and how far it is from a dive.
data Candidate { at: Size, separation: Separation }

// The nearest goes first, in whole metres, since equal distances can differ in a float's last bits.
// Ties go to the closest in time, and then to the first in the file.
spec fn goes_before(a: Separation, a_at: Int, b: Separation, b_at: Int) -> Bool {
  a.metres() < b.metres()
    or (a.metres() == b.metres() and (a.time < b.time or (a.time == b.time and a_at <= b_at)))
}

fn nearest_first(stations: [Station], fix: Fix, reach: Separation) -> List<Candidate> {
  claim every found in result {
    found.at < stations.size
      and place.is_in_reach(stations[found.at].fix, fix, reach)
      and identical(found.separation, place.separation(stations[found.at].fix, fix))
  }

  claim every at, station in stations {
    if place.is_in_reach(station.fix, fix, reach) { result.any(found => found.at == at) }
  }

  claim every later, far in result {
    every near in result[..=later] {
      goes_before(near.separation, near.at, far.separation, far.at)
    }
  }

  var nearby = List<Candidate>()
  for at, station in stations {
    separation = place.separation(station.fix, fix)
    if separation.is_within(reach) { nearby.push(Candidate { at, separation }) }
  }

  nearby.sorted_by(found => (found.separation.metres(), found.separation.time, found.at))
}

spec fn salinity_matches(ship: Profile, probe: Profile, method: Method) -> List<Match> {
  match method.matching {
    :pressure => compare.matches_by_pressure(ship.salinity, probe.salinity, method)
    :theta(max_shift) => theta.matches(ship, probe, method, max_shift)
  }
}

// The most common levels that either quantity has.
spec fn shared_levels(dive: Dive, station: Station, method: Method) -> Int {
  (ship, probe) = (station.profile, dive.profile)
  max(
    compare.matches_by_pressure(ship.temperature, probe.temperature, method).size,
    salinity_matches(ship, probe, method).size,
  )
}

spec fn will_do(dive: Dive, station: Station, reach: Separation, method: Method) -> Bool {
  dive.fix is some(fix)
    and place.is_in_reach(station.fix, fix, reach)
    and shared_levels(dive, station, method) >= method.min_levels
}

// With theta, a station that gives no salinity offset comes after all those that do.
spec fn is_last_resort(dive: Dive, station: Station, method: Method) -> Bool {
  method.matching is :theta(_)
    and salinity_matches(station.profile, dive.profile, method).size < method.min_levels
}

// Whether no station that will do goes before the one at `at`.
spec fn is_best(
  at: Int,
  dive: Dive,
  stations: [Station],
  reach: Separation,
  method: Method,
) -> Bool {
  0 <= at < stations.size
    and dive.fix is some(fix)
    and will_do(dive, stations[at], reach, method)
    and every other_at, other in stations {
      if will_do(dive, other, reach, method) {
        if is_last_resort(dive, stations[at], method) != is_last_resort(dive, other, method) {
          is_last_resort(dive, other, method)
        } else {
          goes_before(
            place.separation(stations[at].fix, fix),
            at,
            place.separation(other.fix, fix),
            other_at,
          )
        }
      }
    }
}

spec fn Pairing.is_of(self, dive: Dive, station: Station, method: Method) -> Bool {
  (ship, probe) = (station.profile, dive.profile)
  @station == station.name
    and dive.fix is some(fix)
    and identical(@separation, place.separation(station.fix, fix))
    and @is_adjusted == dive.is_adjusted
    and @temperature == compare.by_pressure(ship.temperature, probe.temperature, method)
    and @salinity == Comparison.of(salinity_matches(ship, probe, method), method.min_levels)
}

// Chooses the nearest station within reach that gives an offset, so a shallow cast doesn't hide a
// deep one that's a little further away. With theta, one that gives a salinity offset comes first.
pub fn pair(dive: Dive, stations: [Station], reach: Separation, method: Method) -> Pairing {
  // A dive is rejected only if no station will do.
  claim if fails {
    every station in stations { not will_do(dive, station, reach, method) }
  }

  claim if succeeds {
    result.temperature.offset is not none or result.salinity.offset is not none
  }

  claim if succeeds {
    any at, station in stations {
      is_best(at, dive, stations, reach, method) and result.is_of(dive, station, method)
    }
  }

  // Each reason is true.
  claim (fails :flagged_fix) == (dive.fix is none)
  claim if fails :out_of_reach and dive.fix is some(fix) {
    every station in stations { not place.is_in_reach(station.fix, fix, reach) }
  }

  claim if fails :no_good_readings { deepest_reading(dive) is none }
  claim if fails :too_shallow(deepest) {
    deepest < method.deep and deepest_reading(dive) == deepest
  }

  claim if fails :too_few_levels(most) and dive.fix is some(fix) {
    most < method.min_levels and every station in stations {
      if place.is_in_reach(station.fix, fix, reach) { shared_levels(dive, station, method) <= most }
    }
  }

  fix = dive.fix else fail Mismatch.flagged_fix
  nearby = nearest_first(stations, fix, reach)
  if nearby.is_empty() { fail Mismatch.out_of_reach }
  deepest = deepest_reading(dive) else fail Mismatch.no_good_readings
  if deepest < method.deep { fail Mismatch.too_shallow(deepest) }

  var most_levels: Size = 0
  var last_resort: Pairing? = none
  for tried, candidate in nearby {
    invariant (last_resort is none) == (most_levels < method.min_levels)
    invariant every found in nearby[..tried] {
      shared_levels(dive, stations[found.at], method) <= most_levels
    }

    invariant every found in nearby[..tried] {
      not will_do(dive, stations[found.at], reach, method)
        or is_last_resort(dive, stations[found.at], method)
    }

    invariant if last_resort is some(kept) {
      any at in 0..tried {
        kept.is_of(dive, stations[nearby[at].at], method)
          and kept.temperature.offset is not none
          and will_do(dive, stations[nearby[at].at], reach, method)
          and every found in nearby[..at] { not will_do(dive, stations[found.at], reach, method) }
      }
    }

    pairing = compare_with(dive, stations[candidate.at], candidate.separation, method)
    for quantity in Quantity.all {
      most_levels = max(most_levels, pairing.of(quantity).matches.size)
    }

    match preference(method.matching, pairing.salinity.offset, pairing.temperature.offset) {
      :first_choice => return pairing
      :last_resort => if last_resort is none { last_resort = pairing }
      :unusable => {}
    }
  }

  last_resort else fail Mismatch.too_few_levels(most_levels)
}

fn deepest_reading(dive: Dive) -> Pressure? {
  spec readings = dive.profile.temperature.readings + dive.profile.salinity.readings
  claim (result is none) == readings.is_empty()
  claim if result is some(deepest) {
    readings.any(reading => reading.pressure == deepest)
      and readings.all(reading => reading.pressure <= deepest)
  }

  Quantity.all.filter_map(quantity => dive.profile.of(quantity).readings.last()?.pressure).max()
}
