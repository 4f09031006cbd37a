import ./compare { Profile }
import ./place { Fix }
import ./series { Sample, Series, Value }

const reach = Separation { km: 100, time: 240h }
const method = Method { deep: 1000, step: 50, max_gap: 100, min_levels: 3 }

fn uniform(value: Value, pressures: [Pressure]) -> Series {
  Series.of(pressures.map(pressure => Sample { pressure, value }))
}

fn at(longitude: F64, after: Duration = 0s) -> Fix {
  place.fix(Moment.epoch() + after, 0, longitude) else panic("that's a place")
}

fn station(name: Str, fix: Fix, pressures: [Pressure] = [1000, 1100]) -> Station {
  profile = Profile { temperature: uniform(4, pressures), salinity: uniform(34.5, pressures) }
  Station { name, fix, profile }
}

fn dive(pressures: [Pressure] = [1000, 1100]) -> Dive {
  profile = Profile { temperature: uniform(4.1, pressures), salinity: uniform(34.48, pressures) }
  Dive { fix: at(179.9), is_adjusted: true, profile }
}

test "a dive is paired with the nearest station, even across the date line" {
  stations = [station("west", at(179.5)), station("east", at(-179.9, 100h))]
  pairing = pair(dive(), stations, reach, method)
  expect (pairing.station, pairing.separation.km.to_fixed(1)) == ("east", "22.2")
  expect (pairing.temperature.offset, pairing.salinity.offset) == (0.1, -0.02)
}

test "of casts at one place, the closest in time is chosen, and then the first" {
  stations = [station("c", at(180, 9h)), station("b", at(180, 2h)), station("a", at(180, 2h))]
  expect pair(dive(), stations, reach, method).station == "b"
}

fn chosen_of_two(a: F64, b: F64, probe: F64) -> Text {
  (soon, late) = each((a, b), (b, a))
  stations = [station("late", at(late, 9h)), station("soon", at(soon, 2h))]
  pair(Dive { ..dive(), fix: at(probe) }, stations, reach, method).station
}

test "casts at one place tie, however its longitude is written" {
  hundredths = 18_001 + 97 * each(0..185)
  (east, west) = (F64(hundredths) / 100, F64(hundredths - 36_000) / 100)
  expect chosen_of_two(east, west, probe: west + 0.25) == "soon"
}

test "casts that are equally far to the east and the west tie" {
  degrees = F64(each(1..80)) / 100
  expect chosen_of_two(180 - degrees, degrees - 180, probe: 180) == "soon"
}

test "casts that are equally far to the north and the south tie" {
  (soon, late) = each((-30.5, -29.5), (-29.5, -30.5))
  stations = [
    station("late", Fix { ..at(180, 9h), latitude: late }),
    station("soon", Fix { ..at(180, 2h), latitude: soon }),
  ]
  between = Dive { ..dive(), fix: Fix { ..at(180), latitude: -30 } }
  expect pair(between, stations, reach, method).station == "soon"
}

test "any two casts that are equally far tie, and one that's ten metres nearer wins" {
  (north, away) = (F64(each(-10..=10)) * 8.9, F64(1 + 6 * each(0..14)) / 100)

  // The probe, and two places that are equally far from it. Moving the second north takes it
  // further away.
  (probe, a, b) = each(
    ((north, 180.0), (north - away, 180.0), (north + away, 180.0)),  // along a meridian
    ((0.0, 180.0), (0.0, 180 + away), (away, 180.0)),                // on the equator
    ((-90.0, 0.0), (away - 90, north), (away - 90, 180.0)),          // around a pole
  )
  further = (b.0 + 0.0001, b.1)
  (soon, late, expected) = each((a, b, "soon"), (b, a, "soon"), (further, a, "late"))
  stations = [
    station("late", Fix { ..at(late.1, 9h), latitude: late.0 }),
    station("soon", Fix { ..at(soon.1, 2h), latitude: soon.0 }),
  ]
  between = Dive { ..dive(), fix: Fix { ..at(probe.1), latitude: probe.0 } }
  expect pair(between, stations, reach, method).station == expected
}

test "a nearer station is passed over if it's too shallow, or too far off in time" {
  stations = [
    station("shallow", at(179.9), [950, 1050]),
    station("late", at(179.9, 241h)),
    station("deep", at(179.5)),
  ]
  expect pair(dive(), stations, reach, method).station == "deep"
}

test "one quantity is enough" {
  var broken = dive()
  broken.profile.salinity = Series.of([])
  pairing = pair(broken, [station("a", at(180))], reach, method)
  expect (pairing.temperature.offset, pairing.salinity.offset) == (0.1, none)
}

test "a dive that can't be paired has a reason" {
  stations = [station("a", at(180)), station("b", at(-179.5), [1000])]
  for (rejected, reason) in [
    (Dive { ..dive(), fix: none }, Mismatch.flagged_fix),
    (Dive { ..dive(), fix: at(170) }, Mismatch.out_of_reach),
    (dive([]), Mismatch.no_good_readings),
    (dive([5, 999]), Mismatch.too_shallow(999)),
    (dive([1000, 1050, 1200]), Mismatch.too_few_levels(2)),
  ] {
    expect pair(rejected, stations, reach, method) fails e and e == reason
  }
}

const by_theta = Method { ..method, matching: :theta(250) }

// A station that has the dive's own water.
fn twin(name: Str, fix: Fix) -> Station { Station { name, fix, profile: dive().profile } }

test "by theta, the nearest station that gives a salinity offset beats any that doesn't" {
  stations = [station("colder", at(179.9)), twin("far", at(179.3)), twin("twin", at(179.5))]
  pairing = pair(dive(), stations, reach, by_theta)
  expect (pairing.station, pairing.temperature.offset, pairing.salinity.offset) == ("twin", 0, 0)
  expect pair(dive(), stations, reach, method).station == "colder"
}

test "by theta, temperature alone will do, and salinity doesn't fall back on pressures" {
  stations = [
    station("far", at(179.3)),
    station("late", at(179.5, 9h)),
    station("soon", at(179.5, 2h)),
    station("shallow", at(179.9), [950, 1050]),
    twin("out of reach", at(170)),
  ]
  pairing = pair(dive(), stations, reach, by_theta)
  expect (pairing.station, pairing.temperature.offset) == ("soon", 0.1)
  expect pairing.salinity == Comparison { matches: [], offset: none }
}

test "by theta, a rejection counts the matched levels" {
  var deeper = station("a", at(180), [1150, 1250])
  deeper.profile.temperature =
    Series.of([Sample { pressure: 1150, value: 4.2 }, Sample { pressure: 1250, value: 4 }])
  expect pair(dive([1000, 1050]), [deeper], reach, by_theta) fails :too_few_levels(2)
  expect pair(dive([1000, 1050]), [deeper], reach, method) fails :too_few_levels(0)
}
