// Where and when something was measured, and whether two measurements are near each other.

const earth_radius_km = 6371.0

type Latitude = F64 where -90 <= it <= 90

pub type Degrees = Decimal(9)

// Degrees east. It's exact, and each meridian has just one, so a distance can't depend on how a
// place was written.
type Longitude = Degrees where -180 <= it < 180

// Ships log the western half as either negative or above 180.
fn longitude_of(degrees: F64) -> Longitude? {
  if not (-180 <= degrees <= 360) { return none }
  east = Degrees.units(try (degrees * 1e9).round().to_int())
  if east >= 180 { east - 360 } else { east }
}

pub data Fix { time: Moment, latitude: Latitude, longitude: Longitude }

// Returns none unless that's a place on Earth.
pub fn fix(time: Moment, latitude: F64, longitude: F64) -> Fix? {
  Fix { time, latitude: try Latitude.of(latitude), longitude: try longitude_of(longitude) }
}

// The angle between two meridians, by the short way round.
fn turn_between(a: Longitude, b: Longitude) -> Degrees {
  apart = max(a, b) - min(a, b)
  min(apart, 360 - apart)
}

pub data Separation { km: F64, time: Duration }

// The distance is along a great circle. There's no box of longitudes to split, so the date line and
// the poles are like anywhere else.
pub fn separation(a: Fix, b: Fix) -> Separation {
  (from, to) = (a.latitude.to_radians(), b.latitude.to_radians())
  turn = F64(turn_between(a.longitude, b.longitude)).to_radians()
  east = to.cos() * turn.sin()
  north = from.cos() * to.sin() - from.sin() * to.cos() * turn.cos()
  up = from.sin() * to.sin() + from.cos() * to.cos() * turn.cos()
  Separation {
    km: earth_radius_km * east.hypot(north).atan2(up),
    time: max(a.time, b.time) - min(a.time, b.time),
  }
}

pub fn Separation.is_within(self, reach: Separation) -> Bool {
  @km <= reach.km and @time <= reach.time
}

// The surroundings of a set of stations. It's asked about millions of profiles, so the stations are
// in order of time, and only those in a profile's window are measured.
pub type Region { stations: List<Fix>, reach: Separation }

pub fn Region.new(stations: [Fix], reach: Separation) -> Region {
  Region { stations: stations.sorted_by(station => station.time), reach }
}

pub fn Region.has(self, spot: Fix) -> Bool {
  first = @stations.partition_point(station => spot.time - station.time > @reach.time)
  for station in @stations[first..] {
    if station.time - spot.time > @reach.time { break }
    if separation(station, spot).is_within(@reach) { return true }
  }

  false
}
