// Where and when something was measured, and whether two measurements are near each other.

const earth_radius_km = 6371.0

type Latitude = F64 where -90 <= it <= 90

pub type Degrees = Decimal(9)

// Degrees east. It's exact, and each meridian has just one, so a distance can't depend on how a
// place was written.
type Longitude = Degrees where -180 <= it < 180

// Ships log the western half as either negative or above 180.
type Written = Degrees where -180 <= it <= 360

// Whether `degrees` is `written`, give or take far more than a float's rounding.
spec fn is_written_as(degrees: F64, written: Written) -> Bool {
  (degrees * 1e9 - F64(written.units)).abs() <= 0.25
}

fn longitude_of(degrees: F64) -> Longitude? {
  claim (result is not none) == (-180 <= degrees <= 360)
  claim every written: Written {
    if is_written_as(degrees, written) and result is some(east) {
      east == written or east == written - 360
    }
  }

  if not (-180 <= degrees <= 360) { return none }
  east = Degrees.units(try (degrees * 1e9).round().to_int())
  if east >= 180 { east - 360 } else { east }
}

pub data Fix { time: Moment, latitude: Latitude, longitude: Longitude }

// Returns none unless that's a place on Earth.
pub fn fix(time: Moment, latitude: F64, longitude: F64) -> Fix? {
  claim (result is not none) == (-90 <= latitude <= 90 and -180 <= longitude <= 360)
  claim if result is some(spot) {
    spot.time == time and spot.latitude == latitude and spot.longitude == longitude_of(longitude)
  }

  Fix { time, latitude: try Latitude.of(latitude), longitude: try longitude_of(longitude) }
}

// A place is the same whether its longitude is written as 190 or as -170.
pub proof fn spelling_is_ignored(
  time: Moment,
  latitude: F64,
  east: F64,
  west: F64,
  written: Written,
) {
  require 180 <= written and 180 <= east <= 360 and -180 <= west <= 0
  require is_written_as(east, written) and is_written_as(west, written - 360)
  claim identical(fix(time, latitude, east), fix(time, latitude, west))
}

// The angle between two meridians, by the short way round.
fn turn_between(a: Longitude, b: Longitude) -> Degrees {
  claim 0 <= result <= 180
  claim result == (a - b).abs() or result == 360 - (a - b).abs()

  apart = max(a, b) - min(a, b)
  min(apart, 360 - apart)
}

pub data Separation { km: F64, time: Duration }

pub fn Separation.metres(self) -> Int {
  claim if 0 <= @km <= 20_100 { (F64(result) - @km * 1000).abs() < 0.501 }

  (@km * 1000).round().to_int() else panic("no two places on Earth are that far apart")
}

// The distance is along a great circle. There's no box of longitudes to split, so the date line and
// the poles are like anywhere else.
pub fn separation(a: Fix, b: Fix) -> Separation {
  (from, to) = (a.latitude.to_radians(), b.latitude.to_radians())
  turn = F64(turn_between(a.longitude, b.longitude)).to_radians()
  east = to.cos() * turn.sin()
  north = from.cos() * to.sin() - from.sin() * to.cos() * turn.cos()
  up = from.sin() * to.sin() + from.cos() * to.cos() * turn.cos()
  Separation {
    km: earth_radius_km * east.hypot(north).atan2(up),
    time: max(a.time, b.time) - min(a.time, b.time),
  }
}

// Whether `to` is `from` after the globe has been turned east by `turn`.
spec fn is_turned(from: Fix, to: Fix, turn: Degrees) -> Bool {
  to.time == from.time
    and identical(to.latitude, from.latitude)
    and (to.longitude == from.longitude + turn or to.longitude == from.longitude + turn - 360)
}

// The date line is like any other meridian.
pub proof fn date_line_is_ignored(a: Fix, b: Fix, turned_a: Fix, turned_b: Fix, turn: Degrees) {
  require 0 <= turn < 360, is_turned(a, turned_a, turn), is_turned(b, turned_b, turn)
  claim identical(separation(a, b), separation(turned_a, turned_b))
}

// Both limits are inclusive.
pub spec fn is_in_reach(station: Fix, spot: Fix, reach: Separation) -> Bool {
  separation(station, spot).km <= reach.km and is_in_window(station, spot.time, reach)
}

pub spec fn is_in_window(station: Fix, time: Moment, reach: Separation) -> Bool {
  (station.time.micros() - time.micros()).abs() <= reach.time.micros()
}

pub fn Separation.is_within(self, reach: Separation) -> Bool {
  @km <= reach.km and @time <= reach.time
}

// The surroundings of a set of stations. It's asked about millions of profiles, so the stations are
// in order of time, and only those in a profile's window are measured.
pub type Region { stations: List<Fix>, reach: Separation }
  claim every later in 0..@stations.size {
    every earlier in 0..later { @stations[earlier].time <= @stations[later].time }
  }

// Whether some station is within reach of a spot.
pub spec fn Region.reaches(self, spot: Fix) -> Bool {
  any station in @stations { is_in_reach(station, spot, @reach) }
}

// Whether some station is near enough to a time, wherever it is.
pub spec fn Region.spans(self, time: Moment) -> Bool {
  any station in @stations { is_in_window(station, time, @reach) }
}

pub fn Region.new(stations: [Fix], reach: Separation) -> Region {
  claim every spot: Fix {
    result.reaches(spot) == any station in stations { is_in_reach(station, spot, reach) }
  }

  claim every time: Moment {
    result.spans(time) == any station in stations { is_in_window(station, time, reach) }
  }

  Region { stations: stations.sorted_by(station => station.time), reach }
}

pub fn Region.has(self, spot: Fix) -> Bool {
  claim result == @reaches(spot)

  first = @stations.partition_point(station => spot.time - station.time > @reach.time)
  for station in @stations[first..] {
    if station.time - spot.time > @reach.time { break }
    if separation(station, spot).is_within(@reach) { return true }
  }

  false
}

pub fn Region.has_time(self, time: Moment) -> Bool {
  claim result == @spans(time)

  // Ruling out a time loses no profile, wherever it was measured.
  claim result or every spot: Fix { spot.time != time or not @reaches(spot) }

  @stations.any(station => max(station.time, time) - min(station.time, time) <= @reach.time)
}
