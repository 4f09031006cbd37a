fn at(latitude: F64, longitude: F64, after: Duration = 0s) -> Fix {
  fix(Moment.epoch() + after, latitude, longitude) else panic("that's a place")
}

fn km(a: Fix, b: Fix) -> Text { separation(a, b).km.to_fixed(1) }

test "distances follow great circles" {
  expect km(at(0, 0), at(1, 0)) == "111.2"
  expect km(at(60, 10), at(60, 11)) == "55.6"
  expect km(at(0, 0), at(0, 180)) == "20015.1"
  expect km(at(89.5, 0), at(89.5, 180)) == "111.2"
}

type Tenths = Int where -900 <= it <= 900

// A point on a globe whose radius is 1.
fn point(latitude: F64, longitude: F64) -> [F64; 3] {
  (north, east) = (latitude.to_radians(), longitude.to_radians())
  [north.cos() * east.cos(), north.cos() * east.sin(), north.sin()]
}

test "a distance matches the chord through the Earth, anywhere" (tenths: [Tenths; 4]) {
  (from, to) = (F64(tenths[0]) / 10, F64(tenths[1]) / 10)
  (start, end) = (90 + F64(tenths[2]) * 0.3, 90 + F64(tenths[3]) * 0.3)
  (a, b) = (point(from, start), point(to, end))
  chord = (a[0] - b[0]).hypot(a[1] - b[1]).hypot(a[2] - b[2])
  angle = separation(at(from, start), at(to, end)).km / 6371
  expect 0 <= angle < 3.1416 and (2 * (angle / 2).sin() - chord).abs() <= 1e-12
}

test "a profile at a station is near it, even with no reach at all" (spot: Fix) {
  expect Region([spot], Separation { km: 0, time: 0s }).has(spot)
}

test "the date line is no barrier, however a longitude is written" {
  expect km(at(0, 179.5), at(0, -179.5)) == "111.2"
  expect km(at(0, -179.5), at(0, 179.5)) == "111.2"
  expect km(at(0, 180.5), at(0, 179.5)) == "111.2"
  expect km(at(12, 180), at(12, -180)) == "0.0"
  expect km(at(0, 359.5), at(0, 0.5)) == "111.2"
}

type Billionths = Int where 180_000_000_000 <= it <= 360_000_000_000

test "both spellings of a western longitude give the same place" (east: Billionths) {
  spellings = [east, east - 360_000_000_000].map(units => "{Degrees.units(units)}")
  places = spellings.map(text => at(-30, text.to_float() else panic("that's a number")))
  expect places[0] == places[1] and places[0].longitude.units == east - 360_000_000_000
}

test "fill values aren't places" {
  expect fix(Moment.epoch(), each(-99.999, 99_999.0, F64.nan()), 0) is none
  expect fix(Moment.epoch(), 0, each(-999.999, 99_999.0, F64.nan())) is none
}

test "a profile has to be near one station in both place and time" {
  region = Region([at(0, 50, 1000h), at(0, 0)], Separation { km: 100, time: 240h })
  expect region.has(at(0, 0.89, 240h)) and region.has(at(0, 50, 760h))
  expect not region.has(at(0, 0.9))
  expect not region.has(at(0, 0, 240h + 1s)) and not region.has(at(0, 50, 760h - 1s))
  expect not region.has(at(0, 50))
}

type Small = Int where -4 <= it <= 4
data Spot { north: Small, east: Small, day: Small }

fn Spot.around(self, longitude: F64) -> Fix {
  east = (longitude + F64(@east) * 0.4 + 180).floor_mod(360) - 180
  at(F64(@north) * 0.4, east, 24h * @day)
}

test "a region on the date line is the same as one at Greenwich, with every station tried" (
  stations: List<Spot>,
  spot: Spot,
) {
  reach = Separation { km: 100, time: 48h }
  expected = stations.any(station => {
    separation(station.around(0), spot.around(0)).km <= 100 and (station.day - spot.day).abs() <= 2
  })

  expect Region(stations.map(station => station.around(180)), reach).has(spot.around(180))
    == expected
}

test "a region has the times that are near any station's, whatever the distance allowed" (
  stations: List<Spot>,
  day: Small,
) {
  region = Region(stations.map(station => station.around(0)), Separation { km: 0, time: 48h })
  expect region.has_time(Moment.epoch() + 24h * day)
    == stations.any(station => (station.day - day).abs() <= 2)
}
