// The cruises that the tests of the whole command start from.
import server/scenarios { Peers }
import /src/main { with_ship }
import ./fake_archive { Dive, FakeArchive, Reading }

with Peers = FakeArchive {}

const date_line_ship = """
  station,time,latitude,longitude,pressure,temperature,salinity
  west,2024-03-05,-30,179.9,1000,5,34.3
  west,2024-03-05,-30,179.9,1100,4,34.4
  east,2024-03-07,-30,-179.9,1000,5,34.3
  east,2024-03-07,-30,-179.9,1100,4,34.4
  """

// Each side of the date line has a station and a profile. A third profile is far away.
pub fn with_date_line(scene: fn()) {
  with_ship(date_line_ship, () => {
    for (name, longitude) in [("R7_1", 179.8), ("D7_1", 179.8), ("R8_1", -179.7), ("D9_1", 0.0)] {
      Peers.publish("aoml/{name}.nc", Dive { time: :march_5_noon, longitude })
    }

    scene()
  })
}

pub const date_line_report = """
  Found 2 profiles within 100 km and 10 days of 2 stations, and paired 2.
  Compared every 10 dbar from 1000 dbar down, across gaps of at most 100 dbar.

  Typical offsets, probe minus ship (°C, and practical salinity)
  probe  temperature  profiles  salinity  profiles
  7           0.0000         1   +0.0100         1
  8          +0.0100         1   +0.0590         1

  Pairings
  file          edition      values    station    km  days  temperature  levels  salinity  levels
  aoml/D7_1.nc  reviewed     adjusted  west      9.6   0.5       0.0000      11   +0.0100      11
  aoml/R8_1.nc  preliminary  raw       east     19.3   1.5      +0.0100      10   +0.0590      10

  Rejected
  file          reason
  aoml/R7_1.nc  replaced by its reviewed edition

  """

// Made-up water that's the same at every depth.
pub fn even(temperature: F64, salinity: F64, step: Int = 50) -> List<Reading> {
  List.filled_by(1000 / step + 1, at => (F64(1000 + at * step), temperature, salinity))
}

// Made-up water that gets colder and saltier with depth, after it's been lifted by `heave` dbar.
pub fn layers(top: Int, step: Int, heave: Int = 0, drift: F64 = 0) -> List<Reading> {
  List.filled_by((2000 - top) / step + 1, at => {
    pressure = top + at * step
    (F64(pressure), 7 - F64(pressure + heave) / 500, 34.2 + F64(pressure + heave) / 5000 + drift)
  })
}

pub fn ship_file(casts: [Text]) -> Text {
  columns = "pressure,temperature,salinity,temperature_flag,salinity_flag"
  "station,time,latitude,longitude,{columns}\n{casts.join("")}"
}

// Returns a station's rows. `flags` gives the temperature's and the salinity's, at a pressure.
pub fn cast(
  name: Str,
  readings: [Reading],
  day: Str = "2024-03-01",
  longitude: F64 = 179.9,
  flags: fn(F64) -> Text = blank_flags,
) -> Text {
  readings
    .map(((p, t, s)) => "{name},{day}T00:00Z,-30,{longitude},{p},{t},{s},{flags(p)}\n")
    .join("")
}

pub fn blank_flags(_pressure: F64) -> Text { "," }

pub const water_at_a = even(4, 34.5, step: 20)

// The ship has only station A, and the archive is empty.
pub fn with_station_a(scene: fn()) { with_ship(ship_file([cast("A", water_at_a)]), scene) }

pub fn line_near_a(name: Str) -> Text { Dive {}.line("aoml/{name}") }

pub const preliminary_name = "R5900001_001.nc"
pub const review_name = "D5900001_001.nc"
pub const salty_dive = Dive { readings: even(4, 34.52) }

// The ship has only station A, and the archive only a preliminary profile. That's on the index's
// line 4, after a blank one.
pub fn with_one_profile(scene: fn()) {
  with_station_a(() => {
    Peers.lines.push("")
    Peers.publish("aoml/{preliminary_name}", salty_dive)
    scene()
  })
}

pub fn damaged_line(date: Str = "20090301000000") -> Text {
  "aoml/5900002/profiles/R5900002_001.nc,{date},40.000,1799.00,A,846,AO,20240601000000"
}

pub const passed_over_line_5 =
  "Passed over 1 damaged line of the index, dated outside the search, starting with line 5."

pub const incomplete_at_line_5 =
  "INCOMPLETE: 1 line of the index couldn't be read, starting with line 5."

pub const fouled_name = "R5900001_002.nc"
pub const fouled_path = "aoml/5900001/profiles/R5900001_002.nc"
pub const fouled_dive = Dive { readings: even(4.03, 34.42) }

// The ship has only station A, and the archive three profiles, of which one is bad.
pub fn with_fouled_file(scene: fn()) {
  with_station_a(() => {
    Peers.publish("aoml/5900001/profiles/R5900001_001.nc", Dive { readings: even(4.01, 34.502) })
    Peers.publish(fouled_path, fouled_dive)
    Peers.publish("aoml/5900002/profiles/D5900002_001.nc", Dive { readings: even(3.99, 34.51) })
    scene()
  })
}

pub const report_without_fouled = """
  Found 3 profiles within 100 km and 10 days of 1 station, and paired 2.
  Compared every 10 dbar from 1000 dbar down, across gaps of at most 100 dbar.

  Typical offsets, probe minus ship (°C, and practical salinity)
  probe    temperature  profiles  salinity  profiles
  5900001      +0.0100         1   +0.0020         1
  5900002      -0.0100         1   +0.0100         1

  Pairings
  file                                   edition      values    station    km  days  temperature  levels  salinity  levels
  aoml/5900001/profiles/R5900001_001.nc  preliminary  raw       A        19.3   0.0      +0.0100     101   +0.0020     101
  aoml/5900002/profiles/D5900002_001.nc  reviewed     adjusted  A        19.3   0.0      -0.0100     101   +0.0100     101

  Rejected
  file                                   reason
  aoml/5900001/profiles/R5900001_002.nc  left out by --exclude

  """
