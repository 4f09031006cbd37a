// Tests the whole command on matching by theta.
import server/scenarios { CommandResult, Peers }
import /src/main { with_ship }
import ./command { floats, warnings }
import ./cruises {
  cast, damaged_line, date_line_report, fouled_name, layers, passed_over_line_5, ship_file,
  with_date_line, with_one_profile,
}
import ./fake_archive { Dive, FakeArchive, Reading }

with scenarios
with Peers = FakeArchive {}

const layered_cast = cast("A", layers(1000, 20), flags: _ => "1,1")

// A sound probe in water that's been lifted, and one that has drifted in water that's sunk.
const lifted = Dive { readings: layers(1000, 50, heave: 45) }
const drifted = Dive { readings: layers(1000, 50, heave: -45, drift: 0.02) }

// The ship has these casts, and the archive these dives, as one probe's cycles from 1 on.
fn with_dives(casts: [Text], dives: [Dive], scene: fn()) {
  with_ship(ship_file(casts), () => {
    for at, dive in dives {
      Peers.publish("aoml/R5900001_{(at + 1).zero_pad(3)}.nc", dive)
    }

    scene()
  })
}

// Returns the first pairing's station, and its columns from temperature on.
fn first_pairing(options: Str) -> Text {
  outcome = floats(options)
  expect outcome.exit_code == 0
  row = outcome.stdout.lines().first_where(line => line.contains(" raw ")) else return "none"
  cells = row.words().list()
  "{cells[3]} {cells[6..].join(" ")}"
}

test "matching by pressure is the default" {
  with_date_line(() => {
    expect floats("--match pressure") == CommandResult { stdout: date_line_report }
  })
}

test "the summary tells of theta before any warning" {
  with_one_profile(() => {
    Peers.lines.push(damaged_line())
    limit = each("0", "40.5", "9999999")
    matched = "Matched salinity by potential temperature, within {limit} dbar."
    expect warnings(floats("--match theta --max-shift {limit}"))
      == (0, "{matched}\n{passed_over_line_5}")
  })
}

test "heave looks like a salinity offset by pressure, but not by theta" {
  with_dives([layered_cast], [lifted], () => {
    expect first_pairing("") == "A -0.0900 101 +0.0090 101"
    expect first_pairing("--match theta") == "A -0.0900 101 +0.0004 96 0.0000 -43"
    expect floats("--match theta").stdout
      .contains("\n5900001      -0.0900         1   +0.0004         1      -\n")
  })
}

test "by theta, the report has a spread and a shift for each pairing, and a range for a probe" {
  with_dives([cast("A", layers(each(1000, 800), 20), flags: _ => "1,1")], [lifted, drifted], () => {
    stdout = """
      Found 2 profiles within 100 km and 10 days of 1 station, and paired 2.
      Compared every 10 dbar from 1000 dbar down, across gaps of at most 100 dbar.
      Matched salinity by potential temperature, within 250 dbar.

      Typical offsets, probe minus ship (°C, and practical salinity)
      probe    temperature  profiles  salinity  profiles   range
      5900001       0.0000         2   +0.0100         2  0.0192

      Pairings
      file                  edition      values  station    km  days  temperature  levels  salinity  levels  spread  shift
      aoml/R5900001_001.nc  preliminary  raw     A        19.3   0.0      -0.0900     101   +0.0004      96  0.0000    -43
      aoml/R5900001_002.nc  preliminary  raw     A        19.3   0.0      +0.0900     101   +0.0196      96  0.0000    +43

      Rejected
      none

      """
    expect floats("--match theta") == CommandResult { stdout }
  })
}

test "a profile whose water has moved too far is paired for temperature alone" {
  with_dives([layered_cast], [lifted], () => {
    expect first_pairing("--match theta --max-shift 40") == "A -0.0900 101 - 0 - -"
  })
}

test "water that hasn't moved has a shift of 0, with no sign" {
  with_dives([layered_cast], [Dive { readings: layers(1000, 20) }], () => {
    expect first_pairing("--match theta") == "A 0.0000 101 0.0000 101 0.0000 0"
  })
}

test "the ship's flagged temperatures leave a gap in its θ" {
  (last, expected) = each(
    (1480.0, "A -0.0900 101 +0.0004 96 0.0000 -43"),
    (1500.0, "A -0.0900 90 +0.0004 84 0.0000 -43"),
  )
  flagged = cast("A", layers(1000, 20), flags: p => if 1420 <= p <= last { "4,1" } else { "1,1" })
  with_dives([flagged], [lifted], () => { expect first_pairing("--match theta") == expected })
}

test "a profile whose temperatures are all flagged has no θ" {
  with_dives([layered_cast], [Dive { ..lifted, temperature_flag: "4" }], () => {
    expect floats("--match theta").stdout
      .contains("it shares at most 0 deep levels with a nearby station, and needs 5")
  })
}

test "by theta, a further station is chosen for its salinity" {
  near = cast("A", layers(1000, 20), flags: _ => "1,4")
  further = cast("B", layers(1000, 20), longitude: 179.5, flags: _ => "1,1")
  with_dives([near, further], [lifted], () => {
    expect first_pairing("--match theta") == "B -0.0900 101 +0.0004 96 0.0000 -43"
    expect first_pairing("--match pressure") == "A -0.0900 101 - 0"
  })
}

test "where water gets warmer with depth, each level has the nearest match" {
  cases: [(List<Reading>, Text)] = [
    ([(1020, 2.5, 34.6)], "A -0.3000 1 +0.0502 1 0.0000 -30"),
    ([(1140, 2.5, 34.6)], "A +0.1000 1 -0.0501 1 0.0000 -10"),
    ([(1020, 2.5, 34.6), (1140, 2.5, 34.6)], "A -0.1000 2 0.0000 2 0.0502 -20"),
  ]
  (readings, expected) = each(cases)
  warmer_below = cast("A", [(1000, 3, 34.5), (1100, 2, 34.6), (1200, 3, 34.7)])
  with_dives([warmer_below], [Dive { readings }], () => {
    expect first_pairing("--match theta --min-levels 1") == expected
  })
}

test "by theta, a probe's range comes from the files that remain" {
  fouled = Dive { readings: layers(1000, 50, drift: -0.08) }
  with_dives([layered_cast], [lifted, fouled, drifted], () => {
    expect floats("--match theta --exclude {fouled_name}").stdout
      .contains("\n5900001       0.0000         2   +0.0100         2  0.0192\n")
  })
}
