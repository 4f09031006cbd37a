import ./compare { Comparison, Match, Method, Offset }
import ./index_samples { entry }
import ./pairing { Pairing }
import ./place { Separation }
import ./survey { Outcome, Rejection, Verdict }

const cruise = Cruise {
  stations: [],
  reach: Separation { km: 100, time: 240h },
  method: Method { deep: 1000, step: 50, max_gap: 100, min_levels: 3 },
}

fn reviewed(cycle: u32, verdict: Verdict) -> Outcome {
  Outcome { entry: entry(:reviewed, 7, cycle), verdict }
}

fn salty_by(offset: Offset) -> Verdict {
  matches = List.filled(3, Match { level: 1000, ship_pressure: 1000, ship: 34, probe: 34 + offset })
  :paired(Pairing {
    station: "A",
    separation: Separation { km: 12.34, time: 36h },
    is_adjusted: true,
    temperature: Comparison { matches: [], offset: none },
    salinity: Comparison { matches, offset },
  })
}

test "a probe's offset is the median of its pairings, which are listed in order" {
  outcomes = [
    reviewed(10, salty_by(0.9)),
    reviewed(1, salty_by(-0.01)),
    reviewed(2, salty_by(0.02)),
  ]
  expect write(Survey { outcomes }, cruise) == """
    Found 3 profiles within 100 km and 10 days of 0 stations, and paired 3.
    Compared every 50 dbar from 1000 dbar down, across gaps of at most 100 dbar.

    Typical offsets, probe minus ship (°C, and practical salinity)
    probe  temperature  profiles  salinity  profiles
    7                -         0   +0.0200         3

    Pairings
    file           edition   values    station    km  days  temperature  levels  salinity  levels
    aoml/D7_1.nc   reviewed  adjusted  A        12.3   1.5            -       0   -0.0100       3
    aoml/D7_2.nc   reviewed  adjusted  A        12.3   1.5            -       0   +0.0200       3
    aoml/D7_10.nc  reviewed  adjusted  A        12.3   1.5            -       0   +0.9000       3

    Rejected
    none

    """
}

test "each rejection has its reason, and anything missing is said at the top" {
  results = Survey {
    outcomes: [
      reviewed(1, :rejected(:mismatch(:flagged_fix))),
      reviewed(2, :rejected(:mismatch(:out_of_reach))),
      reviewed(3, :rejected(:mismatch(:no_good_readings))),
      reviewed(4, :rejected(:mismatch(:too_shallow(980.5)))),
      reviewed(5, :rejected(:mismatch(:too_few_levels(1)))),
      reviewed(6, :rejected(:unavailable("it has no TEMP"))),
    ],
    other_files: [
      Rejection { entry: entry(:preliminary, 7, 1), reason: :replaced },
      Rejection { entry: entry(:reviewed, 7, 2, "bodc"), reason: :duplicate },
    ],
    damaged_lines: [40, 41],
  }

  expect write(results, cruise).lines()[2]
    == "INCOMPLETE: 1 profile couldn't be fetched or read, "
      + "and 2 lines of the index couldn't be read, starting with line 40."
  expect rejections_table(results, cruise) == """
    Rejected
    file          reason
    aoml/D7_1.nc  its time or position is flagged or missing
    aoml/R7_1.nc  replaced by its reviewed edition
    aoml/D7_2.nc  the time and position in its file aren't near any station
    bodc/D7_2.nc  a copy of a profile that's filed elsewhere
    aoml/D7_3.nc  all of its readings are flagged or missing
    aoml/D7_4.nc  its good readings end at 980.5 dbar
    aoml/D7_5.nc  it shares at most 1 deep level with a nearby station, and needs 3
    aoml/D7_6.nc  unavailable: it has no TEMP

    """
}
