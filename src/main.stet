// floats STATIONS [OPTIONS]
//
// Compares the Argo probes that measured near a ship's stations with the ship's own measurements.
import cli
import io
import settings
import system
import ./archive { Archive }
import ./compare { Gap, LevelCount, Matching, Method, Step }
import ./exclusion
import ./place { Fix, Region, Separation }
import ./report
import ./series { Pressure }
import ./stations { Station }
import ./survey { Cruise }
import ./theta

// Finds the Argo probes that measured near a ship's stations, and reports their deep offsets.
data Options {
  stations: cli.File,             // the ship's measurements, as CSV
  archive: cli.Setting?,          // an Argo archive, in place of https://data-argo.ifremer.fr
  km: Kilometres = 100,           // how far from a station a profile may be
  days: Days = 10,                // how long before or after a station a profile may be
  deep: Pressure = 1000,          // where deep water starts, in dbar
  step: Step = 10,                // the spacing of the common levels, in dbar
  max_gap: Gap = 100,             // the widest gap to interpolate across, in dbar
  min_levels: LevelCount = 5,     // the fewest common levels that give an offset
  match_by: MatchBy = :pressure,  // what to match salinity by; theta is potential temperature
  max_shift: Gap?,                // how far apart a match by theta may be; 250 dbar by default
  exclude: List<Text>,            // a profile's file to leave out, such as R5900001_002.nc
} where max_shift is none or match_by == :theta, "--max-shift needs --match theta"

Options is cli.Cli {
  stations as "STATIONS",
  archive as "--archive URL",
  match_by as "--match",
  exclude as "--exclude NAME"
}

type MatchBy = pressure | theta

type Kilometres = F64 where it >= 0
type Days = Decimal(2) where it >= 0

fn Options.matching(self) -> Matching {
  match @match_by {
    :pressure => :pressure
    :theta => :theta(@max_shift else 250)
  }
}

table Trouble | exit_code: u8 {
  incomplete  | 1
  bad_input   | 2
  no_report   | 3
}

data Failure { trouble: Trouble, message: Text }

fn bad_input(message: Str) -> Failure { Failure { trouble: :bad_input, message } }

fn read_stations(file: cli.File) -> List<Station> {
  text = io.read_text(file.path()) catch e { fail bad_input("{e}") }
  stations.read(text) catch e { fail bad_input("{file.text()}, line {e.line}: {e.problem}") }
}

fn read_excluded(given: [Text]) -> Set<Text> {
  Set.of(given.map(path => {
    exclusion.name_in(path) else fail bad_input(
      "--exclude takes one profile's file name, such as R5900001_002.nc, and not \"{path}\""
    )
  }))
}

fn open_archive(address: cli.Setting?, excluded: Set<Text>) -> Archive {
  url: Url = if address is some(given) {
    settings.parse_url(given.setting()) else fail bad_input("--archive isn't an http or https URL")
  } else {
    "https://data-argo.ifremer.fr"
  }

  archive.at(url, excluded) catch e { fail bad_input("--archive: {e}") }
}

fn run(options: Options) {
  // A run succeeds only if it has printed a report that's missing nothing.
  claim if succeeds {
    report.shortfall returned none and io.write_stdout returned _
  }

  claim if succeeds {
    every survey.run(_, _, _) returned results { results.is_complete() }
  }

  // What's printed is the report on the survey that was made.
  claim before io.write_stdout(text) {
    any survey.run(_, _, _) returned results {
      any report.write(given, _) returned written {
        identical(given, results) and text == written.bytes
      }
    }
  }

  // The profiles that are judged are those within the cruise's reach of one of its stations.
  claim before survey.run(_, found, cruise) {
    every spot: Fix {
      found.choice.region.reaches(spot)
        == any station in cruise.stations { place.is_in_reach(station.fix, spot, cruise.reach) }
    }
  }

  // No line of the index is passed over if its date is near any of the cruise's stations.
  claim before survey.run(_, found, cruise) {
    every time: Moment {
      found.choice.region.spans(time)
        == any station in cruise.stations { place.is_in_window(station.fix, time, cruise.reach) }
    }
  }

  // The names that are excluded are just those that were given.
  claim before survey.run(source, _, _) {
    every name: Text {
      source.excluded.has(name) == any path in options.exclude { exclusion.name_in(path) == name }
    }
  }

  // The archive isn't searched for theta unless some station has a θ.
  claim before Archive.search(_, _) { options.match_by == :pressure or theta.has_any returned true }

  claim before report.write(results, _) {
    any Archive.search(_, _) returned found { results.accounts_for(found) }
  }

  Options { km, days, deep, step, max_gap, min_levels, .. } = options
  cruise = Cruise {
    stations: read_stations(options.stations),
    reach: Separation { km, time: 24h / 100 * days.units },
    method: Method { deep, step, max_gap, min_levels, matching: options.matching() },
  }

  if options.match_by == :theta
      and not cruise.stations.any(station => theta.has_any(station.profile)) {
    fail bad_input(
      "--match theta needs a station with a good temperature and salinity at one pressure"
    )
  }

  source = open_archive(options.archive, read_excluded(options.exclude))
  region = Region(cruise.stations.map(station => station.fix), cruise.reach)
  found = source.search(region) catch e {
    fail Failure { trouble: :no_report, message: "can't get the archive's index: {e.problem}" }
  }

  results = survey.run(source, found, cruise)
  io.write_stdout(report.write(results, cruise)) catch e {
    fail Failure { trouble: :no_report, message: "can't write the report: {e}" }
  }

  if report.shortfall(results) is some(missing) {
    fail Failure { trouble: :incomplete, message: "the report is incomplete: {missing}" }
  }
}

fn main() -> u8 {
  claim if run failed _ { result != 0 }
  claim if result == 0 { run returned _ or cli.report called }  // The second is for --help.

  options = cli.read<Options>("floats") catch e { return cli.report(e) }
  run(options) catch failure {
    return io.report(failure.trouble.exit_code, "floats: {system.unquoted_line(failure.message)}")
  }

  0
}
