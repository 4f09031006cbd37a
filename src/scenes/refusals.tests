// Tests the whole command on bad options and ships' files.
import server/scenarios { CommandResult, Peers, run_command, write_file }
import /src/main { with_ship }
import ./command { bad_archive, expect_refusal, floats }
import ./cruises { cast, fouled_path, with_date_line, with_station_a }
import ./fake_archive { Dive, FakeArchive }

with scenarios
with Peers = FakeArchive {}

test "bad input is refused" {
  with_date_line(() => {
    for option in ["--km -1", "--km nan", "--days -1", "--step 0", "--min-levels 0"] {
      expect floats(option).exit_code == 2
    }

    expect run_command("ship.csv --archive ftp://argo.example") == bad_archive
    write_file("ship.csv", "station,time\n")
    expect floats() == CommandResult {
      exit_code: 2,
      stderr: "floats: ship.csv, line 1: there's no latitude column\n",
    }
  })
}

test "a refusal names what's wrong, and prints no report" {
  header = "station,time,latitude,longitude,pressure,temperature,salinity"
  station = "A,2024-03-01T00:00Z,-30,179.9"
  row = "{station},1000,4,34.5"
  cases: [(Text, Text, Text)] = [
    ("--archive argo-mirror", "{header}\n{row}\n", "--archive"),
    ("--days -1", "{header}\n{row}\n", "--days"),
    ("", "{header.replace("temperature", "depth")}\n{row.replace(",4,", ",990,")}\n", "depth"),
    ("", "{header}\nA,,-30,179.9,1000,4,34.5\n", "time"),
    ("--deep 12000.01", "{header}\n{row}\n", "--deep"),
    ("", "{header}\n{station},1000,4,42\n{station},1020,4,42.0001\n", "line 3"),
    ("", "{header},salinity_flag\n{row},good\n", "salinity_flag"),
  ]
  with_station_a(() => {
    for (options, text, culprit) in cases {
      write_file("ship.csv", text)
      expect_refusal(run_command("ship.csv {options}"), culprit)
    }
  })
}

test "a ship's file that isn't there is refused" {
  with_station_a(() => expect_refusal(run_command("absent.csv"), "absent.csv"))
}

test "a station's rows may spell its time and its longitude differently" {
  ship = """
    station,time,latitude,longitude,pressure,temperature,salinity
    A,2024-03-01T00:00Z,-30,190,1000,4,34.5
    A,2024-03-01T12:00+12:00,-30,-170,1020,4,34.5
    """
  with_ship(ship, () => {
    expect run_command("ship.csv --archive argo-mirror") == bad_archive
  })
}

test "options that can't match by theta are refused before the archive is called" {
  header = "station,time,latitude,longitude,pressure"
  cast = "A,2024-03-01T00:00Z,-30,179.9"
  whole = "{header},temperature,salinity\n{cast},1000,4,34.5\n"
  no_temperature = "{header},salinity\n{cast},1000,34.5\n"
  never_both =
    "{header},temperature,salinity,temperature_flag\n{cast},1000,4,34.5,4\n{cast},1020,3.9,,2\n"
  cases: [(Text, Text, Text)] = [
    ("--match density", whole, "--match"),
    ("--match theta --max-shift -1", whole, "--max-shift"),
    ("--max-shift 250", whole, "--max-shift"),
    ("--match pressure --max-shift 100", whole, "--max-shift"),
    ("--match theta", no_temperature, "--match"),
    ("--match theta", never_both, "--match"),
  ]
  with_station_a(() => {
    for (options, text, culprit) in cases {
      write_file("ship.csv", text)
      expect_refusal(floats(options), culprit)
    }
  })
}

test "one station with both quantities at one pressure will do for theta, however shallow" {
  ship = """
    station,time,latitude,longitude,pressure,temperature,salinity
    A,2024-03-05,-30,179.9,1000,,34.3
    B,2024-03-05,-30,179.9,5,20,
    B,2024-03-05,-30,179.9,5,,35
    """
  with_ship(ship, () => {
    Peers.publish("aoml/D7_1.nc", Dive {})
    Peers.publish("aoml/R8_1.nc", Dive {})
    outcome = floats("--match theta")
    expect outcome.exit_code == 0 and outcome.stdout.contains("and paired 0.")
  })
}

test "a name that no profile's file could have is refused before the archive is called" {
  slips = [
    "5900001",
    "R5900001_*.nc",
    "R5900001_001.nc,R5900001_002.nc",
    "R5900001_002 --exclude R5900001_001.nc",
    "aoml/5900001/profiles/",
  ]
  with_station_a(() => {
    for slip in slips { expect_refusal(floats("--exclude {slip}"), "--exclude") }

    sound = "--exclude R5900001_002D.nc --exclude aoml/5900001/profiles/R5900001_001.nc"
    expect run_command("ship.csv {sound} --archive argo-mirror") == bad_archive
  })
}

test "a list of paths in one --exclude is refused before the archive is called" {
  other = "aoml/5900002/profiles/D5900002_001.nc"
  lists: List<Text> = [
    "{fouled_path}|{other}",
    "{fouled_path}{other}",
    "\"{fouled_path}\",{other}",
    "R5900001_002D.nc:{other}",
    "r5900001_002.nc,{other}",
  ]
  with_station_a(() => {
    for list in lists { expect_refusal(floats("--exclude '{list}'"), "--exclude") }

    expect run_command("ship.csv --exclude argo.ncdf/dac/{fouled_path} --archive argo-mirror")
      == bad_archive
  })
}
