import time
import ./argo_samples
import ./netcdf_writer { Row }
import ./series { readings }

fn read_changed(mode: Str, changes: [(Str, Row)] = [], edition: Edition = :preliminary) -> Dive {
  var file = argo_samples.dive(7, 1, mode)
  for (name, row) in changes { file[name] = row }
  read(netcdf_writer.encode(file), ProfileId { probe: 7, cycle: 1 }, edition)
}

test "a file gives its time, place and raw readings" {
  dive = read_changed("R")
  expect dive.fix?.time == time.parse("2024-03-05T12:00:00Z")
  expect (dive.fix?.latitude, dive.fix?.longitude) == (-30, -180)
  expect readings(dive.profile.temperature) == "1001:5 1101:4 1201:3"
  expect readings(dive.profile.salinity) == "1001:34.36 1101:34.46 1201:34.56"
}

test "adjusted readings replace the raw ones, even where they're missing" {
  dive = read_changed(each("A", "D"), [("PSAL_ADJUSTED", :floats([34.31, 99_999, 34.51]))])
  expect dive.is_adjusted
  expect readings(dive.profile.salinity) == "1000:34.31 1200:34.51"
}

test "a reading counts only if both it and its pressure are flagged 1 or 2" {
  flag = each("0", "3", "4", "5", "8", "9", " ")
  (mode, flags) = each(("R", "QC"), ("D", "ADJUSTED_QC"))
  dive =
    read_changed(mode, [("PRES_{flags}", :chars("{flag}12")), ("PSAL_{flags}", :chars("1{flag}2"))])
  expect dive.profile.temperature.readings.map(reading => reading.value) == [4, 3]
  expect dive.profile.salinity.readings is [only] and only.pressure >= 1200
}

test "a flagged or missing time or position gives no fix" {
  change: (Str, Row) = each(
    ("JULD_QC", Row.chars("4")),
    ("POSITION_QC", Row.chars("8")),
    ("JULD", Row.doubles([999_999])),
    ("JULD", Row.doubles([1e300])),
    ("LATITUDE", Row.doubles([99_999])),
  )
  expect read_changed("D", [change]).fix is none
  expect read_changed("D", [("POSITION_QC", :chars("5"))]).fix is not none
}

test "a probe may have no salinity sensor" {
  var file = argo_samples.dive(7, 1, "D")
  file.retain((name, _) => not name.starts_with("PSAL"))
  profile = read(netcdf_writer.encode(file), ProfileId { probe: 7, cycle: 1 }, :reviewed).profile
  expect (profile.temperature.readings.size, profile.salinity.readings.size) == (3, 0)
}

test "a file that holds another profile is refused" {
  change: (Str, Row) = each(
    ("PLATFORM_NUMBER", Row.chars("77")),
    ("CYCLE_NUMBER", Row.ints([2])),
    ("DIRECTION", Row.chars("D")),
  )
  expect read_changed("D", [change]) fails Malformed { problem: "it holds another profile" }
}

test "an unknown mode is refused, and so are columns of different lengths" {
  expect read_changed(" ") fails Malformed { problem: "its DATA_MODE isn't R, A or D" }
  expect read_changed("R", [("TEMP_QC", :chars("11"))]) fails Malformed {
    problem: "its TEMP doesn't match its flags",
  }

  expect read_changed("R", [("TEMP_QC", :chars("11")), ("TEMP", :floats([5, 4]))]) fails Malformed {
    problem: "its TEMP doesn't match its pressures",
  }
}

test "a file that's asked for as reviewed has to be in mode D" {
  expect read_changed("D", edition: :reviewed).is_adjusted
  mode = each("R", "A")
  expect read_changed(mode, edition: :reviewed) fails e
    and e.problem == "it's named as reviewed, but its mode is {mode}"
}

test "damage causes no panic" (changes: List<(u16, u8)>) {
  var bytes = netcdf_writer.encode(argo_samples.dive(7, 1, "D"))
  for (at, byte) in changes { bytes[at % bytes.size] = byte }
  _ = read(bytes, ProfileId { probe: 7, cycle: 1 }, each(Edition.all)) catch Malformed(_) { return }
}

test "whichever reading has zeros, the file is refused just if that's used and can't be real" {
  (mode, raw_name, suffix) =
    (each("R", "A", "D"), each("PRES", "TEMP", "PSAL"), each("", "_ADJUSTED"))
  (at, number, flag) =
    (each(0, 2), each(0.0, 0.001, 30.0, 99_999.0), each("\0", "1", "2", "4", " "))
  numbers = List.filled_by(3, level => if level == at { number } else { 30.0 })
  flags = "1".repeat(at) + flag + "1".repeat(2 - at)
  changes: [(Str, Row)] = [
    ("{raw_name}{suffix}", :floats(numbers)),
    ("{raw_name}{suffix}_QC", :chars(flags)),
  ]
  is_used = (mode == "R") == (suffix == "")
  is_zeroed = match flag {
    "\0" => number != 99_999
    "1" | "2" => raw_name == "PSAL" and number == 0
    else => false
  }

  if is_used and is_zeroed {
    expect read_changed(mode, changes) fails e and e.problem.starts_with("it's damaged")
  } else {
    expect read_changed(mode, changes) succeeds
  }
}
