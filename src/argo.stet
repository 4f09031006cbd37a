// Reads an Argo profile file. Only its first profile is read, since any others are extra samplings
// of the same dive, such as one near the surface with the pump off.
import ./compare { Profile, Quantity }
import ./index { ProfileId }
import ./netcdf { Dataset, Malformed }
import ./place { Fix }
import ./series { Sample, Series }

// There's no fix if the time or the position is flagged or missing.
pub data Dive { fix: Fix?, is_adjusted: Bool, profile: Profile }

table variable_of(quantity: Quantity) -> Str {
  :temperature => "TEMP"
  :salinity    => "PSAL"
}

// Argo's flags for good and probably good.
fn is_good(flag: u8) -> Bool { flag is '1' | '2' }

pub fn read(bytes: [u8], expected: ProfileId) -> Dive {
  file = netcdf.open(bytes)
  if not holds(file, expected) { fail Malformed { problem: "it holds another profile" } }
  is_adjusted = match file.first_chars("DATA_MODE") {
    ['R'] => false
    ['A'] | ['D'] => true
    else => fail Malformed { problem: "its DATA_MODE isn't R, A or D" }
  }

  temperature = read_series(file, :temperature, is_adjusted)

  // Some early probes had no salinity sensor.
  salinity = if file.has("PSAL") {
    read_series(file, :salinity, is_adjusted)
  } else {
    Series.of([])
  }

  Dive { fix: read_fix(file), is_adjusted, profile: Profile { temperature, salinity } }
}

fn holds(file: Dataset, id: ProfileId) -> Bool {
  file.first_chars("PLATFORM_NUMBER").cut(0).0.trim().to_u64() == u64(id.probe)
    and file.first_numbers("CYCLE_NUMBER") == [F64(id.cycle)]
    and (file.first_chars("DIRECTION") is ['D']) == id.is_descending
}

const days_from_1950_to_1970 = 7305.0

fn read_fix(file: Dataset) -> Fix? {
  for flags in ["JULD_QC", "POSITION_QC"] {
    // A 5 means that a reviewer corrected it.
    if not file.first_chars(flags).all(flag => is_good(flag) or flag == '5') { return none }
  }

  days = file.first_numbers("JULD")[0]
  if days == 999_999 { return none }  // The fill value.
  seconds = try ((days - days_from_1950_to_1970) * 86_400).round().to_int()
  time = try Moment.checked_from_seconds(seconds)
  place.fix(time, file.first_numbers("LATITUDE")[0], file.first_numbers("LONGITUDE")[0])
}

data Column { numbers: List<F64>, flags: List<u8> } where numbers.size == flags.size

// An adjusted profile never falls back on its raw numbers. Where it has no adjusted one, that's
// because the reading couldn't be corrected.
fn read_column(file: Dataset, raw_name: Str, is_adjusted: Bool) -> Column {
  name = if is_adjusted { "{raw_name}_ADJUSTED" } else { "{raw_name}" }
  numbers = file.first_numbers(name)
  flags = file.first_chars("{name}_QC")
  if flags.size != numbers.size {
    fail Malformed { problem: "its {name} doesn't match its flags" }
  }

  Column { numbers, flags }
}

fn read_series(file: Dataset, quantity: Quantity, is_adjusted: Bool) -> Series {
  pressures = read_column(file, "PRES", is_adjusted)
  values = read_column(file, variable_of(quantity), is_adjusted)
  if values.numbers.size != pressures.numbers.size {
    fail Malformed { problem: "its {variable_of(quantity)} doesn't match its pressures" }
  }

  // A missing reading is filled with 99999, so it's dropped along with any other impossible one.
  var samples = List<Sample>()
  for at, decibars in pressures.numbers {
    pressure = compare.pressure_of(decibars) else continue
    value = quantity.value_of(values.numbers[at]) else continue
    is_flagged = not (is_good(pressures.flags[at]) and is_good(values.flags[at]))
    samples.push(Sample { pressure, value, is_flagged })
  }

  Series.of(samples)
}
