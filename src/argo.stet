// Reads an Argo profile file. Only its first profile is read, since any others are extra samplings
// of the same dive, such as one near the surface with the pump off.
import ./compare { Profile, Quantity }
import ./index { Edition, ProfileId }
import ./netcdf { Dataset, Malformed }
import ./place { Fix }
import ./series { Sample, Series }

// There's no fix if the time or the position is flagged or missing.
pub data Dive { fix: Fix?, is_adjusted: Bool, profile: Profile }

table variable_of(quantity: Quantity) -> Str {
  :temperature => "TEMP"
  :salinity    => "PSAL"
}

// Argo's flags for good and probably good.
fn is_good(flag: u8) -> Bool { flag is '1' | '2' }

// The number at one level of a variable, if its flag there is 1 or 2.
spec fn good_number(file: Dataset, name: Str, flags_name: Str, at: Size) -> F64? {
  if file.first_numbers(name) returns numbers
      and file.first_chars(flags_name) returns flags
      and flags.get(at) is some('1' | '2') {
    numbers.get(at)
  } else {
    none
  }
}

// The reading at one of the file's levels, if it's possible, and both it and its pressure are good.
spec fn good_reading(file: Dataset, quantity: Quantity, is_adjusted: Bool, at: Size) -> Sample? {
  decibars = try if is_adjusted {
    good_number(file, "PRES_ADJUSTED", "PRES_ADJUSTED_QC", at)
  } else {
    good_number(file, "PRES", "PRES_QC", at)
  }

  number = try match (quantity, is_adjusted) {
    (:temperature, false) => good_number(file, "TEMP", "TEMP_QC", at)
    (:temperature, true) => good_number(file, "TEMP_ADJUSTED", "TEMP_ADJUSTED_QC", at)
    (:salinity, false) => good_number(file, "PSAL", "PSAL_QC", at)
    (:salinity, true) => good_number(file, "PSAL_ADJUSTED", "PSAL_ADJUSTED_QC", at)
  }

  Sample { pressure: try compare.pressure_of(decibars), value: try quantity.value_of(number) }
}

// Whether a series has only the file's good readings, and one at each depth that has any.
spec fn follows_flags(
  series: Series,
  file: Dataset,
  quantity: Quantity,
  is_adjusted: Bool,
) -> Bool {
  (every reading in series.readings {
    any at: Size { good_reading(file, quantity, is_adjusted, at) == reading }
  })
    and every at: Size {
      if good_reading(file, quantity, is_adjusted, at) is some(good) {
        series.readings.any(reading => reading.pressure == good.pressure)
      }
    }
}

spec fn has_good_fix(file: Dataset) -> Bool {
  file.first_chars("JULD_QC") returns time_flags
    and file.first_chars("POSITION_QC") returns position_flags
    and every flag in time_flags + position_flags { flag is '1' | '2' | '5' }
}

// Whether each of a variable's numbers has a flag that isn't a zero byte, or is the fill value.
spec fn has_flags(file: Dataset, name: Str, flags_name: Str) -> Bool {
  file.first_numbers(name) returns numbers
    and file.first_chars(flags_name) returns flags
    and flags.size == numbers.size
    and every at, number in numbers { flags[at] != 0 or number == 99_999 }
}

spec fn is_intact_salinity(file: Dataset, name: Str, flags_name: Str) -> Bool {
  has_flags(file, name, flags_name)
    and every at: Size { good_number(file, name, flags_name, at) != 0 }
}

// Whether nothing shows that zeros have overwritten a quantity's readings or their pressures.
spec fn is_intact(file: Dataset, quantity: Quantity, is_adjusted: Bool) -> Bool {
  has_pressure_flags = if is_adjusted {
    has_flags(file, "PRES_ADJUSTED", "PRES_ADJUSTED_QC")
  } else {
    has_flags(file, "PRES", "PRES_QC")
  }

  has_pressure_flags and match (quantity, is_adjusted) {
    (:temperature, false) => has_flags(file, "TEMP", "TEMP_QC")
    (:temperature, true) => has_flags(file, "TEMP_ADJUSTED", "TEMP_ADJUSTED_QC")
    (:salinity, false) => is_intact_salinity(file, "PSAL", "PSAL_QC")
    (:salinity, true) => is_intact_salinity(file, "PSAL_ADJUSTED", "PSAL_ADJUSTED_QC")
  }
}

// Whether a file's own mode says that it has been reviewed, whatever it's named.
pub spec fn says_reviewed(bytes: [u8]) -> Bool {
  netcdf.open(bytes) returns file and file.first_chars("DATA_MODE") returns mode and mode == "D"
}

// `expected` and `edition` are what was asked for, which a mirror may not have sent.
pub fn read(bytes: [u8], expected: ProfileId, edition: Edition) -> Dive {
  claim if succeeds and edition == :reviewed { says_reviewed(bytes) }

  claim if succeeds {
    netcdf.open(bytes) returns file
      and follows_flags(result.profile.temperature, file, :temperature, result.is_adjusted)
      and if file.has("PSAL") {
        follows_flags(result.profile.salinity, file, :salinity, result.is_adjusted)
      } else {
        result.profile.salinity.readings.is_empty()
      }
  }

  claim if succeeds {
    netcdf.open(bytes) returns file
      and file.first_chars("DATA_MODE") returns mode
      and result.is_adjusted == (mode != "R")
      and (result.fix is none or has_good_fix(file))
  }

  // Nothing is read from a file that shows damage by zeros.
  claim if succeeds {
    netcdf.open(bytes) returns file
      and is_intact(file, :temperature, result.is_adjusted)
      and if file.has("PSAL") { is_intact(file, :salinity, result.is_adjusted) }
  }

  file = netcdf.open(bytes)
  if not holds(file, expected) { fail Malformed { problem: "it holds another profile" } }
  mode = file.first_chars("DATA_MODE")
  is_adjusted = match mode {
    ['R'] => false
    ['A'] | ['D'] => true
    else => fail Malformed { problem: "its DATA_MODE isn't R, A or D" }
  }

  if edition == :reviewed and mode != "D" {
    fail Malformed { problem: "it's named as reviewed, but its mode is {Char(mode[0])}" }
  }

  temperature = read_series(file, :temperature, is_adjusted)

  // Some early probes had no salinity sensor.
  salinity = if file.has("PSAL") {
    read_series(file, :salinity, is_adjusted)
  } else {
    Series.of([])
  }

  Dive { fix: read_fix(file), is_adjusted, profile: Profile { temperature, salinity } }
}

fn holds(file: Dataset, id: ProfileId) -> Bool {
  file.first_chars("PLATFORM_NUMBER").cut(0).0.trim().to_u64() == u64(id.probe)
    and file.first_numbers("CYCLE_NUMBER") == [F64(id.cycle)]
    and (file.first_chars("DIRECTION") is ['D']) == id.is_descending
}

const days_from_1950_to_1970 = 7305.0

fn read_fix(file: Dataset) -> Fix? {
  claim if succeeds and result is not none { has_good_fix(file) }

  for flags in ["JULD_QC", "POSITION_QC"] {
    // A 5 means that a reviewer corrected it.
    if not file.first_chars(flags).all(flag => is_good(flag) or flag == '5') { return none }
  }

  days = file.first_numbers("JULD")[0]
  if days == 999_999 { return none }  // The fill value.
  seconds = try ((days - days_from_1950_to_1970) * 86_400).round().to_int()
  time = try Moment.checked_from_seconds(seconds)
  place.fix(time, file.first_numbers("LATITUDE")[0], file.first_numbers("LONGITUDE")[0])
}

data Column { numbers: List<F64>, flags: List<u8> } where numbers.size == flags.size

// What Argo writes for a missing reading.
const fill_value = 99_999.0

// An adjusted profile never falls back on its raw numbers. Where it has no adjusted one, that's
// because the reading couldn't be corrected.
fn read_column(file: Dataset, raw_name: Str, is_adjusted: Bool) -> Column {
  name = if is_adjusted { "{raw_name}_ADJUSTED" } else { "{raw_name}" }
  numbers = file.first_numbers(name)
  flags = file.first_chars("{name}_QC")
  if flags.size != numbers.size {
    fail Malformed { problem: "its {name} doesn't match its flags" }
  }

  // No flag is a zero byte, but a level that has no reading may have been left unwritten.
  for at, flag in flags {
    if flag == 0 and numbers[at] != fill_value {
      fail Malformed { problem: "it's damaged, with a zero byte for a flag of its {name}" }
    }
  }

  Column { numbers, flags }
}

fn read_series(file: Dataset, quantity: Quantity, is_adjusted: Bool) -> Series {
  claim if succeeds { follows_flags(result, file, quantity, is_adjusted) }
  claim if succeeds { is_intact(file, quantity, is_adjusted) }

  pressures = read_column(file, "PRES", is_adjusted)
  values = read_column(file, variable_of(quantity), is_adjusted)
  if values.numbers.size != pressures.numbers.size {
    fail Malformed { problem: "its {variable_of(quantity)} doesn't match its pressures" }
  }

  // A temperature or a pressure can really be 0, so zeros can only be told in a salinity.
  for at, number in values.numbers {
    if quantity == :salinity and number == 0 and is_good(values.flags[at]) {
      fail Malformed { problem: "it's damaged, with a salinity of 0 that's flagged good" }
    }
  }

  prove every at: Size {
    good_reading(file, quantity, is_adjusted, at)
      == if at < pressures.numbers.size
          and is_good(pressures.flags[at])
          and is_good(values.flags[at])
          and compare.pressure_of(pressures.numbers[at]) is some(pressure)
          and quantity.value_of(values.numbers[at]) is some(value) {
            Sample { pressure, value }
          } else {
            none
          }
  }

  // A missing reading has the fill value, so it's dropped along with any other impossible one.
  var samples = List<Sample>()
  for at, decibars in pressures.numbers {
    invariant every sample in samples {
      sample.is_flagged
        or any done: Size { good_reading(file, quantity, is_adjusted, done) == sample }
    }

    invariant every done in 0..at {
      if good_reading(file, quantity, is_adjusted, done) is some(good) { samples.has(good) }
    }

    pressure = compare.pressure_of(decibars) else continue
    value = quantity.value_of(values.numbers[at]) else continue
    is_flagged = not (is_good(pressures.flags[at]) and is_good(values.flags[at]))
    samples.push(Sample { pressure, value, is_flagged })
  }

  Series.of(samples)
}
