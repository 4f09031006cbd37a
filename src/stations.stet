// Reads the ship's stations from CSV, which has a row for each depth at each station.
import csv
import zone
import ./compare { Profile, Quantity }
import ./place { Fix }
import ./series { Pressure, Sample, Series }

pub data Station { name: Text, fix: Fix, profile: Profile }

pub data Invalid { line: Int, problem: Text }

// Any other column is refused, since ignoring a misspelled flag would let bad readings count.
const columns: List<Text> = [
  "station",
  "time",
  "latitude",
  "longitude",
  "pressure",
  "depth",
  "temperature",
  "salinity",
  "pressure_flag",
  "depth_flag",
  "temperature_flag",
  "salinity_flag",
]

// A station whose rows are still being read.
data Cast { fix: Fix, temperatures: List<Sample> = [], salinities: List<Sample> = [] }

// Whether a flag is blank, 1 or 2, or the file has no such column.
spec fn is_good(row: csv.Reader, flag_column: Str) -> Bool {
  flag = row.get(flag_column) else return true
  flag.trim().is_empty()
    or (flag.trim().to_float() is some(number) and (number == 1 or number == 2))
}

spec fn has_good_pressure(row: csv.Reader) -> Bool {
  is_good(row, "pressure_flag") and is_good(row, "depth_flag")
}

spec fn has_good_value(row: csv.Reader, quantity: Quantity) -> Bool {
  match quantity {
    :temperature => is_good(row, "temperature_flag")
    :salinity => is_good(row, "salinity_flag")
  }
}

// Whether a sample was read from one of this station's rows, whose flags are good.
spec fn is_from_good_row(name: Str, quantity: Quantity, sample: Sample) -> Bool {
  any read_sample(row, asked, _) returned some(given) {
    asked == quantity
      and given == sample
      and cell(row, "station") == name
      and has_good_pressure(row)
      and has_good_value(row, quantity)
  }
}

// Returns the stations in the order that they first appear.
pub fn read(text: Str) -> List<Station> {
  claim if succeeds {
    every station in result {
      (every reading in station.profile.temperature.readings {
        is_from_good_row(station.name, :temperature, reading)
      })
        and (every reading in station.profile.salinity.readings {
          is_from_good_row(station.name, :salinity, reading)
        })
    }
  }

  // No depth that gave a good reading is lost.
  claim if succeeds {
    not result.is_empty() and every read_sample(row, quantity, _) returned given {
      given is none or any station in result {
        cell(row, "station") == station.name
          and station.profile.of(quantity).readings
            .any(reading => reading.pressure == given?.pressure)
      }
    }
  }

  casts = read_casts(text) catch csv.ParseError(e) {
    fail Invalid { line: e.line, problem: "{e.kind.message()}" }
  }

  if casts.is_empty() { fail Invalid { line: 1, problem: "there are no stations" } }
  casts.map((name, cast) => Station {
    name,
    fix: cast.fix,
    profile: Profile {
      temperature: Series.of(cast.temperatures),
      salinity: Series.of(cast.salinities),
    },
  })
}

spec fn are_from_good_rows(casts: Map<Text, Cast>) -> Bool {
  every name, cast in casts {
    (every sample in cast.temperatures { is_from_good_row(name, :temperature, sample) })
      and (every sample in cast.salinities { is_from_good_row(name, :salinity, sample) })
  }
}

spec fn is_kept(casts: Map<Text, Cast>, name: Text?, quantity: Quantity, sample: Sample?) -> Bool {
  given = sample else return true
  station = name else return false
  cast = casts.get(station) else return false
  not given.is_flagged and match quantity {
    :temperature => cast.temperatures.has(given)
    :salinity => cast.salinities.has(given)
  }
}

spec fn has_every_sample(casts: Map<Text, Cast>) -> Bool {
  every read_sample(row, quantity, _) returned sample {
    is_kept(casts, cell(row, "station"), quantity, sample)
  }
}

fn read_casts(text: Str) -> Map<Text, Cast> {
  claim if succeeds { are_from_good_rows(result) and has_every_sample(result) }

  var row = csv.named_reader(text, ','), casts = Map<Text, Cast>()
  row.rename_columns(name => name.trim().lower_ascii())
  if header_problem(row.names) is some(problem) { fail Invalid { line: 1, problem } }

  while row.next() {
    // The casts hold the good readings of the rows so far, and nothing else.
    invariant are_from_good_rows(casts)
    invariant has_every_sample(casts)

    if row.row.all(cell => cell.is_blank()) { continue }  // Spreadsheets leave such rows.
    name = cell(row, "station") else fail invalid(row, "the station has no name")
    fix = read_fix(row)
    edit cast = casts.get_or_insert(name, Cast { fix })
    if cast.fix != fix {
      fail invalid(row, "station {name} has another time or position on an earlier line")
    }

    pressure = read_pressure(row, fix.latitude) else continue
    temperature = read_sample(row, :temperature, pressure)
    salinity = read_sample(row, :salinity, pressure)
    if temperature is some(sample) { cast.temperatures.push(sample) }
    if salinity is some(sample) { cast.salinities.push(sample) }
    prove is_kept(casts, cell(row, "station"), :temperature, temperature)
    prove is_kept(casts, cell(row, "station"), :salinity, salinity)
  }

  casts
}

fn header_problem(names: [Text]) -> Text? {
  if names.first_where(name => not columns.has(name)) is some(unknown) {
    return "the column \"{unknown}\" isn't one of {columns.join(", ")}"
  }

  for required in ["station", "time", "latitude", "longitude"] {
    if not names.has(required) { return "there's no {required} column" }
  }

  if names.has("pressure") == names.has("depth") {
    return "there has to be a pressure column or a depth column, but not both"
  }

  if not Quantity.all.any(quantity => names.has(quantity.name)) {
    return "there's no temperature or salinity column"
  }

  none
}

fn invalid(row: csv.Reader, problem: Str) -> Invalid { Invalid { line: row.line, problem } }

// Returns none if the cell is blank, or the file has no such column.
fn cell(row: csv.Reader, column: Str) -> Text? {
  text = (try row.get(column)).trim()
  if text.is_empty() { none } else { text }
}

// Returns none if the number is missing, which is written as a blank, NaN or -999.
fn read_number(row: csv.Reader, column: Str) -> F64? {
  text = try cell(row, column)
  if text.equals_no_case_ascii("nan") { return none }
  number = text.to_float() else fail invalid(row, "the {column} isn't a number")
  if number == -999 { none } else { number }
}

fn read_fix(row: csv.Reader) -> Fix {
  parsed = zone.parse_iso8601(cell(row, "time") else "")
    else fail invalid(row, "the time isn't like 2024-03-05T14:30:00Z")
  :unique(time) = parsed.moment_in(zone.Zone.new_utc()) else panic("UTC has no clock changes")
  latitude = read_number(row, "latitude") else fail invalid(row, "the latitude is missing")
  longitude = read_number(row, "longitude") else fail invalid(row, "the longitude is missing")
  place.fix(time, latitude, longitude)
    else fail invalid(row, "the latitude has to be -90 to 90, and the longitude -180 to 360")
}

// Only a blank means that there's no flag. NaN and -999 don't vouch for a reading.
fn is_flagged(row: csv.Reader, column: Str) -> Bool {
  claim if succeeds { result == not is_good(row, "{column}_flag") }

  if cell(row, "{column}_flag") is none { return false }
  flag = read_number(row, "{column}_flag") else return true
  flag != 1 and flag != 2
}

// A flagged cell isn't read at all, since it may hold anything.
fn read_pressure(row: csv.Reader, latitude: F64) -> Pressure? {
  claim if succeeds and result is not none { has_good_pressure(row) }
  claim if succeeds and result is none and has_good_pressure(row) {
    read_number(row, "pressure") returns none and read_number(row, "depth") returns none
  }

  if is_flagged(row, "pressure") or is_flagged(row, "depth") { return none }
  decibars =
    read_number(row, "pressure") else pressure_at_depth(try read_number(row, "depth"), latitude)
  compare.pressure_of(decibars) else fail invalid(row, "no ocean has that pressure or depth")
}

fn read_sample(row: csv.Reader, quantity: Quantity, pressure: Pressure) -> Sample? {
  claim if succeeds and result is not none { has_good_value(row, quantity) }
  claim if succeeds
      and has_good_value(row, quantity)
      and read_number(row, quantity.name) returns some(number) {
    result is some(sample)
      and sample.value == quantity.value_of(number)
      and sample.pressure == pressure
      and not sample.is_flagged
  }

  if is_flagged(row, quantity.name) { return none }
  value = quantity.value_of(try read_number(row, quantity.name)) else {
    range = "{F64(quantity.lowest)} to {F64(quantity.highest)}"
    fail invalid(row, "the {quantity.name} has to be {range}, or else flagged")
  }

  Sample { pressure, value }
}

// Converts metres to decibars, by Saunders (1981), "Practical conversion of pressure to depth".
fn pressure_at_depth(metres: F64, latitude: F64) -> F64 {
  slope = 1 - (5.92e-3 + 5.25e-3 * latitude.to_radians().sin().powi(2))
  (slope - (slope * slope - 8.84e-6 * metres).sqrt()) / 4.42e-6
}
