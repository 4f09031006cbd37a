// Writes a survey as text: each probe's offset, then the pairings, then what was rejected.
import unicode
import ./compare { Matching, Offset, Quantity }
import ./index { Entry }
import ./pairing { Mismatch }
import ./series { Amount, Decibars }
import ./survey { Cruise, Survey }

pub fn write(results: Survey, cruise: Cruise) -> Text {
  proved require results.has_each_profile_once()
  claim results.is_complete() or result.contains("INCOMPLETE: ")
  claim results.passed_over.is_empty() or result.contains("Passed over ")

  [
    summary(results, cruise),
    offsets_table(results, cruise.method.matching),
    pairings_table(results, cruise.method.matching),
    rejections_table(results, cruise),
  ].join("\n")
}

fn summary(results: Survey, cruise: Cruise) -> Text {
  claim results.is_complete() or result.contains("INCOMPLETE: ")
  claim results.passed_over.is_empty() or result.contains("Passed over ")

  profiles = results.outcomes.size.with_noun("profile", "profiles")
  stations = cruise.stations.size.with_noun("station", "stations")
  reach = "{cruise.reach.km} km and {days(cruise.reach.time)} days"
  paired = results.outcomes.count(outcome => outcome.verdict is :paired(_))
  method = cruise.method
  var text = "Found {profiles} within {reach} of {stations}, and paired {paired}.\n"
  text += "Compared every {dbar(method.step)} from {dbar(method.deep)} down, "
  text += "across gaps of at most {dbar(method.max_gap)}.\n"
  if method.matching is :theta(max_shift) {
    text += "Matched salinity by potential temperature, within {dbar(max_shift)}.\n"
  }

  if results.passed_over.first() is some(first) {
    lines = results.passed_over.size.with_noun("damaged line", "damaged lines")
    text += "Passed over {lines} of the index, dated outside the search, "
    text += "starting with line {first}.\n"
  }

  rejected_names = Set.of(rejections(results, cruise).map(((entry, _)) => entry.name()))
  for name in results.excluded {
    if not rejected_names.has(name) { text += "Found nothing to exclude for {name}.\n" }
  }

  if shortfall(results) is some(missing) { text += "INCOMPLETE: {missing}.\n" }
  text
}

// Says what the survey is missing, if anything.
pub fn shortfall(results: Survey) -> Text? {
  claim (result is none) == results.is_complete()

  var parts = List<Text>()
  if results.unavailable_count() > 0 {
    profiles = results.unavailable_count().with_noun("profile", "profiles")
    parts.push("{profiles} couldn't be fetched or read")
  }

  if results.damaged_lines.first() is some(first) {
    lines = results.damaged_lines.size.with_noun("line", "lines")
    parts.push("{lines} of the index couldn't be read, starting with line {first}")
  }

  if parts.is_empty() { none } else { parts.join(", and ") }
}

fn offsets_table(results: Survey, matching: Matching) -> Text {
  proved require results.has_each_profile_once()

  rows = results.probes().map(probe => {
    var row: List<Text> = ["{probe}"]
    for quantity in Quantity.all {
      typical = results.typical(probe, quantity)
      row += [signed(typical.offset), "{typical.profiles}"]
    }

    if matching is :theta(_) { row.push(unsigned(results.range(probe, :salinity))) }
    row
  })

  var headings: List<Text> = ["probe", "temperature", "profiles", "salinity", "profiles"]
  if matching is :theta(_) { headings.push("range") }
  section("Typical offsets, probe minus ship (°C, and practical salinity)", headings, 1, rows)
}

fn pairings_table(results: Survey, matching: Matching) -> Text {
  rows = results.outcomes.sorted_by(outcome => outcome.entry.id).filter_map(outcome => {
    :paired(paired) = outcome.verdict else return none
    var row: List<Text> = [
      outcome.entry.path(),
      outcome.entry.edition.name,
      if paired.is_adjusted { "adjusted" } else { "raw" },
      paired.station,
      paired.separation.km.to_fixed(1),
      days(paired.separation.time).to_fixed(1),
    ]
    for quantity in Quantity.all {
      row += [signed(paired.of(quantity).offset), "{paired.of(quantity).matches.size}"]
    }

    if matching is :theta(_) {
      row += [unsigned(paired.salinity.spread()), signed_whole(paired.salinity.shift())]
    }

    row
  })

  headings: List<Text> = ["file", "edition", "values", "station", "km", "days"]
  var by_quantity: List<Text> = ["temperature", "levels", "salinity", "levels"]
  if matching is :theta(_) { by_quantity += ["spread", "shift"] }
  section("Pairings", headings + by_quantity, 4, rows)
}

const left_out = "left out by --exclude"

// Returns each file that isn't paired, with the reason.
fn rejections(results: Survey, cruise: Cruise) -> List<(Entry, Text)> {
  claim every outcome in results.outcomes {
    outcome.verdict is :paired(_) or any row in result { row.0 == outcome.entry }
  }

  claim every entry in results.replaced + results.set_aside + results.copies {
    any row in result { row.0 == entry }
  }

  claim every row in result {
    if results.excluded.has(row.0.name()) { row.1 == left_out }
  }

  unpaired: List<(Entry, Text)> = results.outcomes.filter_map(outcome => match outcome.verdict {
    :paired(_) => none
    :rejected(mismatch) => (outcome.entry, explain(mismatch, cruise))
    :unavailable(problem) => (outcome.entry, "unavailable: {problem}")
    :excluded => (outcome.entry, left_out)
  })

  replaced: List<(Entry, Text)> =
    results.replaced.map(entry => (entry, "replaced by its reviewed edition"))
  set_aside = results.set_aside.map(entry => (entry, why_set_aside(entry, results)))
  copies: List<(Entry, Text)> =
    results.copies.map(entry => (entry, "a copy of a profile that's filed elsewhere"))
  rejected = unpaired + replaced + set_aside + copies
  rejected.map(((entry, reason)) => {
    (entry, if results.excluded.has(entry.name()) { left_out } else { reason })
  })
}

fn rejections_table(results: Survey, cruise: Cruise) -> Text {
  rejected = rejections(results, cruise).sorted_by(((entry, _)) => entry.id)
  rows: List<List<Text>> = rejected.map(((entry, reason)) => [entry.path(), reason])

  // The index may list a file more than once.
  section("Rejected", ["file", "reason"], 2, Set.of(rows).keys())
}

fn why_set_aside(entry: Entry, results: Survey) -> Text {
  review = results.outcomes.first_where(outcome => outcome.entry.id == entry.id)
  state = if review?.verdict is some(:excluded) { "excluded" } else { "unavailable" }
  "set aside, since it may have a review that's {state}"
}

fn explain(mismatch: Mismatch, cruise: Cruise) -> Text {
  match mismatch {
    :flagged_fix => "its time or position is flagged or missing"
    :out_of_reach => "the time and position in its file aren't near any station"
    :no_good_readings => "all of its readings are flagged or missing"
    :too_shallow(deepest) => "its good readings end at {dbar(deepest)}"
    :too_few_levels(most) => {
      levels = most.with_noun("deep level", "deep levels")
      "it shares at most {levels} with a nearby station, and needs {cruise.method.min_levels}"
    }
  }
}

// The first `word_columns` are aligned left, and the numbers after them are aligned right.
fn section(title: Str, headings: [Text], word_columns: Size, rows: [List<Text>]) -> Text {
  if rows.is_empty() { return "{title}\nnone\n" }
  alignments: List<unicode.Align> =
    List.filled_by(headings.size, at => if at < word_columns { :left } else { :right })
  "{title}\n{unicode.format_table([copy headings] + rows, alignments)}"
}

fn signed(offset: Offset?) -> Text {
  amount = offset else return "-"
  if amount > 0 { "+{amount}" } else { "{amount}" }
}

fn signed_whole(shift: Int?) -> Text {
  number = shift else return "-"
  if number > 0 { "+{number}" } else { "{number}" }
}

fn unsigned(distance: Amount?) -> Text {
  if distance is some(amount) { "{amount}" } else { "-" }
}

fn dbar(pressure: Decibars) -> Text { "{pressure.text().without_trailing_zeros()} dbar" }

fn days(time: Duration) -> F64 { time.float_seconds() / 86_400 }
