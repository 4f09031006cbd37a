// Writes a survey as text: each probe's offset, then the pairings, then what was rejected.
import unicode
import ./compare { Matching, Offset, Quantity }
import ./series { Amount, Decibars }
import ./survey { Cruise, Reason, Rejection, Survey }

pub fn write(results: Survey, cruise: Cruise) -> Text {
  proved require results.has_each_profile_once()
  claim results.is_complete() or result.contains("INCOMPLETE: ")
  claim results.passed_over.is_empty() or result.contains("Passed over ")

  [
    summary(results, cruise),
    offsets_table(results, cruise.method.matching),
    pairings_table(results, cruise.method.matching),
    rejections_table(results, cruise),
  ].join("\n")
}

fn summary(results: Survey, cruise: Cruise) -> Text {
  claim results.is_complete() or result.contains("INCOMPLETE: ")
  claim results.passed_over.is_empty() or result.contains("Passed over ")

  profiles = results.outcomes.size.with_noun("profile", "profiles")
  stations = cruise.stations.size.with_noun("station", "stations")
  reach = "{cruise.reach.km} km and {days(cruise.reach.time)} days"
  paired = results.outcomes.count(outcome => outcome.verdict is :paired(_))
  method = cruise.method
  var text = "Found {profiles} within {reach} of {stations}, and paired {paired}.\n"
  text += "Compared every {dbar(method.step)} from {dbar(method.deep)} down, "
  text += "across gaps of at most {dbar(method.max_gap)}.\n"
  if method.matching is :theta(max_shift) {
    text += "Matched salinity by potential temperature, within {dbar(max_shift)}.\n"
  }

  if results.passed_over.first() is some(first) {
    lines = results.passed_over.size.with_noun("damaged line", "damaged lines")
    text += "Passed over {lines} of the index, dated outside the search, "
    text += "starting with line {first}.\n"
  }

  for name in results.unused_exclusions { text += "Found nothing to exclude for {name}.\n" }
  if shortfall(results) is some(missing) { text += "INCOMPLETE: {missing}.\n" }
  text
}

// Says what the survey is missing, if anything.
pub fn shortfall(results: Survey) -> Text? {
  claim (result is none) == results.is_complete()

  var parts = List<Text>()
  if results.unavailable_count() > 0 {
    profiles = results.unavailable_count().with_noun("profile", "profiles")
    parts.push("{profiles} couldn't be fetched or read")
  }

  if results.damaged_lines.first() is some(first) {
    lines = results.damaged_lines.size.with_noun("line", "lines")
    parts.push("{lines} of the index couldn't be read, starting with line {first}")
  }

  if parts.is_empty() { none } else { parts.join(", and ") }
}

fn offsets_table(results: Survey, matching: Matching) -> Text {
  proved require results.has_each_profile_once()

  rows = results.probes().map(probe => {
    var row: List<Text> = ["{probe}"]
    for quantity in Quantity.all {
      typical = results.typical(probe, quantity)
      row += [signed(typical.offset), "{typical.profiles}"]
    }

    if matching is :theta(_) { row.push(unsigned(results.range(probe, :salinity))) }
    row
  })

  var headings: List<Text> = ["probe", "temperature", "profiles", "salinity", "profiles"]
  if matching is :theta(_) { headings.push("range") }
  section("Typical offsets, probe minus ship (°C, and practical salinity)", headings, 1, rows)
}

fn pairings_table(results: Survey, matching: Matching) -> Text {
  rows = results.outcomes.sorted_by(outcome => outcome.entry.id).filter_map(outcome => {
    :paired(paired) = outcome.verdict else return none
    var row: List<Text> = [
      outcome.entry.path(),
      outcome.entry.edition.name,
      if paired.is_adjusted { "adjusted" } else { "raw" },
      paired.station,
      paired.separation.km.to_fixed(1),
      days(paired.separation.time).to_fixed(1),
    ]
    for quantity in Quantity.all {
      row += [signed(paired.of(quantity).offset), "{paired.of(quantity).matches.size}"]
    }

    if matching is :theta(_) {
      row += [unsigned(paired.salinity.spread()), signed_whole(paired.salinity.shift())]
    }

    row
  })

  headings: List<Text> = ["file", "edition", "values", "station", "km", "days"]
  var by_quantity: List<Text> = ["temperature", "levels", "salinity", "levels"]
  if matching is :theta(_) { by_quantity += ["spread", "shift"] }
  section("Pairings", headings + by_quantity, 4, rows)
}

fn rejections_table(results: Survey, cruise: Cruise) -> Text {
  // The index may list a file more than once.
  rows = Set.of(rejection_rows(results.rejections(), cruise)).keys()
  section("Rejected", ["file", "reason"], 2, rows)
}

fn rejection_rows(rejections: [Rejection], cruise: Cruise) -> List<List<Text>> {
  claim every rejection in rejections {
    any row in result {
      row is [file, reason]
        and file == rejection.entry.path()
        and reason == explain(rejection.reason, cruise)
    }
  }

  in_order = rejections.sorted_by(rejection => rejection.entry.id)
  in_order.map(rejection => [rejection.entry.path(), explain(rejection.reason, cruise)])
}

fn explain(reason: Reason, cruise: Cruise) -> Text {
  claim if reason is :excluded { result == "left out by --exclude" }

  match reason {
    :mismatch(:flagged_fix) => "its time or position is flagged or missing"
    :mismatch(:out_of_reach) => "the time and position in its file aren't near any station"
    :mismatch(:no_good_readings) => "all of its readings are flagged or missing"
    :mismatch(:too_shallow(deepest)) => "its good readings end at {dbar(deepest)}"
    :mismatch(:too_few_levels(most)) => {
      levels = most.with_noun("deep level", "deep levels")
      "it shares at most {levels} with a nearby station, and needs {cruise.method.min_levels}"
    }
    :unavailable(problem) => "unavailable: {problem}"
    :excluded => "left out by --exclude"
    :replaced => "replaced by its reviewed edition"
    :set_aside(:unavailable) => "set aside, since it may have a review that's unavailable"
    :set_aside(:excluded) => "set aside, since it may have a review that's excluded"
    :duplicate => "a copy of a profile that's filed elsewhere"
  }
}

// The first `word_columns` are aligned left, and the numbers after them are aligned right.
fn section(title: Str, headings: [Text], word_columns: Size, rows: [List<Text>]) -> Text {
  if rows.is_empty() { return "{title}\nnone\n" }
  alignments: List<unicode.Align> =
    List.filled_by(headings.size, at => if at < word_columns { :left } else { :right })
  "{title}\n{unicode.format_table([copy headings] + rows, alignments)}"
}

fn signed(offset: Offset?) -> Text {
  amount = offset else return "-"
  if amount > 0 { "+{amount}" } else { "{amount}" }
}

fn signed_whole(shift: Int?) -> Text {
  number = shift else return "-"
  if number > 0 { "+{number}" } else { "{number}" }
}

fn unsigned(distance: Amount?) -> Text {
  if distance is some(amount) { "{amount}" } else { "-" }
}

fn dbar(pressure: Decibars) -> Text { "{pressure.text().without_trailing_zeros()} dbar" }

fn days(time: Duration) -> F64 { time.float_seconds() / 86_400 }
