// Writes a survey as text: each probe's offset, then the pairings, then what was rejected.
import unicode
import ./compare { Matching, Quantity }
import ./series { Amount, Decibars }
import ./survey { Cruise, Reason, Rejection, Survey }

pub fn write(results: Survey, cruise: Cruise) -> Text {
  proved require results.has_each_profile_once()
  claim results.is_complete() or result.contains("INCOMPLETE: ")
  claim results.passed_over.is_empty() or result.contains("Passed over ")

  [
    summary(results, cruise),
    offsets_table(results, cruise.method.matching),
    pairings_table(results, cruise.method.matching),
    rejections_table(results, cruise),
  ].join("\n")
}

fn summary(results: Survey, cruise: Cruise) -> Text {
  claim results.is_complete() or result.contains("INCOMPLETE: ")
  claim results.passed_over.is_empty() or result.contains("Passed over ")

  profiles = results.outcomes.size.with_noun("profile", "profiles")
  stations = cruise.stations.size.with_noun("station", "stations")
  reach = "{cruise.reach.km} km and {days(cruise.reach.time)} days"
  paired = results.outcomes.count(outcome => outcome.verdict is :paired(_))
  method = cruise.method
  var text = "Found {profiles} within {reach} of {stations}, and paired {paired}.\n"
  text += "Compared every {dbar(method.step)} from {dbar(method.deep)} down, "
  text += "across gaps of at most {dbar(method.max_gap)}.\n"
  if method.matching is :theta(max_shift) {
    text += "Matched salinity by potential temperature, within {dbar(max_shift)}.\n"
  }

  if results.passed_over.first() is some(first) {
    lines = results.passed_over.size.with_noun("damaged line", "damaged lines")
    text += "Passed over {lines} of the index, dated outside the search, "
    text += "starting with line {first}.\n"
  }

  for name in results.unused_exclusions { text += "Found nothing to exclude for {name}.\n" }
  if shortfall(results) is some(missing) { text += "INCOMPLETE: {missing}.\n" }
  text
}

// Says what the survey is missing, if anything.
pub fn shortfall(results: Survey) -> Text? {
  claim (result is none) == results.is_complete()

  var parts = List<Text>()
  if results.unavailable_count() > 0 {
    profiles = results.unavailable_count().with_noun("profile", "profiles")
    parts.push("{profiles} couldn't be fetched or read")
  }

  if results.damaged_lines.first() is some(first) {
    lines = results.damaged_lines.size.with_noun("line", "lines")
    parts.push("{lines} of the index couldn't be read, starting with line {first}")
  }

  if parts.is_empty() { none } else { parts.join(", and ") }
}

// Each cell carries its column's heading, so that a column is added or left out in one place.
data Cell { heading: Text, text: Text, alignment: unicode.Align }

fn words(heading: Str, take text: Text) -> Cell { Cell { heading, text, alignment: :left } }
fn number(heading: Str, take text: Text) -> Cell { Cell { heading, text, alignment: :right } }

fn offsets_table(results: Survey, matching: Matching) -> Text {
  proved require results.has_each_profile_once()

  rows = results.probes().map(probe => {
    var row: List<Cell> = [words("probe", "{probe}")]
    for quantity in Quantity.all {
      typical = results.typical(probe, quantity)
      row.push(number(quantity.name, signed(typical.offset)))
      row.push(number("profiles", "{typical.profiles}"))
    }

    if matching is :theta(_) {
      row.push(number("range", unsigned(results.range(probe, :salinity))))
    }

    row
  })

  section_of_cells("Typical offsets, probe minus ship (°C, and practical salinity)", rows)
}

fn pairings_table(results: Survey, matching: Matching) -> Text {
  rows = results.outcomes.sorted_by(outcome => outcome.entry.id).filter_map(outcome => {
    :paired(paired) = outcome.verdict else return none
    var row: List<Cell> = [
      words("file", outcome.entry.path()),
      words("edition", outcome.entry.edition.name),
      words("values", if paired.is_adjusted { "adjusted" } else { "raw" }),
      words("station", paired.station),
      number("km", paired.separation.km.to_fixed(1)),
      number("days", days(paired.separation.time).to_fixed(1)),
    ]
    for quantity in Quantity.all {
      row.push(number(quantity.name, signed(paired.of(quantity).offset)))
      row.push(number("levels", "{paired.of(quantity).matches.size}"))
    }

    if matching is :theta(_) {
      row.push(number("spread", unsigned(paired.salinity.spread())))
      row.push(number("shift", signed(paired.salinity.shift())))
    }

    row
  })

  section_of_cells("Pairings", rows)
}

fn rejections_table(results: Survey, cruise: Cruise) -> Text {
  // The index may list a file more than once.
  rows = Set.of(rejection_rows(results.rejections(), cruise)).keys()
  section("Rejected", ["file", "reason"], [:left, :left], rows)
}

fn rejection_rows(rejections: [Rejection], cruise: Cruise) -> List<List<Text>> {
  claim every rejection in rejections {
    any row in result {
      row is [file, reason]
        and file == rejection.entry.path()
        and reason == explain(rejection.reason, cruise)
    }
  }

  in_order = rejections.sorted_by(rejection => rejection.entry.id)
  in_order.map(rejection => [rejection.entry.path(), explain(rejection.reason, cruise)])
}

fn explain(reason: Reason, cruise: Cruise) -> Text {
  claim if reason is :excluded { result == "left out by --exclude" }

  match reason {
    :mismatch(:flagged_fix) => "its time or position is flagged or missing"
    :mismatch(:out_of_reach) => "the time and position in its file aren't near any station"
    :mismatch(:no_good_readings) => "all of its readings are flagged or missing"
    :mismatch(:too_shallow(deepest)) => "its good readings end at {dbar(deepest)}"
    :mismatch(:too_few_levels(most)) => {
      levels = most.with_noun("deep level", "deep levels")
      "it shares at most {levels} with a nearby station, and needs {cruise.method.min_levels}"
    }
    :unavailable(problem) => "unavailable: {problem}"
    :excluded => "left out by --exclude"
    :replaced => "replaced by its reviewed edition"
    :set_aside(:unavailable) => "set aside, since it may have a review that's unavailable"
    :set_aside(:excluded) => "set aside, since it may have a review that's excluded"
    :duplicate => "a copy of a profile that's filed elsewhere"
  }
}

fn section_of_cells(title: Str, rows: [List<Cell>]) -> Text {
  columns = rows.first() else []
  section(
    title,
    columns.map(cell => cell.heading),
    columns.map(cell => cell.alignment),
    rows.map(row => row.map(cell => cell.text)),
  )
}

fn section(title: Str, headings: [Text], alignments: [unicode.Align], rows: [List<Text>]) -> Text {
  if rows.is_empty() { return "{title}\nnone\n" }
  "{title}\n{unicode.format_table([copy headings] + rows, alignments)}"
}

fn signed<N: Number>(difference: N?) -> Text {
  amount = difference else return "-"
  if amount > 0 { "+{amount}" } else { "{amount}" }
}

fn unsigned(distance: Amount?) -> Text {
  if distance is some(amount) { "{amount}" } else { "-" }
}

fn dbar(pressure: Decibars) -> Text { "{pressure.text().without_trailing_zeros()} dbar" }

fn days(time: Duration) -> F64 { time.float_seconds() / 86_400 }
