import web
import ./argo_samples
import ./compare
import ./index { Edition, Listing }
import ./index_samples { entry }
import ./netcdf_writer
import ./place { Region }
import ./report
import ./search { Search }

fn cruise() -> Cruise {
  ship = stations.read("""
    station,time,latitude,longitude,pressure,salinity
    A,2024-03-05,-30,179.9,1000,34.3
    A,2024-03-05,-30,179.9,1100,34.4
    A,2024-03-05,-30,179.9,1200,34.5
    """)
  Cruise {
    stations: ship,
    reach: Separation { km: 100, time: 240h },
    method: Method { deep: 1000, step: 50, max_gap: 100, min_levels: 3 },
  }
}

fn file(probe: u32, cycle: u32, mode: Str) -> List<u8> {
  netcdf_writer.encode(argo_samples.dive(probe, cycle, mode))
}

fn survey_of(listed: [Entry], files: [(Text, List<u8>)], excluded: [Text] = []) -> Survey {
  fix = cruise().stations[0].fix
  var progress = Search(Region([fix], cruise().reach)), http = web.FakeHttp {}
  for near in listed { progress.add(:whole(Listing { entry: near, fix })) }
  for (name, bytes) in files {
    var reply = web.reply(200)
    if edit reply is :response(response) { response.body = bytes }
    http.by_url["https://argo.example/dac/{name}.nc"] = reply
  }

  found = Found { choice: progress.choose(Set.of(excluded)), damaged_lines: [], passed_over: [] }
  source = archive.at("https://argo.example", Set.of(excluded))
  with Http = edit http { run(source, found, cruise()) }
}

test "each probe has the offsets of its own pairings" {
  survey = survey_of(
    [entry(:reviewed, 8, 1), entry(:reviewed, 7, 1), entry(:preliminary, 7, 2)],
    [
      ("aoml/D8_1", file(8, 1, "D")),
      ("aoml/D7_1", file(7, 1, "D")),
      ("aoml/R7_2", file(7, 2, "R")),
    ],
  )
  expect survey.is_complete() and survey.other_files.is_empty()
  expect survey.probes() == [7, 8]
  expect survey.offsets(7, :salinity) == [0.01, 0.059]
  expect survey.offsets(8, :salinity) == [0.01]
  expect survey.offsets(7, :temperature).is_empty()
  expect survey.typical(7, :salinity) == Typical { offset: 0.0345, profiles: 2 }
}

test "a review that the index doesn't list replaces the preliminary edition" {
  listed = entry(:preliminary, 7, 1)
  survey = survey_of([listed], [("aoml/D7_1", file(7, 1, "D")), ("aoml/R7_1", file(7, 1, "R"))])
  expect survey.offsets(7, :salinity) == [0.01]
  expect survey.other_files == [Rejection { entry: listed, reason: :replaced }]
}

test "a profile counts once, however many editions and copies of it are listed" {
  (preliminary, review) = (entry(:preliminary, 7, 1), entry(:reviewed, 7, 1))
  older_copy = Entry { ..each(preliminary, review), folder: "bodc" }
  latest = Entry { ..review, updated: "2025" }
  listed: List<Entry> = [preliminary, older_copy, latest, preliminary, review]
  files: List<(Text, List<u8>)> = [("aoml/D7_1", file(7, 1, "D")), ("aoml/R7_1", file(7, 1, "R"))]
  survey = survey_of(each(listed, listed.reversed()), files)
  expect survey.typical(7, :salinity) == Typical { offset: 0.01, profiles: 1 }
}

test "a review that's beside an older copy replaces the preliminary edition" {
  older = entry(:preliminary, 7, 1)
  latest = Entry { ..older, folder: "bodc", updated: "2025" }
  files: List<(Text, List<u8>)> = [("aoml/D7_1", file(7, 1, "D")), ("bodc/R7_1", file(7, 1, "R"))]
  survey = survey_of([older, latest], files)
  expect survey.outcomes.map(outcome => outcome.entry.path()) == ["aoml/D7_1.nc"]
  expect survey.offsets(7, :salinity) == [0.01]
  expect survey.other_files == [
    Rejection { entry: latest, reason: :replaced },
    Rejection { entry: older, reason: :duplicate },
  ]
}

test "a preliminary edition counts only if no folder that lists it has a review" {
  var listed: List<Entry> = [entry(:preliminary, 8, 1)], has_review = false
  var files: List<(Text, List<u8>)> = [("aoml/R8_1", file(8, 1, "R"))]
  for folder in ["aoml", "bodc", "csio"] {
    listed.push(Entry { ..entry(:preliminary, 7, 1), folder, updated: each("2024", "2025") })
    files.push(("{folder}/R7_1", file(7, 1, "R")))
    if each(false, true) {
      files.push(("{folder}/D7_1", file(7, 1, "D")))
      has_review = true
    }
  }

  survey = survey_of(listed, files)
  expect survey.is_complete()
  expect survey.offsets(7, :salinity) == if has_review { [0.01] } else { [0.059] }
  expect survey.offsets(8, :salinity) == [0.059]
}

test "however a review is found, it counts just in mode D, and its preliminary edition never does" {
  (preliminary, review) = (entry(:preliminary, 7, 1), entry(:reviewed, 7, 1))
  later_copy = Entry { ..preliminary, folder: "bodc", updated: "2025" }
  listed = [each(preliminary, review), each(preliminary, review, later_copy)]
  mode = each("R", "A", "D")
  survey = survey_of(listed, [
    ("aoml/D7_1", file(7, 1, mode)),
    ("aoml/R7_1", file(7, 1, "R")),
    ("bodc/R7_1", file(7, 1, "R")),
  ])
  expect survey.offsets(7, :salinity) == if mode == "D" { [0.01] } else { [] }
  expect survey.is_complete() == (mode == "D")
}

test "a preliminary file counts as preliminary in any mode" {
  (listed, mode) = (entry(:preliminary, 7, 1), each("R", "A", "D"))
  survey = survey_of([listed], [("aoml/R7_1", file(7, 1, mode))])
  expect survey.is_complete() and survey.outcomes.map(outcome => outcome.entry) == [listed]
  expect survey.offsets(7, :salinity) == if mode == "R" { [0.059] } else { [0.01] }
}

// One of the ways that an archive may file the same profile.
data Filing { edition: Edition, is_elsewhere: Bool, is_padded: Bool, is_later: Bool }

fn Filing.entry(self) -> Entry {
  Entry {
    ..entry(@edition, 7, 1),
    folder: if @is_elsewhere { "bodc" } else { "aoml" },
    ending: if @is_padded { "7_001.nc" } else { "7_1.nc" },
    updated: if @is_later { "2025" } else { "2024" },
  }
}

test "the report has one row for each nearby file, however it's listed" (
  in_index: List<Filing>,
  has_review: Bool,
) {
  listed = in_index.map(filing => filing.entry())
  var files: List<(Text, List<u8>)> = [("aoml/R7_1", file(7, 1, "R"))]
  if has_review { files.push(("aoml/D7_1", file(7, 1, "D"))) }
  text = report.write(survey_of(listed, files), cruise())
  for near in listed {
    expect text.lines().count(row => row.starts_with(near.path())) == 1
  }
}

test "a missing or damaged file makes the survey incomplete, and the rest still count" {
  survey = survey_of(
    [entry(:reviewed, 7, 1), entry(:reviewed, 7, 2), entry(:reviewed, 8, 1)],
    [("aoml/D7_2", copy file(7, 2, "D")[..99]), ("aoml/D8_1", file(8, 1, "D"))],
  )
  expect survey.unavailable_count() == 2 and not survey.is_complete()
  expect survey.probes() == [8]
}

expect not Survey { outcomes: [], damaged_lines: [9] }.is_complete()

fn rejected_rows(survey: Survey) -> Text {
  table_text = report.write(survey, cruise()).cut_text("reason\n").1 else return ""
  table_text.trim()
}

fn both_editions() -> List<(Text, List<u8>)> {
  [("aoml/D7_1", file(7, 1, "D")), ("aoml/R7_1", file(7, 1, "R"))]
}

test "an excluded review doesn't bring its preliminary edition back, listed or not" {
  (edition, reason) = each(
    (Edition.reviewed, "replaced by its reviewed edition"),
    (Edition.preliminary, "set aside, since it may have a review that's excluded"),
  )
  listed = [entry(:preliminary, 7, 1), entry(edition, 7, 1)]
  survey = survey_of(listed, both_editions(), ["D7_1.nc"])
  expect survey.is_complete() and survey.probes().is_empty()
  expect rejected_rows(survey) == "aoml/D7_1.nc  left out by --exclude\naoml/R7_1.nc  {reason}"
}

test "the review of an excluded preliminary file counts, listed or not" {
  listed = [entry(:preliminary, 7, 1), entry(each(Edition.all), 7, 1)]
  survey = survey_of(listed, both_editions(), ["R7_1.nc"])
  expect survey.is_complete() and survey.offsets(7, :salinity) == [0.01]
  expect rejected_rows(survey) == "aoml/R7_1.nc  left out by --exclude"
}

test "excluding a review that doesn't exist leaves nothing out" {
  survey = survey_of([entry(:preliminary, 7, 1)], [("aoml/R7_1", file(7, 1, "R"))], ["D7_1.nc"])
  expect survey.offsets(7, :salinity) == [0.059] and rejected_rows(survey) == ""
}

test "a copy under another name counts in place of an excluded one" {
  (edition, letter) =
    each((Edition.preliminary, "R"), (Edition.preliminary, "D"), (Edition.reviewed, "D"))
  older = entry(edition, 7, 1)
  listed = [older, Entry { ..older, ending: "7_001.nc", updated: "2025" }]
  files: List<(Text, List<u8>)> = [
    ("aoml/{letter}7_1", file(7, 1, letter)),
    ("aoml/{letter}7_001", file(7, 1, letter)),
  ]
  survey = survey_of(listed, files, ["{letter}7_001.nc"])
  expect survey.outcomes[0].entry.name() == "{letter}7_1.nc" and survey.probes() == [7]
}

test "what's in an excluded file changes nothing, and every nearby file has one row" (
  in_index: List<Filing>,
  unlisted: Filing?,
  bad: [Filing; 2],
) {
  listed = in_index.map(filing => filing.entry())
  held = if unlisted is some(filing) { listed + [filing.entry()] } else { listed }
  names = bad.map(filing => filing.entry().name())
  reports = [false, true].map(is_damaged => {
    files: List<(Text, List<u8>)> = held.map(one => {
      is_cut = is_damaged and names.has(one.name())
      (one.path().trim_suffix(".nc"), if is_cut { [] } else { file(7, 1, one.edition.letter) })
    })

    report.write(survey_of(listed, files, names), cruise())
  })

  expect reports[0] == reports[1] and not reports[1].contains("INCOMPLETE")
  for near in listed {
    rows = reports[0].lines().filter(row => row.starts_with(near.path()))
    expect rows.size == 1 and rows[0].ends_with("left out by --exclude") == names.has(near.name())
  }
}
