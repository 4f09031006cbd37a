// Tests the whole command on damage to the index and to profiles' files.
import server/scenarios { CommandResult, FakeResponse, Peers, write_file }
import /src/index
import /src/netcdf_writer
import ./command { floats, warnings }
import ./cruises {
  cast, damaged_line, even, fouled_name, fouled_path, incomplete_at_line_5, passed_over_line_5,
  report_without_fouled, ship_file, water_at_a, with_fouled_file, with_one_profile,
}
import ./fake_archive { Dive, FakeArchive }

with scenarios
with Peers = FakeArchive {}

// The fouled file's line, amid those of a far probe's 60 cycles.
fn amid_far_lines(fouled_line: Text) -> Text {
  var lines: List<Text> = List.filled_by(60, at => {
    path = "aoml/5900009/profiles/D5900009_{(at + 1).zero_pad(3)}.nc"
    "{path},20090301000000,40.000,-20.125,A,846,AO,20240601000000"
  })

  lines.insert(30, fouled_line)
  lines.join("\n")
}

// Where `mark` starts, in the first line that has `name`.
fn place_in(text: Str, name: Str, mark: Str) -> Size {
  start = text.find_bytes(name) else panic("it's listed")
  start + (text[start..].find_bytes(mark) else panic("it's in that line"))
}

fn zeroed(text: Str, start: Size, end: Size) -> Text {
  "{text[..start]}{"\0".repeat(end - start)}{text[end..]}"
}

// What D5900002_001.nc holds.
fn sound_review(temperature: F64 = 3.99) -> Map<Text, netcdf_writer.Row> {
  Dive { readings: even(temperature, 34.51) }.variables("D5900002_001.nc")
}

test "a damaged line from another year is told of, and leaves the report complete" {
  with_one_profile(() => {
    Peers.lines.push(damaged_line())
    stdout = """
      Found 1 profile within 100 km and 10 days of 1 station, and paired 1.
      Compared every 10 dbar from 1000 dbar down, across gaps of at most 100 dbar.
      Passed over 1 damaged line of the index, dated outside the search, starting with line 5.

      Typical offsets, probe minus ship (°C, and practical salinity)
      probe    temperature  profiles  salinity  profiles
      5900001       0.0000         1   +0.0200         1

      Pairings
      file                  edition      values  station    km  days  temperature  levels  salinity  levels
      aoml/R5900001_001.nc  preliminary  raw     A        19.3   0.0       0.0000     101   +0.0200     101

      Rejected
      none

      """
    expect floats() == CommandResult { stdout }
  })
}

test "a damaged line is passed over only if it's more than --days from the station" {
  with_one_profile(() => {
    Peers.lines.push(damaged_line(each("20240311000001", "20240219235959")))
    expect warnings(floats()) == (0, passed_over_line_5)
    expect warnings(floats("--days 10.01")) == (1, incomplete_at_line_5)
    Peers.lines[2] = damaged_line(each("20240311000000", "20240220000000"))
    expect warnings(floats()) == (1, incomplete_at_line_5)
  })
}

test "a damaged line between two stations' windows is passed over" {
  with_one_profile(() => {
    write_file("ship.csv", ship_file([cast("A", water_at_a), cast("B", water_at_a, "2024-06-01")]))
    Peers.lines.push(damaged_line("20240415000000"))
    expect warnings(floats()) == (0, passed_over_line_5)
    Peers.lines[2] = damaged_line("20240525000000")
    expect warnings(floats()) == (1, incomplete_at_line_5)
  })
}

test "lines that ran together or have no line break aren't passed over" {
  with_one_profile(() => {
    run_together = damaged_line().cut_text("00,1799").0 + damaged_line().replace("1799", "179")
    Peers.lines += [damaged_line(), run_together, damaged_line()]
    Peers.last_ending = each("", "\r")
    incomplete = "INCOMPLETE: 2 lines of the index couldn't be read, starting with line 6."
    expect warnings(floats()) == (1, "{passed_over_line_5}\n{incomplete}")
  })
}

test "damage that hides a nearby profile's line makes the report incomplete" {
  with_fouled_file(() => {
    text = amid_far_lines(Peers.lines[1])
    (first, last) = ("aoml/5900009/profiles/D5900009_001", "aoml/5900009/profiles/D5900009_050")
    (damaged, number) = each(
      (zeroed(text, place_in(text, fouled_path, "5900001"), place_in(text, last, "/profiles")), 34),
      (zeroed(text, place_in(text, first, ".125"), place_in(text, last, ".125")), 4),
      (zeroed(text, place_in(text, first, "A,846"), place_in(text, last, ",846")), 4),
      (text.replace("{Peers.lines[1]}\n", "aoml/5900001/profile"), 34),
    )
    Peers.lines[1] = damaged
    outcome = floats()
    expect outcome.stdout.starts_with("Found 2 profiles")
    expect warnings(outcome)
      == (1, "INCOMPLETE: 1 line of the index couldn't be read, starting with line {number}.")
  })
}

test "part of the index, with status 206, gives no report" {
  with_fouled_file(() => {
    body = "{index.header}\n{Peers.lines[0]}\n"
    whole = "{index.header}\n{Peers.lines.join("\n")}\n"
    range = "bytes 0-{body.size - 1}/{whole.size}"
    Peers.index_answer = FakeResponse { status: 206, headers: [("Content-Range", range)], body }
    stderr = "floats: can't get the archive's index: its status is 206, and not 200\n"
    expect floats() == CommandResult { exit_code: 3, stderr }
  })
}

test "a profile's file with zeros for its salinities or flags is unavailable" {
  with_fouled_file(() => {
    var bytes = netcdf_writer.encode(sound_review())
    salinities = netcdf_writer.start_of(sound_review(), "PSAL_ADJUSTED")
    (start, end) = each(
      (salinities + 6 * 4, salinities + 21 * 4),
      (netcdf_writer.start_of(sound_review(), "TEMP_ADJUSTED"), bytes.size),
      (netcdf_writer.start_of(sound_review(), "PSAL_ADJUSTED_QC") + 10, bytes.size),
    )
    for at in start..end { bytes[at] = 0 }
    Peers.files["D5900002_001.nc"] = bytes
    outcome = floats()
    expect warnings(outcome) == (1, "INCOMPLETE: 1 profile couldn't be fetched or read.")
    expect outcome.stdout.starts_with("Found 3 ") and outcome.stdout.contains("and paired 2.")
    expect outcome.stdout.contains("/D5900002_001.nc  unavailable: it's damaged")
    expect not outcome.stdout.contains("\n5900002")
  })
}

test "a level of fill values with zeros for flags isn't damage" {
  with_fouled_file(() => {
    var dive = sound_review()
    for _, edit row in dive {
      if edit row is :floats(numbers) { numbers.push(99_999) }
      if edit row is :chars(flags) and flags.size == 21 { flags.add("\0") }
    }

    Peers.files["D5900002_001.nc"] = netcdf_writer.encode(dive)
    expect floats("--exclude {fouled_name}") == CommandResult { stdout: report_without_fouled }
  })
}

test "temperatures of 0 aren't damage" {
  with_fouled_file(() => {
    Peers.files["D5900002_001.nc"] = netcdf_writer.encode(sound_review(temperature: 0))
    stdout = report_without_fouled.replace("-0.0100", "-4.0000")
    expect floats("--exclude {fouled_name}") == CommandResult { stdout }
  })
}
