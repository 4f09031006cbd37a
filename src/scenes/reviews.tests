// Tests the whole command on reviews and their preliminary editions.
import server/scenarios { CommandResult, Peers }
import ./command { floats, warnings }
import ./cruises {
  damaged_line, date_line_report, incomplete_at_line_5, line_near_a, preliminary_name, review_name,
  salty_dive, with_date_line, with_one_profile,
}
import ./fake_archive { Dive, FakeArchive }

with scenarios
with Peers = FakeArchive {}

fn false_review_result(mode: Str, is_listed: Bool) -> CommandResult {
  reason = if is_listed {
    "replaced by its reviewed edition"
  } else {
    "set aside, since it may have a review that's unavailable"
  }

  stdout = """
    Found 1 profile within 100 km and 10 days of 1 station, and paired 0.
    Compared every 10 dbar from 1000 dbar down, across gaps of at most 100 dbar.
    INCOMPLETE: 1 profile couldn't be fetched or read.

    Typical offsets, probe minus ship (°C, and practical salinity)
    none

    Pairings
    none

    Rejected
    file                  reason
    aoml/D5900001_001.nc  unavailable: it's named as reviewed, but its mode is {mode}
    aoml/R5900001_001.nc  {reason}

    """
  stderr = "floats: the report is incomplete: 1 profile couldn't be fetched or read\n"
  CommandResult { exit_code: 1, stdout, stderr }
}

test "a review that redirects to the preliminary file is unavailable" {
  with_one_profile(() => {
    Peers.redirects[review_name] = preliminary_name
    is_listed = each(true, false)
    if is_listed { Peers.lines.push(line_near_a(review_name)) }
    expect floats() == false_review_result("R", is_listed)
  })
}

test "a review whose own mode is R or A is unavailable" {
  with_one_profile(() => {
    (mode, is_listed) = (each("R", "A"), each(true, false))
    Peers.files[review_name] = Dive { ..salty_dive, mode }.file(review_name)
    if is_listed { Peers.lines.push(line_near_a(review_name)) }
    expect floats() == false_review_result(mode, is_listed)
  })
}

test "a preliminary edition isn't called replaced by a review that may not exist" {
  with_date_line(() => {
    Peers.files["D8_1.nc"] = copy "<h1>No such file</h1>".bytes
    outcome = floats()
    expect outcome.exit_code == 1
    expect not outcome.stdout.contains("aoml/R8_1.nc  replaced")
    expect outcome.stdout.contains(
      "aoml/R8_1.nc  set aside, since it may have a review that's unavailable\n"
    )
  })
}

test "a file that the index lists twice is rejected once" {
  with_date_line(() => {
    Peers.lines.push("aoml/R7_1.nc,20240305120000,-30,179.8,P,846,AO,20240307000000")
    expect floats() == CommandResult { stdout: date_line_report }
  })
}

test "a preliminary edition doesn't count if its review is on a line that can't be read" {
  with_date_line(() => {
    Peers.lines.push("csiro/D8_1.nc,20241305120000,-30,-179.7,P,846,CS,20240306000000")
    outcome = floats()
    expect outcome.exit_code == 1
    expect outcome.stdout.contains("and paired 1.") and outcome.stdout.contains("\nINCOMPLETE: ")
    expect outcome.stdout.contains("aoml/R8_1.nc  replaced by its reviewed edition")
  })
}

test "a review on a line that's passed over still replaces its preliminary edition" {
  with_one_profile(() => {
    Peers.lines += [damaged_line(), damaged_line().replace("R5900002", "D5900001")]
    Peers.last_ending = each("\n", "\r\n")
    outcome = floats()
    expect warnings(outcome)
      == (
        0,
        "Passed over 2 damaged lines of the index, dated outside the search, starting with line 5.",
      )
    expect outcome.stdout.contains("and paired 0.") and outcome.stderr == ""
    expect outcome.stdout.contains("aoml/R5900001_001.nc  replaced by its reviewed edition")
  })
}

test "a review replaces its preliminary edition if zeros or another line come right after its path" {
  with_one_profile(() => {
    rest = each("\0\0\0,AO,20240601000000", damaged_line().replace("1799", "17"))
    Peers.lines.push("csiro/5900001/profiles/{review_name}{rest}")
    outcome = floats()
    expect warnings(outcome) == (1, incomplete_at_line_5)
    expect outcome.stdout.contains("aoml/R5900001_001.nc  replaced by its reviewed edition")
  })
}

test "a preliminary profile counts, in an incomplete report, if its review's path can't be read" {
  with_one_profile(() => {
    Peers.lines.push(line_near_a("D5900001_001.n").replace("aoml", "csiro"))
    outcome = floats()
    expect warnings(outcome) == (1, incomplete_at_line_5)
    expect outcome.stdout.contains("aoml/R5900001_001.nc  preliminary")
  })
}
