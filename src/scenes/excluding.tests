// Tests the whole command on --exclude.
import server/scenarios { CommandResult, Peers }
import ./command { floats, warnings }
import ./cruises {
  damaged_line, even, fouled_dive, fouled_name, fouled_path, line_near_a, passed_over_line_5,
  report_without_fouled, with_fouled_file, with_one_profile,
}
import ./fake_archive { Dive, FakeArchive }

with scenarios
with Peers = FakeArchive {}

test "an excluded file is left out, and never asked for, however it's named" {
  with_fouled_file(() => {
    for names in [fouled_name, fouled_path, "{fouled_name} --exclude {fouled_path}"] {
      expect floats("--exclude {names}") == CommandResult { stdout: report_without_fouled }
    }

    expect not Peers.asked_for.has(fouled_name)
    expect floats().stdout.contains("\n5900001      +0.0200         2   -0.0390         2\n")
  })
}

test "a probe whose only file is excluded has no typical offsets" {
  with_fouled_file(() => {
    outcome = floats("--exclude {fouled_name} --exclude D5900002_001.nc")
    expect outcome.exit_code == 0 and not outcome.stdout.contains("\n5900002")
    expect outcome.stdout.starts_with("Found 3 ") and outcome.stdout.contains("and paired 1.")
    expect outcome.stdout.ends_with("""
      reason
      aoml/5900001/profiles/R5900001_002.nc  left out by --exclude
      aoml/5900002/profiles/D5900002_001.nc  left out by --exclude

      """)
  })
}

test "a damaged file doesn't make the report incomplete once it's excluded" {
  with_fouled_file(() => {
    Peers.files[fouled_name] = copy fouled_dive.file(fouled_name)[..99]
    expect warnings(floats()) == (1, "INCOMPLETE: 1 profile couldn't be fetched or read.")
    expect floats("--exclude {fouled_name}") == CommandResult { stdout: report_without_fouled }
  })
}

test "a name excludes its copies in every folder, but not the descending profile" {
  with_fouled_file(() => {
    Peers.publish("csiro/5900001/profiles/R5900001_002.nc", fouled_dive)
    Peers.publish("aoml/5900001/profiles/R5900001_002D.nc", Dive { readings: even(4.02, 34.504) })
    text = floats("--exclude {fouled_name}").stdout
    expect text.starts_with("Found 4 ") and text.contains("and paired 3.")
    expect text.contains("\n5900001      +0.0150         2   +0.0030         2\n")
    expect text.ends_with("""
      reason
      aoml/5900001/profiles/R5900001_002.nc   left out by --exclude
      csiro/5900001/profiles/R5900001_002.nc  left out by --exclude

      """)
  })
}

test "whatever fails, neither edition counts once an unlisted review is excluded" {
  with_fouled_file(() => {
    Peers.files["D5900001_002.nc"] = fouled_dive.file("D5900001_002.nc")
    outcome = simulate(() => floats("--exclude D5900001_002.nc"))
    expect outcome.exit_code != 0 or outcome.stdout.contains("and paired 2.")
    expect outcome.stdout == ""
      or outcome.stdout.lines().filter(row => row.contains("_002.nc")) == [
        "aoml/5900001/profiles/D5900001_002.nc  left out by --exclude",
        "aoml/5900001/profiles/R5900001_002.nc  set aside, since it may have a review that's excluded",
      ]
  })
}

test "each name that leaves nothing out gets one line, in the order given" {
  with_fouled_file(() => {
    if each(false, true) {
      Peers.lines.push(line_near_a("5900001/profiles/R5900001_020.nc").replace("-179.9", "-20"))
    }

    notices = """
      Found nothing to exclude for R5900001_020.nc.
      Found nothing to exclude for R5900001_2.nc.
      """
    stdout = floats().stdout.replace(" dbar.\n", " dbar.\n{notices}\n")
    slips = "--exclude R5900001_020.nc --exclude R5900001_2.nc"
    expect floats(slips) == CommandResult { stdout }
    expect warnings(floats("--exclude aoml/R5900001_2.nc --exclude {fouled_name} {slips}"))
      == (0, notices.lines().reversed().join("\n"))
  })
}

test "a D that's typed for an R leaves nothing out, and the report says so" {
  with_fouled_file(() => {
    notice = "Found nothing to exclude for D5900001_002.nc."
    stdout = floats().stdout.replace(" dbar.\n", " dbar.\n{notice}\n")
    expect floats("--exclude D5900001_002.nc") == CommandResult { stdout }
  })
}

test "a name that's only on damaged lines excludes nothing, which is said just before INCOMPLETE" {
  with_one_profile(() => {
    Peers.lines += [damaged_line(), damaged_line("20240301000000")]
    expected = """
      Matched salinity by potential temperature, within 250 dbar.
      {passed_over_line_5}
      Found nothing to exclude for R5900002_001.nc.
      INCOMPLETE: 1 line of the index couldn't be read, starting with line 6.
      """
    expect warnings(floats("--match theta --exclude R5900002_001.nc")) == (1, expected)
  })
}
