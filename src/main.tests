// These tests run the real main against a fake archive, on a simulated network. So do those in
// scenes/, which has a file for each subject, and the helpers that they share.
import server/scenarios { CommandResult, Peers, peer_address, set_peer }
import ./scenes/command { floats }
import ./scenes/cruises { date_line_report, with_date_line }
import ./scenes/fake_archive { FakeArchive }

with scenarios
with Peers = FakeArchive {}

// Runs a scene on a machine that has the program, and this as its ship.csv. The archive is empty.
pub fn with_ship(text: Str, scene: fn()) {
  scenarios.run(main, autostart: false, files: [("ship.csv", text)], scene)
}

test "a cruise across the date line meets each profile once" {
  with_date_line(() => {
    expect floats() == CommandResult { stdout: date_line_report }
  })
}

test "each option changes what's found or paired" {
  with_date_line(() => {
    expect floats("--km 15").stdout.starts_with("Found 1 profile within 15 km")
    expect floats("--days 0.49").stdout.starts_with("Found 0 profiles within 100 km and 0.49 days")
    expect floats("--days 0.5").stdout.starts_with("Found 2 profiles")
    expect floats("--deep 1500").stdout.contains("its good readings end at 1200 dbar")
    expect floats("--step 50").stdout.contains("at most 3 deep levels")
    expect floats("--max-gap 99").stdout.contains("at most 0 deep levels")
    expect floats("--min-levels 11").stdout.contains("and paired 1.")
  })
}

test "a missing file gives a report that says it's incomplete" {
  with_date_line(() => {
    _ = Peers.files.swap_remove("D7_1.nc")
    outcome = floats()
    expect outcome.exit_code == 1
    expect outcome.stdout.contains("and paired 1.") and outcome.stdout.contains("\nINCOMPLETE: ")
    expect outcome.stderr
      == "floats: the report is incomplete: 1 profile couldn't be fetched or read\n"
  })
}

test "without the index, there's no report" {
  with_date_line(() => {
    _ = peer_address("argo")
    set_peer("argo", each(:down, :stall, :status(404), :status(503)))
    outcome = floats()
    expect (outcome.exit_code, outcome.stdout) == (3, "")
    expect outcome.stderr.contains("floats: can't get the archive's index: ")
  })
}

test "whatever fails, the report is whole, or says that it isn't, or isn't printed" {
  with_date_line(() => {
    outcome = simulate(() => floats())
    match outcome.exit_code {
      0 => { expect outcome.stdout == date_line_report }
      1 => { expect outcome.stdout.contains("\nINCOMPLETE: ") }
      2 => {
        expect outcome.stdout == "" and outcome.stderr.contains("ship.csv")
      }
      137 => { expect outcome.stdout == "" }  // The simulation killed it during a call.
      else => { expect (outcome.exit_code, outcome.stdout) == (3, "") }
    }
  })
}
