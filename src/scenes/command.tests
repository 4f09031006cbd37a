// Runs the command in a scene, and reads what it printed.
import server/scenarios { CommandResult, Peers, peer_address, run_command }
import ./fake_archive { FakeArchive }

with Peers = FakeArchive {}

pub fn floats(options: Str = "") -> CommandResult {
  run_command("ship.csv --archive {peer_address("argo")} {options}")
}

// Returns the exit code, and what the summary says after its "Compared every" line.
pub fn warnings(outcome: CommandResult) -> (Int, Text) {
  (outcome.exit_code, outcome.stdout.cut_text("\n\n").0.lines()[2..].join("\n"))
}

// A refusal names what's wrong, prints no report, and comes before any call to the archive.
pub fn expect_refusal(outcome: CommandResult, culprit: Str) {
  expect (outcome.exit_code, outcome.stdout) == (2, "") and outcome.stderr.contains(culprit)
  expect Peers.calls == 0
}

// --archive is checked last, so its refusal shows that the rest of the input was accepted.
pub const bad_archive = CommandResult {
  exit_code: 2,
  stderr: "floats: --archive isn't an http or https URL\n",
}
