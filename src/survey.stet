// Fetches and judges every profile that a search found, and works out each probe's offset.
import tasks
import ./archive { Archive, Download, Found }
import ./argo
import ./compare { Method, Offset, Quantity }
import ./index { Entry }
import ./pairing { Mismatch, Pairing }
import ./place { Separation }
import ./stations { Station }

// The archives are shared by everyone, so this is modest.
const downloads_at_once = 4

pub data Cruise { stations: List<Station>, reach: Separation, method: Method }

pub type Verdict = paired(Pairing) | rejected(Mismatch) | unavailable(problem: Text)
pub data Outcome { entry: Entry, verdict: Verdict }

// There's one outcome for each profile. Its other files are in `replaced` or `copies`.
pub data Survey {
  outcomes: List<Outcome>,
  replaced: List<Entry> = [],
  copies: List<Entry> = [],
  damaged_lines: List<Size> = [],
}

pub fn run(source: Archive, found: Found, cruise: Cruise) -> Survey {
  // No chosen profile is left out or judged twice.
  claim result.outcomes.size == found.choice.chosen.size
  claim every at, listed in found.choice.chosen.values() {
    result.outcomes[at].entry.id == listed.id
  }

  chosen = found.choice.chosen.values()
  outcomes = tasks.map(chosen, max_tasks: downloads_at_once, listed => {
    download = source.download(listed)
    Outcome { entry: download.entry, verdict: judge(download, cruise) }
  })

  var replaced = found.choice.replaced
  for at, listed in chosen {
    if outcomes[at].entry.edition != listed.edition { replaced.push(listed) }
  }

  Survey { outcomes, replaced, copies: found.choice.copies, damaged_lines: found.damaged_lines }
}

fn judge(download: Download, cruise: Cruise) -> Verdict {
  dive = match download.body {
    :bytes(bytes) => argo.read(bytes, download.entry.id) catch e { return :unavailable(e.problem) }
    :missing => return :unavailable("the archive lists it, but doesn't have it")
    :failed(problem) => return :unavailable(problem)
  }

  :paired(pairing.pair(dive, cruise.stations, cruise.reach, cruise.method) catch mismatch {
    return :rejected(mismatch)
  })
}

pub fn Survey.unavailable_count(self) -> Size {
  @outcomes.count(outcome => outcome.verdict is :unavailable(_))
}

pub fn Survey.is_complete(self) -> Bool { @unavailable_count() == 0 and @damaged_lines.is_empty() }

// Returns the probes that have a pairing, in order.
pub fn Survey.probes(self) -> List<u32> {
  paired = @outcomes.filter(outcome => outcome.verdict is :paired(_))
  Set.of(paired.map(outcome => outcome.entry.id.probe)).keys().sorted()
}

// Returns the offset from each of a probe's pairings that has one.
pub fn Survey.offsets(self, probe: u32, quantity: Quantity) -> List<Offset> {
  @outcomes.filter_map(outcome => match outcome.verdict {
    :paired(paired) if outcome.entry.id.probe == probe => paired.of(quantity).offset
    else => none
  })
}
