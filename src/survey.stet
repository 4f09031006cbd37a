// Fetches and judges every profile that a search found, and works out each probe's offset.
import tasks
import ./archive { Archive }
import ./argo { Dive }
import ./compare { Method, Offset, Quantity }
import ./editions { Download }
import ./index { Entry }
import ./index_scan { Found }
import ./pairing { Mismatch, Pairing }
import ./place { Separation }
import ./search { Choice }
import ./series { Amount }
import ./stations { Station }

// The archives are shared by everyone, so this is modest.
const downloads_at_once = 4

pub data Cruise { stations: List<Station>, reach: Separation, method: Method }

// Why a file isn't paired.
pub type Reason =
  | mismatch(Mismatch)          // It was read, but no station will do.
  | unavailable(problem: Text)  // It couldn't be fetched or read.
  | excluded                    // This takes the place of any other reason.
  | replaced                    // Its review is in the index, or was read.
  | set_aside(UnreadReview)     // Asking for its unlisted review gave neither that nor a 404.
  | duplicate                   // Another copy of it was chosen.

pub type UnreadReview = unavailable | excluded

pub type Verdict = paired(Pairing) | rejected(Reason)
pub data Outcome { entry: Entry, verdict: Verdict }
pub data Rejection { entry: Entry, reason: Reason }

// There's one outcome for each profile, and the rest of its files are in `other_files`.
// `unused_exclusions` has the excluded names that left nothing out, in the order given.
pub data Survey {
  outcomes: List<Outcome>,
  other_files: List<Rejection> = [],
  damaged_lines: List<Size> = [],
  passed_over: List<Size> = [],
  unused_exclusions: List<Text> = [],
}

spec fn Outcome.was_read(self) -> Bool { @verdict is :paired(_) | :rejected(:mismatch(_)) }

pub spec fn Survey.has_each_profile_once(self) -> Bool {
  every later in 0..@outcomes.size {
    every earlier in 0..later { @outcomes[earlier].entry.id != @outcomes[later].entry.id }
  }
}

// Whether this has an outcome for just the profiles that were found, and none of them is from a
// preliminary edition whose review is in the index.
pub spec fn Survey.accounts_for(self, found: Found) -> Bool {
  (every id, _ in found.choice.chosen { @outcomes.any(outcome => outcome.entry.id == id) })
    and (every outcome in @outcomes {
      found.choice.chosen.has(outcome.entry.id)
        and not search.is_superseded(found.choice.lines, outcome.entry)
    })
    and @damaged_lines == found.damaged_lines
    and @passed_over == found.passed_over
}

// Whether this file has an outcome, or is among a profile's other files.
spec fn Survey.mentions(self, entry: Entry) -> Bool {
  (any outcome in @outcomes { outcome.entry.is_same_file(entry) })
    or any other in @other_files { other.entry.is_same_file(entry) }
}

pub fn run(source: Archive, found: Found, cruise: Cruise) -> Survey {
  // No chosen profile is left out or judged twice.
  claim result.outcomes.size == found.choice.chosen.size
  claim every at, listed in found.choice.chosen.values() {
    result.outcomes[at].entry.id == listed.id
  }

  claim result.has_each_profile_once() and result.accounts_for(found)

  // Each outcome is the verdict on the file that it names.
  claim every outcome in result.outcomes {
    any editions.download(_, _, _) returned download {
      outcome.entry == download.entry and identical(outcome.verdict, judge(download, cruise))
    }
  }

  // Nothing is paired, or even judged, as reviewed unless the file that came says so itself.
  claim every outcome in result.outcomes {
    if outcome.entry.edition == :reviewed and outcome.was_read() {
      any editions.download(_, _, _) returned download {
        outcome.entry == download.entry
          and download.body is :bytes(bytes)
          and argo.says_reviewed(bytes)
      }
    }
  }

  // Just the excluded files are left out, so none of them is paired or counts as unavailable.
  claim every outcome in result.outcomes {
    (outcome.verdict is :rejected(:excluded)) == source.excluded.has(outcome.entry.name())
  }

  claim every other in result.other_files {
    (other.reason is :excluded) == source.excluded.has(other.entry.name())
  }

  // No nearby file is lost, whatever is excluded.
  claim every entry: Entry {
    if search.lists_near(found.choice.lines, found.choice.region, entry) { result.mentions(entry) }
  }

  // A profile's file that was neither read nor excluded counts as unavailable.
  claim every outcome in result.outcomes {
    outcome.was_read() or outcome.verdict is :rejected(:unavailable(_) | :excluded)
  }

  // A review is looked for beside every copy.
  claim before editions.download(_, _, copies) { copies == found.choice.copies }

  // A file is only called replaced if the index names its review, or the review was read.
  claim every other in result.other_files {
    if other.reason is :replaced {
      search.is_superseded(found.choice.lines, other.entry) or any outcome in result.outcomes {
        outcome.entry.id == other.entry.id
          and outcome.entry.edition == :reviewed
          and outcome.was_read()
      }
    }
  }

  outcomes = judge_chosen(source, found.choice, cruise)
  other_files = reject_other_files(found.choice, outcomes, source.excluded)
  prove every at, listed in found.choice.chosen.values() {
    outcomes[at].entry == listed or other_files.any(other => other.entry == listed)
  }

  Survey {
    unused_exclusions: unused_exclusions(source.excluded, outcomes, other_files),
    outcomes,
    other_files,
    damaged_lines: found.damaged_lines,
    passed_over: found.passed_over,
  }
}

// Fetches and judges the best edition of each chosen file, in order.
fn judge_chosen(source: Archive, choice: Choice, cruise: Cruise) -> List<Outcome> {
  claim result.size == choice.chosen.size
  claim every at, listed in choice.chosen.values() {
    judged = result[at].entry
    judged == listed
      or (judged.id == listed.id and judged.edition == :reviewed and listed.edition == :preliminary)
  }

  tasks.map(choice.chosen.values(), max_tasks: downloads_at_once, listed => {
    download = editions.download(source, listed, choice.copies)
    Outcome { entry: download.entry, verdict: judge(download, cruise) }
  })
}

// Gives a reason for each nearby file that has no outcome. `outcomes` is in the order of those
// chosen.
fn reject_other_files(choice: Choice, outcomes: [Outcome], excluded: Set<Text>) -> List<Rejection> {
  require outcomes.size == choice.chosen.size
  claim every entry in choice.replaced { result.any(other => other.entry == entry) }
  claim every entry in choice.copies { result.any(other => other.entry == entry) }
  claim every at, listed in choice.chosen.values() {
    outcomes[at].entry.edition == listed.edition or result.any(other => other.entry == listed)
  }

  claim every other in result {
    (other.reason is :excluded) == excluded.has(other.entry.name())
  }

  claim every other in result {
    if other.reason is :replaced {
      choice.replaced.has(other.entry) or any at, listed in choice.chosen.values() {
        listed == other.entry
          and outcomes[at].entry.edition != listed.edition
          and outcomes[at].was_read()
      }
    }
  }

  var rejections = choice.replaced.map(entry => reject(entry, :replaced, excluded))
  for at, listed in choice.chosen.values() {
    outcome = outcomes[at]
    if outcome.entry.edition == listed.edition { continue }
    rejections.push(reject(listed, reason_after_review(outcome.verdict), excluded))
  }

  rejections + choice.copies.map(entry => reject(entry, :duplicate, excluded))
}

fn reject(entry: Entry, reason: Reason, excluded: Set<Text>) -> Rejection {
  Rejection { entry, reason: if excluded.has(entry.name()) { :excluded } else { reason } }
}

// Why a preliminary file isn't paired, given the verdict on a review that the index doesn't list.
table reason_after_review(review: Verdict) -> Reason {
  :paired(_) or :rejected(:mismatch(_)) => :replaced
  :rejected(:excluded)                  => :set_aside(:excluded)
  :rejected(_)                          => :set_aside(:unavailable)
}

fn unused_exclusions(
  excluded: Set<Text>,
  outcomes: [Outcome],
  other_files: [Rejection],
) -> List<Text> {
  var names = Set.of(outcomes.map(outcome => outcome.entry.name()))
  names.extend(other_files.map(other => other.entry.name()))
  excluded.keys().filter(name => not names.has(name))
}

spec fn is_verdict_on(dive: Dive, cruise: Cruise, verdict: Verdict) -> Bool {
  Cruise { stations, reach, method } = cruise
  match verdict {
    :paired(given) => pairing.pair(dive, stations, reach, method) returns p and identical(given, p)
    :rejected(:mismatch(reason)) =>
      pairing.pair(dive, stations, reach, method) fails e and reason == e
    :rejected(_) => false
  }
}

fn judge(download: Download, cruise: Cruise) -> Verdict {
  claim if download.body is :bytes(bytes)
      and argo.read(bytes, download.entry.id, download.entry.edition) returns dive {
    is_verdict_on(dive, cruise, result)
  } else if download.body is :excluded {
    result is :rejected(:excluded)
  } else {
    result is :rejected(:unavailable(_))
  }

  dive = match download.body {
    :bytes(bytes) => argo.read(bytes, download.entry.id, download.entry.edition) catch e {
      return :rejected(:unavailable(e.problem))
    }
    :missing => return :rejected(:unavailable("the archive lists it, but doesn't have it"))
    :failed(problem) => return :rejected(:unavailable(problem))
    :excluded => return :rejected(:excluded)
  }

  :paired(pairing.pair(dive, cruise.stations, cruise.reach, cruise.method) catch mismatch {
    return :rejected(:mismatch(mismatch))
  })
}

// Returns each file that isn't paired.
pub fn Survey.rejections(self) -> List<Rejection> {
  claim every rejection: Rejection {
    result.has(rejection)
      == (@other_files.has(rejection) or any outcome in @outcomes {
        outcome.entry == rejection.entry
          and outcome.verdict is :rejected(reason)
          and reason == rejection.reason
      })
  }

  unpaired = @outcomes.filter_map(outcome => match outcome.verdict {
    :paired(_) => none
    :rejected(reason) => Rejection { entry: outcome.entry, reason }
  })

  unpaired + @other_files
}

pub fn Survey.unavailable_count(self) -> Size {
  @outcomes.count(outcome => outcome.verdict is :rejected(:unavailable(_)))
}

pub fn Survey.is_complete(self) -> Bool {
  claim result
    == (@damaged_lines.is_empty()
      and every outcome in @outcomes { outcome.verdict is not :rejected(:unavailable(_)) })

  @unavailable_count() == 0 and @damaged_lines.is_empty()
}

// Returns the probes that have a pairing, in order.
pub fn Survey.probes(self) -> List<u32> {
  claim every probe: u32 {
    result.has(probe) == any outcome in @outcomes {
      outcome.entry.id.probe == probe and outcome.verdict is :paired(_)
    }
  }

  claim every at in 1..result.size { result[at - 1] < result[at] }

  paired = @outcomes.filter(outcome => outcome.verdict is :paired(_))
  Set.of(paired.map(outcome => outcome.entry.id.probe)).keys().sorted()
}

spec fn Outcome.offset_of(self, quantity: Quantity) -> Offset? {
  :paired(paired) = @verdict else return none
  match quantity {
    :temperature => paired.temperature.offset
    :salinity => paired.salinity.offset
  }
}

// The outcomes that count toward a probe's offset.
spec fn Survey.counted(self, probe: u32, quantity: Quantity) -> [Outcome] {
  @outcomes.filter(
    outcome => outcome.entry.id.probe == probe and outcome.offset_of(quantity) is not none
  )
}

// Returns the offset from each of a probe's pairings that has one.
fn Survey.offsets(self, probe: u32, quantity: Quantity) -> List<Offset> {
  spec counted = @counted(probe, quantity)
  claim result.size == counted.size
  claim every at, outcome in counted { result[at] == outcome.offset_of(quantity) }

  @outcomes.filter_map(outcome => match outcome.verdict {
    :paired(paired) if outcome.entry.id.probe == probe => paired.of(quantity).offset
    else => none
  })
}

// A probe's typical offset, and the number of profiles that it comes from.
pub data Typical { offset: Offset?, profiles: Size }

pub fn Survey.typical(self, probe: u32, quantity: Quantity) -> Typical {
  proved require @has_each_profile_once()
  claim result.offset == compare.typical(@offsets(probe, quantity))

  // The count is of different profiles, so two editions or copies of one never both count.
  spec counted = @counted(probe, quantity)
  claim result.profiles == counted.size and every later in 0..result.profiles {
    every earlier in 0..later { counted[earlier].entry.id != counted[later].entry.id }
  }

  offsets = @offsets(probe, quantity)
  Typical { offset: compare.typical(offsets), profiles: offsets.size }
}

// A probe's highest offset minus its lowest, if it has two.
pub fn Survey.range(self, probe: u32, quantity: Quantity) -> Amount? {
  spec own = @offsets(probe, quantity)
  claim (result is none) == (own.size < 2)
  claim if result is some(widest) {
    own.any(high => own.any(low => high - low == widest))
      and own.all(high => own.all(low => high - low <= widest))
  }

  offsets = @offsets(probe, quantity)
  if offsets.size < 2 { return none }
  (try offsets.max()) - (try offsets.min())
}
