// Fetches and judges every profile that a search found, and works out each probe's offset.
import tasks
import ./archive { Archive }
import ./argo { Dive }
import ./compare { Method, Offset, Quantity }
import ./editions { Download }
import ./index { Entry }
import ./index_scan { Found }
import ./pairing { Mismatch, Pairing }
import ./place { Separation }
import ./search
import ./series { Amount }
import ./stations { Station }

// The archives are shared by everyone, so this is modest.
const downloads_at_once = 4

pub data Cruise { stations: List<Station>, reach: Separation, method: Method }

pub type Verdict = paired(Pairing) | rejected(Mismatch) | unavailable(problem: Text) | excluded
pub data Outcome { entry: Entry, verdict: Verdict }

// There's one outcome for each profile. Its other files are in `replaced`, `set_aside` or `copies`.
// A preliminary file is set aside if asking for an unlisted review gave neither that nor a 404.
// `excluded` has the names that were to be left out, whether or not any file has them.
pub data Survey {
  outcomes: List<Outcome>,
  replaced: List<Entry> = [],
  set_aside: List<Entry> = [],
  copies: List<Entry> = [],
  damaged_lines: List<Size> = [],
  passed_over: List<Size> = [],
  excluded: Set<Text> = Set(),
}

pub spec fn Survey.has_each_profile_once(self) -> Bool {
  every later in 0..@outcomes.size {
    every earlier in 0..later { @outcomes[earlier].entry.id != @outcomes[later].entry.id }
  }
}

// Whether this has an outcome for just the profiles that were found, and none of them is from a
// preliminary edition whose review is in the index.
pub spec fn Survey.accounts_for(self, found: Found) -> Bool {
  (every id, _ in found.choice.chosen { @outcomes.any(outcome => outcome.entry.id == id) })
    and (every outcome in @outcomes {
      found.choice.chosen.has(outcome.entry.id)
        and not search.is_superseded(found.choice.lines, outcome.entry)
    })
    and @damaged_lines == found.damaged_lines
    and @passed_over == found.passed_over
}

// Whether this file has an outcome, or is among a profile's other files.
spec fn Survey.mentions(self, entry: Entry) -> Bool {
  (any outcome in @outcomes { outcome.entry.is_same_file(entry) })
    or (any other in @replaced { other.is_same_file(entry) })
    or (any other in @set_aside { other.is_same_file(entry) })
    or @copies.has(entry)
}

pub fn run(source: Archive, found: Found, cruise: Cruise) -> Survey {
  // No chosen profile is left out or judged twice.
  claim result.outcomes.size == found.choice.chosen.size
  claim every at, listed in found.choice.chosen.values() {
    result.outcomes[at].entry.id == listed.id
  }

  claim result.has_each_profile_once() and result.accounts_for(found)

  // Each outcome is the verdict on the file that it names.
  claim every outcome in result.outcomes {
    any editions.download(_, _, _) returned download {
      outcome.entry == download.entry and identical(outcome.verdict, judge(download, cruise))
    }
  }

  // Nothing is paired, or even judged, as reviewed unless the file that came says so itself.
  claim every outcome in result.outcomes {
    if outcome.entry.edition == :reviewed and outcome.verdict is :paired(_) | :rejected(_) {
      any editions.download(_, _, _) returned download {
        outcome.entry == download.entry
          and download.body is :bytes(bytes)
          and argo.says_reviewed(bytes)
      }
    }
  }

  // Just the excluded files are left out, so none of them is paired or counts as unavailable.
  claim identical(result.excluded, source.excluded)
  claim every outcome in result.outcomes {
    (outcome.verdict is :excluded) == source.excluded.has(outcome.entry.name())
  }

  // No nearby file is lost, whatever is excluded.
  claim every entry: Entry {
    if search.lists_near(found.choice.lines, found.choice.region, entry) { result.mentions(entry) }
  }

  // A review is looked for beside every copy.
  claim before editions.download(_, _, copies) { copies == found.choice.copies }

  // A file is only called replaced if the index names its review, or the review was read.
  claim every entry in result.replaced {
    search.is_superseded(found.choice.lines, entry) or any outcome in result.outcomes {
      outcome.entry.id == entry.id
        and outcome.entry.edition == :reviewed
        and outcome.verdict is :paired(_) | :rejected(_)
    }
  }

  chosen = found.choice.chosen.values()
  outcomes = tasks.map(chosen, max_tasks: downloads_at_once, listed => {
    download = editions.download(source, listed, found.choice.copies)
    Outcome { entry: download.entry, verdict: judge(download, cruise) }
  })

  var replaced = found.choice.replaced, set_aside = List<Entry>()
  for at, listed in chosen {
    invariant every done in 0..at {
      outcomes[done].entry == chosen[done]
        or replaced.has(chosen[done])
        or set_aside.has(chosen[done])
    }

    outcome = outcomes[at]
    if outcome.entry.edition == listed.edition { continue }
    match outcome.verdict {
      :paired(_) | :rejected(_) => replaced.push(listed)
      :unavailable(_) | :excluded => set_aside.push(listed)
    }
  }

  Survey {
    outcomes,
    replaced,
    set_aside,
    copies: found.choice.copies,
    damaged_lines: found.damaged_lines,
    passed_over: found.passed_over,
    excluded: source.excluded,
  }
}

spec fn is_verdict_on(dive: Dive, cruise: Cruise, verdict: Verdict) -> Bool {
  Cruise { stations, reach, method } = cruise
  match verdict {
    :paired(given) => pairing.pair(dive, stations, reach, method) returns p and identical(given, p)
    :rejected(reason) => pairing.pair(dive, stations, reach, method) fails e and reason == e
    :unavailable(_) | :excluded => false
  }
}

fn judge(download: Download, cruise: Cruise) -> Verdict {
  claim if download.body is :bytes(bytes)
      and argo.read(bytes, download.entry.id, download.entry.edition) returns dive {
    is_verdict_on(dive, cruise, result)
  } else if download.body is :excluded {
    result is :excluded
  } else {
    result is :unavailable(_)
  }

  dive = match download.body {
    :bytes(bytes) => argo.read(bytes, download.entry.id, download.entry.edition) catch e {
      return :unavailable(e.problem)
    }
    :missing => return :unavailable("the archive lists it, but doesn't have it")
    :failed(problem) => return :unavailable(problem)
    :excluded => return :excluded
  }

  :paired(pairing.pair(dive, cruise.stations, cruise.reach, cruise.method) catch mismatch {
    return :rejected(mismatch)
  })
}

pub fn Survey.unavailable_count(self) -> Size {
  @outcomes.count(outcome => outcome.verdict is :unavailable(_))
}

pub fn Survey.is_complete(self) -> Bool {
  claim result
    == (@damaged_lines.is_empty()
      and every outcome in @outcomes { outcome.verdict is :paired(_) | :rejected(_) | :excluded })

  @unavailable_count() == 0 and @damaged_lines.is_empty()
}

// Returns the probes that have a pairing, in order.
pub fn Survey.probes(self) -> List<u32> {
  claim every probe: u32 {
    result.has(probe) == any outcome in @outcomes {
      outcome.entry.id.probe == probe and outcome.verdict is :paired(_)
    }
  }

  claim every at in 1..result.size { result[at - 1] < result[at] }

  paired = @outcomes.filter(outcome => outcome.verdict is :paired(_))
  Set.of(paired.map(outcome => outcome.entry.id.probe)).keys().sorted()
}

spec fn Outcome.offset_of(self, quantity: Quantity) -> Offset? {
  :paired(paired) = @verdict else return none
  match quantity {
    :temperature => paired.temperature.offset
    :salinity => paired.salinity.offset
  }
}

// The outcomes that count toward a probe's offset.
spec fn Survey.counted(self, probe: u32, quantity: Quantity) -> [Outcome] {
  @outcomes.filter(
    outcome => outcome.entry.id.probe == probe and outcome.offset_of(quantity) is not none
  )
}

// Returns the offset from each of a probe's pairings that has one.
fn Survey.offsets(self, probe: u32, quantity: Quantity) -> List<Offset> {
  spec counted = @counted(probe, quantity)
  claim result.size == counted.size
  claim every at, outcome in counted { result[at] == outcome.offset_of(quantity) }

  @outcomes.filter_map(outcome => match outcome.verdict {
    :paired(paired) if outcome.entry.id.probe == probe => paired.of(quantity).offset
    else => none
  })
}

// A probe's typical offset, and the number of profiles that it comes from.
pub data Typical { offset: Offset?, profiles: Size }

pub fn Survey.typical(self, probe: u32, quantity: Quantity) -> Typical {
  proved require @has_each_profile_once()
  claim result.offset == compare.typical(@offsets(probe, quantity))

  // The count is of different profiles, so two editions or copies of one never both count.
  spec counted = @counted(probe, quantity)
  claim result.profiles == counted.size and every later in 0..result.profiles {
    every earlier in 0..later { counted[earlier].entry.id != counted[later].entry.id }
  }

  offsets = @offsets(probe, quantity)
  Typical { offset: compare.typical(offsets), profiles: offsets.size }
}

// A probe's highest offset minus its lowest, if it has two.
pub fn Survey.range(self, probe: u32, quantity: Quantity) -> Amount? {
  spec own = @offsets(probe, quantity)
  claim (result is none) == (own.size < 2)
  claim if result is some(widest) {
    own.any(high => own.any(low => high - low == widest))
      and own.all(high => own.all(low => high - low <= widest))
  }

  offsets = @offsets(probe, quantity)
  if offsets.size < 2 { return none }
  (try offsets.max()) - (try offsets.min())
}
