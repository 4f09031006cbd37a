// Goes through the archive's index, and chooses one file for each profile that's near the ship.
import ./index { Entry, Line, ProfileId }
import ./place { Region }

// Whether the index puts this file within reach of a station.
pub spec fn lists_near(lines: [Line], region: Region, entry: Entry) -> Bool {
  any line in lines {
    line is :whole(listing)
      and listing.entry == entry
      and listing.fix is some(fix)
      and region.reaches(fix)
  }
}

// Whether the index names a profile's reviewed edition, wherever that is, and even on a damaged
// line.
pub spec fn lists_review(lines: [Line], id: ProfileId) -> Bool {
  any line in lines {
    match line {
      :whole(listing) => listing.entry.id == id and listing.entry.edition == :reviewed
      :damaged(named, _) => any entry in named { entry.id == id and entry.edition == :reviewed }
    }
  }
}

pub spec fn is_superseded(lines: [Line], entry: Entry) -> Bool {
  entry.edition == :preliminary and lists_review(lines, entry.id)
}

// A review may move a profile away from the ship, and the index is in no promised order, so every
// reviewed profile is remembered, wherever it is. `lines` is all of the index so far.
pub type Search {
  pub readonly region: Region,
  near: Set<Entry> = Set(),
  reviewed: Set<ProfileId> = Set(),
  pub readonly lines: ProofOnly<List<Line>> = proof_only([]),
}
  claim every entry: Entry { @near.has(entry) == lists_near(@lines, @region, entry) }
  claim every id: ProfileId { @reviewed.has(id) == lists_review(@lines, id) }

pub fn Search.new(region: Region) -> Search {
  claim result.lines.is_empty() and identical(result.region, region)

  Search { region }
}

pub fn Search.add(edit self, line: Line) {
  claim identical(@lines, old @lines + [line]) and identical(@region, old @region)

  match line {
    :whole(listing) => {
      entry = listing.entry
      if entry.edition == :reviewed { @reviewed.add(entry.id) }
      if listing.fix is some(fix) and @region.has(fix) { @near.add(entry) }
    }
    :damaged(named, _) => {
      @reviewed.extend(named.filter(entry => entry.edition == :reviewed).map(entry => entry.id))
    }
  }

  @lines = proof_only(@lines + [line])
}

// What a search of `region` found in `lines`. `replaced` has the preliminary editions of reviewed
// profiles. `copies` has files that the archive also keeps under another path, as it can after a
// probe moves to another data centre.
pub type Choice {
  pub readonly chosen: Map<ProfileId, Entry>,
  pub readonly replaced: List<Entry>,
  pub readonly copies: List<Entry>,
  pub readonly lines: ProofOnly<List<Line>>,
  pub readonly region: ProofOnly<Region>,
}
  // A file is chosen only under its own profile's id, so no profile is chosen twice.
  claim every id, entry in @chosen {
    entry.id == id and lists_near(@lines, @region, entry) and not is_superseded(@lines, entry)
  }
  // No nearby profile is missed.
  claim every entry: Entry {
    if lists_near(@lines, @region, entry) {
      if is_superseded(@lines, entry) { @replaced.has(entry) } else { @chosen.has(entry.id) }
    }
  }
  claim every entry in @replaced { is_superseded(@lines, entry) }
  // No nearby copy is dropped.
  claim every entry: Entry {
    if lists_near(@lines, @region, entry) and not is_superseded(@lines, entry) {
      @copies.has(entry) or is_chosen(@chosen, entry)
    }
  }

fn Search.is_replaced(self, entry: Entry) -> Bool {
  claim result == is_superseded(@lines, entry)

  entry.edition == :preliminary and @reviewed.has(entry.id)
}

// A file whose name is in `excluded` is chosen only if its profile has no other copy.
pub fn Search.choose(self, excluded: Set<Text> = Set()) -> Choice {
  claim identical(result.lines, @lines) and identical(result.region, @region)

  near = @near.keys()
  current = near.filter(entry => not @is_replaced(entry))
  prove every entry: Entry {
    if lists_near(@lines, @region, entry) and not is_superseded(@lines, entry) {
      current.has(entry)
    }
  }

  chosen = best_of_each(current, excluded)
  Choice {
    replaced: near.filter(entry => @is_replaced(entry)),
    copies: current.filter(entry => not is_chosen(chosen, entry)),
    chosen,
    lines: @lines,
    region: proof_only(@region),
  }
}

fn is_chosen(chosen: Map<ProfileId, Entry>, entry: Entry) -> Bool {
  chosen.get(entry.id) is some(kept) and kept.is_same_file(entry)
}

// Among a profile's copies, one that isn't excluded is best, and then the latest.
fn is_as_good(entry: Entry, other: Entry, excluded: Set<Text>) -> Bool {
  is_excluded = excluded.has(entry.name())
  if is_excluded != excluded.has(other.name()) { return not is_excluded }
  entry.updated >= other.updated
}

fn best_of_each(entries: [Entry], excluded: Set<Text>) -> Map<ProfileId, Entry> {
  claim every id, entry in result { entry.id == id and entries.has(entry) }
  claim every entry in entries {
    result.get(entry.id) is some(kept)
      and if excluded.has(kept.name()) == excluded.has(entry.name()) {
        kept.updated >= entry.updated
      } else {
        excluded.has(entry.name())
      }
  }

  var best = Map<ProfileId, Entry>()
  for entry in entries {
    if best.get(entry.id) is some(kept) and is_as_good(kept, entry, excluded) { continue }
    best[entry.id] = entry
  }

  best
}
