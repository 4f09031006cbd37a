// Goes through the archive's index, and chooses one file for each profile that's near the ship.
import ./index { Entry, ProfileId }

// A review may move a profile away from the ship, and the index is in no promised order, so every
// reviewed profile is remembered, wherever it is. `listed` is all of the index so far.
pub type Search {
  near: Set<Entry> = Set(),
  reviewed: Set<ProfileId> = Set(),
  listed: ProofOnly<List<Entry>> = proof_only([]),
}
  claim every entry in @near { @listed.has(entry) }
  claim every id: ProfileId {
    @reviewed.has(id) == any entry in @listed { entry.id == id and entry.edition == :reviewed }
  }

pub fn Search.new() -> Search {
  claim result.listed.is_empty()

  Search {}
}

pub fn Search.add(edit self, entry: Entry, is_near: Bool) {
  claim @listed == old @listed + [entry]
  claim every other: Entry {
    @near.has(other) == ((old @near).has(other) or (is_near and other == entry))
  }

  if entry.edition == :reviewed { @reviewed.add(entry.id) }
  if is_near { @near.add(entry) }
  @listed = proof_only(@listed + [entry])
}

// `replaced` has the preliminary editions of reviewed profiles. `copies` has files that the archive
// also keeps under another path, as it can after a probe moves to another data centre.
pub data Choice { chosen: Map<ProfileId, Entry>, replaced: List<Entry>, copies: List<Entry> }

spec fn Search.lists_review_of(self, entry: Entry) -> Bool {
  entry.edition == :preliminary
    and any other in @listed { other.id == entry.id and other.edition == :reviewed }
}

fn Search.is_replaced(self, entry: Entry) -> Bool {
  claim result == @lists_review_of(entry)

  entry.edition == :preliminary and @reviewed.has(entry.id)
}

pub fn Search.choose(self) -> Choice {
  // A file is chosen only under its own profile's id, so no profile is chosen twice.
  claim every id, entry in result.chosen {
    entry.id == id and @near.has(entry) and not @lists_review_of(entry)
  }

  claim every entry in @near {
    if @lists_review_of(entry) { result.replaced.has(entry) } else { result.chosen.has(entry.id) }
  }

  near = @near.keys()
  current = near.filter(entry => not @is_replaced(entry))
  chosen = latest_of_each(current)
  Choice {
    replaced: near.filter(entry => @is_replaced(entry)),
    copies: current.filter(entry => chosen.get(entry.id)?.path() != entry.path()),
    chosen,
  }
}

fn latest_of_each(entries: [Entry]) -> Map<ProfileId, Entry> {
  claim every id, entry in result { entry.id == id and entries.has(entry) }
  claim every entry in entries { result.has(entry.id) }

  var latest = Map<ProfileId, Entry>()
  for entry in entries {
    if latest.get(entry.id) is some(kept) and kept.updated >= entry.updated { continue }
    latest[entry.id] = entry
  }

  latest
}
