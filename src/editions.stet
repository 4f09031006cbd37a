// Chooses which edition of a profile to fetch from the archive.
import web
import ./archive { Archive, Body }
import ./index { Entry }

// `entry` is the file that was fetched, or that should have been.
pub data Download { entry: Entry, body: Body }

// The index lags behind the files, so this asks for the reviewed edition even if only the
// preliminary one is listed. It may be beside any of `copies` that's of the same profile.
pub fn download(source: Archive, listed: Entry, copies: [Entry]) -> Download {
  claim result.entry.id == listed.id
  claim if listed.edition == :reviewed { result.entry.edition == :reviewed }
  claim if result.entry.edition == listed.edition { result.entry == listed }
  claim (result.body is :excluded) == source.excluded.has(result.entry.name())
  claim before web.Client.send(_, path, request) { source.may_send(path, request) }

  // Only a 404 shows that there's no review. A failure to fetch one doesn't.
  claim if result.entry.edition == :preliminary {
    Archive.fetch(_, listed, :reviewed) returned :missing and every other in copies {
      other.id != listed.id or Archive.fetch(_, other, :reviewed) returned :missing
    }
  }

  claim any Archive.fetch(_, asked, edition) returned body {
    (asked == listed or copies.has(asked))
      and result.entry == Entry { ..asked, edition }
      and result.body == body
  }

  if listed.edition == :reviewed {
    return Download { entry: listed, body: source.fetch(listed, :reviewed) }
  }

  // Copies can have different names, so a review that isn't excluded is asked for first.
  files = ([listed] + copies.filter(other => other.id == listed.id)).sorted_by(
    known => source.excluded.has(Entry { ..known, edition: :reviewed }.name())
  )
  for at, known in files {
    invariant every asked in files[..at] { Archive.fetch(_, asked, :reviewed) returned :missing }

    body = source.fetch(known, :reviewed)
    if body is not :missing {
      return Download { entry: Entry { ..known, edition: :reviewed }, body }
    }
  }

  Download { entry: listed, body: source.fetch(listed, :preliminary) }
}
