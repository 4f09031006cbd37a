// Reads the names that are given to --exclude.
import ./index

const list_separators = ascii_set(",; \t\r\n")

// Returns the file's name without any folders, or none unless it names exactly one profile's file.
pub fn name_in(given: Str) -> Text? {
  (folders, name) = match given.cut_last('/') {
    (before, some(after)) => (before, after)
    (_, none) => ("", given)
  }

  if index.parse_name(name) is none or may_be_list(folders) { none } else { name }
}

// In a list of paths, all but the last name would pass for folders. With the usual separators, a
// list can be told even if those names are misspelled.
fn may_be_list(folders: Str) -> Bool {
  has_name(folders) or folders.split_in(list_separators).any(part => part.ends_with(".nc"))
}

// Whether text has a profile's file name in it, whatever comes before and after that.
fn has_name(text: Str) -> Bool {
  pieces = text.split_text(".nc")
  pieces[..pieces.size - 1].any(piece => {
    stem = piece.trim_suffix("D")  // That D is for descending, and starts no name.
    start = stem.bytes.find_last_where(byte => byte is 'R' | 'D') else return false
    index.parse_name("{piece[start..]}.nc") is not none
  })
}
