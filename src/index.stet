// The lines of an Argo archive's index, each of which says where and when one file was measured.
import time
import ./place { Fix }

pub const header = "file,date,latitude,longitude,ocean,profiler_type,institution,date_update"

// Argo calls these real-time and delayed-mode. A file's name starts with the letter.
pub table Edition | letter: Str {
  preliminary     | "R"
  reviewed        | "D"
}

// Every edition of a profile has the same id. In one cycle, a probe may measure one profile as it
// sinks, and another as it rises.
pub data ProfileId { probe: u32, cycle: u32, is_descending: Bool = false }

ProfileId is Ordered

// One file in the archive. `ending` is the rest of its name, after the edition's letter, and
// `updated` is a time as YYYYMMDDhhmmss, which sorts as text, or is blank.
pub data Entry { id: ProfileId, edition: Edition, folder: Text, ending: Text, updated: Text = "" }

pub fn Entry.name(self) -> Text { "{@edition.letter}{@ending}" }
pub fn Entry.path(self) -> Text { "{@folder}/{@name()}" }

// The index may list one file twice, with different times of update.
pub fn Entry.is_same_file(self, other: Entry) -> Bool {
  @folder == other.folder and @edition == other.edition and @ending == other.ending
}

// There's no fix if the probe never reported its time or position, as happens under ice.
pub data Listing { entry: Entry, fix: Fix? }

// `named` has the files whose names can still be read, though their folders may be wrong. `date` is
// when the line's profile was measured, if that can still be told.
pub type Line = whole(Listing) | damaged(named: List<Entry>, date: Moment?)

// `has_ending` is false if the index stops without a line break after this line.
pub fn read_line(line: [u8], has_ending: Bool = true) -> Line {
  // A line is only believed, even for its date, if nothing shows that it swallowed others.
  claim if result is :whole(_) | :damaged(_, some(_)) {
    not line.has(0) and line.cut(',').0.count(byte => byte == '/') <= 3
  }

  fields = fields_of(line) else return :damaged(files_named_in(line), none)
  date = fields.date
  if listing_of(fields, has_ending) is some(listing) { return :whole(listing) }

  // A line that was cut off may hide profiles of any date, so it has none.
  :damaged(files_named_in(line), if has_ending { parse_time(date) } else { none })
}

// A line that has the shape of one listing, though anything after its path may be damaged.
data Fields { file: Entry, date: [u8], north: [u8], east: [u8], updated: [u8], is_utf8: Bool }

// Returns none if the line may be what's left of several, or its path can't be read.
fn fields_of(line: [u8]) -> Fields? {
  if is_garbled(line) { return none }

  // There are millions of lines, so their eight fields aren't put in a list.
  var parts = line.split(',')
  (path, date, north, east) =
    (try parts.next(), try parts.next(), try parts.next(), try parts.next())
  for _ in 0..3 { _ = try parts.next() }  // The ocean, profiler type and institution aren't used.
  updated = try parts.next()
  if parts.next() is not none { return none }

  file = try parse_path(try path.utf8())
  Fields { file, date, north, east, updated, is_utf8: line.utf8() is not none }
}

// An Argo path is a data centre, a probe and "profiles", and then the file's name.
const max_folders = 3

// Zeros may cover any number of lines, and extra folders show that a line broke off in its path and
// ran into another. What's left can pass for one line.
fn is_garbled(line: [u8]) -> Bool {
  line.has(0) or line.cut(',').0.count(byte => byte == '/') > max_folders
}

// Returns the files whose paths can be read anywhere in a damaged line, since two may have run
// together. A path has to end its field, unless the line is garbled, when zeros or another path may
// have taken its comma's place.
fn files_named_in(line: [u8]) -> List<Entry> {
  may_end_anywhere = is_garbled(line)
  var named = List<Entry>(), rest = line
  while rest.cut_bytes(".nc").1 is some(after) {
    path = rest[..rest.size - after.size]
    ends_field = after.is_empty() or after.starts_with(",")
    if (ends_field or may_end_anywhere) and parse_path(path.utf8_lossy()) is some(entry) {
      named.push(entry)
    }

    rest = after
  }

  named
}

// Returns none if a field is damaged.
fn listing_of(take fields: Fields, has_ending: Bool) -> Listing? {
  Fields { file, date, north, east, updated, is_utf8 } = take fields

  // A line that's cut off after its last comma would pass for one whose date_update is blank.
  is_update_sound = if updated.is_empty() { has_ending } else { parse_time(updated) is not none }
  if not (is_utf8 and is_update_sound) { return none }

  entry = Entry { ..file, updated: try updated.utf8() }
  if date.is_empty() or north.is_empty() or east.is_empty() { return Listing { entry, fix: none } }
  (moment, latitude, longitude) = (try parse_time(date), try north.to_float(), try east.to_float())
  if is_fill(latitude, limit: 90) or is_fill(longitude, limit: 360) {
    return Listing { entry, fix: none }
  }

  fix = try place.fix(moment, latitude, longitude)
  Listing { entry, fix }
}

// For an unknown position, Argo writes nines that no place has, such as -99.999 or 99999.
fn is_fill(degrees: F64, limit: F64) -> Bool {
  size = degrees.abs().floor()
  size > limit and [99.0, 999.0, 9999.0, 99_999.0].has(size)
}

// What a file's name says.
pub data FileName { id: ProfileId, edition: Edition, ending: Str }

// Reads a name such as R5904321_012D.nc, whose last D is for descending.
pub fn parse_name(name: Str) -> FileName? {
  edition = try Edition.all.first_where(edition => name.starts_with(edition.letter))
  ending = name.trim_prefix(edition.letter)
  (probe, some(cycle)) = (try ending.strip_suffix(".nc")).cut('_') else return none
  id = ProfileId {
    probe: try u32.of(try probe.to_u64()),
    cycle: try u32.of(try cycle.trim_suffix("D").to_u64()),
    is_descending: cycle.ends_with("D"),
  }

  FileName { id, edition, ending }
}

// Reads a path such as aoml/5904321/profiles/R5904321_012.nc.
fn parse_path(path: Str) -> Entry? {
  (folder, some(name)) = path.cut_last('/') else return none
  FileName { id, edition, ending } = try parse_name(name)
  Entry { id, edition, folder, ending }
}

fn parse_time(digits: [u8]) -> Moment? {
  if digits.size != 14 { return none }
  number = try Int.of(try digits.to_u64())
  (day, clock) = (number / 1_000_000, number % 1_000_000)
  date = try time.Date.of(day / 10_000, day / 100 % 100, day % 100)
  date.at(try time.TimeOfDay.of(clock / 10_000, clock / 100 % 100, clock % 100))
}
