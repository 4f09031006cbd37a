// Made-up entries and lines of an index, for the tests.
import ./index { Edition, Entry, ProfileId }

// A file such as aoml/R7_1.nc.
pub fn entry(
  edition: Edition,
  probe: u32,
  cycle: u32,
  folder: Str = "aoml",
  updated: Str = "",
) -> Entry {
  Entry { id: ProfileId { probe, cycle }, edition, folder, ending: "{probe}_{cycle}.nc", updated }
}

// A line that puts a file at 30°S, by default at noon on 5 March 2024.
pub fn line(path: Str, longitude: Str, date: Str = "20240305120000") -> Text {
  "{path},{date},-30,{longitude},P,846,AO,20240306000000"
}

// The file that such a line lists.
pub fn entry_at(path: Str) -> Entry {
  :whole(listing) = index.read_line(line(path, "180")) else panic("that's a profile's path")
  listing.entry
}
