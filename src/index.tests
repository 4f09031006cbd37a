const file = "aoml/13857/profiles/D13857_001.nc"
const rest = "A,845,AO,20181011180520"

fn listing_in(line: Str) -> Listing? {
  if read_line(line) is :whole(listing) { listing } else { none }
}

test "a line gives a file's profile, edition, time and place" {
  listing = listing_in("{file},19970729200300,0.267,-16.032,{rest}") else panic("that's a line")
  expect listing.entry.id == ProfileId { probe: 13_857, cycle: 1 }
  expect listing.entry.edition == :reviewed
  expect listing.entry.path() == file
  expect listing.entry.updated == "20181011180520"
  expect listing.fix?.time == time.parse("1997-07-29T20:03:00Z")
  expect (listing.fix?.latitude, listing.fix?.longitude) == (0.267, -16.032)
}

test "a D at the end of a name means descending, and not reviewed" {
  entry = parse_path("bodc/7/profiles/R7_1024D.nc") else panic("that's a path")
  expect entry.id == ProfileId { probe: 7, cycle: 1024, is_descending: true }
  expect entry.edition == :preliminary
}

test "a file with no time or position is still listed" {
  fix = each(",1,2", "19970729200300,,", "19970729200300,-99.999,-999.999")
  expect listing_in("{file},{fix},{rest}") is some(Listing { fix: none, .. })
}

test "a damaged line isn't taken for one with no position" {
  fix = each("19970230200300,1,2", "1997,1,2", "19970729200300,north,2", "19970729200300,1")
  expect listing_in("{file},{fix},{rest}") is none
}

test "a name has to be a profile's" {
  name = each("BD7_001.nc", "D7_001.txt", "D7.nc", "D7_001DD.nc", "D-7_001.nc", "D7_99999999999.nc")
  expect parse_path("bodc/7/profiles/{name}") is none
}

test "whatever happens after its path, a line names its file" (changes: List<(u8, u8)>, cut: u8) {
  var tail = concat(["19970729200300,0.267,-16.032,{rest}"])
  for (at, byte) in changes { tail[at % tail.size] = byte }
  tail.truncate(each(tail.size, cut % tail.size))
  first = match read_line(concat([file, ",", tail])) {
    :whole(listing) => listing.entry
    :damaged(named, _) => named[0]
  }

  expect (first.path(), first.edition) == (file, :reviewed)
  expect first.id == ProfileId { probe: 13_857, cycle: 1 }
}

test "a line whose path is damaged names no file" {
  expect read_line("{file[..file.size - 4]},19970729200300,0.267,-16.032,{rest}")
    == :damaged([], none)
}

test "a line whose date_update can't be read is damaged" {
  updated = each("x", "2018", "20181311180520")
  expect listing_in("{file},19970729200300,0.267,-16.032,A,845,AO,{updated}") is none
}

test "a position that's written out is a place, or a fill value, or else damage" {
  fills: List<Text> = ["-99.999", "-99", "-999.999", "-999", "99999", "99999.000"]
  others: List<Text> = [
    "0", "90", "-90.001", "179.9", "-180.001", "360", "360.001", "-300.00", "1799", "1e9",
  ]
  (north, east) = (each(fills + others), each(fills + others))
  numbers = [north, east].map(text => text.to_float() else panic("that's a number"))
  listing = listing_in("{file},19970729200300,{north},{east},{rest}")

  // A longitude of -99 is a real one, off Mexico.
  if fills.has(north) or fills[2..].has(east) {
    expect listing is some(Listing { fix: none, .. })
  } else if numbers[0].abs() <= 90 and -180 <= numbers[1] <= 360 {
    expect listing?.fix?.latitude == numbers[0]
  } else {
    expect listing is none
  }
}

test "a damaged line keeps its date, unless a zero is in its other fields" (others: [List<u8>; 6]) {
  var line = concat([file, ",19970729200300"])
  for field in others {
    line += concat([",", field.filter(byte => byte is not ',' | '\n')])
  }

  // No time of update ends like this, so the line is always damaged.
  line.push(each('x', 0xff))
  expected = if line.has(0) { none } else { time.parse("1997-07-29T20:03:00Z") }
  expect read_line(line) is :damaged(_, date) and date == expected
}

test "a damaged line has no date without eight fields, a path, a time and a line break" {
  line = "{file},19970729200300,0.267,1799,{rest}"
  expect read_line(line) is :damaged(_, some(_))
  expect read_line(line, has_ending: false) is :damaged(_, none)
  worse = each(
    concat([line.cut_last(',').0]),
    concat([line, ","]),
    concat([line, line]),
    concat([line.replace(file, "")]),
    concat([line.replace(".nc", ".n")]),
    concat([[0xff], line]),
    concat([line.replace("19970729200300", ""), "x"]),  // A blank date isn't damage by itself.
    concat([line.replace("19970729200300", "1997072920030")]),
    concat([line.replace("19970729200300", "19970230200300")]),
  )
  expect read_line(worse) is :damaged(_, none)
}

test "a position is unknown if its whole degrees are impossible nines, or either half is blank" {
  position = each("-99.3,2", "99.123,2", "1,999.5", "9999.1,2", "1,-99999.9", ",x#!", "x#!,")
  expect listing_in("{file},19970729200300,{position},{rest}") is some(Listing { fix: none, .. })
}
