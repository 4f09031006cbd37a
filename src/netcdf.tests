import codec
import ./netcdf_writer { Row }

// The example in the format's specification, which is `short vx(dim) = 3, 1, 4, 1, 5`.
fn tiny(version: Str, start: Str) -> List<u8> {
  hex = """
    434446{version} 00000000 0000000a 00000001 00000003 64696d00 00000005 00000000 00000000
    0000000b 00000001 00000002 76780000 00000001 00000000 00000000 00000000 00000003 0000000c
    {start} 00030001 00040001 00058001
    """
  codec.from_hex(hex.words().list().join("")) else panic("that's hex")
}

fn sample() -> List<u8> {
  netcdf_writer.encode(Map.of_pairs([
    ("QC", Row.chars("141")),
    ("CYCLE", Row.ints([7])),
    ("TEMP", Row.floats([4.5, -1.25])),
    ("JULD", Row.doubles([27_000.1])),
  ]))
}

fn read_sample(bytes: [u8]) -> Text {
  file = open(bytes)
  numbers = ["CYCLE", "TEMP", "JULD"].map(name => file.first_numbers(name))
  "{file.first_chars("QC").utf8_lossy()} {numbers}"
}

test "the specification's example is read, with either size of offset" {
  bytes = each(tiny("01", "00000050"), tiny("02", "0000000000000054"))
  expect open(bytes).first_numbers("vx") == [3]
}

test "only a variable's first row is read" {
  expect read_sample(sample()) == "141 [[7], [4.5, -1.25], [27000.1]]"
}

test "a variable that's missing or of the wrong type is refused" {
  bytes = sample()
  file = open(bytes)
  expect file.has("TEMP") and not file.has("PSAL")
  expect file.first_numbers("PSAL") fails Malformed { problem: "it has no PSAL" }
  expect file.first_numbers("QC") fails Malformed { problem: "its QC isn't numbers" }
  expect file.first_chars("TEMP") fails Malformed { problem: "its TEMP isn't text" }
}

test "another format is refused" {
  bytes = each(List<u8>(), copy "<html>".bytes, tiny("05", "00000050"))
  expect open(bytes) fails Malformed { problem: "it isn't classic NetCDF" }
}

test "a file that's cut short before its last value is refused" {
  bytes = sample()
  for size in 0..bytes.size - 8 { expect read_sample(bytes[..size]) fails Malformed { .. } }
}

test "damage causes no panic" (changes: List<(u16, u8)>) {
  var bytes = sample()
  for (at, byte) in changes { bytes[at % bytes.size] = byte }
  _ = read_sample(bytes) catch Malformed(_) { return }
}
