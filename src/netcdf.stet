// Reads the fixed-size variables of a file in NetCDF's classic format, or its 64-bit offset form.
import cursor { Cursor }

pub data Malformed { problem: Text }

table Kind | code: u32 | width: Size {
  byte     | 1         | 1
  char     | 2         | 1
  short    | 3         | 2
  int      | 4         | 4
  float    | 5         | 4
  double   | 6         | 8
}

const dimensions_tag: u32 = 10
const variables_tag: u32 = 11
const attributes_tag: u32 = 12

// `shape` has the length of each dimension, outermost first. The unlimited one has length 0.
data Variable { kind: Kind, shape: List<u32>, start: u64 }

pub type Dataset { bytes: [u8], variables: Map<Text, Variable> }

pub fn open(bytes: [u8]) -> Dataset {
  ['C', 'D', 'F', version, ..] = bytes else fail Malformed { problem: "it isn't classic NetCDF" }
  if version != 1 and version != 2 { fail Malformed { problem: "it isn't classic NetCDF" } }
  variables = read_header(bytes[4..], has_wide_offsets: version == 2) catch cursor.Error(_) {
    fail Malformed { problem: "its header is cut short" }
  }

  Dataset { bytes, variables }
}

fn damaged_header() -> Malformed { Malformed { problem: "its header is damaged" } }

fn read_header(bytes: [u8], has_wide_offsets: Bool) -> Map<Text, Variable> {
  var header = cursor.new(bytes), lengths = List<u32>(), variables = Map<Text, Variable>()
  _ = header.be32()  // The number of records.
  for _ in 0..read_count(edit header, dimensions_tag) {
    _ = read_name(edit header)
    lengths.push(header.be32())
  }

  skip_attributes(edit header)
  for _ in 0..read_count(edit header, variables_tag) {
    name = read_name(edit header)
    var shape = List<u32>()
    for _ in 0..header.be32() {
      shape.push(lengths.get(header.be32()) else fail damaged_header())
    }

    skip_attributes(edit header)
    kind = read_kind(edit header)
    _ = header.be32()  // The variable's size, which its shape already gives.
    start = if has_wide_offsets { header.be64() } else { u64(header.be32()) }
    variables[name] = Variable { kind, shape, start }
  }

  variables
}

// Reads the start of a list. An empty one needn't have its tag.
fn read_count(edit header: Cursor, expected_tag: u32) -> Int {
  tag = header.be32()
  count = header.be32()
  if tag != expected_tag and (tag, count) != (0, 0) { fail damaged_header() }
  count
}

fn read_name(edit header: Cursor) -> Text {
  size = Int(header.be32())
  header.bytes(size.round_up(4))[..size].utf8() else fail damaged_header()
}

fn read_kind(edit header: Cursor) -> Kind {
  code = header.be32()
  Kind.all.first_where(kind => kind.code == code) else fail damaged_header()
}

fn skip_attributes(edit header: Cursor) {
  for _ in 0..read_count(edit header, attributes_tag) {
    _ = read_name(edit header)
    kind = read_kind(edit header)
    size = Int(header.be32()) * kind.width
    _ = header.bytes(size.round_up(4))
  }
}

pub fn Dataset.has(self, name: Str) -> Bool { @variables.has(name) }

// Returns what a variable holds at the first index of its outermost dimension.
fn Dataset.first_row(self, name: Str) -> (Kind, [u8]) {
  variable = @variables.get(name) else fail Malformed { problem: "it has no {name}" }
  if variable.shape.is_empty() or variable.shape.has(0) {
    fail Malformed { problem: "its {name} isn't an array of fixed size" }
  }

  cut_short = Malformed { problem: "its {name} is cut short" }
  var size: Int = variable.kind.width
  for length in variable.shape[1..] { size = size.checked_mul(length) else fail cut_short }
  start = Size.of(variable.start) else fail cut_short
  if size > @bytes.size - start { fail cut_short }
  (variable.kind, @bytes[start..start + size])
}

pub fn Dataset.first_chars(self, name: Str) -> [u8] {
  (:char, row) = @first_row(name) else fail Malformed { problem: "its {name} isn't text" }
  row
}

pub fn Dataset.first_numbers(self, name: Str) -> List<F64> {
  (kind, row) = @first_row(name)
  row.chunks(kind.width).map(cell => {
    var bits: u64 = 0
    for byte in cell { bits = (bits << 8) | byte }
    match kind {
      :byte => F64(i8.wrap(bits))
      :short => F64(i16.wrap(bits))
      :int => F64(i32.wrap(bits))
      :float => F64(F32.from_bits(u32(bits)))
      :double => F64.from_bits(bits)
      :char => fail Malformed { problem: "its {name} isn't numbers" }
    }
  })
}
