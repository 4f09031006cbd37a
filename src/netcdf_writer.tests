// Writes NetCDF files for the tests. Each variable has two rows, of which the second is all zeros.

pub type Row = chars(Text) | ints(List<u32>) | floats(List<F64>) | doubles(List<F64>)

// Returns the type's code, the number of cells and their bytes.
fn encode_row(row: Row) -> (u32, Size, List<u8>) {
  match row {
    :chars(text) => (2, text.size, copy text.bytes)
    :ints(cells) => (4, cells.size, words(cells))
    :floats(cells) => (5, cells.size, words(cells.map(cell => F32(cell).bits())))
    :doubles(cells) => (6, cells.size, cells.flat_map(cell => copy cell.bits().be_bytes()[..]))
  }
}

fn words(numbers: [u32]) -> List<u8> { numbers.flat_map(number => copy number.be_bytes()[..]) }

fn counted(text: Str) -> List<u8> {
  var bytes = concat([words([u32(text.size)]), text])
  bytes.grow_to(bytes.size.round_up(4), 0)
  bytes
}

fn header_and_data(variables: Map<Text, Row>, data_start: Int) -> (List<u8>, List<u8>) {
  attributes = words([12, 1]) + counted("comment") + words([2]) + counted("made up")
  var dimensions = words([10, u32(variables.size + 1)]) + counted("N_PROF") + words([2])
  var entries = words([11, u32(variables.size)]), body = List<u8>()
  for at, variable in variables.entry_list() {
    (code, count, bytes) = encode_row(variable.value)
    size = (2 * bytes.size).round_up(4)
    dimensions += counted("N_{variable.key}") + words([u32(count)])
    entries += counted(variable.key) + words([2, 0, u32(at + 1)]) + attributes
    entries += words([code, u32(size), u32(data_start + body.size)])
    body += bytes + List.filled(size - bytes.size, u8(0))
  }

  (concat(["CDF", [1], words([0]), dimensions, attributes, entries]), body)
}

pub fn encode(variables: Map<Text, Row>) -> List<u8> {
  (header, body) = header_and_data(variables, header_and_data(variables, 0).0.size)
  header + body
}

// Where a variable's first row starts, in the file that `encode` gives.
pub fn start_of(variables: Map<Text, Row>, name: Str) -> Size {
  at = variables.keys().find_where(key => key == name) else panic("there's such a variable")
  earlier = Map.of(variables.entry_list()[..at], variable => (variable.key, variable.value))
  header_and_data(variables, 0).0.size + header_and_data(earlier, 0).1.size
}
