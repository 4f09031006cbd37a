import ./index { Edition }

test "a name is read as it's spelled, without its folders" {
  folders = each("", "/", "aoml/7/profiles/", "my floats/", "https://www.ncei.example/dac/")
  name = each("R7_002.nc", "R7_2.nc", "D7_002D.nc")
  expect name_in("{folders}{name}") == name
}

test "a list isn't a name, with or without folders" {
  folders = each("", "aoml/7/profiles/")
  separator = each(",", ", ", ";", " ", "\n")
  expect name_in("{folders}R7_001.nc{separator}{folders}R7_002.nc") is none
}

expect name_in(each("", "r7_001.nc", "BR7_001.nc", "R7_001.nc ", "R7_001.nc/")) is none

data FileName { edition: Edition, probe: u32, cycle: u32, is_descending: Bool }

fn FileName.text(self) -> Text {
  "{@edition.letter}{@probe}_{@cycle}{if @is_descending { "D" } else { "" }}.nc"
}

test "two names are never taken for one, whatever is before and between them" (
  before: Text,
  first: FileName,
  between: Text,
  second: FileName,
) {
  folders = each("", "/", "aoml/7/profiles/", "https://www.ncei.example/R2_D2.ncdf/dac/")
  expect name_in("{folders}{second.text()}") == second.text()
  expect name_in("{before}{first.text()}{between}{folders}{second.text()}") is none
}
