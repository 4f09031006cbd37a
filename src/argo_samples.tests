// Made-up Argo files for the tests.
import ./netcdf_writer { Row }

// A dive at 30°S on the date line, at noon on 5 March 2024. Its salinity is 0.05 higher before
// it's adjusted.
pub fn dive(probe: u32, cycle: u32, mode: Str) -> Map<Text, Row> {
  var file: Map<Text, Row> = Map.of_pairs([
    ("PLATFORM_NUMBER", Row.chars("{probe}".pad_end(8))),
    ("CYCLE_NUMBER", Row.ints([cycle])),
    ("DIRECTION", Row.chars("A")),
    ("DATA_MODE", Row.chars(mode)),
    ("JULD", Row.doubles([27_092.5])),
    ("JULD_QC", Row.chars("1")),
    ("LATITUDE", Row.doubles([-30])),
    ("LONGITUDE", Row.doubles([-180])),
    ("POSITION_QC", Row.chars("1")),
    ("PRES", Row.floats([1001, 1101, 1201])),
    ("PRES_ADJUSTED", Row.floats([1000, 1100, 1200])),
    ("TEMP", Row.floats([5, 4, 3])),
    ("TEMP_ADJUSTED", Row.floats([5, 4, 3])),
    ("PSAL", Row.floats([34.36, 34.46, 34.56])),
    ("PSAL_ADJUSTED", Row.floats([34.31, 34.41, 34.51])),
  ])
  for name in ["PRES", "TEMP", "PSAL"] {
    file["{name}_QC"] = :chars("111")
    file["{name}_ADJUSTED_QC"] = :chars("111")
  }

  file
}
