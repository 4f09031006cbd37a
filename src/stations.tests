import ./series { readings }

const header = "station,time,latitude,longitude,pressure,temperature,salinity"
const here = "A,2024-03-05T12:00:00Z,-30,179.9"

fn problem(text: Str) -> Text {
  _ = read(text) catch e { return "{e.line}: {e.problem}" }
  "none"
}

test "rows are gathered by station, in any order" {
  stations = read("""
    Station, Time, Latitude, Longitude, Pressure, Temperature, Salinity
    B, 2024-03-05T12:00:00Z, -30, 179.9, 1100, 4.5, 34.4
    A, 2024-03-06 02:00+12:00, -31, 181, 5, 20, 35.5
    ,,,,,,
    B, 2024-03-05 12:00, -30, 179.9, 1000, 5.25, 34.3
    """)
  expect stations.map(station => station.name) == ["B", "A"]
  expect readings(stations[0].profile.temperature) == "1000:5.25 1100:4.5"
  expect readings(stations[0].profile.salinity) == "1000:34.3 1100:34.4"
  expect "{stations[1].fix.time}" == "2024-03-05T14:00:00.000Z"
  expect (stations[1].fix.latitude, stations[1].fix.longitude) == (-31, -179)
}

test "flagged and missing readings are dropped, each quantity by itself" {
  stations = read("""
    {header},pressure_flag,temperature_flag,salinity_flag
    {here},1,10,30,1,2,
    {here},2,99,31,1,4,1
    {here},3,12,oops,2,1,3
    {here},4,13,33,4,1,1
    {here},5,,NaN,1,1,1
    {here},6,-999.0,35,1,1,2.0
    {here},,16,36,1,1,1
    """)
  expect readings(stations[0].profile.temperature) == "1:10 3:12"
  expect readings(stations[0].profile.salinity) == "1:30 2:31 6:35"
}

test "any flag but a blank, 1 or 2 drops its reading" {
  vertical = each("pressure", "depth")
  column = each(vertical, "salinity")
  flag = each("0", "3", "4", "9", "1.5", "-1", "NaN", "-999")
  stations = read("""
    station,time,latitude,longitude,{vertical},salinity,{column}_flag
    {here},0,34,1
    {here},10,35,{flag}
    """)
  expect readings(stations[0].profile.salinity) == "0:34"
}

test "a depth in metres becomes a pressure, as in Saunders's check value" {
  stations = read("station,time,latitude,longitude,depth,temperature\n{here},7321.45,1.5")
  expect readings(stations[0].profile.temperature) == "7500.01:1.5"
}

test "a mistake in the header is refused" {
  expect problem("") == "1: there's no station column"
  expect problem(header) == "1: there are no stations"
  expect problem("{header},salinity_qc").starts_with(`1: the column "salinity_qc" isn't one of`)
  expect problem("{header},depth")
    == "1: there has to be a pressure column or a depth column, but not both"
  expect problem("station,time,latitude,longitude,depth")
    == "1: there's no temperature or salinity column"
}

test "a mistake in a row is refused, with its line" {
  for (row, expected) in [
    ("{here},10,4", "a row has a different number of cells than the header"),
    ("{here},ten,4,35", "the pressure isn't a number"),
    ("{here},13000,4,35", "no ocean has that pressure or depth"),
    ("{here},10,277,35", "the temperature has to be -2.5 to 40, or else flagged"),
    (",2024-03-05,0,0,10,4,35", "the station has no name"),
    ("B,5 March,0,0,10,4,35", "the time isn't like 2024-03-05T14:30:00Z"),
    ("B,2024-03-05,,0,10,4,35", "the latitude is missing"),
    (
      "B,2024-03-05,179,30,10,4,35",
      "the latitude has to be -90 to 90, and the longitude -180 to 360",
    ),
    ("A,2024-03-05,0,0,10,4,35", "station A has another time or position on an earlier line"),
  ] {
    expect problem("{header}\n{here},5,4,35\n{row}") == "3: {expected}"
  }
}
