import time
import ./place { Fix, Separation }

fn archive() -> Archive { at("https://argo.example/pub") }

fn date_line() -> Region {
  noon = time.parse("2024-03-05T12:00:00Z") else panic("that's a time")
  Region([Fix { time: noon, latitude: -30, longitude: 180 }], Separation { km: 100, time: 240h })
}

fn line(name: Str, longitude: Str) -> Text {
  "aoml/7/profiles/{name},20240305120000,-30,{longitude},P,846,AO,20240306000000"
}

fn index_of(lines: [Text]) -> Text {
  "# Title : made up\r\n{index.header}\r\n{lines.join("\n")}\n"
}

test "the search finds profiles on both sides of the date line, and on it" {
  lines = [
    line("R7_001.nc", "179.5"),
    line("R7_002.nc", "-179.5"),
    line("R7_003.nc", "180"),
    line("R7_003.nc", "-180"),
    line("R7_004.nc", "0"),
    line("R7_005.nc", ""),
  ]
  with Http = web.FakeHttp { replies: [web.reply(503), web.reply(200, index_of(lines))] } {
    found = archive().search(date_line())
    expect found.choice.chosen.keys().map(id => id.cycle) == [1, 2, 3]
    expect found.choice.copies.is_empty() and found.damaged_lines.is_empty()
  }
}

test "a damaged line is noted, and the search goes on" {
  body = index_of(["aoml/7/prof", "", line("R7_001.nc", "180")])
  with Http = web.FakeHttp { replies: [web.reply(200, body)] } {
    found = archive().search(date_line())
    expect found.damaged_lines == [3] and found.choice.chosen.size == 1
  }
}

test "a page that isn't an index doesn't pass for an empty one" {
  with Http = web.FakeHttp {
    replies: [web.reply(200, each("", "# Title\n", "<h1>Sign in</h1>"))],
  } {
    expect archive().search(date_line()) fails Unavailable { problem: "it isn't an Argo index" }
  }
}

test "an index that may have been cut short is refused" {
  var reply = web.reply(200, index_of([line("R7_001.nc", "180")]))
  if edit reply is :response(response) { response.maybe_truncated = true }
  with Http = web.FakeHttp { replies: [reply] } {
    expect archive().search(date_line()) fails Unavailable {
      problem: "it came with no length, so it may have been cut short",
    }
  }
}
