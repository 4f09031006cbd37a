import time
import ./index_samples
import ./place { Fix, Separation }

fn archive() -> Archive { at("https://argo.example/pub") }

fn date_line() -> Region {
  noon = time.parse("2024-03-05T12:00:00Z") else panic("that's a time")
  Region([Fix { time: noon, latitude: -30, longitude: -180 }], Separation { km: 100, time: 240h })
}

fn line(name: Str, longitude: Str) -> Text {
  index_samples.line("aoml/7/profiles/{name}", longitude)
}

fn index_of(lines: [Text]) -> Text {
  "# Title : made up\r\n{index.header}\r\n{lines.join("\n")}\n"
}

test "the search finds profiles on both sides of the date line, and on it" {
  lines = [
    line("R7_001.nc", "179.5"),
    line("R7_002.nc", "-179.5"),
    line("R7_003.nc", "180"),
    line("R7_003.nc", "-180"),
    line("R7_004.nc", "0"),
    line("R7_005.nc", ""),
  ]
  with Http = web.FakeHttp { replies: [web.reply(503), web.reply(200, index_of(lines))] } {
    found = archive().search(date_line())
    expect found.choice.chosen.keys().map(id => id.cycle) == [1, 2, 3]
    expect found.choice.copies.is_empty() and found.damaged_lines.is_empty()
  }
}

test "a damaged line is noted, and the search goes on" {
  body = index_of(["aoml/7/prof", "", line("R7_001.nc", "180")])
  with Http = web.FakeHttp { replies: [web.reply(200, body)] } {
    found = archive().search(date_line())
    expect found.damaged_lines == [3] and found.choice.chosen.size == 1
  }
}

test "a page that isn't an index doesn't pass for an empty one" {
  with Http = web.FakeHttp {
    replies: [web.reply(200, each("", "# Title\n", "<h1>Sign in</h1>"))],
  } {
    expect archive().search(date_line()) fails Unavailable { problem: "it isn't an Argo index" }
  }
}

test "an index that may have been cut short is refused" {
  var reply = web.reply(200, index_of([line("R7_001.nc", "180")]))
  if edit reply is :response(response) { response.maybe_truncated = true }
  with Http = web.FakeHttp { replies: [reply] } {
    expect archive().search(date_line()) fails Unavailable {
      problem: "it came with no length, so it may have been cut short",
    }
  }
}

test "a damaged line's review still replaces the preliminary edition" {
  review = line("D7_001.nc", "180").replace("aoml", "csiro")
  damaged = each(
    concat([review.replace("20240305", "20241305")]),
    concat([review.replace("-30", "south")]),
    concat([review.cut(',').0]),
    concat([review, [0xff]]),
    concat([[0xff], review]),
    concat([line("R8_001.nc", "0"), review]),
  )
  preliminary = line("R7_001.nc", "180")
  (first, second) = each((concat([preliminary]), damaged), (damaged, concat([preliminary])))
  var reply = web.reply(200)
  if edit reply is :response(response) {
    response.body = concat([index.header, "\n", first, "\n", second, "\n"])
  }

  with Http = web.FakeHttp { replies: [reply] } {
    found = archive().search(date_line())
    expect found.choice.chosen.is_empty() and found.damaged_lines.size == 1
    expect found.choice.replaced.map(entry => entry.path()) == ["aoml/7/profiles/R7_001.nc"]
  }
}

test "a damaged line replaces nothing but the preliminary edition of a review that it names" {
  damaged = line(each("R7_001.nc", "D7_002.nc", "D7_001D.nc"), "east")
  body = index_of([damaged, line("R7_001.nc", "180")])
  with Http = web.FakeHttp { replies: [web.reply(200, body)] } {
    found = archive().search(date_line())
    expect found.choice.chosen.values().map(entry => entry.path()) == ["aoml/7/profiles/R7_001.nc"]
    expect found.damaged_lines == [3]
  }
}

test "an index that was stored cut short in a line's last field isn't taken for whole" {
  body = index_of([line("R7_001.nc", "0")]).trim_suffix("000000\n")
  with Http = web.FakeHttp { replies: [web.reply(200, body)] } {
    expect archive().search(date_line()).damaged_lines == [3]
  }
}

test "wherever an index is cut inside a line, it's refused or the line is noted" {
  whole = index_of([line("R7_001.nc", "180"), line("D7_002.nc", "-179.5")])
  cut = each(0..whole.size)
  body = whole[..cut]
  is_between_lines = body.ends_with("\n") or whole[cut] is '\r' | '\n'
  with Http = web.FakeHttp { replies: [web.reply(200, body)] } {
    found = archive().search(date_line()) catch Unavailable(_) {
      expect not body.ends_with(index.header) and not body.contains("{index.header}\r\n")
      return
    }

    expect found.damaged_lines == if is_between_lines { [] } else { [body.lines().size] }
  }
}

test "a blank date_update isn't damage, if its line is ended" {
  body = index_of([line("R7_001.nc", "180").trim_suffix("20240306000000")])
  with Http = web.FakeHttp { replies: [web.reply(200, body)] } {
    found = archive().search(date_line())
    expect found.damaged_lines.is_empty() and found.choice.chosen.size == 1
  }
}

test "a line with a longitude that no place has isn't passed over in silence" {
  body = index_of([line("R7_001.nc", "1799.00")])
  with Http = web.FakeHttp { replies: [web.reply(200, body)] } {
    expect archive().search(date_line()).damaged_lines == [3]
  }
}

// Six reviews, of which the even ones are nearby and the rest from another year.
fn six_reviews() -> List<Text> {
  List.filled_by(6, cycle => {
    near = line("D7_00{cycle}.nc", "180")
    if cycle % 2 == 0 { near } else { near.replace("20240305", "20090305") }
  })
}

// Searches what's left of those, along with their preliminary editions in another folder.
fn expect_damage_is_seen(left: Text) {
  preliminaries = List.filled_by(6, cycle => line("R7_00{cycle}.nc", "180").replace("aoml", "bodc"))
  with Http = web.FakeHttp { replies: [web.reply(200, index_of(preliminaries) + left)] } {
    found = archive().search(date_line())
    expect found.damaged_lines.size == 1 and found.passed_over.is_empty()
    for cycle in 0..6 {
      is_replaced = found.choice.replaced.any(entry => entry.id.cycle == cycle)
      expect is_replaced == left.contains("/D7_00{cycle}.nc")
    }
  }
}

test "any block of zeros is seen, and each review that's left still replaces" (at: u16, size: u16) {
  whole = six_reviews().join("\n") + "\n"
  start = at % whole.size
  end = start + 1 + size % (whole.size - start)
  expect_damage_is_seen(whole[..start] + "\0".repeat(end - start) + whole[end..])
}

test "a line that broke off after its first folder is seen, whichever line it ran into" {
  lines = six_reviews()
  (broken, next) = each((0, 1), (1, 2), (0, 3), (1, 5))
  cut = each("aoml/".size..lines[broken].cut_last(',').0.size)
  left = lines[..broken] + [lines[broken][..cut] + lines[next]] + lines[next + 1..]
  expect_damage_is_seen(left.join("\n") + "\n")
}

test "the index is searched only if its status is 200" {
  status = u16(each(200..600))
  reply = web.reply(status, index_of([line("R7_001.nc", "180")]))
  with Http = web.FakeHttp { replies: List.filled(max_tries_per_call, reply) } {
    if status == 200 {
      expect archive().search(date_line()).choice.chosen.size == 1
    } else {
      expect archive().search(date_line()) fails Unavailable(_)
    }
  }
}
