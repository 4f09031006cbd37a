import ./index_samples
import ./redirects

// Returns the path and the body that a download gives, if the archive has these answers.
fn download_from(name: Str, answers: [(Str, web.SendResult)]) -> (Text, Body) {
  listed = index_samples.entry_at("aoml/7/profiles/{name}")
  var http = web.FakeHttp {}
  for (file, answer) in answers {
    http.by_url["https://argo.example/pub/dac/aoml/7/profiles/{file}"] = answer
  }

  with Http = edit http {
    fetched = download(archive.at("https://argo.example/pub"), listed, [])
    (fetched.entry.path().trim_prefix("aoml/7/profiles/"), fetched.body)
  }
}

test "a reviewed edition is fetched even before the index lists it" {
  answers: [(Str, web.SendResult)] = [
    ("R7_001.nc", web.reply(200, "r")),
    ("D7_001.nc", web.reply(200, "d")),
  ]
  expect download_from(each("R7_001.nc", "D7_001.nc"), answers) == ("D7_001.nc", :bytes(['d']))
  expect download_from("R7_001.nc", answers[..1]) == ("R7_001.nc", :bytes(['r']))
}

test "a preliminary edition doesn't stand in for a review that can't be fetched" {
  preliminary = ("R7_001.nc", web.reply(200, "r"))
  expect download_from("D7_001.nc", [preliminary]) == ("D7_001.nc", :missing)
  review = ("D7_001.nc", each(web.reply(500), web.reply(403), web.SendResult.timed_out))
  expect download_from("R7_001.nc", [preliminary, review]) is ("D7_001.nc", :failed(_))
}

test "a path in the index can't lead out of the archive" {
  listed = index_samples.entry(:reviewed, 7, 1, folder: each("aoml/7/..", "aoml/7/profiles/.."))
  with Http = web.FakeHttp {} {
    fetched = download(archive.at("https://argo.example/pub"), listed, [])
    expect fetched.body == :failed("its path isn't one inside the archive")
  }
}

// Returns the body of a download that excludes one name, and the requests that it made.
fn download_without(excluded: Text, name: Str, replies: List<web.SendResult>) -> (Body, Text) {
  listed = index_samples.entry_at("aoml/7/profiles/{name}")
  with Http = web.FakeHttp { replies } {
    fetched = download(archive.at("https://argo.example", Set.of([excluded])), listed, [])
    (
      fetched.body,
      Http.sent.map(sent => "{sent.method} {redirects.file_name(sent.url)}").join(", "),
    )
  }
}

test "an excluded file that the index lists is never asked for" {
  expect download_without("D7_001.nc", "D7_001.nc", []) == (:excluded, "")
  expect download_without("R7_001.nc", "R7_001.nc", []) == (:excluded, "GET D7_001.nc")
}

test "an excluded review that isn't listed is only looked for, and only a 404 rules it out" {
  reply = each(web.reply(200), web.reply(403), web.reply(501))
  expect download_without("D7_001.nc", "R7_001.nc", [reply]) == (:excluded, "HEAD D7_001.nc")
  expect download_without("D7_001.nc", "R7_001.nc", [web.reply(404), web.reply(200, "r")])
    == (:bytes(['r']), "HEAD D7_001.nc, GET R7_001.nc")
}
