// Tests the whole command on redirects with --exclude.
import server/scenarios { CommandResult, FakeResponse, Peers }
import ./command { floats, warnings }
import ./cruises {
  fouled_name, line_near_a, preliminary_name, report_without_fouled, review_name, salty_dive,
  with_fouled_file, with_one_profile,
}
import ./fake_archive { Dive, FakeArchive }

with scenarios
with Peers = FakeArchive {}

type Start = the_index | preliminary | review | other_excluded_review
type Detours = Int where 0 <= it <= 4

// How many times to percent-encode one character.
type Encodings = Int where 0 <= it <= 2

fn encoded(name: Str, encodings: [Encodings]) -> Text {
  List
    .filled_by(name.size, at => {
      times = encodings.get(at) else 0
      if times == 0 {
        "{Char(name[at])}"
      } else {
        "%{"25".repeat(times - 1)}{Int(name[at]).hex(2)}"
      }
    })
    .join("")
}

test "a redirect to a name that isn't excluded is followed" {
  with_fouled_file(() => {
    Peers.redirects[preliminary_name] = "/blobs/2"
    Peers.files["2"] = Peers.files[preliminary_name]
    expect floats("--exclude {fouled_name}") == CommandResult { stdout: report_without_fouled }
    expect Peers.asked_for.has("2")
  })
}

test "an excluded review is still looked for where the archive has moved its folder" {
  with_fouled_file(() => {
    Peers.moved_to = "/blobs"
    expect warnings(floats("--exclude D5900001_002.nc"))
      == (0, "Found nothing to exclude for D5900001_002.nc.")
  })
}

test "an excluded file doesn't get in by a redirect from its review" {
  with_one_profile(() => {
    Peers.files[preliminary_name] = Dive { ..salty_dive, mode: "D" }.file(preliminary_name)
    Peers.redirects[review_name] = preliminary_name + each("", "?from=a/b")
    outcome = floats("--exclude {preliminary_name}")
    expect outcome.exit_code == 1 and outcome.stdout.contains("and paired 0.")
    expect outcome.stdout.ends_with("""
      aoml/D5900001_001.nc  unavailable: it redirects to an excluded file
      aoml/R5900001_001.nc  left out by --exclude

      """)
  })
}

test "an excluded file isn't asked for when its missing review redirects to it" {
  with_fouled_file(() => {
    Peers.redirects["D5900001_002.nc"] = fouled_name
    outcome = floats("--exclude {fouled_name}")
    expect warnings(outcome) == (1, "INCOMPLETE: 1 profile couldn't be fetched or read.")
    expect outcome.stdout.contains(
      "/D5900001_002.nc  unavailable: it redirects to an excluded file"
    )
    expect not Peers.asked_for.has(fouled_name)
  })
}

test "an excluded file isn't fetched through a chain of redirects, or a percent-encoded name" {
  with_fouled_file(() => {
    Peers.lines.push(line_near_a("5900001/profiles/R5900001_2.nc"))
    Peers.redirects["R5900001_2.nc"] = each(fouled_name, "R5900001%5F002.nc")
    if each(true, false) {
      Peers.redirects[fouled_name] = "/blobs/1"
      Peers.files["1"] = Peers.files[fouled_name]
    }

    outcome = floats("--exclude {fouled_name}")
    expect warnings(outcome) == (1, "INCOMPLETE: 1 profile couldn't be fetched or read.")
    expect outcome.stdout.contains("\n5900001      +0.0100         1   +0.0020         1\n")
    expect outcome.stdout.ends_with("""
      aoml/5900001/profiles/R5900001_2.nc    unavailable: it redirects to an excluded file
      aoml/5900001/profiles/R5900001_002.nc  left out by --exclude

      """)
    expect not Peers.asked_for.has(fouled_name) and not Peers.asked_for.has("1")
  })
}

test "no chain of redirects reaches an excluded name, wherever it starts and however it's spelled" (
  start: Start,
  detours: Detours,
  encodings: List<Encodings>,
) {
  with_fouled_file(() => {
    (folder, ending) =
      each(("", ""), ("/blobs/", "?from=a/b"), ("/dac/aoml%2F", "#top"), ("./", "/"))
    var target = folder + encoded(fouled_name, encodings) + ending
    for detour in 0..detours {
      Peers.redirects["{detour}"] = target
      target = "/blobs/{detour}"
    }

    var options = "--exclude {fouled_name}"
    match start {
      :the_index => Peers.index_answer = FakeResponse {
        status: 307,
        headers: [("Location", target)],
      }
      :preliminary => Peers.redirects[preliminary_name] = target
      :review => Peers.redirects[review_name] = target
      :other_excluded_review => {
        Peers.redirects[review_name] = target
        options += " --exclude {review_name}"
      }
    }

    outcome = floats(options)
    expect Peers.asked_for.all(name => not (name.percent_decode() else name).contains(fouled_name))
    expect not outcome.stdout.contains("\n5900001")
    (exit_code, reason) = match start {
      :the_index => (3, "can't get the archive's index: it redirects to an excluded file")
      :preliminary | :review => (1, "unavailable: it redirects to an excluded file")
      :other_excluded_review => (0, "set aside, since it may have a review that's excluded")
    }

    expect outcome.exit_code == exit_code and (outcome.stdout + outcome.stderr).contains(reason)
  })
}
