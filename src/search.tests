import ./index { Listing }
import ./index_samples { entry }
import ./place { Fix, Separation }

// Returns the paths that are chosen, replaced and copies. Each file comes with whether it's near.
fn outcome(files: [(Entry, Bool)]) -> Text {
  ship = Fix { time: Moment.epoch(), latitude: 0, longitude: 0 }
  var search = Search(Region([ship], Separation { km: 100, time: 240h }))
  for (file, is_near) in each(copy files, files.reversed()) {
    fix = if is_near { ship } else { Fix { ..ship, latitude: 1 } }
    search.add(:whole(Listing { entry: file, fix }))
  }

  choice = search.choose()
  [choice.chosen.values(), choice.replaced, choice.copies]
    .map(entries => entries.map(file => file.path()).sorted().join(" "))
    .join("|")
}

test "a reviewed edition replaces a preliminary one, even one that was updated later" {
  files = [(entry(:preliminary, 7, 1, updated: "2025"), true), (entry(:reviewed, 7, 1), true)]
  expect outcome(files) == "aoml/D7_1.nc|aoml/R7_1.nc|"
}

test "a profile that its review moved away from the ship doesn't count" {
  expect outcome([(entry(:preliminary, 7, 1), true), (entry(:reviewed, 7, 1), false)])
    == "|aoml/R7_1.nc|"
}

test "a profile that its review moved toward the ship counts" {
  expect outcome([(entry(:preliminary, 7, 1), false), (entry(:reviewed, 7, 1), true)])
    == "aoml/D7_1.nc||"
}

test "a review replaces no other profile" {
  var descent = entry(:reviewed, 7, 1)
  descent.id.is_descending = true
  files = [(entry(:preliminary, 7, 1), true), (descent, false), (entry(:reviewed, 7, 2), true)]
  expect outcome(files) == "aoml/D7_2.nc aoml/R7_1.nc||"
}

test "a profile that's listed twice is chosen once, in its latest copy" {
  first = entry(:reviewed, 7, 1, updated: "2024")
  expect outcome([(first, true), (first, true)]) == "aoml/D7_1.nc||"
  expect outcome([(first, true), (entry(:reviewed, 7, 1, "aoml", "2025"), true)])
    == "aoml/D7_1.nc||"
  expect outcome([(first, true), (entry(:reviewed, 7, 1, "bodc", "2025"), true)])
    == "bodc/D7_1.nc||aoml/D7_1.nc"
}

test "a later copy that's far away doesn't cancel a nearby one" {
  files = [(entry(:reviewed, 7, 1), true), (entry(:reviewed, 7, 1, "bodc", "2025"), false)]
  expect outcome(files) == "aoml/D7_1.nc||"
}
