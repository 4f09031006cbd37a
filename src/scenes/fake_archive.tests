// A made-up archive for the tests of the whole command, and the dives that go in it.
import server/scenarios { FakeResponse, PeerRequest, Peers }
import /src/argo_samples
import /src/index
import /src/index_samples
import /src/netcdf_writer { Row }

pub shared data FakeArchive {
  lines: List<Text> = [],
  last_ending: Text = "\n",
  index_answer: FakeResponse? = none,
  files: Map<Text, List<u8>> = Map(),
  redirects: Map<Text, Text> = Map(),
  moved_to: Text? = none,  // where everything in dac/ redirects to
  calls: Int = 0,
  asked_for: Set<Text> = Set(),
}

pub FakeArchive is Peers {
  fn respond(edit self, request: PeerRequest) -> FakeResponse {
    @calls += 1
    match request.route {
      ["GET", "ar_index_global_prof.txt"] => @index_answer
        else FakeResponse { body: "# Title\n{index.header}\n{@lines.join("\n")}{@last_ending}" }
      [_, "dac", .., name] if @moved_to is some(folder) => {
        FakeResponse { status: 301, headers: [("Location", "{folder}/{name}")] }
      }
      ["GET" | "HEAD", .., name] => {
        @asked_for.add(name)
        if @redirects.get(name) is some(other) {
          return FakeResponse { status: 302, headers: [("Location", other)] }
        }

        // A preliminary edition is never even fetched once there's a review.
        expect not (name.starts_with("R") and @files.has(name.replace("R", "D")))
        FakeResponse { binary_body: @files.get(name) else return FakeResponse { status: 404 } }
      }
      else => FakeResponse { status: 404 }
    }
  }
}

// Stores a dive's file, and lists it in the index.
pub fn FakeArchive.publish(edit self, path: Str, dive: Dive) {
  name = index_samples.entry_at(path).name()
  @files[name] = dive.file(name)
  @lines.push(dive.line(path))
}

// A pressure, a temperature and a salinity.
pub type Reading = (F64, F64, F64)

// Times in 2024, as the index and a profile's file write them.
pub table Time | in_index: Str    | in_file: F64 {
  march_1      | "20240301000000" | 27_088
  march_5_noon | "20240305120000" | 27_092.5
}

// A dive at 30°S. By default it's across the date line from station A, at the same time, and has
// the readings in argo_samples, and the mode that its file's name starts with.
pub data Dive {
  time: Time = :march_1,
  longitude: F64 = -179.9,
  readings: List<Reading>? = none,
  temperature_flag: Text = "1",
  mode: Text? = none,
}

pub fn Dive.line(self, path: Str) -> Text {
  index_samples.line(path, "{@longitude}", @time.in_index)
}

pub fn Dive.file(self, name: Str) -> List<u8> { netcdf_writer.encode(@variables(name)) }

pub fn Dive.variables(self, name: Str) -> Map<Text, Row> {
  named = index.parse_name(name) else panic("that's a profile's name")
  var file = argo_samples.dive(named.id.probe, named.id.cycle, @mode else named.edition.letter)
  if named.id.is_descending { file["DIRECTION"] = :chars("D") }
  file["JULD"] = :doubles([@time.in_file])
  file["LONGITUDE"] = :doubles([@longitude])
  readings = @readings else return file
  for suffix in ["", "_ADJUSTED"] {
    file["PRES{suffix}"] = :floats(readings.map(reading => reading.0))
    file["TEMP{suffix}"] = :floats(readings.map(reading => reading.1))
    file["PSAL{suffix}"] = :floats(readings.map(reading => reading.2))
    file["PRES{suffix}_QC"] = :chars("1".repeat(readings.size))
    file["TEMP{suffix}_QC"] = :chars(@temperature_flag.repeat(readings.size))
    file["PSAL{suffix}_QC"] = :chars("1".repeat(readings.size))
  }

  file
}
