// Feeds the index to a search line by line, and sorts its damaged lines by whether they may hide a
// nearby profile.
import streams
import web
import ./index { Line }
import ./place { Region }
import ./search { Choice, Search }

// An index's lines have about 100 bytes. This keeps some other file from filling the memory.
const max_line_bytes = 1 << 20

pub data NotAnIndex {}

// `damaged_lines` has the numbers of lines that couldn't be read, and may have listed a nearby
// profile. `passed_over` has those of the other damaged lines, which are dated outside the search.
pub data Found { choice: Choice, damaged_lines: List<Size>, passed_over: List<Size> }

spec fn is_passed_over(line: Line, region: Region) -> Bool {
  line is :damaged(_, some(date)) and not region.spans(date)
}

spec fn may_hide_profile(line: Line, region: Region) -> Bool {
  line is :damaged(_, _) and not is_passed_over(line, region)
}

pub spec fn Found.is_search_of(self, region: Region) -> Bool {
  identical(@choice.region, region)
    and @damaged_lines.size == @choice.lines.count(line => may_hide_profile(line, region))
    and @passed_over.size == @choice.lines.count(line => is_passed_over(line, region))
}

// `source` gives the index a piece at a time, and then none.
pub fn run(
  region: Region,
  excluded: Set<Text>,
  source: fn() -> List<u8>? fails web.SendResult,
) -> Found {
  claim if succeeds { result.is_search_of(region) }

  // The choice is made from all the lines that were read, and no others.
  claim if succeeds {
    every index.read_line(_, _) returned line {
      any kept in result.choice.lines { identical(kept, line) }
    }
  }

  claim if succeeds {
    every kept in result.choice.lines {
      any index.read_line(_, _) returned line { identical(kept, line) }
    }
  }

  var lines = streams.LineReader.new_fail_fast(max_line_bytes)
  while lines.next(source) and lines.line().starts_with("#") {}
  if lines.line() != index.header.bytes { fail NotAnIndex {} }

  var progress = Search(region), damaged_lines = List<Size>(), passed_over = List<Size>()
  while lines.next(source) {
    invariant damaged_lines.size == progress.lines.count(line => may_hide_profile(line, region))
    invariant passed_over.size == progress.lines.count(line => is_passed_over(line, region))

    if lines.line().is_empty() { continue }
    line = index.read_line(lines.line(), has_ending: lines.line_with_ending().ends_with("\n"))
    match line {
      :whole(_) => {}
      :damaged(_, some(date)) if not region.has_time(date) => passed_over.push(lines.number)
      :damaged(_, _) => damaged_lines.push(lines.number)
    }

    progress.add(line)
  }

  Found { choice: progress.choose(excluded), damaged_lines, passed_over }
}
