// The text of the low-latency HLS playlists.
part proofs/playlist

import ./dates { Date }
import ./media { MediaFile, Number, Seconds }
import ./window { LiveEdge, Part, Segment, Window }

pub const file_name = "playlist.m3u8"

// A name is used as it is for a folder and in a URL.
pub type Name = Text
  where is_name(it), "needs a name of letters, digits, - and _ that starts with a letter or a digit"

pub type BitsPerSecond = Int where it >= 1
pub data Rendition { name: Name, bandwidth: BitsPerSecond }

// Tells a player how far another rendition's playlist has got.
pub data Report { name: Name, edge: LiveEdge }

fn is_name(text: Str) -> Bool {
  first = text.bytes.first() else return false
  first is not '-' | '_' and text.bytes.all(c => c.is_letter() or c.is_digit() or c is '-' | '_')
}

// The multivariant playlist, from which a player chooses a rendition.
pub fn index(renditions: [Rendition]) -> Text {
  var text = "#EXTM3U\n"
  for rendition in renditions {
    text.add("#EXT-X-STREAM-INF:BANDWIDTH={rendition.bandwidth}\n{rendition.name}/{file_name}\n")
  }

  text
}

// One rendition's media playlist.
pub fn of_window(window: Window, reports: [Report]) -> Text {
  // A player finds the window's parts and segments, in order, and one hint, at its next part.
  spec lines = result.bytes.parts('\n')
  claim lines.flat_map(line => part_uri(line))
    == window.parts.map(part => uri_of(:part(part.number)))
  claim lines.flat_map(line => segment_uri(line))
    == window.segments.map(segment => uri_of_segment(segment))
  claim lines.flat_map(line => hint_uri(line)) == [uri_of(:part(window.next_part))]

  // A player counts the segments from here, and so places the hint in the window's open segment.
  claim lines.has(sequence_line(window))

  // So `lists` and `hints_at` cover every file that the text leads to.
  claim every file: MediaFile {
    not names(result.bytes, file) or window.lists(file) or window.hints_at(file)
  }

  written = lines_of(window, reports)
  text = join_lines(written)
  proof same_uris(written)
  text
}

fn join_lines(lines: [Text]) -> Text {
  proved require every line in lines { not line.bytes.has('\n') }
  claim result.bytes.parts('\n') == lines.map(line => line.bytes) + [[]]

  var text = ""
  for at, line in lines {
    // The text so far splits into the lines that are done, and an empty one after the last ending.
    invariant text.bytes.parts('\n') == lines[..at].map(done => done.bytes) + [[]]

    proof add_line_splits(text.bytes, line.bytes)
    text.add(line)
    text.push('\n')
  }

  text
}

// A segment's date and parts come before it, and the open segment's come last.
fn lines_of(window: Window, reports: [Report]) -> List<Text> {
  claim every line in result { not line.bytes.has('\n') }
  claim any line in result { line.bytes == sequence_line(window) }
  claim result.flat_map(line => part_uri(line.bytes))
    == window.parts.map(part => uri_of(:part(part.number)))
  claim result.flat_map(line => segment_uri(line.bytes))
    == window.segments.map(segment => uri_of_segment(segment))
  claim result.flat_map(line => hint_uri(line.bytes)) == [uri_of(:part(window.next_part))]

  var lines = header(window), parts_done = 0
  for at, segment in window.segments {
    invariant 0 <= parts_done <= window.parts.size
    invariant shows(lines, window.parts[..parts_done], window.segments[..at])
    invariant any line in lines { line.bytes == sequence_line(window) }

    lines.append(date_lines(segment.date))
    while parts_done < window.parts.size and window.parts[parts_done].segment <= segment.number {
      invariant 0 <= parts_done <= window.parts.size
      invariant shows(lines, window.parts[..parts_done], window.segments[..at])
      invariant any line in lines { line.bytes == sequence_line(window) }

      lines.push(part_line(window.parts[parts_done]))
      parts_done += 1
    }

    lines.append(segment_lines(segment))
  }

  if parts_done < window.parts.size { lines.append(date_lines(window.next_date)) }
  for at in parts_done..window.parts.size {
    invariant shows(lines, window.parts[..at], window.segments)
    invariant any line in lines { line.bytes == sequence_line(window) }

    lines.push(part_line(window.parts[at]))
  }

  prove shows(lines, window.parts, window.segments)
  lines.append(closing_lines(window.next_part, reports))
  lines
}

fn header(window: Window) -> List<Text> {
  claim shows(result, [], [])
  claim any line in result { line.bytes == sequence_line(window) }

  limits = window.limits
  [
    "#EXTM3U",
    "#EXT-X-VERSION:6",
    "#EXT-X-TARGETDURATION:{seconds(limits.segment_target)}",
    "#EXT-X-SERVER-CONTROL:PART-HOLD-BACK={seconds(limits.part_target * 3)}",
    "#EXT-X-PART-INF:PART-TARGET={seconds(limits.part_target)}",
    "#EXT-X-MEDIA-SEQUENCE:{window.first_segment()}",
    "#EXT-X-DISCONTINUITY-SEQUENCE:{window.expired_gaps}",
  ]
}

fn date_lines(date: Date?) -> List<Text> {
  claim shows(result, [], [])

  if date is some(known) { [date_line(known)] } else { [] }
}

fn date_line(date: Date) -> Text {
  claim names_no_file(result.bytes)

  line = "#EXT-X-PROGRAM-DATE-TIME:{dates.text(date)}"
  proof date_tag_names_no_file(line.bytes)
  line
}

fn segment_lines(segment: Segment) -> List<Text> {
  claim shows(result, [], [segment])

  length = "#EXTINF:{seconds(segment.length)},"
  if segment.is_gap {
    // The segment's own name could lead a player that ignores the tag to a half-written file. The
    // discontinuity is there because the next segmenter may not continue this one's timestamps.
    [length, "#EXT-X-GAP", "gap.ts", "#EXT-X-DISCONTINUITY"]
  } else {
    [length, MediaFile.segment(segment.number).name()]
  }
}

fn part_line(part: Part) -> Text {
  claim not result.bytes.has('\n')
  claim part_uri(result.bytes) == [uri_of(:part(part.number))]
  claim segment_uri(result.bytes) == [] and hint_uri(result.bytes) == []

  uri = MediaFile.part(part.number).name()
  independent = if part.is_independent { ",INDEPENDENT=YES" } else { "" }
  "#EXT-X-PART:DURATION={seconds(part.length)},URI=\"{uri}\"{independent}"
}

fn closing_lines(next_part: Number, reports: [Report]) -> List<Text> {
  claim only_hints_at(result, next_part)

  var lines: List<Text> = [hint_line(next_part)]
  for report in reports {
    invariant only_hints_at(lines, next_part)

    lines.push(report_line(report))
  }

  lines
}

fn hint_line(number: Number) -> Text {
  claim not result.bytes.has('\n')
  claim hint_uri(result.bytes) == [uri_of(:part(number))]
  claim segment_uri(result.bytes) == [] and part_uri(result.bytes) == []

  "#EXT-X-PRELOAD-HINT:TYPE=PART,URI=\"{MediaFile.part(number).name()}\""
}

fn report_line(report: Report) -> Text {
  claim names_no_file(result.bytes)

  uri = "../{report.name}/{file_name}"
  last_part = if report.edge.part is some(position) { ",LAST-PART={position}" } else { "" }
  "#EXT-X-RENDITION-REPORT:URI=\"{uri}\",LAST-MSN={report.edge.segment}{last_part}"
}

fn seconds(length: Seconds) -> Text {
  claim not result.bytes.has('\n') and not result.bytes.has('"')

  length.text().without_trailing_zeros()
}

// Whether the text of a playlist leads a player to the file.
pub spec fn names(text: [u8], file: MediaFile) -> Bool {
  lines = text.parts('\n')
  lines.flat_map(line => part_uri(line)).has(uri_of(file))
    or lines.flat_map(line => segment_uri(line)).has(uri_of(file))
    or lines.flat_map(line => hint_uri(line)).has(uri_of(file))
}

// How a player reads a line. Each of these returns one URI or none.
pub spec fn part_uri(line: [u8]) -> [[u8]] {
  if line.starts_with("#EXT-X-PART:") { [quoted(line)] } else { [] }
}

pub spec fn hint_uri(line: [u8]) -> [[u8]] {
  if line.starts_with("#EXT-X-PRELOAD-HINT:") { [quoted(line)] } else { [] }
}

pub spec fn segment_uri(line: [u8]) -> [[u8]] {
  if line.size == 0 or line[0] == '#' { [] } else { [line] }
}

pub spec fn quoted(line: [u8]) -> [u8] { line.parts('"').get(1) else [] }

pub spec fn uri_of(file: MediaFile) -> [u8] {
  match file {
    :part(number) => "part-{number}.ts".bytes
    :segment(number) => "segment-{number}.ts".bytes
  }
}

pub spec fn uri_of_segment(segment: Segment) -> [u8] {
  if segment.is_gap { "gap.ts".bytes } else { uri_of(:segment(segment.number)) }
}

pub spec fn sequence_line(window: Window) -> [u8] {
  "#EXT-X-MEDIA-SEQUENCE:{window.next_segment - window.segments.size}".bytes
}
