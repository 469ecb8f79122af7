// Steps in the proof of what a media playlist says.
part of playlist

// Whether the lines list just these parts and segments, and have no hint yet.
spec fn shows(lines: [Text], parts: [Part], segments: [Segment]) -> Bool {
  every line in lines { not line.bytes.has('\n') }
    and lines.flat_map(line => part_uri(line.bytes))
      == parts.map(part => uri_of(:part(part.number)))
    and lines.flat_map(line => segment_uri(line.bytes))
      == segments.map(segment => uri_of_segment(segment))
    and lines.flat_map(line => hint_uri(line.bytes)) == []
}

spec fn only_hints_at(lines: [Text], part: Number) -> Bool {
  every line in lines { not line.bytes.has('\n') }
    and lines.flat_map(line => part_uri(line.bytes)) == []
    and lines.flat_map(line => segment_uri(line.bytes)) == []
    and lines.flat_map(line => hint_uri(line.bytes)) == [uri_of(:part(part))]
}

// Whether this is a single line, which leads a player to no part or segment.
spec fn names_no_file(line: [u8]) -> Bool {
  not line.has('\n') and part_uri(line) == [] and segment_uri(line) == [] and hint_uri(line) == []
}

// These two letters tell #EXT-X-PROGRAM-DATE-TIME from the tags of a part and of the hint.
proof fn date_tag_names_no_file(line: [u8]) {
  require not line.has('\n')
    and line.size > 9
    and line[0] == '#'
    and line[8] == 'R'
    and line[9] == 'O'
  claim names_no_file(line)
}

proof fn same_uris(lines: [Text]) {
  spec split = lines.map(line => line.bytes) + [[]]
  claim split.flat_map(line => part_uri(line)) == lines.flat_map(line => part_uri(line.bytes))
  claim split.flat_map(line => segment_uri(line)) == lines.flat_map(line => segment_uri(line.bytes))
  claim split.flat_map(line => hint_uri(line)) == lines.flat_map(line => hint_uri(line.bytes))
}

proof fn add_line_splits(text: [u8], line: [u8]) {
  require text.size == 0 or text[text.size - 1] == '\n'
  require not line.has('\n')

  spec before = text.parts('\n')
  claim (text + line + ['\n']).parts('\n') == before[..before.size - 1] + [line, []]
}
