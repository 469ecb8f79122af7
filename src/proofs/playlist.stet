// Steps in the proof of what a media playlist says.
part of playlist

// Whether the lines list just these parts and segments, and have no hint yet.
spec fn shows(lines: [Text], parts: [Part], segments: [Segment]) -> Bool {
  every line in lines { not line.bytes.has('\n') }
    and lines.flat_map(line => part_uri(line.bytes))
      == parts.map(part => uri_of(:part(part.number)))
    and lines.flat_map(line => segment_uri(line.bytes))
      == segments.map(segment => uri_of_segment(segment))
    and lines.flat_map(line => hint_uri(line.bytes)) == []
}

proof fn same_uris(lines: [Text]) {
  spec split = lines.map(line => line.bytes) + [[]]
  claim split.flat_map(line => part_uri(line)) == lines.flat_map(line => part_uri(line.bytes))
  claim split.flat_map(line => segment_uri(line)) == lines.flat_map(line => segment_uri(line.bytes))
  claim split.flat_map(line => hint_uri(line)) == lines.flat_map(line => hint_uri(line.bytes))
}

proof fn add_line_splits(text: [u8], line: [u8]) {
  require text.size == 0 or text[text.size - 1] == '\n'
  require not line.has('\n')

  spec before = text.parts('\n')
  claim (text + line + ['\n']).parts('\n') == before[..before.size - 1] + [line, []]

  if text.size > 0 { parts_join(text[..text.size - 1], '\n', []) }
}
