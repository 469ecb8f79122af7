// Steps in the proof of what a media playlist says.
part of playlist

// Whether the lines list just these parts and segments, and have no hint yet.
spec fn shows(lines: [Text], parts: [Part], segments: [Segment]) -> Bool {
  every line in lines { not line.bytes.has('\n') }
    and lines.flat_map(line => part_uri(line.bytes))
      == parts.map(part => uri_of(:part(part.number)))
    and lines.flat_map(line => segment_uri(line.bytes))
      == segments.map(segment => uri_of_segment(segment))
    and lines.flat_map(line => hint_uri(line.bytes)) == []
}

proof fn same_uris(lines: [Text]) {
  spec split = lines.map(line => line.bytes) + [[]]
  claim split.flat_map(line => part_uri(line)) == lines.flat_map(line => part_uri(line.bytes))
  claim split.flat_map(line => segment_uri(line)) == lines.flat_map(line => segment_uri(line.bytes))
  claim split.flat_map(line => hint_uri(line)) == lines.flat_map(line => hint_uri(line.bytes))
}

proof fn names_only_what_is_kept(text: [u8], window: Window, file: MediaFile) {
  spec lines = text.parts('\n')

  require lines.flat_map(line => part_uri(line))
    == window.parts.map(part => uri_of(:part(part.number)))
  require lines.flat_map(line => segment_uri(line))
    == window.segments.map(segment => uri_of_segment(segment))
  require lines.flat_map(line => hint_uri(line)) == [uri_of(:part(window.next_part))]

  claim not names(text, file) or window.lists(file) or window.hints_at(file)

  prove every other: MediaFile { uri_of(other) != uri_of(file) or other == file } by {
    distinct_uris(other, file)
  }
}

proof fn distinct_uris(a: MediaFile, b: MediaFile) {
  claim uri_of(a) != uri_of(b) or a == b
  claim uri_of(b) != "gap.ts".bytes
}

proof fn add_line_splits(text: [u8], line: [u8]) {
  require text.size == 0 or text[text.size - 1] == '\n'
  require not line.has('\n')

  spec before = text.parts('\n')
  claim (text + line + ['\n']).parts('\n') == before[..before.size - 1] + [line, []]

  parts_join(line, '\n', [])
  if text.size > 0 {
    parts_join(text[..text.size - 1], '\n', [])
    parts_join(text[..text.size - 1], '\n', line + ['\n'])
  }
}
