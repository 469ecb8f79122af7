// The text of the low-latency HLS playlists.
import ./media { MediaFile, Number, Seconds }
import ./window { Segment, Window }

pub const file_name = "playlist.m3u8"

// A name is used as it is for a folder and in a URL.
pub type Name = Text
  where is_name(it), "needs a name of letters, digits, - and _ that starts with a letter or a digit"

pub type BitsPerSecond = Int where it >= 1
pub data Rendition { name: Name, bandwidth: BitsPerSecond }

fn is_name(text: Str) -> Bool {
  first = text.bytes.first() else return false
  first is not '-' | '_' and text.bytes.all(c => c.is_letter() or c.is_digit() or c is '-' | '_')
}

// The multivariant playlist, from which a player chooses a rendition.
pub fn index(renditions: [Rendition]) -> Text {
  var text = "#EXTM3U\n"
  for rendition in renditions {
    text.add("#EXT-X-STREAM-INF:BANDWIDTH={rendition.bandwidth}\n{rendition.name}/{file_name}\n")
  }

  text
}

// One rendition's media playlist.
pub fn of_window(window: Window) -> Text {
  limits = window.limits
  var text = """
    #EXTM3U
    #EXT-X-VERSION:6
    #EXT-X-TARGETDURATION:{seconds(limits.segment_target)}
    #EXT-X-SERVER-CONTROL:PART-HOLD-BACK={seconds(limits.part_target * 3)}
    #EXT-X-PART-INF:PART-TARGET={seconds(limits.part_target)}
    #EXT-X-MEDIA-SEQUENCE:{window.first_segment()}
    #EXT-X-DISCONTINUITY-SEQUENCE:{window.expired_gaps}

    """

  for segment in window.segments {
    add_parts(edit text, window, segment.number)
    add_segment(edit text, segment)
  }

  add_parts(edit text, window, window.next_segment)
  text.add("#EXT-X-PRELOAD-HINT:TYPE=PART,URI=\"{MediaFile.part(window.next_part).name()}\"\n")
  text
}

fn add_segment(edit text: Text, segment: Segment) {
  text.add("#EXTINF:{seconds(segment.length)},\n")
  if segment.is_gap {
    // The segment's own name could lead a player that ignores the tag to a half-written file. The
    // discontinuity is there because the next segmenter may not continue this one's timestamps.
    text.add("#EXT-X-GAP\ngap.ts\n#EXT-X-DISCONTINUITY\n")
  } else {
    text.add("{MediaFile.segment(segment.number).name()}\n")
  }
}

fn add_parts(edit text: Text, window: Window, segment: Number) {
  for part in window.parts_of(segment) {
    uri = MediaFile.part(part.number).name()
    independent = if part.is_independent { ",INDEPENDENT=YES" } else { "" }
    text.add("#EXT-X-PART:DURATION={seconds(part.length)},URI=\"{uri}\"{independent}\n")
  }
}

fn seconds(length: Seconds) -> Text { length.text().without_trailing_zeros() }
