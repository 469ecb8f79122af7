import ./samples { add_gap, add_segments, tell, window_after }

test "a new playlist has only a hint at the first part" {
  expect of_window(window_after([]), []) == """
    #EXTM3U
    #EXT-X-VERSION:6
    #EXT-X-TARGETDURATION:2
    #EXT-X-SERVER-CONTROL:PART-HOLD-BACK=1.5
    #EXT-X-PART-INF:PART-TARGET=0.5
    #EXT-X-MEDIA-SEQUENCE:0
    #EXT-X-DISCONTINUITY-SEQUENCE:0
    #EXT-X-PRELOAD-HINT:TYPE=PART,URI="part-0.ts"

    """
}

test "parts come before their segment, and the hint comes last" {
  window = window_after(["part 0 0.5 independent", "part 1 0.25", "segment 0", "part 2 0.5"])
  expect of_window(window, []).ends_with("""
    #EXT-X-PART:DURATION=0.5,URI="part-0.ts",INDEPENDENT=YES
    #EXT-X-PART:DURATION=0.25,URI="part-1.ts"
    #EXTINF:0.75,
    segment-0.ts
    #EXT-X-PART:DURATION=0.5,URI="part-2.ts"
    #EXT-X-PRELOAD-HINT:TYPE=PART,URI="part-3.ts"

    """)
}

test "reports follow the hint" {
  reports: List<Report> = [
    Report { name: "360p", edge: LiveEdge { segment: 7, part: 1 } },
    Report { name: "audio", edge: LiveEdge { segment: 0, part: none } },
  ]

  expect of_window(window_after([]), reports).ends_with("""
    #EXT-X-PRELOAD-HINT:TYPE=PART,URI="part-0.ts"
    #EXT-X-RENDITION-REPORT:URI="../360p/playlist.m3u8",LAST-MSN=7,LAST-PART=1
    #EXT-X-RENDITION-REPORT:URI="../audio/playlist.m3u8",LAST-MSN=0

    """)
}

test "the media sequence is the oldest segment's number" {
  var window = window_after([])
  add_segments(edit window, 5)
  lines = of_window(window, []).lines().map(line => copy line)
  expect lines.has("#EXT-X-MEDIA-SEQUENCE:3")
  expect lines.filter(line => not line.starts_with("#")) == ["segment-3.ts", "segment-4.ts"]
}

test "a gap keeps its announced parts, and is followed by a discontinuity" {
  var window = window_after(["part 0 0.5"])
  add_gap(edit window)
  expect of_window(window, []).ends_with("""
    #EXT-X-PART:DURATION=0.5,URI="part-0.ts"
    #EXTINF:2,
    #EXT-X-GAP
    gap.ts
    #EXT-X-DISCONTINUITY
    #EXT-X-PRELOAD-HINT:TYPE=PART,URI="part-2.ts"

    """)
}

test "a discontinuity is counted once it has left the window" {
  var window = window_after([])
  add_gap(edit window)
  add_segments(edit window, 1)
  expect of_window(window, []).contains("#EXT-X-DISCONTINUITY-SEQUENCE:0\n")
  add_segments(edit window, 1)
  expect of_window(window, []).contains("#EXT-X-DISCONTINUITY-SEQUENCE:1\n")
  expect not of_window(window, []).contains("#EXT-X-DISCONTINUITY\n")
}

type Step = part | segment | gap
type SmallCapacity = Int where 1 <= it <= 5

test "each part is listed just before its own segment" (
  capacity: SmallCapacity,
  steps: List<Step>,
) {
  var window = window_after([], capacity)
  for step in steps {
    match step {
      :part => tell(edit window, "part {window.next_part} 0.000001")
      :segment => add_segments(edit window, 1)
      :gap => add_gap(edit window)
    }

    // A player counts segments by their URIs.
    var segment = window.first_segment(), found = List<(Text, Int)>()
    for line in of_window(window, []).lines() {
      if line.starts_with("#EXT-X-PART:") { found.push((line.split('"').list()[1], segment)) }
      if not line.starts_with("#") { segment += 1 }
    }

    expect found == window.parts.map(part => ("part-{part.number}.ts", Int(part.segment)))
    expect segment == window.next_segment
  }
}

test "the index names each rendition's playlist" {
  high = Rendition { name: "720p", bandwidth: 3_000_000 }
  low = Rendition { name: "audio", bandwidth: 96_000 }
  expect index([high, low]) == """
    #EXTM3U
    #EXT-X-STREAM-INF:BANDWIDTH=3000000
    720p/playlist.m3u8
    #EXT-X-STREAM-INF:BANDWIDTH=96000
    audio/playlist.m3u8

    """
}

test "a name can't leave the folder or break a playlist" {
  expect Name.of(each("", "..", "a/b", "a b", "a\nb", "index.m3u8", "é")) is none
}
