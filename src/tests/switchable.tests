// The dates, outages and reports of --switchable.
import exec { Script, ScriptStep }
import io
import sim
import tasks
import ../main { clock_at_noon, defaults, run_command, run_for, run_while, short_targets }
import ./helpers/log { logged }
import ./helpers/playlists { listing, parts, playlist_of, tagged, times_of_day }
import ./helpers/segmenters {
  announcements, in_real_time, printed, script, script_then_exit, starts,
}

with main

// Announces parts of a second at 2, 3, 4 and 5 s, their segment, and half a second more at 5.9 s.
fn one_segment_and_a_part() -> List<ScriptStep> {
  [:sleep(1s)] + in_real_time(announcements(parts: 4)) + [:sleep(900ms), :stdout("part 4 0.5\n")]
}

test "each segment's date stands ahead of its parts" with Clock = clock_at_noon() {
  sim.set_max_delay(0ms)
  script(one_segment_and_a_part())
  run_while(6s, defaults("--switchable -r hd=1"), () => {
    _ = tasks.sleep(1s)
    expect times_of_day().is_empty()
    _ = tasks.sleep(4.5s)
    expect times_of_day() == ["12:00:01.000Z"]
  })

  expect playlist_of().cut_text("DISCONTINUITY-SEQUENCE:0\n").1 == """
    #EXT-X-PROGRAM-DATE-TIME:2027-01-07T12:00:01.000Z
    #EXT-X-PART:DURATION=1,URI="part-0.ts"
    #EXT-X-PART:DURATION=1,URI="part-1.ts"
    #EXT-X-PART:DURATION=1,URI="part-2.ts"
    #EXT-X-PART:DURATION=1,URI="part-3.ts"
    #EXTINF:4,
    segment-0.ts
    #EXT-X-PROGRAM-DATE-TIME:2027-01-07T12:00:05.000Z
    #EXT-X-PART:DURATION=0.5,URI="part-4.ts"
    #EXT-X-PRELOAD-HINT:TYPE=PART,URI="part-5.ts"

    """
}

// A real clock has fractions of a millisecond.
data StoppedClock { at: Moment }

StoppedClock is Clock {
  forward monotonic, monotonic_micros

  fn now(self) -> Moment { @at }
}

test "the clock is read in whole milliseconds, and only a printed date is rounded"
    with Clock = StoppedClock { at: Moment.from_seconds(1_799_323_201) + 900us } {
  sim.set_max_delay(0ms)
  script([
    :stdout("part 0 0.0005\nsegment 0\npart 1 0.0006\nsegment 1\n"),
    :stdout("part 2 0.0006\nsegment 2\npart 3 1\n"),
  ])
  run_for(1s, defaults("--switchable -r hd=1"))
  expect times_of_day() == ["12:00:00.999Z", "12:00:01.000Z", "12:00:01.000Z", "12:00:01.001Z"]
}

test "without --switchable, window.json has nothing about dates" {
  sim.set_max_delay(0ms)
  script([:stdout("part 0 1\nsegment 0\n")])
  run_for(1s, defaults())
  expect io.read_text("live/hd/window.json")
    == `{"limits":{"capacity":6,"part_target":1.000000,"segment_target":4.000000},"segments":[{"number":0,"length":1.000000,"is_gap":false}],"parts":[{"number":0,"segment":0,"length":1.000000,"is_independent":false}],"next_part":1,"next_segment":1,"expired_gaps":0}`
}

test "a stall is listed as gaps that last as long as it did" with Clock = clock_at_noon() {
  sim.set_max_delay(0ms)
  script(one_segment_and_a_part())
  script([:sleep(2.1s), :stdout("part 6 1\n")])
  run_for(13.5s, defaults("--switchable -r hd=1"))

  expect logged("gap") == [`,"segment":1,"gaps":2,"rendition":"hd"}`] and starts() == ["0 0", "3 6"]
  expect playlist_of().cut_text("segment-0.ts\n").1 == """
    #EXT-X-PROGRAM-DATE-TIME:2027-01-07T12:00:05.000Z
    #EXT-X-PART:DURATION=0.5,URI="part-4.ts"
    #EXTINF:4,
    #EXT-X-GAP
    gap.ts
    #EXT-X-DISCONTINUITY
    #EXT-X-PROGRAM-DATE-TIME:2027-01-07T12:00:09.000Z
    #EXTINF:1.9,
    #EXT-X-GAP
    gap.ts
    #EXT-X-DISCONTINUITY
    #EXT-X-PROGRAM-DATE-TIME:2027-01-07T12:00:12.000Z
    #EXT-X-PART:DURATION=1,URI="part-6.ts"
    #EXT-X-PRELOAD-HINT:TYPE=PART,URI="part-7.ts"

    """

  // No playlist had just one of the gaps.
  expect before Disk.write_at(_, _, written) { written.utf8_lossy().count("#EXT-X-GAP") != 1 }
}

test "a segmenter that ran ahead of the clock is followed by the shortest gap"
    with Clock = clock_at_noon() {
  sim.set_max_delay(0ms)
  script_then_exit([:sleep(1s), :stdout(printed(announcements(parts: 8)))])
  script([:sleep(1s), :stdout("part 9 1\n")])
  run_for(5.5s, defaults("--switchable -r hd=1"))

  expect starts() == ["0 0", "3 9"] and tagged("#EXTINF:") == ["4,", "4,", "0.001,"]
  expect times_of_day() == ["12:00:00.000Z", "12:00:04.000Z", "12:00:08.000Z", "12:00:08.001Z"]
  expect logged("gap") == [`,"segment":2,"gaps":1,"rendition":"hd"}`]
}

test "the time that a segmenter fell behind the clock is listed as gaps when it's restarted"
    with Clock = clock_at_noon() {
  sim.set_max_delay(0ms)
  var steps = List<ScriptStep>()
  for part in 0..4 {
    steps.append([:sleep(if part == 0 { 1s } else { 3s }), :stdout("part {part} 1\n")])
  }

  script_then_exit(steps + [:stdout("segment 0\n")], "a")
  script([], "a")
  run_for(11s, defaults("--switchable -r a=1"))

  expect listing("a") == "{parts(0, 3)} segment-0.ts gap.ts gap.ts part-5.ts"
  expect tagged("#EXTINF:", "a") == ["4,", "4,", "2,"] and starts("a") == ["0 0", "3 5"]
  expect logged("gap") == [`,"segment":1,"gaps":2,"rendition":"a"}`]
}

test "with no date yet, an outage runs from the packager's start until the segmenter is gone"
    with Clock = clock_at_noon() {
  sim.set_max_delay(0ms)

  // It's told to stop at 5 s and killed at 6 s, and `stop` returns a millisecond after a kill.
  Exec.register("cut", Script { steps: [:sleep(24h)], ignores_signals: true })
  run_for(6.5s, defaults("--switchable -r hd=1"))
  expect times_of_day() == ["12:00:00.000Z", "12:00:04.000Z"]
    and tagged("#EXTINF:") == ["4,", "2.001,"]
}

test "the next run lists the end of a year's outage" with Clock = clock_at_noon() {
  sim.set_max_delay(0ms)
  script(one_segment_and_a_part())
  script([])
  run_for(6s, defaults("--switchable -r hd=1"))
  for part in 0..5 { Fs.files["live/hd/part-{part}.ts"] = [] }
  Fs.files["live/hd/segment-0.ts"] = []

  Clock.ms += (365 * 24h - 1s).ms()
  run_for(1s, defaults("--switchable -r hd=1"))
  expect tagged("#EXT-X-MEDIA-SEQUENCE:") == ["7883995"]
  expect tagged("#EXT-X-DISCONTINUITY-SEQUENCE:") == ["7883994"]
  expect listing() == "{"gap.ts ".repeat(6)}part-6.ts"
    and tagged("#EXTINF:") == List.filled(6, "4,")
  expect tagged("#EXT-X-PROGRAM-DATE-TIME:").last() == "2028-01-07T12:00:01.000Z"
  expect logged("gap") == [`,"segment":1,"gaps":7884000,"rendition":"hd"}`]
  expect starts() == ["0 0", "7884001 6"]
  expect io.list_names("live/hd") == ["playlist.m3u8", "window.json"]
}

test "turning --switchable on or off keeps only the numbering" with Clock = clock_at_noon() {
  sim.set_max_delay(0ms)

  // The release before --switchable wrote this.
  io.make_folders("live/hd")
  io.save(
    "live/hd/window.json",
    """
      \{"limits":\{"capacity":6,"part_target":1.000000,"segment_target":4.000000},
      "segments":[
      \{"number":0,"length":4.000000,"is_gap":false},
      \{"number":1,"length":4.000000,"is_gap":false},
      \{"number":2,"length":4.000000,"is_gap":false}],
      "parts":[
      \{"number":0,"segment":0,"length":1.000000,"is_independent":false},
      \{"number":1,"segment":0,"length":1.000000,"is_independent":false},
      \{"number":2,"segment":0,"length":1.000000,"is_independent":false},
      \{"number":3,"segment":0,"length":1.000000,"is_independent":false},
      \{"number":4,"segment":1,"length":1.000000,"is_independent":false},
      \{"number":5,"segment":1,"length":1.000000,"is_independent":false},
      \{"number":6,"segment":1,"length":1.000000,"is_independent":false},
      \{"number":7,"segment":1,"length":1.000000,"is_independent":false},
      \{"number":8,"segment":2,"length":1.000000,"is_independent":false},
      \{"number":9,"segment":2,"length":1.000000,"is_independent":false},
      \{"number":10,"segment":2,"length":1.000000,"is_independent":false},
      \{"number":11,"segment":2,"length":1.000000,"is_independent":false}],
      "next_part":12,"next_segment":3,"expired_gaps":0}
      """,
  )
  for _ in 0..3 { script([]) }

  run_for(1s, defaults("--switchable -r hd=1"))
  expect listing() == "gap.ts part-13.ts" and tagged("#EXT-X-MEDIA-SEQUENCE:") == ["3"]
  expect tagged("#EXTINF:") == ["0.001,"] and times_of_day() == ["12:00:00.000Z"]

  run_for(1s, defaults())
  expect listing() == "gap.ts part-14.ts" and tagged("#EXT-X-MEDIA-SEQUENCE:") == ["4"]
  expect tagged("#EXTINF:") == ["4,"] and not playlist_of().contains("DATE-TIME")
  expect not playlist_of().contains("REPORT") and starts() == ["4 13", "5 14"]

  // The dates were forgotten.
  run_for(1s, defaults("--switchable -r hd=1"))
  expect tagged("#EXTINF:") == ["0.001,"] and times_of_day() == ["12:00:02.000Z"]
}

test "a run that dated nothing doesn't lengthen the next one's outage"
    with Clock = clock_at_noon() {
  sim.set_max_delay(0ms)
  for _ in 0..2 { script([]) }
  run_for(3s, defaults("--switchable -r hd=1"))
  run_for(1s, defaults("--switchable -r hd=1"))
  expect tagged("#EXTINF:") == ["0.001,"] and times_of_day() == ["12:00:03.000Z"]
}

test "a window file with a damaged date or target stops the packager" with Clock = clock_at_noon() {
  sim.set_max_delay(0ms)
  script(one_segment_and_a_part())
  run_for(6s, defaults("--switchable -r hd=1"))
  (sound, damaged) = each(
    (`"date":1799323201`, `"date":-9000000000000`),
    (`"next_date":1799323205`, `"next_date":9000000000000`),
    (`"part_target":1`, `"part_target":9000000000000`),
  )
  io.save("live/hd/window.json", io.read_text("live/hd/window.json").replace(sound, damaged))
  script([])
  expect run_command(1s, short_targets("--switchable -r hd=1")) == 1
    and logged("can't resume").size == 1
}

fn reports_in(name: Str) -> List<Text> { tagged("#EXT-X-RENDITION-REPORT:URI=", name) }

test "a playlist reports where the others had got to when it was saved"
    with Clock = clock_at_noon() {
  sim.set_max_delay(0ms)
  script(in_real_time(announcements(parts: 3)), "a")
  script_then_exit(
    [
      :sleep(500ms),
      :stdout(printed(announcements(parts: 6))),
      :sleep(1s),
      :stdout("segment 1\n"),
      :sleep(1s),
    ],
    "b",
  )
  script([], "c")

  run_while(3.2s, defaults("--switchable -r a=1 -r b=1 -r c=1"), () => {
    _ = tasks.sleep(1.2s)
    first = playlist_of("a")
    expect first.cut_text("HINT:TYPE=PART,URI=\"part-1.ts\"\n").1
      == "#EXT-X-RENDITION-REPORT:URI=\"../b/playlist.m3u8\",LAST-MSN=1,LAST-PART=1\n"

    _ = tasks.sleep(1s)
    second = playlist_of("a")
    expect second != first and listing("b").contains("segment-1.ts")
    expect reports_in("a") == [`"../b/playlist.m3u8",LAST-MSN=1,LAST-PART=1`]

    _ = tasks.sleep(500ms)
    expect listing("b").contains("gap.ts") and playlist_of("a") == second
  })

  expect reports_in("a") == [`"../b/playlist.m3u8",LAST-MSN=2`]
}

test "a report stays at the last good save, and the rendition that can't save holds up no other"
    with Clock = clock_at_noon() {
  sim.set_max_delay(0ms)
  script(in_real_time(announcements(parts: 9)), "a")
  script(
    [:stdout("part 0 1\npart 1 1\n"), :sleep(700ms), :stdout("part 2 1\npart 3 1\nsegment 0\n")],
    "b",
  )
  script([], "b")
  run_while(7.2s, defaults("--switchable -r a=1 -r b=1"), () => {
    _ = tasks.sleep(200ms)
    Fs.denied = [each("live/b/playlist.m3u8", "live/b/window.json")]
    for part in 0..6 {
      _ = tasks.sleep(1s)
      expect tagged("#EXT-X-PART:", "a").size == part + 1
      expect reports_in("a") == [`"../b/playlist.m3u8",LAST-MSN=0,LAST-PART=1`]
    }

    Fs.denied = []
  })

  expect logged("can't publish").size == 7
    and reports_in("a") == [`"../b/playlist.m3u8",LAST-MSN=1`]
}

test "reports are in the command line's order, and need --switchable" {
  sim.set_max_delay(0ms)
  for i, name in ["a", "b", "c"] { script([:sleep(1s * (i + 1)), :stdout("part 0 1\n")], name) }
  option = each("--switchable", "")
  run_for(4s, defaults("{option} -r b=1 -r c=1 -r a=1"))

  reported = reports_in("c").map(report => copy report.split('/').list()[1])
  expect reported == if option == "" { [] } else { ["b", "a"] }
}

test "there's no report on what an earlier run saved" with Clock = clock_at_noon() {
  sim.set_max_delay(0ms)
  for name in ["a", "b", "old"] { script(in_real_time(announcements(parts: 1)), name) }
  run_for(2s, defaults("--switchable -r a=1 -r b=1 -r old=1"))
  for name in ["a", "b"] { script([], name) }
  run_for(1s, defaults("--switchable -r a=1 -r b=1"))

  // The first playlists are saved in order. A gap's parts count as its own.
  expect reports_in("a").is_empty()
  expect reports_in("b") == [`"../a/playlist.m3u8",LAST-MSN=0,LAST-PART=0`]
}
