// These tests run the real main, on the machine in main.fakes.
import exec { Script, ScriptStep }
import file_details
import sim
import system
import ./log_writer { LogStream }
import ./tests/helpers/log { logged, messages, records }
import ./tests/helpers/media_files {
  Seen, look, put_file, run_through, script_lines, write_and_watch,
}
import ./tests/helpers/playlists { listing, parts, playlist_of, tagged, times_of_day }
import ./tests/helpers/segmenters {
  announcements, in_real_time, printed, script, script_silence, script_then_exit, starts, steady,
}

with main

test "a damaged window file stops the packager, and is left as it is" {
  script(steady(9))
  run_for(1.7s, short_targets())
  saved = io.read_text("live/hd/window.json")
  damaged = each(
    "",
    saved.first_bytes(40),
    saved.replace(`"next_part":3`, `"next_part":1`),
    saved.replace(`"next_part":3`, `"next_part":9223372036854775807`),
    saved.replace(`"length":0.5`, `"length":9000000000000.5`),
    `{"limits":{"capacity":2,"part_target":0,"segment_target":2},"next_segment":9223372036854775807}`,
  )
  io.save("live/hd/window.json", damaged)
  script([])
  expect run_command(1s, short_targets()) == 1 and logged("can't resume").size == 1
  expect io.read_text("live/hd/window.json") == damaged and Exec.calls.size == 1
}

test "SIGTERM stops the segmenters" {
  script(steady(9))
  Signals.after(1.2s, :term)
  _ = run_command(1m, short_targets())
  expect Exec.signals.has(:term) and Signals.exit_signal == :term
  expect listing() == "part-0.ts part-1.ts segment-0.ts part-2.ts"
}

test "stopping the packager logs no error, whatever it's in the middle of" {
  Exec.register("cut", Script { steps: steady(1), code: 1 })

  // By then it has started, published, marked a gap and restarted, unless one of those is held up.
  simulate(only: [:slow], () => run_for(2.1s, short_targets()))
  expect LogStream.write.calls.all(call => not call.args.lines.contains(`"level":"error"`))
}

test "two packagers can't share a folder" {
  script(steady(9))
  second_code = run_while(2s, short_targets(), () => {
    _ = tasks.sleep(1s)
    run_command(1s, short_targets())
  })

  expect second_code == 1 and Exec.calls.size == 1
}

test "a packager whose folder was removed stays out of the next one's" {
  for _ in 0..3 { script(steady(20)) }
  run_while(9s, short_targets(), () => {
    _ = tasks.sleep(3.2s)
    io.remove_tree("live")
    run_while(2s, short_targets(), () => {
      _ = tasks.sleep(400ms)
      expect listing() == "part-0.ts"
    })
  })

  expect logged("can't publish").any(record => record.contains("has been replaced"))
}

type Replacement = remove | move | relink
type Tenths = Int where 1 <= it <= 70

test "a packager has its folder to itself, whatever became of the one that had that name" (
  replacement: Replacement,
  replaced_after: Tenths,
  started_after: Tenths,
  first_segments: Tenths,  // The first packager's segmenter may be running, stalled or restarted.
) {
  script(steady(first_segments), "hd")
  script_silence()
  for name in ["disk1", "disk2"] { io.make_folders("./{name}") }
  if replacement is :relink { file_details.make_symlink("disk1", "live") }

  run_while(22s, short_targets(), () => {
    _ = tasks.sleep(100ms * replaced_after)
    match replacement {
      :remove => io.remove_tree("live")
      :move => io.rename("live", "yesterday")
      :relink => {
        io.remove("live")
        file_details.make_symlink("disk2", "live")
      }
    }

    _ = tasks.sleep(100ms * started_after)
    run_while(7.5s, short_targets("-r hd=1 --stall-after 1m"), () => {
      // The second packager hears nothing from its segmenter, so nothing may change.
      _ = tasks.sleep(100ms)
      Fs.files["{if replacement is :relink { "disk2" } else { "live" }}/hd/part-0.ts"] = []
      saved = io.read("live/hd/window.json")
      for _ in 0..70 {
        expect listing() == "part-0.ts" and io.exists("live/hd/part-0.ts")
        expect io.read("live/hd/window.json") == saved
        _ = tasks.sleep(100ms)
      }
    })
  })
}

test "the packager starts just if each rendition's name leads to a folder of its own" {
  script_silence()
  for name in ["x", "y"] { io.make_folders("live/{name}") }

  // Where the names b and c lead. The packager makes a, b and c if they're missing.
  b = each("b", "a", "x")
  c = each("c", "a", "b", "x", "y")
  if b != "b" { file_details.make_symlink(system.any_path(b), "live/b") }
  if c != "c" { file_details.make_symlink(system.any_path(c), "live/c") }

  exit_code = run_command(1s, short_targets("-r a=1 -r b=1 -r c=1"))
  if Set.of(["a", b, if c == "b" { b } else { c }]).size == 3 {
    expect exit_code == 0 and Exec.calls.size == 3
  } else {
    expect exit_code == 1 and Exec.calls.is_empty() and not io.exists("live/a/playlist.m3u8")
  }
}

test "two renditions can't share a folder through a link" {
  for name in ["hd", "720p"] { script(steady(9), name) }
  io.make_folders("live/720p")
  file_details.make_symlink("720p", "live/hd")
  expect run_command(1s, short_targets("-r 720p=1 -r hd=1")) == 1 and Exec.calls.is_empty()
}

test "a wrong command line starts nothing" {
  options = each("", "-r hd", "-r hd=0", "-r ../hd=1", "-r hd=1 -r HD=2", "--rendition=-hd=1")
  expect run_command(1s, short_targets(options)) == 2 and Exec.calls.is_empty()
}

// Announces parts of a second at 2, 3, 4 and 5 s, their segment, and half a second more at 5.9 s.
fn one_segment_and_a_part() -> List<ScriptStep> {
  [:sleep(1s)] + in_real_time(announcements(parts: 4)) + [:sleep(900ms), :stdout("part 4 0.5\n")]
}

test "each segment's date stands ahead of its parts" with Clock = clock_at_noon() {
  sim.set_max_delay(0ms)
  script(one_segment_and_a_part())
  run_while(6s, defaults("--switchable -r hd=1"), () => {
    _ = tasks.sleep(1s)
    expect times_of_day().is_empty()
    _ = tasks.sleep(4.5s)
    expect times_of_day() == ["12:00:01.000Z"]
  })

  expect playlist_of().cut_text("DISCONTINUITY-SEQUENCE:0\n").1 == """
    #EXT-X-PROGRAM-DATE-TIME:2027-01-07T12:00:01.000Z
    #EXT-X-PART:DURATION=1,URI="part-0.ts"
    #EXT-X-PART:DURATION=1,URI="part-1.ts"
    #EXT-X-PART:DURATION=1,URI="part-2.ts"
    #EXT-X-PART:DURATION=1,URI="part-3.ts"
    #EXTINF:4,
    segment-0.ts
    #EXT-X-PROGRAM-DATE-TIME:2027-01-07T12:00:05.000Z
    #EXT-X-PART:DURATION=0.5,URI="part-4.ts"
    #EXT-X-PRELOAD-HINT:TYPE=PART,URI="part-5.ts"

    """
}

// A real clock has fractions of a millisecond.
data StoppedClock { at: Moment }

StoppedClock is Clock {
  forward monotonic, monotonic_micros

  fn now(self) -> Moment { @at }
}

test "the clock is read in whole milliseconds, and only a printed date is rounded"
    with Clock = StoppedClock { at: Moment.from_seconds(1_799_323_201) + 900us } {
  sim.set_max_delay(0ms)
  script([
    :stdout("part 0 0.0005\nsegment 0\npart 1 0.0006\nsegment 1\n"),
    :stdout("part 2 0.0006\nsegment 2\npart 3 1\n"),
  ])
  run_for(1s, defaults("--switchable -r hd=1"))
  expect times_of_day() == ["12:00:00.999Z", "12:00:01.000Z", "12:00:01.000Z", "12:00:01.001Z"]
}

test "without --switchable, window.json has nothing about dates" {
  sim.set_max_delay(0ms)
  script([:stdout("part 0 1\nsegment 0\n")])
  run_for(1s, defaults())
  expect io.read_text("live/hd/window.json")
    == `{"limits":{"capacity":6,"part_target":1.000000,"segment_target":4.000000},"segments":[{"number":0,"length":1.000000,"is_gap":false}],"parts":[{"number":0,"segment":0,"length":1.000000,"is_independent":false}],"next_part":1,"next_segment":1,"expired_gaps":0}`
}

test "a stall is listed as gaps that last as long as it did" with Clock = clock_at_noon() {
  sim.set_max_delay(0ms)
  script(one_segment_and_a_part())
  script([:sleep(2.1s), :stdout("part 6 1\n")])
  run_for(13.5s, defaults("--switchable -r hd=1"))

  expect logged("gap") == [`,"segment":1,"gaps":2,"rendition":"hd"}`] and starts() == ["0 0", "3 6"]
  expect playlist_of().cut_text("segment-0.ts\n").1 == """
    #EXT-X-PROGRAM-DATE-TIME:2027-01-07T12:00:05.000Z
    #EXT-X-PART:DURATION=0.5,URI="part-4.ts"
    #EXTINF:4,
    #EXT-X-GAP
    gap.ts
    #EXT-X-DISCONTINUITY
    #EXT-X-PROGRAM-DATE-TIME:2027-01-07T12:00:09.000Z
    #EXTINF:1.9,
    #EXT-X-GAP
    gap.ts
    #EXT-X-DISCONTINUITY
    #EXT-X-PROGRAM-DATE-TIME:2027-01-07T12:00:12.000Z
    #EXT-X-PART:DURATION=1,URI="part-6.ts"
    #EXT-X-PRELOAD-HINT:TYPE=PART,URI="part-7.ts"

    """

  // No playlist had just one of the gaps.
  expect before Disk.write_at(_, _, written) { written.utf8_lossy().count("#EXT-X-GAP") != 1 }
}

test "a segmenter that ran ahead of the clock is followed by the shortest gap"
    with Clock = clock_at_noon() {
  sim.set_max_delay(0ms)
  script_then_exit([:sleep(1s), :stdout(printed(announcements(parts: 8)))])
  script([:sleep(1s), :stdout("part 9 1\n")])
  run_for(5.5s, defaults("--switchable -r hd=1"))

  expect starts() == ["0 0", "3 9"] and tagged("#EXTINF:") == ["4,", "4,", "0.001,"]
  expect times_of_day() == ["12:00:00.000Z", "12:00:04.000Z", "12:00:08.000Z", "12:00:08.001Z"]
  expect logged("gap") == [`,"segment":2,"gaps":1,"rendition":"hd"}`]
}

test "with no date yet, an outage runs from the packager's start until the segmenter is gone"
    with Clock = clock_at_noon() {
  sim.set_max_delay(0ms)

  // It's told to stop at 5 s and killed at 6 s, and `stop` returns a millisecond after a kill.
  Exec.register("cut", Script { steps: [:sleep(24h)], ignores_signals: true })
  run_for(6.5s, defaults("--switchable -r hd=1"))
  expect times_of_day() == ["12:00:00.000Z", "12:00:04.000Z"]
    and tagged("#EXTINF:") == ["4,", "2.001,"]
}

test "the next run lists the end of a year's outage" with Clock = clock_at_noon() {
  sim.set_max_delay(0ms)
  script(one_segment_and_a_part())
  script([])
  run_for(6s, defaults("--switchable -r hd=1"))
  for part in 0..5 { Fs.files["live/hd/part-{part}.ts"] = [] }
  Fs.files["live/hd/segment-0.ts"] = []

  Clock.ms += (365 * 24h - 1s).ms()
  run_for(1s, defaults("--switchable -r hd=1"))
  expect tagged("#EXT-X-MEDIA-SEQUENCE:") == ["7883995"]
  expect tagged("#EXT-X-DISCONTINUITY-SEQUENCE:") == ["7883994"]
  expect listing() == "{"gap.ts ".repeat(6)}part-6.ts"
    and tagged("#EXTINF:") == List.filled(6, "4,")
  expect tagged("#EXT-X-PROGRAM-DATE-TIME:").last() == "2028-01-07T12:00:01.000Z"
  expect logged("gap") == [`,"segment":1,"gaps":7884000,"rendition":"hd"}`]
  expect starts() == ["0 0", "7884001 6"]
  expect io.list_names("live/hd") == ["playlist.m3u8", "window.json"]
}

test "turning --switchable on or off keeps only the numbering" with Clock = clock_at_noon() {
  sim.set_max_delay(0ms)

  // The release before --switchable wrote this.
  io.make_folders("live/hd")
  io.save(
    "live/hd/window.json",
    """
      \{"limits":\{"capacity":6,"part_target":1.000000,"segment_target":4.000000},
      "segments":[
      \{"number":0,"length":4.000000,"is_gap":false},
      \{"number":1,"length":4.000000,"is_gap":false},
      \{"number":2,"length":4.000000,"is_gap":false}],
      "parts":[
      \{"number":0,"segment":0,"length":1.000000,"is_independent":false},
      \{"number":1,"segment":0,"length":1.000000,"is_independent":false},
      \{"number":2,"segment":0,"length":1.000000,"is_independent":false},
      \{"number":3,"segment":0,"length":1.000000,"is_independent":false},
      \{"number":4,"segment":1,"length":1.000000,"is_independent":false},
      \{"number":5,"segment":1,"length":1.000000,"is_independent":false},
      \{"number":6,"segment":1,"length":1.000000,"is_independent":false},
      \{"number":7,"segment":1,"length":1.000000,"is_independent":false},
      \{"number":8,"segment":2,"length":1.000000,"is_independent":false},
      \{"number":9,"segment":2,"length":1.000000,"is_independent":false},
      \{"number":10,"segment":2,"length":1.000000,"is_independent":false},
      \{"number":11,"segment":2,"length":1.000000,"is_independent":false}],
      "next_part":12,"next_segment":3,"expired_gaps":0}
      """,
  )
  for _ in 0..3 { script([]) }

  run_for(1s, defaults("--switchable -r hd=1"))
  expect listing() == "gap.ts part-13.ts" and tagged("#EXT-X-MEDIA-SEQUENCE:") == ["3"]
  expect tagged("#EXTINF:") == ["0.001,"] and times_of_day() == ["12:00:00.000Z"]

  run_for(1s, defaults())
  expect listing() == "gap.ts part-14.ts" and tagged("#EXT-X-MEDIA-SEQUENCE:") == ["4"]
  expect tagged("#EXTINF:") == ["4,"] and not playlist_of().contains("DATE-TIME")
  expect not playlist_of().contains("REPORT") and starts() == ["4 13", "5 14"]

  // The dates were forgotten.
  run_for(1s, defaults("--switchable -r hd=1"))
  expect tagged("#EXTINF:") == ["0.001,"] and times_of_day() == ["12:00:02.000Z"]
}

test "a run that dated nothing doesn't lengthen the next one's outage"
    with Clock = clock_at_noon() {
  sim.set_max_delay(0ms)
  for _ in 0..2 { script([]) }
  run_for(3s, defaults("--switchable -r hd=1"))
  run_for(1s, defaults("--switchable -r hd=1"))
  expect tagged("#EXTINF:") == ["0.001,"] and times_of_day() == ["12:00:03.000Z"]
}

test "a window file with a damaged date or target stops the packager" with Clock = clock_at_noon() {
  sim.set_max_delay(0ms)
  script(one_segment_and_a_part())
  run_for(6s, defaults("--switchable -r hd=1"))
  (sound, damaged) = each(
    (`"date":1799323201`, `"date":-9000000000000`),
    (`"next_date":1799323205`, `"next_date":9000000000000`),
    (`"part_target":1`, `"part_target":9000000000000`),
  )
  io.save("live/hd/window.json", io.read_text("live/hd/window.json").replace(sound, damaged))
  script([])
  expect run_command(1s, short_targets("--switchable -r hd=1")) == 1
    and logged("can't resume").size == 1
}

fn reports_in(name: Str) -> List<Text> { tagged("#EXT-X-RENDITION-REPORT:URI=", name) }

test "a playlist reports where the others had got to when it was saved"
    with Clock = clock_at_noon() {
  sim.set_max_delay(0ms)
  script(in_real_time(announcements(parts: 3)), "a")
  script_then_exit(
    [
      :sleep(500ms),
      :stdout(printed(announcements(parts: 6))),
      :sleep(1s),
      :stdout("segment 1\n"),
      :sleep(1s),
    ],
    "b",
  )
  script([], "c")

  run_while(3.2s, defaults("--switchable -r a=1 -r b=1 -r c=1"), () => {
    _ = tasks.sleep(1.2s)
    first = playlist_of("a")
    expect first.cut_text("HINT:TYPE=PART,URI=\"part-1.ts\"\n").1
      == "#EXT-X-RENDITION-REPORT:URI=\"../b/playlist.m3u8\",LAST-MSN=1,LAST-PART=1\n"

    _ = tasks.sleep(1s)
    second = playlist_of("a")
    expect second != first and listing("b").contains("segment-1.ts")
    expect reports_in("a") == [`"../b/playlist.m3u8",LAST-MSN=1,LAST-PART=1`]

    _ = tasks.sleep(500ms)
    expect listing("b").contains("gap.ts") and playlist_of("a") == second
  })

  expect reports_in("a") == [`"../b/playlist.m3u8",LAST-MSN=2`]
}

test "a report stays at the last good save, and the rendition that can't save holds up no other"
    with Clock = clock_at_noon() {
  sim.set_max_delay(0ms)
  script(in_real_time(announcements(parts: 9)), "a")
  script(
    [:stdout("part 0 1\npart 1 1\n"), :sleep(700ms), :stdout("part 2 1\npart 3 1\nsegment 0\n")],
    "b",
  )
  script([], "b")
  run_while(7.2s, defaults("--switchable -r a=1 -r b=1"), () => {
    _ = tasks.sleep(200ms)
    Fs.denied = [each("live/b/playlist.m3u8", "live/b/window.json")]
    for part in 0..6 {
      _ = tasks.sleep(1s)
      expect tagged("#EXT-X-PART:", "a").size == part + 1
      expect reports_in("a") == [`"../b/playlist.m3u8",LAST-MSN=0,LAST-PART=1`]
    }

    Fs.denied = []
  })

  expect logged("can't publish").size == 7
    and reports_in("a") == [`"../b/playlist.m3u8",LAST-MSN=1`]
}

test "reports are in the command line's order, and need --switchable" {
  sim.set_max_delay(0ms)
  for i, name in ["a", "b", "c"] { script([:sleep(1s * (i + 1)), :stdout("part 0 1\n")], name) }
  option = each("--switchable", "")
  run_for(4s, defaults("{option} -r b=1 -r c=1 -r a=1"))

  reported = reports_in("c").map(report => copy report.split('/').list()[1])
  expect reported == if option == "" { [] } else { ["b", "a"] }
}

test "there's no report on what an earlier run saved" with Clock = clock_at_noon() {
  sim.set_max_delay(0ms)
  for name in ["a", "b", "old"] { script(in_real_time(announcements(parts: 1)), name) }
  run_for(2s, defaults("--switchable -r a=1 -r b=1 -r old=1"))
  for name in ["a", "b"] { script([], name) }
  run_for(1s, defaults("--switchable -r a=1 -r b=1"))

  // The first playlists are saved in order. A gap's parts count as its own.
  expect reports_in("a").is_empty()
  expect reports_in("b") == [`"../a/playlist.m3u8",LAST-MSN=0,LAST-PART=0`]
}

// The playlists that these lead to without the option. It leaves no folder behind.
fn uncapped_playlists(lines: [Text]) -> List<Text> {
  seen = run_through(lines, "")
  io.remove_tree("live")
  playlists_in(seen)
}

fn playlists_in(seen: Map<Text, Seen>) -> List<Text> { seen.map((_, each) => copy each.playlist) }

fn trim_record(segments: Int, bytes: Int, name: Str = "hd") -> Text {
  ",\"segments\":{segments},\"bytes\":{bytes},\"rendition\":\"{name}\"}"
}

test "a use that only reaches the cap changes nothing" {
  uncapped = uncapped_playlists(announcements(parts: 40))
  expect playlists_in(run_through(announcements(parts: 40), "--max-bytes 4000")) == uncapped
  expect logged("trimmed").is_empty()
}

test "one byte over the cap is enough" {
  seen = run_through(announcements(parts: 28), "--max-bytes 3999")
  expect seen["part 26"].trims.is_empty() and seen["part 27"].trims == [trim_record(1, 3600)]
}

test "a part that passes the cap makes the oldest segment go" {
  seen = run_through(announcements(parts: 17), "--max-bytes 2800")
  expect seen["segment 3"].sequences() == ["0", "0"] and seen["segment 3"].trims.is_empty()

  last = seen["part 16"]
  expect last.sequences() == ["1", "0"] and not last.on_disk.has("segment-0.ts")
  expect last.listing
    == "{parts(4, 7)} segment-1.ts {parts(8, 11)} segment-2.ts {parts(12, 15)} segment-3.ts {parts(16, 17)}"
  expect last.trims == [trim_record(1, 2500)]
}

test "a segment goes with its parts, and the rest keep their dates" with Clock = clock_at_noon() {
  option = each("", "--switchable")
  seen = run_through(announcements(parts: 12), "--max-bytes 2000 {option}")
  expect seen["part 11"].on_disk.size == 14 and seen["part 11"].trims.is_empty()

  last = seen["segment 2"]
  kept = "{parts(4, 7)} segment-1.ts {parts(8, 11)} segment-2.ts"
  expect last.sequences() == ["1", "0"] and last.listing == "{kept} part-12.ts"
  expect last.on_disk == kept.words().map(file => copy file).sorted()
  expect last.trims == [trim_record(1, 1600)]
  if option != "" {
    expect times_of_day() == ["12:00:03.500Z", "12:00:07.500Z"]
    expect times_of_day().all(time => seen["part 11"].playlist.contains(time))
  }
}

test "a gap goes in its turn, though that frees nothing" {
  sim.set_max_delay(0ms)
  lines = announcements(parts: 9, first_segment: 1, first_part: 1)
  script_then_exit([])
  script_lines(lines)
  seen = run_while(15s, defaults("-r hd=1 --max-bytes 1600"), () => {
    _ = tasks.sleep(4s)
    write_and_watch(lines)
  })

  expect seen["segment 2"].listing.starts_with("gap.ts") and seen["segment 2"].trims.is_empty()

  last = seen["part 9"]
  expect last.sequences() == ["2", "1"] and last.trims == [trim_record(2, 900)]
  expect last.listing == "{parts(5, 8)} segment-2.ts {parts(9, 10)}"
}

test "the next run may have another cap or none, and what went never comes back" {
  _ = run_through(announcements(parts: 24), "")

  script([])
  run_for(1s, defaults("-r hd=1 --max-bytes 2000"))
  expect look().sequences() == ["3", "0"] and logged("trimmed") == [trim_record(2, 2000)]
  expect listing()
    == "segment-3.ts {parts(16, 19)} segment-4.ts {parts(20, 23)} segment-5.ts gap.ts part-25.ts"
  expect starts() == ["0 0", "7 25"]

  script([])
  run_for(1s, defaults())
  expect look().sequences() == ["3", "0"]
  expect listing()
    == "segment-3.ts segment-4.ts {parts(20, 23)} segment-5.ts gap.ts gap.ts part-26.ts"
}

test "each rendition has the cap to itself, and other files neither count nor go" {
  uncapped = uncapped_playlists(announcements(parts: 40))
  for name in ["notes.txt", "part.tmp"] { put_file("b/{name}", 1_000_000) }
  for name in ["a", "b"] { script_lines(announcements(parts: 40), name) }
  (a, b, _) = tasks.all(
    () => write_and_watch(announcements(parts: 40), "a"),
    () => write_and_watch(announcements(parts: 40), "b", part_bytes: 10),
    () => run_for(50s, defaults("-r a=1 -r b=1 --max-bytes 2000")),
  )

  expect a["segment 2"].trims == [trim_record(1, 1600, "a")]
  expect playlists_in(b) == uncapped and logged("trimmed").all(record => record.ends_with(`"a"}`))
  expect io.exists("live/b/notes.txt") and io.exists("live/b/part.tmp")
}

test "a cap has to be a whole number from 1 up" {
  cap = each("0", "-5", "1.5", "2MB", "1e3", "")
  expect run_command(1s, short_targets("-r hd=1 --max-bytes {cap}")) == 2 and Exec.calls.is_empty()
}

test "a cap that can't be met spares the hinted segment, and restarts nothing" {
  seen = run_through(announcements(parts: 8), "--max-bytes 1")
  expect seen["part 3"].listing == parts(0, 4) and seen["part 3"].on_disk.size == 4
  expect seen["segment 0"].listing == "part-4.ts" and seen["segment 0"].on_disk.is_empty()
  expect logged("trimmed") == [trim_record(1, 0), trim_record(1, 0)] and starts() == ["0 0"]
}

test "a stall shows as a gap, however low the cap is" with Clock = clock_at_noon() {
  sim.set_max_delay(0ms)
  script_lines(["part 0 1"])
  script([:sleep(1s), :stdout("part 2 1\n")])
  is_switchable = each(false, true)
  run_while(
    7s,
    defaults("-r hd=1 --max-bytes 1 {if is_switchable { "--switchable" } else { "" }}"),
    () => {
      _ = write_and_watch(["part 0 1"])
      _ = tasks.sleep(5s)

      // With --switchable, the outage is two gaps, and the one that has the part can go.
      expect listing()
        == if is_switchable { "gap.ts part-2.ts" } else { "part-0.ts gap.ts part-2.ts" }
      put_file("hd/part-2.ts", 100)
    },
  )

  expect look().sequences() == if is_switchable { ["2", "2"] } else { ["1", "1"] }
  expect listing() == parts(2, 3) and look().on_disk == ["part-2.ts"]
}

test "a run's first playlist keeps its gap, however low the cap is" {
  _ = run_through(announcements(parts: 8), "")
  script([])
  run_for(1s, defaults("-r hd=1 --max-bytes 1"))
  expect listing() == "gap.ts part-9.ts" and logged("trimmed") == [trim_record(2, 0)]
}

test "what goes while a playlist can't be saved is logged once, and its files wait for a save" {
  sim.set_max_delay(0ms)
  script_lines(announcements(parts: 12))
  script([])
  run_while(20s, defaults("-r hd=1 --max-bytes 2000"), () => {
    before = write_and_watch(announcements(parts: 12)[..14])["part 11"]
    Fs.denied = [each("live/hd/playlist.m3u8", "live/hd/window.json")]
    put_file("hd/segment-2.ts", 400)
    _ = tasks.sleep(5s)
    Fs.denied = []
    expect playlist_of() == before.playlist and before.on_disk.all(file => look().on_disk.has(file))
  })

  expect look().sequences() == ["1", "0"] and not look().on_disk.has("segment-0.ts")
  expect logged("trimmed") == [trim_record(1, 1600)]
}

test "a folder that can't be measured is logged, and its playlists are as without the option" {
  uncapped = uncapped_playlists(announcements(parts: 4))
  stray = "hd/part-{1 << 52}.ts"
  put_file(stray, 1)
  Fs.denied = ["live/{stray}"]
  expect playlists_in(run_through(announcements(parts: 4), "--max-bytes 4000")) == uncapped
  expect logged("can't measure the folder").size == 6 and starts() == ["0 0", "0 0"]
}

// Leaves a stream in live/a and in live/b, each of this many whole segments.
fn leave_two_streams(segments: Int = 6) {
  sim.set_max_delay(0ms)
  lines = announcements(parts: 4 * segments)
  for name in ["a", "b"] { script_lines(lines, name) }
  _ = tasks.all(
    () => write_and_watch(lines, "a"),
    () => write_and_watch(lines, "b"),
    () => run_for(1s * lines.size, defaults("-r a=1 -r b=1")),
  )
}

// Returns the last record of a run that has to exit with 1, and leave everything as it was.
fn refusal_of(options: Str) -> Text {
  files = copy Fs.files
  (starts_before, records_before) = (Exec.calls.size, records().size)
  expect run_command(1s, "--out live {options}") == 1
  expect Fs.files == files and Exec.calls.size == starts_before
  [refusal] = records()[records_before..] else panic("a refused run only logs why")
  copy refusal
}

fn expect_to_go_on_from_segment_5(name: Str) {
  expect look(name).sequences() == ["1", "0"] and starts(name) == ["0 0", "7 25"]
  expect listing(name)
    == "segment-1.ts segment-2.ts segment-3.ts {parts(16, 19)} segment-4.ts {parts(20, 23)} segment-5.ts gap.ts part-25.ts"
}

test "runs whose segmenter is missing leave the streams for one that has it" {
  leave_two_streams()
  option = each("", "--window 8", "--switchable", "--max-bytes 1", "-r c=1")
  for _ in 0..6 {
    refusal = refusal_of("--segmenter ./missing -r a=1 -r b=1 {option}")
    expect refusal.starts_with(`"can't start the segmenter"`) and not io.exists("live/c")
  }

  for name in ["a", "b"] { script([], name) }
  run_for(1s, defaults("-r a=1 -r b=1"))
  for name in ["a", "b"] { expect_to_go_on_from_segment_5(name) }
}

test "one rendition's damaged window file leaves the other's stream as it was" {
  leave_two_streams()
  for name in ["a", "b"] { script([], name) }
  io.save("live/b/window.json", "\{")
  refusal = refusal_of("--segmenter cut {each("-r a=1 -r b=1", "-r b=1 -r a=1")}")
  expect refusal.starts_with(`"can't resume","file":"live/b/window.json"`)
}

type Obstacle =
  | missing_segmenter
  | segmenter_without_permission
  | damaged_window
  | window_out_of_numbers
  | link_for(Text)
  | folder_for(Text)
  | folder_mode(Int)
  | file_for_folder
  | link_to_other_folder
  | folder_for_index

fn any_obstacle() -> Obstacle {
  each(
    Obstacle.missing_segmenter,
    :segmenter_without_permission,
    :damaged_window,
    :window_out_of_numbers,
    :link_for("window.json"),
    :link_for("playlist.m3u8"),
    :folder_for("window.json"),
    :folder_for("playlist.m3u8"),
    :folder_mode(0o555),
    :folder_mode(0o333),
    :file_for_folder,
    :link_to_other_folder,
    :folder_for_index,
  )
}

// Sets it up, for b if it's about one rendition.
fn Obstacle.put_in_place(self) {
  if self is not :missing_segmenter { script_silence() }
  match self {
    :missing_segmenter => {}
    :segmenter_without_permission => {
      Exec.find.answer_next(:failed(:denied))
      Exec.spawn.answer_next(:failed(:denied))
    }
    :damaged_window => io.save("live/b/window.json", "")
    :window_out_of_numbers => io.save(
      "live/b/window.json",
      `{"limits":{"capacity":6,"part_target":1,"segment_target":4},"next_part":72057594037927936}`,
    )
    :link_for(name) => {
      io.rename("live/b/{name}", "live/b/kept")
      file_details.make_symlink("kept", "live/b/{name}")
    }
    :folder_for(name) => {
      io.remove("live/b/{name}")
      io.make_folders("live/b/{name}")
    }
    :folder_mode(mode) => file_details.chmod("live/b", mode)
    :file_for_folder => {
      io.remove_tree("live/b")
      io.save("live/b", "")
    }
    :link_to_other_folder => {
      io.remove_tree("live/b")
      file_details.make_symlink("a", "live/b")
    }
    :folder_for_index => {
      io.remove("live/index.m3u8")
      io.make_folders("live/index.m3u8")
    }
  }
}

test "a run that's refused leaves every stream as it was, whatever stands in its way" {
  leave_two_streams(segments: 1)
  any_obstacle().put_in_place()
  renditions = each("-r a=1 -r b=1", "-r b=1 -r a=1", "-r c=1 -r a=1 -r b=1")
  _ = refusal_of("--segmenter cut {renditions} {each("", "--window 8 --switchable --max-bytes 1")}")
}

test "a stream whose window file is gone is refused, until its folder is removed" {
  leave_two_streams()
  for name in ["a", "b"] { script([], name) }
  left = each("all else", "media", "playlist.m3u8")
  io.remove("live/b/window.json")
  if left == "media" { io.remove("live/b/playlist.m3u8") }
  if left == "playlist.m3u8" {
    for name in look("b").on_disk { io.remove("live/b/{name}") }
  }

  refusal = refusal_of("--segmenter cut {each("-r a=1 -r b=1", "-r b=1 -r a=1")}")
  expect refusal.starts_with(`"can't resume","file":"live/b/window.json"`)

  io.remove_tree("live/b")
  run_for(1s, defaults("-r a=1 -r b=1"))
  expect_to_go_on_from_segment_5("a")
  expect starts("b") == ["0 0", "0 0"] and listing("b") == "part-0.ts"
}

test "whichever of a stream's files are lost, no segment number that's on disk is used again" {
  _ = run_through(announcements(parts: 8), "")

  // One part stands for them all.
  for number in 0..7 { io.remove("live/hd/part-{number}.ts") }
  for name in io.list_names("live/hd") {
    if each(false, true) { io.remove("live/hd/{name}") }
  }

  script([])
  if io.exists("live/hd/window.json") {
    run_for(1s, defaults())
    expect starts() == ["0 0", "3 9"]
  } else if io.list_names("live/hd").all(name => name.starts_with("part-")) {
    next_part = if io.exists("live/hd/part-7.ts") { 8 } else { 0 }
    run_for(1s, defaults())
    expect starts() == ["0 0", "0 {next_part}"]
  } else {
    expect refusal_of("--segmenter cut -r hd=1").starts_with(`"can't resume"`)
  }
}

const inner_packager = "--out live/ch2 --segmenter cut -r a=1"

// Starts the second packager 3 s after the first, which has to be undisturbed, and returns the
// second's exit code.
fn run_side_by_side(first: Str, second: Str) -> u8 {
  script_silence()
  second_code = run_while(4.5s, first, () => {
    _ = tasks.sleep(3s)
    (files, starts_before) = (copy Fs.files, Exec.calls.size)
    code = run_command(1s, second)
    expect files.all((path, contents) => Fs.files.get(path) == contents)
    if code != 0 {
      expect Fs.files == files and Exec.calls.size == starts_before
    }

    code
  })

  expect logged("gap").is_empty()
  second_code
}

test "two packagers can't share a rendition's folder through a link" {
  io.make_folders("live/ch2/a")
  file_details.make_symlink("ch2/a", "live/b")
  outer_packager = "--out live --segmenter cut -r b=1"
  (first, second) = each((inner_packager, outer_packager), (outer_packager, inner_packager))

  expect run_side_by_side(first, second) == 1
  expect logged("another packager is using the folder").size == 1
  run_for(1s, second)
}

test "a second packager runs just if it shares no folder with the first" {
  for name in ["x", "y"] { io.make_folders("live/ch2/{name}") }

  // Where each packager's rendition leads.
  a = each("ch2/a", "ch2/x", "ch2")
  b = each("b", "ch2/a", "ch2/x", "ch2/y", "ch2", ".")
  if a == "ch2/a" {
    io.make_folders("live/ch2/a")
  } else {
    file_details.make_symlink(if a == "ch2" { "." } else { "x" }, "live/ch2/a")
  }

  if b != "b" { file_details.make_symlink(system.any_path(b), "live/b") }

  outer_packager = "--out live --segmenter cut -r c=1 -r b=1"
  (first, second) = each((inner_packager, outer_packager), (outer_packager, inner_packager))
  is_shared = b == a or b == "ch2/a" or b == "ch2"
  expect run_side_by_side(first, second) == if is_shared { 1 } else { 0 }
  expect logged("another packager is using the folder").size == if is_shared { 1 } else { 0 }
}

fn link_hd_to(target: Path) {
  io.remove_tree("live/hd")
  file_details.make_symlink(target, "live/hd")
}

test "a rendition that's linked to another's folder leaves it alone, and waits for its own" {
  sim.set_max_delay(0ms)
  lines = announcements(parts: 20)
  script_lines(lines, "sd")
  undisturbed = run_while(25s, defaults("-r sd=1"), () => write_and_watch(lines, "sd"))
  io.remove_tree("live")

  Exec.register("cut", Script { code: 1 }, ["hd"])
  script_lines(lines, "sd")
  (seen, _, _) = tasks.all(
    () => write_and_watch(lines, "sd"),
    () => {
      _ = tasks.sleep(10.7s)
      link_hd_to("sd")
      _ = tasks.sleep(12s)
      expect starts("hd") == ["0 0", "1 1", "2 2"]
      io.remove("live/hd")
      io.make_folders("live/hd")
    },
    () => run_for(25s, defaults("-r hd=2 -r sd=1")),
  )

  expect seen == undisturbed and messages(about: "sd") == ["started", "started"]

  // One is for the start that was due at 12 s, and the rest are for a save each second from then.
  expect logged("can't publish")
    == List.filled(12, `,"error":"the folder is also rendition sd's","rendition":"hd"}`)
  expect starts("hd")[3..] == ["4 4"] and listing("hd").ends_with("gap.ts part-5.ts")
}

// Where hd's name comes to lead. The last is another packager's.
type LinkTarget = sd | sd_once_replaced | other_packagers_sd

test "a rendition stays out of another's folder, whatever it's doing when the link is made" (
  target: LinkTarget,
  linked_after: Tenths,
  first_segments: Tenths,  // Its segmenter may be running, stalled or restarted.
  does_exit: Bool,
  has_options: Bool,
) {
  sim.set_max_delay(0ms)
  steps = steady(first_segments / 10)
  if does_exit { script_then_exit(steps) } else { script(steps) }
  Exec.register("cut", Script { code: 1 }, ["hd"])

  // Nothing is announced for sd, and its stall would come after the test, so nothing may change.
  Exec.register("cut", Script { steps: [:sleep(24h)] }, ["sd"])
  is_apart = target is :other_packagers_sd
  theirs = if is_apart { "live/ch2/sd" } else { "live/sd" }
  options = "--stall-after 17s {if has_options { "--switchable --max-bytes 1" } else { "" }}"

  _ = tasks.all(
    () => {
      _ = tasks.sleep(100ms * linked_after + 50ms)
      if target is :sd_once_replaced { io.remove_tree("live/sd") }
      for name in ["part-0.ts", "segment-0.ts", "part-900.ts"] { Fs.files["{theirs}/{name}"] = [1] }
      link_hd_to(if is_apart { "ch2/sd" } else { "sd" })

      (files, starts_before) = (copy Fs.files, starts().size)
      _ = tasks.sleep(8s)
      expect Fs.files == files and starts().size == starts_before

      io.remove("live/hd")
      io.make_folders("live/hd")
    },
    () => run_command(
      16.5s,
      short_targets("-r hd=1 {if is_apart { "" } else { "-r sd=1" }} {options}"),
    ),
    () => {
      _ = tasks.sleep(20ms)
      if is_apart {
        run_for(16s, "--out live/ch2 --segmenter cut -r sd=1 {options}")
      }
    },
  )

  expect messages(about: "sd") == ["started"] and logged("can't measure the folder").is_empty()
}

test "a new, empty folder is used at once, and one with another stream only after a gap" {
  script(steady(9))
  script([])
  has_stream = each(false, true)
  run_while(3.2s, short_targets(), () => {
    _ = tasks.sleep(700ms)
    io.rename("live/hd", "live/old")
    io.make_folders("live/hd")
    if has_stream {
      for name in ["window.json", "part-7.ts"] { put_file("hd/{name}", 1) }
    }
  })

  expect starts() == if has_stream { ["0 0", "2 8"] } else { ["0 0"] }
  expect listing().ends_with(if has_stream { "gap.ts part-8.ts" } else { "segment-2.ts part-6.ts" })
}

test "two renditions whose folders are swapped both carry on after a gap" {
  for name in ["a", "b"] {
    script(steady(9), name)
    script([], name)
  }

  run_while(4s, short_targets("-r a=1 -r b=1"), () => {
    _ = tasks.sleep(700ms)
    for (from, to) in [("a", "x"), ("b", "a"), ("x", "b")] { io.rename("live/{from}", "live/{to}") }
  })

  for name in ["a", "b"] {
    expect starts(name).size == 2 and listing(name).contains("gap.ts")
  }
}
