// These tests run the real main, on the machine in main.fakes.
import exec { Script, ScriptStep }
import sim
import ./log_writer { LogStream }
import ./tests/helpers/log { logged }
import ./tests/helpers/media_files {
  Seen, look, put_file, run_through, script_lines, write_and_watch,
}
import ./tests/helpers/playlists { listing, parts, playlist_of, tagged, times_of_day }
import ./tests/helpers/segmenters {
  announcements, in_real_time, printed, script, script_then_exit, starts, steady,
}

with main

test "SIGTERM stops the segmenters" {
  script(steady(9))
  Signals.after(1.2s, :term)
  _ = run_command(1m, short_targets())
  expect Exec.signals.has(:term) and Signals.exit_signal == :term
  expect listing() == "part-0.ts part-1.ts segment-0.ts part-2.ts"
}

test "stopping the packager logs no error, whatever it's in the middle of" {
  Exec.register("cut", Script { steps: steady(1), code: 1 })

  // By then it has started, published, marked a gap and restarted, unless one of those is held up.
  simulate(only: [:slow], () => run_for(2.1s, short_targets()))
  expect LogStream.write.calls.all(call => not call.args.lines.contains(`"level":"error"`))
}

test "a wrong command line starts nothing" {
  options = each("", "-r hd", "-r hd=0", "-r ../hd=1", "-r hd=1 -r HD=2", "--rendition=-hd=1")
  expect run_command(1s, short_targets(options)) == 2 and Exec.calls.is_empty()
}

// Announces parts of a second at 2, 3, 4 and 5 s, their segment, and half a second more at 5.9 s.
fn one_segment_and_a_part() -> List<ScriptStep> {
  [:sleep(1s)] + in_real_time(announcements(parts: 4)) + [:sleep(900ms), :stdout("part 4 0.5\n")]
}

test "each segment's date stands ahead of its parts" with Clock = clock_at_noon() {
  sim.set_max_delay(0ms)
  script(one_segment_and_a_part())
  run_while(6s, defaults("--switchable -r hd=1"), () => {
    _ = tasks.sleep(1s)
    expect times_of_day().is_empty()
    _ = tasks.sleep(4.5s)
    expect times_of_day() == ["12:00:01.000Z"]
  })

  expect playlist_of().cut_text("DISCONTINUITY-SEQUENCE:0\n").1 == """
    #EXT-X-PROGRAM-DATE-TIME:2027-01-07T12:00:01.000Z
    #EXT-X-PART:DURATION=1,URI="part-0.ts"
    #EXT-X-PART:DURATION=1,URI="part-1.ts"
    #EXT-X-PART:DURATION=1,URI="part-2.ts"
    #EXT-X-PART:DURATION=1,URI="part-3.ts"
    #EXTINF:4,
    segment-0.ts
    #EXT-X-PROGRAM-DATE-TIME:2027-01-07T12:00:05.000Z
    #EXT-X-PART:DURATION=0.5,URI="part-4.ts"
    #EXT-X-PRELOAD-HINT:TYPE=PART,URI="part-5.ts"

    """
}

// A real clock has fractions of a millisecond.
data StoppedClock { at: Moment }

StoppedClock is Clock {
  forward monotonic, monotonic_micros

  fn now(self) -> Moment { @at }
}

test "the clock is read in whole milliseconds, and only a printed date is rounded"
    with Clock = StoppedClock { at: Moment.from_seconds(1_799_323_201) + 900us } {
  sim.set_max_delay(0ms)
  script([
    :stdout("part 0 0.0005\nsegment 0\npart 1 0.0006\nsegment 1\n"),
    :stdout("part 2 0.0006\nsegment 2\npart 3 1\n"),
  ])
  run_for(1s, defaults("--switchable -r hd=1"))
  expect times_of_day() == ["12:00:00.999Z", "12:00:01.000Z", "12:00:01.000Z", "12:00:01.001Z"]
}

test "without --switchable, window.json has nothing about dates" {
  sim.set_max_delay(0ms)
  script([:stdout("part 0 1\nsegment 0\n")])
  run_for(1s, defaults())
  expect io.read_text("live/hd/window.json")
    == `{"limits":{"capacity":6,"part_target":1.000000,"segment_target":4.000000},"segments":[{"number":0,"length":1.000000,"is_gap":false}],"parts":[{"number":0,"segment":0,"length":1.000000,"is_independent":false}],"next_part":1,"next_segment":1,"expired_gaps":0}`
}

test "a stall is listed as gaps that last as long as it did" with Clock = clock_at_noon() {
  sim.set_max_delay(0ms)
  script(one_segment_and_a_part())
  script([:sleep(2.1s), :stdout("part 6 1\n")])
  run_for(13.5s, defaults("--switchable -r hd=1"))

  expect logged("gap") == [`,"segment":1,"gaps":2,"rendition":"hd"}`] and starts() == ["0 0", "3 6"]
  expect playlist_of().cut_text("segment-0.ts\n").1 == """
    #EXT-X-PROGRAM-DATE-TIME:2027-01-07T12:00:05.000Z
    #EXT-X-PART:DURATION=0.5,URI="part-4.ts"
    #EXTINF:4,
    #EXT-X-GAP
    gap.ts
    #EXT-X-DISCONTINUITY
    #EXT-X-PROGRAM-DATE-TIME:2027-01-07T12:00:09.000Z
    #EXTINF:1.9,
    #EXT-X-GAP
    gap.ts
    #EXT-X-DISCONTINUITY
    #EXT-X-PROGRAM-DATE-TIME:2027-01-07T12:00:12.000Z
    #EXT-X-PART:DURATION=1,URI="part-6.ts"
    #EXT-X-PRELOAD-HINT:TYPE=PART,URI="part-7.ts"

    """

  // No playlist had just one of the gaps.
  expect before Disk.write_at(_, _, written) { written.utf8_lossy().count("#EXT-X-GAP") != 1 }
}

test "a segmenter that ran ahead of the clock is followed by the shortest gap"
    with Clock = clock_at_noon() {
  sim.set_max_delay(0ms)
  script_then_exit([:sleep(1s), :stdout(printed(announcements(parts: 8)))])
  script([:sleep(1s), :stdout("part 9 1\n")])
  run_for(5.5s, defaults("--switchable -r hd=1"))

  expect starts() == ["0 0", "3 9"] and tagged("#EXTINF:") == ["4,", "4,", "0.001,"]
  expect times_of_day() == ["12:00:00.000Z", "12:00:04.000Z", "12:00:08.000Z", "12:00:08.001Z"]
  expect logged("gap") == [`,"segment":2,"gaps":1,"rendition":"hd"}`]
}

test "with no date yet, an outage runs from the packager's start until the segmenter is gone"
    with Clock = clock_at_noon() {
  sim.set_max_delay(0ms)

  // It's told to stop at 5 s and killed at 6 s, and `stop` returns a millisecond after a kill.
  Exec.register("cut", Script { steps: [:sleep(24h)], ignores_signals: true })
  run_for(6.5s, defaults("--switchable -r hd=1"))
  expect times_of_day() == ["12:00:00.000Z", "12:00:04.000Z"]
    and tagged("#EXTINF:") == ["4,", "2.001,"]
}

test "the next run lists the end of a year's outage" with Clock = clock_at_noon() {
  sim.set_max_delay(0ms)
  script(one_segment_and_a_part())
  script([])
  run_for(6s, defaults("--switchable -r hd=1"))
  for part in 0..5 { Fs.files["live/hd/part-{part}.ts"] = [] }
  Fs.files["live/hd/segment-0.ts"] = []

  Clock.ms += (365 * 24h - 1s).ms()
  run_for(1s, defaults("--switchable -r hd=1"))
  expect tagged("#EXT-X-MEDIA-SEQUENCE:") == ["7883995"]
  expect tagged("#EXT-X-DISCONTINUITY-SEQUENCE:") == ["7883994"]
  expect listing() == "{"gap.ts ".repeat(6)}part-6.ts"
    and tagged("#EXTINF:") == List.filled(6, "4,")
  expect tagged("#EXT-X-PROGRAM-DATE-TIME:").last() == "2028-01-07T12:00:01.000Z"
  expect logged("gap") == [`,"segment":1,"gaps":7884000,"rendition":"hd"}`]
  expect starts() == ["0 0", "7884001 6"]
  expect io.list_names("live/hd") == ["playlist.m3u8", "window.json"]
}

test "turning --switchable on or off keeps only the numbering" with Clock = clock_at_noon() {
  sim.set_max_delay(0ms)

  // The release before --switchable wrote this.
  io.make_folders("live/hd")
  io.save(
    "live/hd/window.json",
    """
      \{"limits":\{"capacity":6,"part_target":1.000000,"segment_target":4.000000},
      "segments":[
      \{"number":0,"length":4.000000,"is_gap":false},
      \{"number":1,"length":4.000000,"is_gap":false},
      \{"number":2,"length":4.000000,"is_gap":false}],
      "parts":[
      \{"number":0,"segment":0,"length":1.000000,"is_independent":false},
      \{"number":1,"segment":0,"length":1.000000,"is_independent":false},
      \{"number":2,"segment":0,"length":1.000000,"is_independent":false},
      \{"number":3,"segment":0,"length":1.000000,"is_independent":false},
      \{"number":4,"segment":1,"length":1.000000,"is_independent":false},
      \{"number":5,"segment":1,"length":1.000000,"is_independent":false},
      \{"number":6,"segment":1,"length":1.000000,"is_independent":false},
      \{"number":7,"segment":1,"length":1.000000,"is_independent":false},
      \{"number":8,"segment":2,"length":1.000000,"is_independent":false},
      \{"number":9,"segment":2,"length":1.000000,"is_independent":false},
      \{"number":10,"segment":2,"length":1.000000,"is_independent":false},
      \{"number":11,"segment":2,"length":1.000000,"is_independent":false}],
      "next_part":12,"next_segment":3,"expired_gaps":0}
      """,
  )
  for _ in 0..3 { script([]) }

  run_for(1s, defaults("--switchable -r hd=1"))
  expect listing() == "gap.ts part-13.ts" and tagged("#EXT-X-MEDIA-SEQUENCE:") == ["3"]
  expect tagged("#EXTINF:") == ["0.001,"] and times_of_day() == ["12:00:00.000Z"]

  run_for(1s, defaults())
  expect listing() == "gap.ts part-14.ts" and tagged("#EXT-X-MEDIA-SEQUENCE:") == ["4"]
  expect tagged("#EXTINF:") == ["4,"] and not playlist_of().contains("DATE-TIME")
  expect not playlist_of().contains("REPORT") and starts() == ["4 13", "5 14"]

  // The dates were forgotten.
  run_for(1s, defaults("--switchable -r hd=1"))
  expect tagged("#EXTINF:") == ["0.001,"] and times_of_day() == ["12:00:02.000Z"]
}

test "a run that dated nothing doesn't lengthen the next one's outage"
    with Clock = clock_at_noon() {
  sim.set_max_delay(0ms)
  for _ in 0..2 { script([]) }
  run_for(3s, defaults("--switchable -r hd=1"))
  run_for(1s, defaults("--switchable -r hd=1"))
  expect tagged("#EXTINF:") == ["0.001,"] and times_of_day() == ["12:00:03.000Z"]
}

test "a window file with a damaged date or target stops the packager" with Clock = clock_at_noon() {
  sim.set_max_delay(0ms)
  script(one_segment_and_a_part())
  run_for(6s, defaults("--switchable -r hd=1"))
  (sound, damaged) = each(
    (`"date":1799323201`, `"date":-9000000000000`),
    (`"next_date":1799323205`, `"next_date":9000000000000`),
    (`"part_target":1`, `"part_target":9000000000000`),
  )
  io.save("live/hd/window.json", io.read_text("live/hd/window.json").replace(sound, damaged))
  script([])
  expect run_command(1s, short_targets("--switchable -r hd=1")) == 1
    and logged("can't resume").size == 1
}

fn reports_in(name: Str) -> List<Text> { tagged("#EXT-X-RENDITION-REPORT:URI=", name) }

test "a playlist reports where the others had got to when it was saved"
    with Clock = clock_at_noon() {
  sim.set_max_delay(0ms)
  script(in_real_time(announcements(parts: 3)), "a")
  script_then_exit(
    [
      :sleep(500ms),
      :stdout(printed(announcements(parts: 6))),
      :sleep(1s),
      :stdout("segment 1\n"),
      :sleep(1s),
    ],
    "b",
  )
  script([], "c")

  run_while(3.2s, defaults("--switchable -r a=1 -r b=1 -r c=1"), () => {
    _ = tasks.sleep(1.2s)
    first = playlist_of("a")
    expect first.cut_text("HINT:TYPE=PART,URI=\"part-1.ts\"\n").1
      == "#EXT-X-RENDITION-REPORT:URI=\"../b/playlist.m3u8\",LAST-MSN=1,LAST-PART=1\n"

    _ = tasks.sleep(1s)
    second = playlist_of("a")
    expect second != first and listing("b").contains("segment-1.ts")
    expect reports_in("a") == [`"../b/playlist.m3u8",LAST-MSN=1,LAST-PART=1`]

    _ = tasks.sleep(500ms)
    expect listing("b").contains("gap.ts") and playlist_of("a") == second
  })

  expect reports_in("a") == [`"../b/playlist.m3u8",LAST-MSN=2`]
}

test "a report stays at the last good save, and the rendition that can't save holds up no other"
    with Clock = clock_at_noon() {
  sim.set_max_delay(0ms)
  script(in_real_time(announcements(parts: 9)), "a")
  script(
    [:stdout("part 0 1\npart 1 1\n"), :sleep(700ms), :stdout("part 2 1\npart 3 1\nsegment 0\n")],
    "b",
  )
  script([], "b")
  run_while(7.2s, defaults("--switchable -r a=1 -r b=1"), () => {
    _ = tasks.sleep(200ms)
    Fs.denied = [each("live/b/playlist.m3u8", "live/b/window.json")]
    for part in 0..6 {
      _ = tasks.sleep(1s)
      expect tagged("#EXT-X-PART:", "a").size == part + 1
      expect reports_in("a") == [`"../b/playlist.m3u8",LAST-MSN=0,LAST-PART=1`]
    }

    Fs.denied = []
  })

  expect logged("can't publish").size == 7
    and reports_in("a") == [`"../b/playlist.m3u8",LAST-MSN=1`]
}

test "reports are in the command line's order, and need --switchable" {
  sim.set_max_delay(0ms)
  for i, name in ["a", "b", "c"] { script([:sleep(1s * (i + 1)), :stdout("part 0 1\n")], name) }
  option = each("--switchable", "")
  run_for(4s, defaults("{option} -r b=1 -r c=1 -r a=1"))

  reported = reports_in("c").map(report => copy report.split('/').list()[1])
  expect reported == if option == "" { [] } else { ["b", "a"] }
}

test "there's no report on what an earlier run saved" with Clock = clock_at_noon() {
  sim.set_max_delay(0ms)
  for name in ["a", "b", "old"] { script(in_real_time(announcements(parts: 1)), name) }
  run_for(2s, defaults("--switchable -r a=1 -r b=1 -r old=1"))
  for name in ["a", "b"] { script([], name) }
  run_for(1s, defaults("--switchable -r a=1 -r b=1"))

  // The first playlists are saved in order. A gap's parts count as its own.
  expect reports_in("a").is_empty()
  expect reports_in("b") == [`"../a/playlist.m3u8",LAST-MSN=0,LAST-PART=0`]
}

// The playlists that these lead to without the option. It leaves no folder behind.
fn uncapped_playlists(lines: [Text]) -> List<Text> {
  seen = run_through(lines, "")
  io.remove_tree("live")
  playlists_in(seen)
}

fn playlists_in(seen: Map<Text, Seen>) -> List<Text> { seen.map((_, each) => copy each.playlist) }

fn trim_record(segments: Int, bytes: Int, name: Str = "hd") -> Text {
  ",\"segments\":{segments},\"bytes\":{bytes},\"rendition\":\"{name}\"}"
}

test "a use that only reaches the cap changes nothing" {
  uncapped = uncapped_playlists(announcements(parts: 40))
  expect playlists_in(run_through(announcements(parts: 40), "--max-bytes 4000")) == uncapped
  expect logged("trimmed").is_empty()
}

test "one byte over the cap is enough" {
  seen = run_through(announcements(parts: 28), "--max-bytes 3999")
  expect seen["part 26"].trims.is_empty() and seen["part 27"].trims == [trim_record(1, 3600)]
}

test "a part that passes the cap makes the oldest segment go" {
  seen = run_through(announcements(parts: 17), "--max-bytes 2800")
  expect seen["segment 3"].sequences() == ["0", "0"] and seen["segment 3"].trims.is_empty()

  last = seen["part 16"]
  expect last.sequences() == ["1", "0"] and not last.on_disk.has("segment-0.ts")
  expect last.listing
    == "{parts(4, 7)} segment-1.ts {parts(8, 11)} segment-2.ts {parts(12, 15)} segment-3.ts {parts(16, 17)}"
  expect last.trims == [trim_record(1, 2500)]
}

test "a segment goes with its parts, and the rest keep their dates" with Clock = clock_at_noon() {
  option = each("", "--switchable")
  seen = run_through(announcements(parts: 12), "--max-bytes 2000 {option}")
  expect seen["part 11"].on_disk.size == 14 and seen["part 11"].trims.is_empty()

  last = seen["segment 2"]
  kept = "{parts(4, 7)} segment-1.ts {parts(8, 11)} segment-2.ts"
  expect last.sequences() == ["1", "0"] and last.listing == "{kept} part-12.ts"
  expect last.on_disk == kept.words().map(file => copy file).sorted()
  expect last.trims == [trim_record(1, 1600)]
  if option != "" {
    expect times_of_day() == ["12:00:03.500Z", "12:00:07.500Z"]
    expect times_of_day().all(time => seen["part 11"].playlist.contains(time))
  }
}

test "a gap goes in its turn, though that frees nothing" {
  sim.set_max_delay(0ms)
  lines = announcements(parts: 9, first_segment: 1, first_part: 1)
  script_then_exit([])
  script_lines(lines)
  seen = run_while(15s, defaults("-r hd=1 --max-bytes 1600"), () => {
    _ = tasks.sleep(4s)
    write_and_watch(lines)
  })

  expect seen["segment 2"].listing.starts_with("gap.ts") and seen["segment 2"].trims.is_empty()

  last = seen["part 9"]
  expect last.sequences() == ["2", "1"] and last.trims == [trim_record(2, 900)]
  expect last.listing == "{parts(5, 8)} segment-2.ts {parts(9, 10)}"
}

test "the next run may have another cap or none, and what went never comes back" {
  _ = run_through(announcements(parts: 24), "")

  script([])
  run_for(1s, defaults("-r hd=1 --max-bytes 2000"))
  expect look().sequences() == ["3", "0"] and logged("trimmed") == [trim_record(2, 2000)]
  expect listing()
    == "segment-3.ts {parts(16, 19)} segment-4.ts {parts(20, 23)} segment-5.ts gap.ts part-25.ts"
  expect starts() == ["0 0", "7 25"]

  script([])
  run_for(1s, defaults())
  expect look().sequences() == ["3", "0"]
  expect listing()
    == "segment-3.ts segment-4.ts {parts(20, 23)} segment-5.ts gap.ts gap.ts part-26.ts"
}

test "each rendition has the cap to itself, and other files neither count nor go" {
  uncapped = uncapped_playlists(announcements(parts: 40))
  for name in ["notes.txt", "part.tmp"] { put_file("b/{name}", 1_000_000) }
  for name in ["a", "b"] { script_lines(announcements(parts: 40), name) }
  (a, b, _) = tasks.all(
    () => write_and_watch(announcements(parts: 40), "a"),
    () => write_and_watch(announcements(parts: 40), "b", part_bytes: 10),
    () => run_for(50s, defaults("-r a=1 -r b=1 --max-bytes 2000")),
  )

  expect a["segment 2"].trims == [trim_record(1, 1600, "a")]
  expect playlists_in(b) == uncapped and logged("trimmed").all(record => record.ends_with(`"a"}`))
  expect io.exists("live/b/notes.txt") and io.exists("live/b/part.tmp")
}

test "a cap has to be a whole number from 1 up" {
  cap = each("0", "-5", "1.5", "2MB", "1e3", "")
  expect run_command(1s, short_targets("-r hd=1 --max-bytes {cap}")) == 2 and Exec.calls.is_empty()
}

test "a cap that can't be met spares the hinted segment, and restarts nothing" {
  seen = run_through(announcements(parts: 8), "--max-bytes 1")
  expect seen["part 3"].listing == parts(0, 4) and seen["part 3"].on_disk.size == 4
  expect seen["segment 0"].listing == "part-4.ts" and seen["segment 0"].on_disk.is_empty()
  expect logged("trimmed") == [trim_record(1, 0), trim_record(1, 0)] and starts() == ["0 0"]
}

test "a stall shows as a gap, however low the cap is" with Clock = clock_at_noon() {
  sim.set_max_delay(0ms)
  script_lines(["part 0 1"])
  script([:sleep(1s), :stdout("part 2 1\n")])
  is_switchable = each(false, true)
  run_while(
    7s,
    defaults("-r hd=1 --max-bytes 1 {if is_switchable { "--switchable" } else { "" }}"),
    () => {
      _ = write_and_watch(["part 0 1"])
      _ = tasks.sleep(5s)

      // With --switchable, the outage is two gaps, and the one that has the part can go.
      expect listing()
        == if is_switchable { "gap.ts part-2.ts" } else { "part-0.ts gap.ts part-2.ts" }
      put_file("hd/part-2.ts", 100)
    },
  )

  expect look().sequences() == if is_switchable { ["2", "2"] } else { ["1", "1"] }
  expect listing() == parts(2, 3) and look().on_disk == ["part-2.ts"]
}

test "a run's first playlist keeps its gap, however low the cap is" {
  _ = run_through(announcements(parts: 8), "")
  script([])
  run_for(1s, defaults("-r hd=1 --max-bytes 1"))
  expect listing() == "gap.ts part-9.ts" and logged("trimmed") == [trim_record(2, 0)]
}

test "what goes while a playlist can't be saved is logged once, and its files wait for a save" {
  sim.set_max_delay(0ms)
  script_lines(announcements(parts: 12))
  script([])
  run_while(20s, defaults("-r hd=1 --max-bytes 2000"), () => {
    before = write_and_watch(announcements(parts: 12)[..14])["part 11"]
    Fs.denied = [each("live/hd/playlist.m3u8", "live/hd/window.json")]
    put_file("hd/segment-2.ts", 400)
    _ = tasks.sleep(5s)
    Fs.denied = []
    expect playlist_of() == before.playlist and before.on_disk.all(file => look().on_disk.has(file))
  })

  expect look().sequences() == ["1", "0"] and not look().on_disk.has("segment-0.ts")
  expect logged("trimmed") == [trim_record(1, 1600)]
}

test "a folder that can't be measured is logged, and its playlists are as without the option" {
  uncapped = uncapped_playlists(announcements(parts: 4))
  stray = "hd/part-{1 << 52}.ts"
  put_file(stray, 1)
  Fs.denied = ["live/{stray}"]
  expect playlists_in(run_through(announcements(parts: 4), "--max-bytes 4000")) == uncapped
  expect logged("can't measure the folder").size == 6 and starts() == ["0 0", "0 0"]
}
