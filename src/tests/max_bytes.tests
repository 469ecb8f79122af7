// The cap of --max-bytes. cap.tests has its arithmetic.
import io
import sim
import tasks
import ../main { clock_at_noon, defaults, run_for, run_while }
import ./helpers/log { logged, messages }
import ./helpers/media_files { Seen, look, put_file, run_through, script_lines, write_and_watch }
import ./helpers/playlists { listing, parts, playlist_of, times_of_day }
import ./helpers/segmenters { announcements, script, script_then_exit, starts }

with main

// The playlists that these lead to without the option. It leaves no folder behind.
fn uncapped_playlists(lines: [Text]) -> List<Text> {
  seen = run_through(lines, "")
  io.remove_tree("live")
  playlists_in(seen)
}

fn playlists_in(seen: Map<Text, Seen>) -> List<Text> { seen.map((_, each) => copy each.playlist) }

fn trim_record(segments: Int, bytes: Int, name: Str = "hd") -> Text {
  ",\"segments\":{segments},\"bytes\":{bytes},\"rendition\":\"{name}\"}"
}

test "a use that only reaches the cap changes nothing" {
  uncapped = uncapped_playlists(announcements(parts: 40))
  expect playlists_in(run_through(announcements(parts: 40), "--max-bytes 4000")) == uncapped
  expect logged("trimmed").is_empty()
}

test "one byte over the cap is enough" {
  seen = run_through(announcements(parts: 28), "--max-bytes 3999")
  expect seen["part 26"].trims.is_empty() and seen["part 27"].trims == [trim_record(1, 3600)]
}

test "a part that passes the cap makes the oldest segment go" {
  seen = run_through(announcements(parts: 17), "--max-bytes 2800")
  expect seen["segment 3"].sequences() == ["0", "0"] and seen["segment 3"].trims.is_empty()

  last = seen["part 16"]
  expect last.sequences() == ["1", "0"] and not last.on_disk.has("segment-0.ts")
  expect last.listing
    == "{parts(4, 7)} segment-1.ts {parts(8, 11)} segment-2.ts {parts(12, 15)} segment-3.ts {parts(16, 17)}"
  expect last.trims == [trim_record(1, 2500)]
}

test "a segment goes with its parts, and the rest keep their dates" with Clock = clock_at_noon() {
  option = each("", "--switchable")
  seen = run_through(announcements(parts: 12), "--max-bytes 2000 {option}")
  expect seen["part 11"].on_disk.size == 14 and seen["part 11"].trims.is_empty()

  last = seen["segment 2"]
  kept = "{parts(4, 7)} segment-1.ts {parts(8, 11)} segment-2.ts"
  expect last.sequences() == ["1", "0"] and last.listing == "{kept} part-12.ts"
  expect last.on_disk == kept.words().map(file => copy file).sorted()
  expect last.trims == [trim_record(1, 1600)]
  if option != "" {
    expect times_of_day() == ["12:00:03.500Z", "12:00:07.500Z"]
    expect times_of_day().all(time => seen["part 11"].playlist.contains(time))
  }
}

test "a gap goes in its turn, though that frees nothing" {
  sim.set_max_delay(0ms)
  lines = announcements(parts: 9, first_segment: 1, first_part: 1)
  script_then_exit([])
  script_lines(lines)
  seen = run_while(15s, defaults("-r hd=1 --max-bytes 1600"), () => {
    _ = tasks.sleep(4s)
    write_and_watch(lines)
  })

  expect seen["segment 2"].listing.starts_with("gap.ts") and seen["segment 2"].trims.is_empty()

  last = seen["part 9"]
  expect last.sequences() == ["2", "1"] and last.trims == [trim_record(2, 900)]
  expect last.listing == "{parts(5, 8)} segment-2.ts {parts(9, 10)}"
}

test "the next run may have another cap or none, and what went never comes back" {
  _ = run_through(announcements(parts: 24), "")

  script([])
  run_for(1s, defaults("-r hd=1 --max-bytes 2000"))
  expect look().sequences() == ["3", "0"] and logged("trimmed") == [trim_record(2, 2000)]
  expect listing()
    == "segment-3.ts {parts(16, 19)} segment-4.ts {parts(20, 23)} segment-5.ts gap.ts part-25.ts"
  expect starts() == ["0 0", "7 25"]

  script([])
  run_for(1s, defaults())
  expect look().sequences() == ["3", "0"]
  expect listing()
    == "segment-3.ts segment-4.ts {parts(20, 23)} segment-5.ts gap.ts gap.ts part-26.ts"
}

test "each rendition has the cap to itself, and other files neither count nor go" {
  uncapped = uncapped_playlists(announcements(parts: 40))
  for name in ["notes.txt", "part.tmp"] { put_file("b/{name}", 1_000_000) }
  for name in ["a", "b"] { script_lines(announcements(parts: 40), name) }
  (a, b, _) = tasks.all(
    () => write_and_watch(announcements(parts: 40), "a"),
    () => write_and_watch(announcements(parts: 40), "b", part_bytes: 10),
    () => run_for(50s, defaults("-r a=1 -r b=1 --max-bytes 2000")),
  )

  expect a["segment 2"].trims == [trim_record(1, 1600, "a")]
  expect playlists_in(b) == uncapped and logged("trimmed").all(record => record.ends_with(`"a"}`))
  expect io.exists("live/b/notes.txt") and io.exists("live/b/part.tmp")
}

test "a cap that can't be met spares the hinted segment, and restarts nothing" {
  seen = run_through(announcements(parts: 8), "--max-bytes 1")
  expect seen["part 3"].listing == parts(0, 4) and seen["part 3"].on_disk.size == 4
  expect seen["segment 0"].listing == "part-4.ts" and seen["segment 0"].on_disk.is_empty()
  expect logged("trimmed") == [trim_record(1, 0), trim_record(1, 0)] and starts() == ["0 0"]
}

test "a stall shows as a gap, however low the cap is" with Clock = clock_at_noon() {
  sim.set_max_delay(0ms)
  script_lines(["part 0 1"])
  script([:sleep(1s), :stdout("part 2 1\n")])
  is_switchable = each(false, true)
  run_while(
    7s,
    defaults("-r hd=1 --max-bytes 1 {if is_switchable { "--switchable" } else { "" }}"),
    () => {
      _ = write_and_watch(["part 0 1"])
      _ = tasks.sleep(5s)

      // With --switchable, the outage is two gaps, and the one that has the part can go.
      expect listing()
        == if is_switchable { "gap.ts part-2.ts" } else { "part-0.ts gap.ts part-2.ts" }
      put_file("hd/part-2.ts", 100)
    },
  )

  expect look().sequences() == if is_switchable { ["2", "2"] } else { ["1", "1"] }
  expect listing() == parts(2, 3) and look().on_disk == ["part-2.ts"]
}

test "the cap isn't checked while a segmenter writes without announcing" {
  sim.set_max_delay(0ms)
  script([:sleep(20ms), :stdout("part 0 1\nsegment 0\n")], "a")
  script([], "a")
  run_while(5.5s, defaults("-r a=1 --max-bytes 1000"), () => {
    _ = tasks.sleep(10ms)
    for name in ["part-0.ts", "segment-0.ts"] { put_file("a/{name}", 100) }
    _ = tasks.sleep(1s)
    put_file("a/part-1.ts", 5000)
    _ = tasks.sleep(3.9s)
    expect listing("a") == "part-0.ts segment-0.ts part-1.ts" and messages() == ["started"]
  })

  expect messages() == ["started", "stalled", "gap", "trimmed", "restarted"]
  expect logged("trimmed") == [trim_record(1, 0, "a")] and starts("a") == ["0 0", "2 2"]
  expect listing("a") == "gap.ts part-2.ts" and look("a").on_disk.is_empty()
}

test "a run's first playlist keeps its gap, however low the cap is" {
  _ = run_through(announcements(parts: 8), "")
  script([])
  run_for(1s, defaults("-r hd=1 --max-bytes 1"))
  expect listing() == "gap.ts part-9.ts" and logged("trimmed") == [trim_record(2, 0)]
}

test "what goes while a playlist can't be saved is logged once, and its files wait for a save" {
  sim.set_max_delay(0ms)
  script_lines(announcements(parts: 12))
  script([])
  run_while(20s, defaults("-r hd=1 --max-bytes 2000"), () => {
    before = write_and_watch(announcements(parts: 12)[..14])["part 11"]
    Fs.denied = [each("live/hd/playlist.m3u8", "live/hd/window.json")]
    put_file("hd/segment-2.ts", 400)
    _ = tasks.sleep(5s)
    Fs.denied = []
    expect playlist_of() == before.playlist and before.on_disk.all(file => look().on_disk.has(file))
  })

  expect look().sequences() == ["1", "0"] and not look().on_disk.has("segment-0.ts")
  expect logged("trimmed") == [trim_record(1, 1600)]
}

test "a folder that can't be measured is logged, and its playlists are as without the option" {
  uncapped = uncapped_playlists(announcements(parts: 4))
  stray = "hd/part-{1 << 52}.ts"
  put_file(stray, 1)
  Fs.denied = ["live/{stray}"]
  expect playlists_in(run_through(announcements(parts: 4), "--max-bytes 4000")) == uncapped
  expect logged("can't measure the folder").size == 6 and starts() == ["0 0", "0 0"]
}
