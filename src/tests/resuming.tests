// How the packager's next run carries on from what the last one left.
import io
import ../folder
import ../main { defaults, run_command, run_for, short_targets }
import ../media
import ../locks { Root }
import ./helpers/log { logged }
import ./helpers/media_files { leave_two_streams }
import ./helpers/playlists { files_in, listing }
import ./helpers/segmenters { script, starts, steady }

with main

test "the packager's next run carries on after a gap" {
  script(steady(9))
  script(steady(9, first_segment: 2, first_part: 4))
  run_for(1.7s, short_targets())
  run_for(700ms, short_targets())
  expect starts() == ["0 0", "2 4"] and logged("gap") == [`,"segment":1,"rendition":"hd"}`]
  expect listing() == "part-0.ts part-1.ts segment-0.ts part-2.ts gap.ts part-4.ts part-5.ts"
}

test "a rendition that's left out of a run is left alone, and carries on in a later one" {
  leave_two_streams()
  for name in ["a", "a", "b"] { script([], name) }
  files = copy Fs.files
  run_for(1s, defaults("-r a=2"))
  expect starts("a") == ["0 0", "7 25"] and starts("b") == ["0 0"]
  expect io.read_text("live/index.m3u8")
    == "#EXTM3U\n#EXT-X-STREAM-INF:BANDWIDTH=2\na/playlist.m3u8\n"
  expect Fs.files.filter((path, _) => path.starts_with("live/b/"))
    == files.filter((path, _) => path.starts_with("live/b/"))

  run_for(1s, defaults("-r a=1 -r b=1"))
  expect starts("a") == ["0 0", "7 25", "8 26"] and starts("b") == ["0 0", "7 25"]
}

test "an expired file that can't be removed is logged for each playlist" {
  script(steady(9))
  script([:stdout("part 8 0.5\n")])
  run_for(3.7s, short_targets())
  Fs.files["live/hd/segment-0.ts/inside"] = []
  run_for(1s, short_targets())

  // The record for a run's first playlist has no rendition.
  error = `,"error":"\"live/hd/segment-0.ts\": the folder isn't empty"`
  expect logged("can't remove an expired file") == ["{error}}", "{error},\"rendition\":\"hd\"}"]
}

test "no number that a player has seen is used again, whenever the power fails" {
  script(steady(2))
  Disk.power_loss_after = each(0..76)
  _ = run_command(2.2s, short_targets())

  // The playlist that players last saw may be one that the disk is about to lose.
  seen = files_in(Fs.files.get("live/hd/playlist.m3u8")?.utf8() else "")
  Disk.restart(each(0..4))
  script([])
  run_for(1s, short_targets())

  call = Exec.calls.last() else panic("the second run started a segmenter")
  for name in seen {
    match media.MediaFile.of_name(name) else continue {
      :segment(number) => expect call[3].to_int() is some(first) and first > number
      :part(number) => expect call[4].to_int() is some(first) and first > number
    }
  }
}

test "a stray part with a huge number stops no run" {
  stray = "live/hd/part-{each(72_057_594_037_927_935, 1 << 56, 1 << 52)}.ts"
  Fs.files[stray] = []
  for run in 0..3 {
    script(steady(9, first_segment: run, first_part: 2 * run))
    run_for(700ms, short_targets())
    expect listing().ends_with("part-{2 * run}.ts part-{2 * run + 1}.ts")
  }

  expect Fs.files.has(stray)
}

test "the stream goes on from the highest stray that's jumped, and skips parts up there too" {
  first = 1 << 52
  Fs.files["live/hd/part-{first - 1}.ts"] = []
  script(steady(9, first_part: first))
  script([])
  run_for(700ms, short_targets())
  for number in first..first + 4 { Fs.files["live/hd/part-{number}.ts"] = [] }
  run_for(700ms, short_targets())
  expect listing() == "part-{first}.ts gap.ts part-{first + 4}.ts"
}

test "a window whose numbers have run out isn't saved" {
  script([:stdout("part 72057594037927936 0.5\n")])
  io.make_folders("live/hd")
  io.save(
    "live/hd/window.json",
    `{"limits":{"capacity":2,"part_target":0.5,"segment_target":2},"next_part":72057594037927935}`,
  )
  run_for(3s, short_targets())
  expect listing() == "gap.ts part-72057594037927936.ts"
  expect logged("can't publish").first()
    == `,"error":"DamagedWindow { file: \"live/hd/window.json\", reason: \"a number is out of range\" }","rendition":"hd"}`
  (out, _lock) = Root.lock("live", ["hd"])
  expect folder.Folder.new(out, "hd").load_window()?.next_part == 72_057_594_037_927_936
}
