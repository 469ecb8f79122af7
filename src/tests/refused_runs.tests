// Runs that can't get started, and have to leave every stream as it was.
import file_details
import io
import ../main { defaults, run_command, run_for, short_targets }
import ./helpers/log { logged, records }
import ./helpers/media_files { leave_two_streams, look, run_through }
import ./helpers/playlists { listing, parts }
import ./helpers/segmenters { announcements, script, script_silence, starts, steady }

with main

// Returns the last record of a run that has to exit with 1, and leave everything as it was.
fn refusal_of(options: Str) -> Text {
  files = copy Fs.files
  (starts_before, records_before) = (Exec.calls.size, records().size)
  expect run_command(1s, "--out live {options}") == 1
  expect Fs.files == files and Exec.calls.size == starts_before
  [refusal] = records()[records_before..] else panic("a refused run only logs why")
  copy refusal
}

fn expect_to_go_on_from_segment_5(name: Str) {
  expect look(name).sequences() == ["1", "0"] and starts(name) == ["0 0", "7 25"]
  expect listing(name)
    == "segment-1.ts segment-2.ts segment-3.ts {parts(16, 19)} segment-4.ts {parts(20, 23)} segment-5.ts gap.ts part-25.ts"
}

test "runs whose segmenter is missing leave the streams for one that has it" {
  leave_two_streams()
  option = each("", "--window 8", "--switchable", "--max-bytes 1", "-r c=1")
  for _ in 0..6 {
    refusal = refusal_of("--segmenter ./missing -r a=1 -r b=1 {option}")
    expect refusal.starts_with(`"can't start the segmenter"`) and not io.exists("live/c")
  }

  for name in ["a", "b"] { script([], name) }
  run_for(1s, defaults("-r a=1 -r b=1"))
  for name in ["a", "b"] { expect_to_go_on_from_segment_5(name) }
}

test "a damaged window file stops the packager, and is left as it is" {
  script(steady(9))
  run_for(1.7s, short_targets())
  saved = io.read_text("live/hd/window.json")
  damaged = each(
    "",
    saved.first_bytes(40),
    saved.replace(`"next_part":3`, `"next_part":1`),
    saved.replace(`"next_part":3`, `"next_part":9223372036854775807`),
    saved.replace(`"length":0.5`, `"length":9000000000000.5`),
    `{"limits":{"capacity":2,"part_target":0,"segment_target":2},"next_segment":9223372036854775807}`,
  )
  io.save("live/hd/window.json", damaged)
  script([])
  expect run_command(1s, short_targets()) == 1 and logged("can't resume").size == 1
  expect io.read_text("live/hd/window.json") == damaged and Exec.calls.size == 1
}

test "one rendition's damaged window file leaves the other's stream as it was" {
  leave_two_streams()
  for name in ["a", "b"] { script([], name) }
  io.save("live/b/window.json", "\{")
  refusal = refusal_of("--segmenter cut {each("-r a=1 -r b=1", "-r b=1 -r a=1")}")
  expect refusal.starts_with(`"can't resume","file":"live/b/window.json"`)
}

test "a stream whose window file is gone is refused, until its folder is removed" {
  leave_two_streams()
  for name in ["a", "b"] { script([], name) }
  left = each("all else", "media", "playlist.m3u8")
  io.remove("live/b/window.json")
  if left == "media" { io.remove("live/b/playlist.m3u8") }
  if left == "playlist.m3u8" {
    for name in look("b").on_disk { io.remove("live/b/{name}") }
  }

  refusal = refusal_of("--segmenter cut {each("-r a=1 -r b=1", "-r b=1 -r a=1")}")
  expect refusal.starts_with(`"can't resume","file":"live/b/window.json"`)

  io.remove_tree("live/b")
  run_for(1s, defaults("-r a=1 -r b=1"))
  expect_to_go_on_from_segment_5("a")
  expect starts("b") == ["0 0", "0 0"] and listing("b") == "part-0.ts"
}

test "whichever of a stream's files are lost, no segment number that's on disk is used again" {
  _ = run_through(announcements(parts: 8), "")

  // One part stands for them all.
  for number in 0..7 { io.remove("live/hd/part-{number}.ts") }
  for name in io.list_names("live/hd") {
    if each(false, true) { io.remove("live/hd/{name}") }
  }

  script([])
  if io.exists("live/hd/window.json") {
    run_for(1s, defaults())
    expect starts() == ["0 0", "3 9"]
  } else if io.list_names("live/hd").all(name => name.starts_with("part-")) {
    next_part = if io.exists("live/hd/part-7.ts") { 8 } else { 0 }
    run_for(1s, defaults())
    expect starts() == ["0 0", "0 {next_part}"]
  } else {
    expect refusal_of("--segmenter cut -r hd=1").starts_with(`"can't resume"`)
  }
}

type Obstacle =
  | missing_segmenter
  | segmenter_without_permission
  | damaged_window
  | window_out_of_numbers
  | link_for(Text)
  | folder_for(Text)
  | folder_mode(Int)
  | file_for_folder
  | link_to_other_folder
  | folder_for_index

fn any_obstacle() -> Obstacle {
  each(
    Obstacle.missing_segmenter,
    :segmenter_without_permission,
    :damaged_window,
    :window_out_of_numbers,
    :link_for("window.json"),
    :link_for("playlist.m3u8"),
    :folder_for("window.json"),
    :folder_for("playlist.m3u8"),
    :folder_mode(0o555),
    :folder_mode(0o333),
    :file_for_folder,
    :link_to_other_folder,
    :folder_for_index,
  )
}

// Sets it up, for b if it's about one rendition.
fn Obstacle.put_in_place(self) {
  script_silence()
  match self {
    :missing_segmenter => Exec.scripts.clear()
    :segmenter_without_permission => {
      Exec.find.answer_next(:failed(:denied))
      Exec.spawn.answer_next(:failed(:denied))
    }
    :damaged_window => io.save("live/b/window.json", "")
    :window_out_of_numbers => io.save(
      "live/b/window.json",
      `{"limits":{"capacity":6,"part_target":1,"segment_target":4},"next_part":72057594037927936}`,
    )
    :link_for(name) => {
      io.rename("live/b/{name}", "live/b/kept")
      file_details.make_symlink("kept", "live/b/{name}")
    }
    :folder_for(name) => {
      io.remove("live/b/{name}")
      io.make_folders("live/b/{name}")
    }
    :folder_mode(mode) => file_details.chmod("live/b", mode)
    :file_for_folder => {
      io.remove_tree("live/b")
      io.save("live/b", "")
    }
    :link_to_other_folder => {
      io.remove_tree("live/b")
      file_details.make_symlink("a", "live/b")
    }
    :folder_for_index => {
      io.remove("live/index.m3u8")
      io.make_folders("live/index.m3u8")
    }
  }
}

test "a run that's refused leaves every stream as it was, whatever stands in its way" {
  leave_two_streams(segments: 1)
  any_obstacle().put_in_place()
  renditions = each("-r a=1 -r b=1", "-r b=1 -r a=1", "-r c=1 -r a=1 -r b=1")
  _ = refusal_of("--segmenter cut {renditions} {each("", "--window 8 --switchable --max-bytes 1")}")
}
