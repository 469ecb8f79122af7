// Keeping each rendition in a folder of its own, whatever is linked, moved or removed, and
// whichever other packager is running.
import exec { Script }
import file_details
import io
import sim
import system
import tasks
import ../main { defaults, run_command, run_for, run_while, short_targets }
import ./helpers/log { logged, messages, records }
import ./helpers/media_files { put_file, script_lines, write_and_watch }
import ./helpers/playlists { listing }
import ./helpers/segmenters {
  announcements, in_real_time, script, script_silence, script_then_exit, starts, steady,
}

with main

test "two renditions can't share a folder through a link" {
  for name in ["hd", "720p"] { script(steady(9), name) }
  io.make_folders("live/720p")
  file_details.make_symlink("720p", "live/hd")
  expect run_command(1s, short_targets("-r 720p=1 -r hd=1")) == 1 and Exec.calls.is_empty()
}

test "the log names two renditions that share a folder in the command line's order" {
  script_silence()
  io.make_folders("live/a")
  file_details.make_symlink("a", "live/b")
  (first, second) = each(("a", "b"), ("b", "a"))
  expect run_command(1s, defaults("-r {first}=1 -r {second}=1")) == 1
  expect records()
    == ["\"two renditions share a folder\",\"first\":\"{first}\",\"second\":\"{second}\"}"]
}

test "a plain file can't be a rendition's folder" {
  script_silence()
  io.make_folders("live/a")
  io.save("live/b", "")
  expect run_command(1s, defaults(each("-r a=1 -r b=1", "-r b=1 -r a=1"))) == 1
  expect messages() == ["can't use the folder"]
}

test "the packager starts just if each rendition's name leads to a folder of its own" {
  script_silence()
  for name in ["x", "y"] { io.make_folders("live/{name}") }

  // Where the names b and c lead. The packager makes a, b and c if they're missing.
  b = each("b", "a", "x")
  c = each("c", "a", "b", "x", "y")
  if b != "b" { file_details.make_symlink(system.any_path(b), "live/b") }
  if c != "c" { file_details.make_symlink(system.any_path(c), "live/c") }

  exit_code = run_command(1s, short_targets("-r a=1 -r b=1 -r c=1"))
  if Set.of(["a", b, if c == "b" { b } else { c }]).size == 3 {
    expect exit_code == 0 and Exec.calls.size == 3
  } else {
    expect exit_code == 1 and Exec.calls.is_empty() and not io.exists("live/a/playlist.m3u8")
  }
}

test "two packagers can't share a folder" {
  script(steady(9))
  second_code = run_while(2s, short_targets(), () => {
    _ = tasks.sleep(1s)
    run_command(1s, short_targets())
  })

  expect second_code == 1 and Exec.calls.size == 1
}

const inner_packager = "--out live/ch2 --segmenter cut -r a=1"

// Starts the second packager 3 s after the first, which has to be undisturbed, and returns the
// second's exit code.
fn run_side_by_side(first: Str, second: Str) -> u8 {
  script_silence()
  second_code = run_while(4.5s, first, () => {
    _ = tasks.sleep(3s)
    (files, starts_before) = (copy Fs.files, Exec.calls.size)
    code = run_command(1s, second)
    expect files.all((path, contents) => Fs.files.get(path) == contents)
    if code != 0 {
      expect Fs.files == files and Exec.calls.size == starts_before
    }

    code
  })

  expect logged("gap").is_empty()
  second_code
}

test "two packagers can't share a rendition's folder through a link" {
  io.make_folders("live/ch2/a")
  file_details.make_symlink("ch2/a", "live/b")
  outer_packager = "--out live --segmenter cut -r b=1"
  (first, second) = each((inner_packager, outer_packager), (outer_packager, inner_packager))

  expect run_side_by_side(first, second) == 1
  expect logged("another packager is using the folder").size == 1
  run_for(1s, second)
}

test "a second packager runs just if it shares no folder with the first" {
  for name in ["x", "y"] { io.make_folders("live/ch2/{name}") }

  // Where each packager's rendition leads.
  a = each("ch2/a", "ch2/x", "ch2")
  b = each("b", "ch2/a", "ch2/x", "ch2/y", "ch2", ".")
  if a == "ch2/a" {
    io.make_folders("live/ch2/a")
  } else {
    file_details.make_symlink(if a == "ch2" { "." } else { "x" }, "live/ch2/a")
  }

  if b != "b" { file_details.make_symlink(system.any_path(b), "live/b") }

  outer_packager = "--out live --segmenter cut -r c=1 -r b=1"
  (first, second) = each((inner_packager, outer_packager), (outer_packager, inner_packager))
  is_shared = b == a or b == "ch2/a" or b == "ch2"
  expect run_side_by_side(first, second) == if is_shared { 1 } else { 0 }
  expect logged("another packager is using the folder").size == if is_shared { 1 } else { 0 }
}

test "a packager whose folder was removed stays out of the next one's" {
  for _ in 0..3 { script(steady(20)) }
  run_while(9s, short_targets(), () => {
    _ = tasks.sleep(3.2s)
    io.remove_tree("live")
    run_while(2s, short_targets(), () => {
      _ = tasks.sleep(400ms)
      expect listing() == "part-0.ts"
    })
  })

  expect logged("can't publish").any(record => record.contains("has been replaced"))
}

type Replacement = remove | move | relink
type Tenths = Int where 1 <= it <= 70

test "a packager has its folder to itself, whatever became of the one that had that name" (
  replacement: Replacement,
  replaced_after: Tenths,
  started_after: Tenths,
  first_segments: Tenths,  // The first packager's segmenter may be running, stalled or restarted.
) {
  script(steady(first_segments), "hd")
  script_silence()
  for name in ["disk1", "disk2"] { io.make_folders("./{name}") }
  if replacement is :relink { file_details.make_symlink("disk1", "live") }

  run_while(22s, short_targets(), () => {
    _ = tasks.sleep(100ms * replaced_after)
    match replacement {
      :remove => io.remove_tree("live")
      :move => io.rename("live", "yesterday")
      :relink => {
        io.remove("live")
        file_details.make_symlink("disk2", "live")
      }
    }

    _ = tasks.sleep(100ms * started_after)
    run_while(7.5s, short_targets("-r hd=1 --stall-after 1m"), () => {
      // The second packager hears nothing from its segmenter, so nothing may change.
      _ = tasks.sleep(100ms)
      Fs.files["{if replacement is :relink { "disk2" } else { "live" }}/hd/part-0.ts"] = []
      saved = io.read("live/hd/window.json")
      for _ in 0..70 {
        expect listing() == "part-0.ts" and io.exists("live/hd/part-0.ts")
        expect io.read("live/hd/window.json") == saved
        _ = tasks.sleep(100ms)
      }
    })
  })
}

fn link_hd_to(target: Path) {
  io.remove_tree("live/hd")
  file_details.make_symlink(target, "live/hd")
}

test "a rendition that's linked to another's folder leaves it alone, and waits for its own" {
  sim.set_max_delay(0ms)
  lines = announcements(parts: 20)
  script_lines(lines, "sd")
  undisturbed = run_while(25s, defaults("-r sd=1"), () => write_and_watch(lines, "sd"))
  io.remove_tree("live")

  Exec.register("cut", Script { code: 1 }, ["hd"])
  script_lines(lines, "sd")
  (seen, _, _) = tasks.all(
    () => write_and_watch(lines, "sd"),
    () => {
      _ = tasks.sleep(10.7s)
      link_hd_to("sd")
      _ = tasks.sleep(12s)
      expect starts("hd") == ["0 0", "1 1", "2 2"]
      io.remove("live/hd")
      io.make_folders("live/hd")
    },
    () => run_for(25s, defaults("-r hd=2 -r sd=1")),
  )

  expect seen == undisturbed and messages(about: "sd") == ["started", "started"]

  // One is for the start that was due at 12 s, and the rest are for a save each second from then.
  expect logged("can't publish")
    == List.filled(12, `,"error":"the folder is also rendition sd's","rendition":"hd"}`)
  expect starts("hd")[3..] == ["4 4"] and listing("hd").ends_with("gap.ts part-5.ts")
}

// Where hd's name comes to lead. The last is another packager's.
type LinkTarget = sd | sd_once_replaced | other_packagers_sd

test "a rendition stays out of another's folder, whatever it's doing when the link is made" (
  target: LinkTarget,
  linked_after: Tenths,
  first_segments: Tenths,  // Its segmenter may be running, stalled or restarted.
  does_exit: Bool,
  has_options: Bool,
) {
  sim.set_max_delay(0ms)
  steps = steady(first_segments / 10)
  if does_exit { script_then_exit(steps) } else { script(steps) }
  Exec.register("cut", Script { code: 1 }, ["hd"])

  // Nothing is announced for sd, and its stall would come after the test, so nothing may change.
  Exec.register("cut", Script { steps: [:sleep(24h)] }, ["sd"])
  is_apart = target is :other_packagers_sd
  theirs = if is_apart { "live/ch2/sd" } else { "live/sd" }
  options = "--stall-after 17s {if has_options { "--switchable --max-bytes 1" } else { "" }}"

  _ = tasks.all(
    () => {
      _ = tasks.sleep(100ms * linked_after + 50ms)
      if target is :sd_once_replaced { io.remove_tree("live/sd") }
      for name in ["part-0.ts", "segment-0.ts", "part-900.ts"] { Fs.files["{theirs}/{name}"] = [1] }
      link_hd_to(if is_apart { "ch2/sd" } else { "sd" })

      (files, starts_before) = (copy Fs.files, starts().size)
      _ = tasks.sleep(8s)
      expect Fs.files == files and starts().size == starts_before

      io.remove("live/hd")
      io.make_folders("live/hd")
    },
    () => run_command(
      16.5s,
      short_targets("-r hd=1 {if is_apart { "" } else { "-r sd=1" }} {options}"),
    ),
    () => {
      _ = tasks.sleep(20ms)
      if is_apart {
        run_for(16s, "--out live/ch2 --segmenter cut -r sd=1 {options}")
      }
    },
  )

  expect messages(about: "sd") == ["started"] and logged("can't measure the folder").is_empty()
}

test "a rendition whose folder is removed waits until it's made again" {
  sim.set_max_delay(0ms)
  script(in_real_time(announcements(parts: 2)), "a")
  script([], "a")
  run_while(6.5s, defaults("-r a=1"), () => {
    _ = tasks.sleep(1.5s)
    io.remove_tree("live/a")
    _ = tasks.sleep(400ms)
    expect messages() == ["started"]

    _ = tasks.sleep(3.6s)
    expect messages() == ["started", "can't publish", "gap"] + List<Text>.filled(4, "can't publish")
    expect not io.exists("live/a") and starts("a") == ["0 0"]
    io.make_folders("live/a")
  })

  expect listing("a") == "part-0.ts part-1.ts gap.ts part-3.ts" and starts("a") == ["0 0", "1 3"]
}

test "a new, empty folder is used at once, and one with another stream only after a gap" {
  script(steady(9))
  script([])
  has_stream = each(false, true)
  run_while(3.2s, short_targets(), () => {
    _ = tasks.sleep(700ms)
    io.rename("live/hd", "live/old")
    io.make_folders("live/hd")
    if has_stream {
      for name in ["window.json", "part-7.ts"] { put_file("hd/{name}", 1) }
    }
  })

  expect starts() == if has_stream { ["0 0", "2 8"] } else { ["0 0"] }
  expect listing().ends_with(if has_stream { "gap.ts part-8.ts" } else { "segment-2.ts part-6.ts" })

  replaced = `,"error":"the rendition's folder has been replaced by another","rendition":"hd"}`
  expect logged("can't publish") == if has_stream { [replaced] } else { [] }
}

test "two renditions whose folders are swapped both carry on after a gap" {
  for name in ["a", "b"] {
    script(steady(9), name)
    script([], name)
  }

  run_while(4s, short_targets("-r a=1 -r b=1"), () => {
    _ = tasks.sleep(700ms)
    for (from, to) in [("a", "x"), ("b", "a"), ("x", "b")] { io.rename("live/{from}", "live/{to}") }
  })

  for name in ["a", "b"] {
    expect starts(name).size == 2 and listing(name).contains("gap.ts")
  }
}
