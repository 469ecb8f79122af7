// Writes the media files that a fake segmenter announces, and looks at the stream after each.
// That takes exact timing, so the runs here turn off the simulator's delays for the rest of a test.
import exec { ScriptStep }
import io
import sim
import tasks
import ../../main { defaults, run_for, run_while }
import ./log { logged }
import ./playlists { listing, playlist_of }
import ./segmenters { announcements, script }

with main

pub fn put_file(path: Str, bytes: Size) { Fs.files["live/{path}"] = List.filled(bytes, u8(0)) }

// Has the rendition's next segmenter announce these at 0.5 s, 1.5 s and so on.
pub fn script_lines(lines: [Text], name: Str = "hd") {
  script(
    lines.flat_map(line => [ScriptStep.sleep(500ms), :stdout("{line}\n"), :sleep(500ms)]),
    name,
  )
}

// How things stood just after an announcement.
pub data Seen { playlist: Text, listing: Text, on_disk: List<Text>, trims: List<Text> }

pub fn look(name: Str = "hd") -> Seen {
  Seen {
    playlist: playlist_of(name),
    listing: listing(name),
    on_disk: io.list_names("live/{name}").filter(file => file.ends_with(".ts")),
    trims: logged("trimmed"),
  }
}

pub fn Seen.sequences(self) -> List<Text> {
  @playlist.lines().filter_map(line => copy line.cut_text("-SEQUENCE:").1)
}

// Writes each file just before `script_lines` announces it, and looks just after.
pub fn write_and_watch(lines: [Text], name: Str = "hd", part_bytes: Size = 100) -> Map<Text, Seen> {
  var seen = Map<Text, Seen>()
  for line in lines {
    [kind, number, ..] = line.words().list() else panic("that's an announcement")
    _ = tasks.sleep(250ms)
    put_file("{name}/{kind}-{number}.ts", if kind == "part" { part_bytes } else { part_bytes * 4 })
    _ = tasks.sleep(500ms)
    seen["{kind} {number}"] = look(name)
    _ = tasks.sleep(250ms)
  }

  seen
}

// Runs the packager until hd's segmenter has written and announced these.
pub fn run_through(lines: [Text], options: Str) -> Map<Text, Seen> {
  sim.set_max_delay(0ms)
  script_lines(lines)
  run_while(1s * lines.size, defaults("-r hd=1 {options}"), () => write_and_watch(lines))
}

// Leaves a stream in live/a and in live/b, each of this many whole segments.
pub fn leave_two_streams(segments: Int = 6) {
  sim.set_max_delay(0ms)
  lines = announcements(parts: 4 * segments)
  for name in ["a", "b"] { script_lines(lines, name) }
  _ = tasks.all(
    () => write_and_watch(lines, "a"),
    () => write_and_watch(lines, "b"),
    () => run_for(1s * lines.size, defaults("-r a=1 -r b=1")),
  )
}
