// What a segmenter's announcements lead to, and which are refused.
import exec { ScriptStep, Scripts }
import io
import tasks
import ../main { run_for, run_while, short_targets }
import ./helpers/log { logged }
import ./helpers/playlists { files_in, listing }
import ./helpers/segmenters { announcements, printed, script, starts, steady }

with main

test "each rendition gets its own segmenter and playlist, and they run at the same time" {
  script(steady(9), "hd")
  script([:sleep(1s)] + steady(9), "sd")
  run_for(3.7s, short_targets("-r hd=3000000 -r sd=800000"))

  expect Exec.calls.map(call => call.join(" ")) == ["cut hd ./live/hd 0 0", "cut sd ./live/sd 0 0"]
  expect listing("hd")
    == "part-2.ts part-3.ts segment-1.ts part-4.ts part-5.ts segment-2.ts part-6.ts part-7.ts"
  expect listing("sd")
    == "part-0.ts part-1.ts segment-0.ts part-2.ts part-3.ts segment-1.ts part-4.ts part-5.ts"
  expect files_in(io.read_text("live/index.m3u8")) == ["hd/playlist.m3u8", "sd/playlist.m3u8"]
}

test "a part isn't listed until its whole line has come, even if its file is there" {
  script([:stdout("part 0 0.5\r\npar"), :sleep(1s), :stdout("t 1 0.5\npart 2 0.5")])
  run_while(2s, short_targets(), () => {
    _ = tasks.sleep(500ms)
    Fs.files["live/hd/part-2.ts"] = []
  })

  expect listing() == "part-0.ts part-1.ts part-2.ts"
}

type Burst { bytes: BurstSize, is_followed_by_pause: Bool }
type BurstSize = Int where 1 <= it <= 60

// Every read from a fake child's pipe is a call of `Scripts.take`.
fn bytes_read() -> Int {
  Scripts.take.calls.sum(call => if call.result is some(:ok(count)) { count } else { 0 })
}

// Whether the announcement of everything that a playlist lists is in what has been read.
fn lists_only_announced(written: [u8], lines_read: Str) -> Bool {
  if not written.starts_with("#EXTM3U\n#EXT-X-VERSION") { return true }
  files = files_in(written.utf8_lossy())
  files[..files.size - 1].all(file => {
    announcement = file.trim_suffix(".ts").replace("-", " ")
    lines_read.contains("{announcement} 0.5\n") or lines_read.contains("{announcement}\n")
  })
}

test "an announcement is read before any playlist that lists it is written" (bursts: List<Burst>) {
  output = printed(announcements(parts: 8, cut: :half_seconds))

  // The output is cut anywhere, even inside a line.
  var steps = List<ScriptStep>(), sent = 0
  for burst in bursts {
    piece = output[sent..].first_bytes(burst.bytes)
    steps.push(:stdout(piece))
    sent += piece.size
    if burst.is_followed_by_pause { steps.push(:sleep(1ms)) }
  }

  script(steps + [:stdout(output[sent..])])
  run_for(2s, short_targets())

  expect before Disk.write_at(_, _, written) {
    lists_only_announced(written, output[..bytes_read()])
  }

  expect any Disk.write_at(_, _, written) returned _ { written.contains("segment-3.ts") }
}

test "a lone CR ends nothing on standard output" {
  script([:stdout("part 0 0.5\rpart 1 0.5\n")])
  run_for(1s, short_targets())
  expect logged("refused").size == 1 and listing() == "gap.ts part-1.ts"
}

test "a bad announcement restarts the segmenter, and nothing after it is used" {
  line = each("part 0 0.5", "part 2 0.5", "part 1 9", "part one", "segment 1")
  script([:stdout("part 0 0.5\n{line}\npart 1 0.5\n")])
  script([])
  run_for(3s, short_targets())
  expect starts() == ["0 0", "1 2"] and listing() == "part-0.ts gap.ts part-2.ts"
  expect logged("refused").size == 1
}

test "a segmenter whose clock has all but stopped can't make its playlist grow without end" {
  var lines = ""
  for number in 0..4000 { lines.add("part {number} 0.000001\n") }
  script([:stdout(lines)])
  script([])
  run_for(3s, short_targets())
  expect logged("refused").size == 1 and starts() == ["0 0", "1 2501"]
}
