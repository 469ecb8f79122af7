// These tests run the real main with a fake disk, scripted segmenters and simulated time.
import clock { FakeRandom }
import exec { FakeExec, FakeStreams, Script, ScriptStep, Scripts }
import json
import net
import sockets { FakeSignals }
import system { Disks, FakeDisk, FakeEnv, FakeLog }

const usual = "--out live --segmenter cut --window 2 --part-target 500ms --segment-target 2s"

with Env = FakeEnv { vars: Map(), arguments: [] },
  Fs, Disk, Disks, FileInfo, FileControl = FakeDisk.new(),
  Exec, Scripts = FakeExec.new(),
  Net = FakeStreams.new(),
  Signals = FakeSignals.new(),
  Random = FakeRandom.new(),
  Log = FakeLog.new()

// Runs the packager for that long, and returns its exit code.
fn run_for(time: Duration, options: Str = "-r hd=3000000") -> u8 {
  Env.arguments = "{usual} {options}".words().map(word => copy word)
  tasks.cancel_when(() => main(), () => { _ = tasks.sleep(time) })
}

// Has the rendition's next segmenter take these steps, and then hang.
fn script(steps: List<ScriptStep>, name: Str = "hd") {
  Exec.register_once("cut", Script { steps: steps + [:sleep(24h)] }, [name])
}

// The steps of a segmenter that takes half a second over each part, with two in each segment.
fn steady(segments: Int, first_segment: Int = 0, first_part: Int = 0) -> List<ScriptStep> {
  var steps = List<ScriptStep>()
  for i in 0..segments {
    for j in 0..2 {
      steps.append([:sleep(500ms), :stdout("part {first_part + 2 * i + j} 0.5\n")])
    }

    steps.push(:stdout("segment {first_segment + i}\n"))
  }

  steps
}

// The files that a playlist names, in order, so the hinted part is last.
fn files_in(playlist_text: Str) -> List<Text> {
  playlist_text.lines().filter_map(line => {
    copy if line.starts_with("#") { line.split('"').get(1) } else { line }
  })
}

fn listing(name: Str = "hd") -> Text {
  files_in(io.read_text("live/{name}/playlist.m3u8")).join(" ")
}

// The log's records with that message, without their time, level and message.
fn logged(message: Str) -> List<Text> {
  Log.lines.filter_map(line => copy line.cut_text("\"msg\":{json.quote(message)}").1)
}

test "each rendition gets its own segmenter and playlist, and they run at the same time" {
  script(steady(9), "hd")
  script([:sleep(1s)] + steady(9), "sd")
  expect run_for(3.7s, "-r hd=3000000 -r sd=800000") == 0

  expect Exec.calls.map(call => call.join(" ")) == ["cut hd ./live/hd 0 0", "cut sd ./live/sd 0 0"]
  expect listing("hd")
    == "part-2.ts part-3.ts segment-1.ts part-4.ts part-5.ts segment-2.ts part-6.ts part-7.ts"
  expect listing("sd")
    == "part-0.ts part-1.ts segment-0.ts part-2.ts part-3.ts segment-1.ts part-4.ts part-5.ts"
  expect files_in(io.read_text("live/index.m3u8")) == ["hd/playlist.m3u8", "sd/playlist.m3u8"]
}

test "a part isn't listed until its whole line has come, even if its file is there" {
  script([:stdout("part 0 0.5\r\npar"), :sleep(1s), :stdout("t 1 0.5\npart 2 0.5")])
  _ = tasks.all(
    () => run_for(2s),
    () => {
      _ = tasks.sleep(500ms)
      Fs.files["live/hd/part-2.ts"] = []
    },
  )
  expect listing() == "part-0.ts part-1.ts part-2.ts"
}

test "whatever else a segmenter prints goes to the log" {
  script([:stdout("hello\n{"x".repeat(70_000)}\npart 0 0.5\n"), :stderr("no audio\n")])
  _ = run_for(1s)
  expect listing() == "part-0.ts part-1.ts"
  expect logged("segmenter output").sorted()
    == [`,"line":"hello","rendition":"hd"}`, `,"line":"no audio","rendition":"hd"}`]
  expect logged("skipped a very long line from the segmenter").size == 1
}

test "SIGTERM stops the segmenters" {
  script(steady(9))
  Signals.after(1.2s, :term)
  _ = run_for(1m)
  expect Exec.signals.has(:term) and Signals.exit_signal == :term
  expect listing() == "part-0.ts part-1.ts segment-0.ts part-2.ts"
}

test "a segmenter that can't be started ends the packager" {
  Exec.register("cut", Script { runnable: false })
  expect run_for(1m) == 1 and logged("can't start the segmenter").size == 1
}

test "two packagers can't share a folder" {
  script(steady(9))
  expect tasks.all(
    () => run_for(2s),
    () => {
      _ = tasks.sleep(1s)
      run_for(1s)
    },
  ) == (0, 1)
  expect Exec.calls.size == 1
}

test "a wrong command line starts nothing" {
  options = each("", "-r hd", "-r hd=0", "-r ../hd=1", "-r hd=1 -r HD=2", "--rendition=-hd=1")
  expect run_for(1s, options) == 2 and Exec.calls.is_empty()
}
