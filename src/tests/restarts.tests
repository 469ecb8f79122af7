// Restarting a segmenter that stalls or exits, or whose playlist can't be saved.
import exec { Script, ScriptStep }
import tasks
import ../main { defaults, run_command, run_for, run_while, short_targets }
import ./helpers/log { logged, messages, output_record }
import ./helpers/playlists { listing }
import ./helpers/segmenters { script, script_then_exit, starts, steady }

with main

test "a stalled segmenter is restarted after a gap, and the other rendition carries on" {
  script(steady(1) + [:stdout("part 2 0.5\n")], "hd")
  script(steady(9, first_segment: 2, first_part: 4), "hd")
  script(steady(9), "sd")
  run_for(7.2s, short_targets("-r hd=3000000 -r sd=800000"))

  expect starts("hd") == ["0 0", "2 4"] and starts("sd") == ["0 0"]
  expect listing("hd") == "part-2.ts gap.ts part-4.ts part-5.ts segment-2.ts part-6.ts"
  expect listing("sd").ends_with("segment-6.ts part-14.ts")
  expect logged("stalled") == [`,"silent_ms":5000,"rendition":"hd"}`]
  expect logged("gap") == [`,"segment":1,"rendition":"hd"}`]
  expect logged("restarted") == [`,"segment":2,"part":4,"restarts":1,"rendition":"hd"}`]
}

test "a segmenter that's slow but within the limit isn't restarted" {
  script([:sleep(4.9s), :stdout("part 0 0.5\n"), :sleep(4.9s), :stdout("segment 0\n")])
  run_for(14s, short_targets())
  expect starts() == ["0 0"]
}

test "chatter doesn't hide a stall, and nor does ignoring SIGTERM prolong one" {
  var steps = List<ScriptStep>()
  for _ in 0..60 {
    steps.append([:stdout("busy\n"), :stderr("part 0 0.5\n"), :sleep(300ms)])
  }

  Exec.register("cut", Script { steps, ignores_signals: true })
  run_for(6.5s, short_targets())
  expect starts() == ["0 0", "1 1"] and Exec.signals.has(:kill)
}

test "the hint skips parts that a stalled segmenter wrote and never announced" {
  script([:stdout("part 0 0.5\n")])
  script([])
  run_while(6s, short_targets(), () => {
    _ = tasks.sleep(1s)
    for number in 0..4 { Fs.files["live/hd/part-{number}.ts"] = [] }
  })

  expect starts() == ["0 0", "1 4"] and listing() == "part-0.ts gap.ts part-4.ts"
}

test "a segmenter that exits is restarted, and its unfinished line isn't used" {
  code = each(0, 3)
  script_then_exit([:stdout("part 0 0.5\npart 1 0.5"), :stderr("bye")], code: code)
  script([])
  run_for(3s, short_targets())
  expect starts() == ["0 0", "1 2"] and listing() == "part-0.ts gap.ts part-2.ts"
  expect logged("exited") == [",\"status\":\"exit code {code}\",\"rendition\":\"hd\"}"]
  expect logged("segmenter output") == [output_record("part 1 0.5"), output_record("bye")]
}

test "a segmenter that's killed is restarted, and the log names the signal" {
  script_then_exit([:stdout("part 0 1\n"), :sleep(1s)], "a")
  Exec.wait.answer_next(:killed(9))
  script([], "a")
  run_for(5s, defaults("-r a=1"))
  expect messages() == ["started", "exited", "gap", "restarted"] and starts("a") == ["0 0", "1 2"]
  expect logged("exited") == [`,"status":"signal 9","rendition":"a"}`]
}

test "a segmenter that keeps failing adds one gap for each segment target" {
  Exec.register("cut", Script { code: 1 })
  run_for(7s, short_targets())
  expect starts() == ["0 0", "1 1", "2 2", "3 3"] and listing() == "gap.ts gap.ts part-4.ts"
}

test "a restart that fails is tried again" {
  script([])
  Exec.register_once("cut", Script { runnable: false }, ["hd"])
  script([:stdout("part 2 0.5\n")])
  run_for(8s, short_targets())
  expect listing() == "gap.ts gap.ts part-2.ts part-3.ts"
  expect logged("can't restart the segmenter").size == 1
}

test "a segmenter that can't be started ends the packager" {
  Exec.register("cut", Script { runnable: false })
  expect run_command(1m, short_targets()) == 1 and logged("can't start the segmenter").size == 1
}

test "while the playlist can't be saved, the segmenter is stopped and the hinted segment is held" {
  script([:stdout("part 0 0.5\n"), :sleep(1s), :stdout("segment 0\npart 1 0.5\nsegment 1\n")])
  script([])
  run_while(12s, short_targets(), () => {
    _ = tasks.sleep(500ms)
    for name in ["part-0.ts", "segment-0.ts"] { Fs.files["live/hd/{name}"] = [] }
    Fs.free_bytes = 0

    _ = tasks.sleep(9s)
    expect starts() == ["0 0"] and Exec.signals.has(:term)
    expect listing() == "part-0.ts part-1.ts" and Fs.files.has("live/hd/segment-0.ts")
    Fs.free_bytes = 1 << 20
  })

  expect starts() == ["0 0", "3 3"] and listing() == "part-1.ts segment-1.ts gap.ts part-3.ts"
  expect not Fs.files.has("live/hd/segment-0.ts") and not logged("can't publish").is_empty()
}
