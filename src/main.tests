// The command line and signals. The other tests of the whole packager are in tests/, by subject.
import exec { Script }
import unix
import ./log_writer { LogStream }
import ./tests/helpers/log { messages }
import ./tests/helpers/playlists { listing }
import ./tests/helpers/segmenters { script, script_silence, starts, steady }

with main

test "a wrong command line starts nothing" {
  options = each("", "-r hd", "-r hd=0", "-r ../hd=1", "-r hd=1 -r HD=2", "--rendition=-hd=1")
  expect run_command(1s, short_targets(options)) == 2 and Exec.calls.is_empty()
}

test "a window, a target or a stall limit that's out of range makes and starts nothing" {
  script_silence()
  option = each(
    "--window 0",
    "--part-target 500us",
    "--part-target 4001ms",
    "--segment-target 1500ms",
    "--segment-target 25h",
    "--stall-after 1s",
  )
  expect run_command(1s, defaults("-r a=1 {option}")) == 2
  expect not io.exists("live") and Exec.calls.is_empty()
}

test "those at the ends of their ranges run" {
  script_silence()
  option = each(
    "--window 1",
    "--part-target 1ms",
    "--part-target 4s",
    "--segment-target 24h",
    "--stall-after 1001ms",
  )
  run_for(1s, defaults("-r a=1 {option}"))
  expect starts("a") == ["0 0"]
}

test "a cap has to be a whole number from 1 up" {
  cap = each("0", "-5", "1.5", "2MB", "1e3", "")
  expect run_command(1s, short_targets("-r hd=1 --max-bytes {cap}")) == 2 and Exec.calls.is_empty()
}

test "SIGTERM stops the segmenters" {
  script(steady(9))
  Signals.after(1.2s, :term)
  _ = run_command(1m, short_targets())
  expect Exec.signals.has(:term) and Signals.exit_signal == :term
  expect listing() == "part-0.ts part-1.ts segment-0.ts part-2.ts"
}

test "SIGINT and SIGHUP stop the segmenter, change no file and log nothing" {
  signal = each(unix.SignalKind.int, :hup)
  script([:stdout("part 0 1\n")], "a")
  Signals.after(1s, signal)
  (files, _) = tasks.all(
    () => {
      _ = tasks.sleep(900ms)
      copy Fs.files
    },
    () => run_command(1m, defaults("-r a=1")),
  )

  expect Exec.signals.has(:term) and Signals.exit_signal == signal
  expect listing("a") == "part-0.ts part-1.ts" and Fs.files == files and messages() == ["started"]
}

test "stopping the packager logs no error, whatever it's in the middle of" {
  Exec.register("cut", Script { steps: steady(1), code: 1 })

  // By then it has started, published, marked a gap and restarted, unless one of those is held up.
  simulate(only: [:slow], () => run_for(2.1s, short_targets()))
  expect LogStream.write.calls.all(call => not call.args.lines.contains(`"level":"error"`))
}
