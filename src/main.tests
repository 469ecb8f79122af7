// The command line and signals. The other tests of the whole packager are in tests/, by subject.
import exec { Script }
import ./log_writer { LogStream }
import ./tests/helpers/playlists { listing }
import ./tests/helpers/segmenters { script, steady }

with main

test "a wrong command line starts nothing" {
  options = each("", "-r hd", "-r hd=0", "-r ../hd=1", "-r hd=1 -r HD=2", "--rendition=-hd=1")
  expect run_command(1s, short_targets(options)) == 2 and Exec.calls.is_empty()
}

test "a cap has to be a whole number from 1 up" {
  cap = each("0", "-5", "1.5", "2MB", "1e3", "")
  expect run_command(1s, short_targets("-r hd=1 --max-bytes {cap}")) == 2 and Exec.calls.is_empty()
}

test "SIGTERM stops the segmenters" {
  script(steady(9))
  Signals.after(1.2s, :term)
  _ = run_command(1m, short_targets())
  expect Exec.signals.has(:term) and Signals.exit_signal == :term
  expect listing() == "part-0.ts part-1.ts segment-0.ts part-2.ts"
}

test "stopping the packager logs no error, whatever it's in the middle of" {
  Exec.register("cut", Script { steps: steady(1), code: 1 })

  // By then it has started, published, marked a gap and restarted, unless one of those is held up.
  simulate(only: [:slow], () => run_for(2.1s, short_targets()))
  expect LogStream.write.calls.all(call => not call.args.lines.contains(`"level":"error"`))
}
