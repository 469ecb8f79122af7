// How the rest of what a segmenter prints gets to the log, even a slow one.
import exec { ScriptStep }
import sim
import tasks
import ../log_writer { LogStream }
import ../main { run_for, run_held_up, run_while, short_targets }
import ./helpers/log { logged, messages, output_record, records }
import ./helpers/playlists { listing }
import ./helpers/segmenters { script, script_then_exit, steady }

with main

test "whatever else a segmenter prints goes to the log" {
  script([:stdout("hello\n{"x".repeat(70_000)}\npart 0 0.5\n"), :stderr("no audio\n")])
  run_for(1s, short_targets())
  expect listing() == "part-0.ts part-1.ts"
  expect logged("segmenter output").sorted() == [output_record("hello"), output_record("no audio")]
  expect logged("skipped a very long line from the segmenter").size == 1
}

test "the log cuts a segmenter's line after 1,000 bytes" {
  line = "x".repeat(1000)
  script([:stdout("{line}\n{line}y")])
  run_for(1s, short_targets())
  expect logged("segmenter output") == [output_record(line), output_record("{line}y")]
}

test "an error that follows progress lines is logged" {
  count = each(20, 1000)
  progress = List.filled_by(count, frame => "frame={frame}".pad_end(97, '.'))
  error = "Connection to the camera was lost"
  script_then_exit([:stderr("{progress.join("\r")}\r{error}\n")], code: 1)
  run_for(1.9s, short_targets())

  expect logged("segmenter output") == (progress + [error]).map(line => output_record(line))
  expect messages().filter(message => message != "segmenter output") == ["started", "exited", "gap"]
  expect messages().last_items(2) == ["exited", "gap"]
}

test "a line is logged at its CR, and an LF that comes later adds no line" {
  script([:stderr("one\r"), :sleep(1s), :stderr("\ntwo\r\n")])
  run_while(2s, short_targets(), () => {
    _ = tasks.sleep(500ms)
    expect logged("segmenter output") == [output_record("one")]
  })

  expect logged("segmenter output") == [output_record("one"), output_record("two")]
}

test "empty lines on standard error are logged, whichever way they end" {
  script_then_exit([:stderr("a\r\rb\n\nc\r\r\nd")])
  run_for(1s, short_targets())
  expect logged("segmenter output")
    == ["a", "", "b", "", "c", "", "d"].map(line => output_record(line))
}

test "the skip of a very long line on standard error stops at its CR" {
  script([:stderr("{"x".repeat(70_000)}\rafter\n")])
  run_for(1s, short_targets())
  expect logged("skipped a very long line from the segmenter").size == 1
  expect logged("segmenter output") == [output_record("after")]
}

test "a progress line that looks like an announcement lists nothing, and puts off no stall" {
  var steps = List<ScriptStep>()
  for _ in 0..10 {
    steps.append([:sleep(250ms), :stderr("part 0 0.5\r"), :sleep(250ms)])
  }

  script(steps)
  script([])
  run_while(2.2s, short_targets("-r hd=1 --stall-after 2s"), () => {
    _ = tasks.sleep(1.9s)
    expect logged("stalled").is_empty()
  })

  expect logged("segmenter output") == List.filled(4, output_record("part 0 0.5"))
  expect logged("stalled").size == 1 and listing() == "gap.ts part-1.ts"
}

table LineEnding | text: Str {
  lf             | "\n"
  cr             | "\r"
  cr_lf          | "\r\n"
}

// These are on either side of the log's cut, and of the skip.
table LineSize | bytes: Size {
  empty        | 0
  short        | 12
  whole        | 1000
  cut          | 1001
  longest      | 65_535
  too_long     | 65_536
}

type ErrorLine { size: LineSize, ending: LineEnding }
type ErrorLines = List<ErrorLine> where it.size <= 12

// The steps that print these pieces on standard error, with a pause after some of them.
fn print_with_pauses(pieces: [Text]) -> List<ScriptStep> {
  var steps = List<ScriptStep>()
  for piece in pieces {
    steps.push(:stderr(piece))
    if Sim.below(2) == 1 { steps.push(:sleep(50ms)) }
  }

  steps
}

test "each line on standard error gets a record, however it ends and wherever the pauses fall" (
  lines: ErrorLines,
) {
  var pieces = List<Text>(), expected = List<Text>()
  for number, line in lines {
    // There's no way to print this line, since its LF would be part of the ending before it.
    if line is ErrorLine { size: :empty, ending: :lf } and pieces.last() == "\r" { continue }

    text = "part {number} 0.5".pad_end(line.size.bytes).first_bytes(line.size.bytes)
    middle = Sim.below(text.size + 1)
    pieces.append([text[..middle], text[middle..]])
    for character in line.ending.text.chars { pieces.push("{character}") }
    expected.push(
      if line.size is :too_long {
        `"skipped a very long line from the segmenter","rendition":"hd"}`
      } else {
        "\"segmenter output\"{output_record(text)}"
      }
    )
  }

  script(print_with_pauses(pieces))
  run_while(4s, short_targets(), () => {
    // The segmenter is still running, so no line has waited for more output or for its end.
    _ = tasks.sleep(3.9s)
    expect records()[1..] == expected
  })

  expect records()[1..] == expected and listing() == "part-0.ts"
}

test "a stalled segmenter's last words are logged, even with no line ending" {
  script([:stderr("waiting for the camera...")])
  script([])
  run_for(6s, short_targets())
  expect logged("segmenter output") == [output_record("waiting for the camera...")]
}

test "an error that's printed just before a save fails is logged" {
  script([:sleep(1s), :stdout("busy\npart 0 0.5\n"), :sleep(1s), :stderr("No space left\n")])
  _ = tasks.all(
    () => {
      _ = tasks.sleep(500ms)
      Fs.free_bytes = 0
    },
    () => run_held_up(4s),
  )

  expect Log.lines.any(line => line.contains("can't publish"))
  expect Log.lines.count(line => line.contains("No space left")) == 1
}

type StopCause = exit | stall | refusal | failed_save | shutdown

test "what's on standard error by the time a segmenter is stopped is logged, whatever the cause" {
  cause = each(StopCause.all)
  announcement = match cause {
    :refusal => "part one\n"
    :failed_save => "part 0 0.5\n"
    :exit | :stall | :shutdown => ""
  }

  // The packager is held up from 4s to 6s, and the pause falls anywhere in the segmenter's words.
  words = "one\r\ntwo\rthree"
  pause_at = each(0..=words.size)
  steps: List<ScriptStep> = [
    :sleep(3s),
    :stderr(words[..pause_at]),
    :sleep(1s),
    :stdout("busy\n{announcement}"),
    :sleep(500ms),
    :stderr(words[pause_at..]),
  ]

  if cause is :exit { script_then_exit(steps) } else { script(steps) }
  script([])
  _ = tasks.all(
    () => {
      _ = tasks.sleep(1s)
      if cause is :failed_save { Fs.free_bytes = 0 }
    },
    () => run_held_up(if cause is :shutdown { 5s } else { 7s }),
  )

  output = Log.lines.filter_map(line => copy line.cut_text("segmenter output line=").1)
  expect output.filter(line => not line.contains("busy"))
    == ["one", "two", "three"].map(word => "\"{word}\" rendition=\"hd\"")
}

type Chatter { is_error: Bool, ends_line: Bool }
type Ending = exit | stall | shutdown

test "all that a segmenter prints is logged once, however it ends" (
  chatter: List<Chatter>,
  ending: Ending,
) {
  var steps = List<ScriptStep>(), output = "", errors = ""
  for at, piece in chatter {
    text = if piece.ends_line { "word{at}\n" } else { "word{at}" }
    steps.push(if piece.is_error { :stderr(text) } else { :stdout(text) })
    edit stream = if piece.is_error { errors } else { output }
    stream.add(text)
  }

  if ending is :exit { script_then_exit(steps) } else { script(steps) }
  script([])
  run_for(if ending is :stall { 6s } else { 1s }, short_targets())

  expected = (output.lines() + errors.lines()).map(line => output_record(line))
  expect logged("segmenter output").sorted() == expected.sorted()
}

// The steps of a segmenter that prints 500 lines of 1 KB, all at once, in each of these seconds.
fn flood(seconds: Int) -> List<ScriptStep> {
  lines = "{"x".repeat(999)}\n".repeat(500)
  var steps = List<ScriptStep>()
  for _ in 0..seconds {
    steps.append([each(ScriptStep.stdout(lines), :stderr(lines)), :sleep(1s)])
  }

  steps
}

test "a flood doesn't hold up another rendition, however slow the log is" {
  LogStream.time_per_write = each(40ms, forever)
  script(flood(2), "noisy")
  script(steady(9), "hd")
  began = Clock.monotonic()
  run_while(4s, short_targets("-r hd=1 -r noisy=1"), () => {
    _ = tasks.sleep(250ms)
    for hinted in 0..8 {
      expect listing().ends_with("part-{hinted}.ts")
      _ = tasks.sleep(500ms)
    }
  })

  // Nothing went by the call that blocks, and the log didn't keep the packager from ending.
  expect Log.lines.is_empty() and Clock.monotonic() - began < 5.5s
}

test "a slow log drops only the flood, and says how much" {
  LogStream.time_per_write = 20ms
  script(flood(1) + [:stdout("part one\n")], "noisy")
  script([], "noisy")
  script([:sleep(100ms), :stderr("no audio\n")] + steady(9), "hd")
  run_for(4s, short_targets("-r hd=1 -r noisy=1"))

  output = logged("segmenter output")
  expect output.has(output_record("no audio"))
  expect ["refused", "gap", "restarted"].all(message => logged(message).size == 1)

  dropped = logged("dropped segmenter output").sum(record => {
    count = record.cut_text(`"rendition":"noisy","lines":`).1 else panic("it's noisy's")
    count.trim_suffix("}").to_int() else panic("that's a number")
  })

  expect dropped > 0 and output.count(record => record.contains("noisy")) + dropped == 500
}

test "a log that keeps up gets all of a burst" {
  sim.set_max_delay(0ms)
  lines = "x\n".repeat(5000)
  script([each(ScriptStep.stdout(lines), :stderr(lines))])
  run_for(1s, short_targets())
  expect logged("segmenter output").size == 5000
}
