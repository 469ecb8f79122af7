// Telling the packager's own delays and pauses from a segmenter's stall.
import exec { ScriptStep }
import sim
import tasks
import ../main { defaults, run_held_up, run_while }
import ./helpers/log { logged, messages }
import ./helpers/playlists { listing }
import ./helpers/segmenters { announcements, in_real_time, script, starts }

with main

test "an announcement that's waiting while the packager is held up prevents a stall" {
  // The first line fills one read of 64 KB, and the deadline passes while it's being logged.
  script([:sleep(4s), :stdout("{"busy".pad_end(65_535, '.')}\n"), :stdout("part 0 0.5\n")])
  run_held_up(8s)

  expect Log.lines.count(line => line.contains("busy")) == 1
  expect starts() == ["0 0"] and listing() == "part-0.ts part-1.ts"
}

// The steps of a segmenter that prints the noise on standard error ten times a second for 25 s, and
// announces a part each second until it has made that many.
fn noisy(noise: Str, parts: Int) -> List<ScriptStep> {
  var second_of_noise = List<ScriptStep>()
  for _ in 0..10 { second_of_noise.append([:stderr(noise), :sleep(100ms)]) }

  // The first part comes at once, and the noise takes the place of each later wait.
  var steps = in_real_time(announcements(parts))[1..].flat_map(step => {
    if step is :sleep(_) { copy second_of_noise } else { [copy step] }
  })

  for _ in parts..=25 { steps.extend(second_of_noise) }
  steps
}

// Holds up every task, as SIGSTOP does.
fn pause(after: Duration, length: Duration) {
  _ = tasks.sleep(after)
  Sim.delay(length.ms())
}

test "a pause isn't taken for a stall, though the segmenter was waiting for its pipe" {
  sim.set_max_delay(0ms)
  script(noisy("{"x".repeat(99)}\n".repeat(100), parts: 20))
  run_while(15.2s, defaults(), () => pause(after: 1.2s, length: 6s))
  expect messages().filter(message => not message.contains("segmenter output")) == ["started"]
  expect listing().ends_with("segment-1.ts part-8.ts part-9.ts part-10.ts")
}

// For each tenth of a second. The most is more than a pipe holds.
fn any_noise() -> Text { "{"x".repeat(each(0, 10_000, 70_000))}\n" }

test "no pause restarts a sound segmenter, however much it prints" {
  sim.set_max_delay(0ms)
  script(noisy(any_noise(), parts: 25))
  after = each(50ms, 1.2s, 1.95s)

  // These end before, just before and after the time when a stall would be due.
  length = each(1s, 4s, 4.7s, 7s)
  run_while((after + length) * 2 + 6s, defaults(), () => {
    for _ in 0..2 { pause(after, length) }
  })

  expect starts() == ["0 0"] and logged("stalled").is_empty() and logged("gap").is_empty()
}

test "a real stall is noticed in time, however long the pause and however much is printed" {
  sim.set_max_delay(0ms)
  script(noisy(any_noise(), parts: 1))
  script([])
  after = each(50ms, 1.2s, 4.9s)
  length = each(0s, 1s, 6s, 1m)
  run_while(length + 5.1s + if length == 0s { 0s } else { after }, defaults(), () => {
    pause(after, length)
    if length == 0s {
      _ = tasks.sleep(4.99s - after)
      expect logged("stalled").is_empty()
      _ = tasks.sleep(20ms)
    } else {
      _ = tasks.sleep(5s)
    }

    expect logged("stalled").size == 1
    expect starts() == ["0 0", "1 2"] and listing() == "part-0.ts gap.ts part-2.ts"
  })
}
