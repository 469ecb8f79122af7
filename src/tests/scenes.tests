// The whole packager on a simulated machine, with segmenters that write files and a player that
// keeps checking the rules.
import io
import tasks
import time
import server/scenarios { HostProcess, move_clock, read_file, start_command, wait }
import ../main
import ../media

const command =
  "--out live --segmenter cut -r hd=3000000 -r sd=800000 --stall-after 1500ms --segment-target 1s"

// Announces one part, then a burst of three segments, and then stalls with a part unannounced.
fn segmenter(_program: Str) -> u8 {
  write_segments() catch _ { return 1 }
  _ = tasks.sleep(forever)
  0
}

fn write_segments() {
  [_, folder, first_segment, first_part] = Env.args() else panic("a segmenter gets four arguments")
  var segment = first_segment.to_int() else panic("that's a number")
  var part = first_part.to_int() else panic("that's a number")
  for burst in [1, 3] {
    _ = tasks.sleep(300ms)
    var lines = ""
    for _ in 0..burst {
      io.save("{folder}/part-{part}.ts", "announced")
      io.save("{folder}/segment-{segment}.ts", "announced")
      lines.add("part {part} 0.5\nsegment {segment}\n")
      part += 1
      segment += 1
    }

    io.write_stdout(lines)
  }

  for unannounced in part..part + 2 { io.save("{folder}/part-{unannounced}.ts", "half") }
}

type Player {
  name: Text,
  window: Int,
  first_segment: Int = 0,
  hinted_part: Int = 0,
  hinted_segment: Int = 0,
  gaps: Set<Int> = Set(),
}

fn number_after(prefix: Str, text: Str) -> Int {
  rest = text.cut_text(prefix).1 else panic("the playlist has no {prefix}")
  rest[..rest.skip(0, digits)].to_int() else panic("there's no number after {prefix}")
}

const digits = ascii_set("0123456789")

fn Player.poll(edit self, is_packager_running: Bool) {
  text = read_file("live/{@name}/playlist.m3u8") else return
  first_segment = number_after("MEDIA-SEQUENCE:", text)
  var next_segment = first_segment
  for line in text.lines() {
    if line.starts_with("#EXT-X-PART:") {
      expect read_file("live/{@name}/part-{number_after("part-", line)}.ts") == "announced"
    } else if not line.starts_with("#") {
      if line == "gap.ts" {
        @gaps.add(next_segment)
      } else {
        expect line == "segment-{next_segment}.ts" and not @gaps.has(next_segment)
        expect read_file("live/{@name}/{line}") == "announced"
      }

      next_segment += 1
    }
  }

  expect next_segment - first_segment <= @window

  // A power failure can undo a save that was visible and not yet synced, which no program can
  // prevent. The older playlist has to be sound, and the next run has to get ahead of the newer
  // one.
  if not is_packager_running { return }
  hinted_part = number_after(`TYPE=PART,URI="part-`, text)
  expect hinted_part >= @hinted_part and next_segment >= @hinted_segment
  expect first_segment >= @first_segment
  @first_segment = first_segment
  @hinted_part = hinted_part
  @hinted_segment = next_segment
}

fn watch(edit players: [Player], packager: HostProcess, length: Duration) {
  for _ in 0..length.ms() / 100 {
    wait(100ms)
    for edit player in players { player.poll(packager.exit_code() is none) }
  }
}

// Has a player watch each rendition through a run with faults, a kill, and a run that has to make
// progress. Returns the players.
fn watch_two_runs(options: Str, window: Int) -> List<Player> {
  arguments = "{command} --window {window} {options}"
  var players = ["hd", "sd"].map(name => Player { name, window })
  first = simulate(() => {
    packager = start_command(arguments)
    watch(edit players, packager, 3s)
    packager
  })

  first.signal(:kill)
  watch(edit players, first, 100ms)
  before = players.map(player => (player.hinted_segment, player.gaps.size))

  second = start_command(arguments)
  watch(edit players, second, 3s)
  second.signal(:term)
  expect second.wait_for_exit(2s) == 143
  for i, player in players {
    expect player.hinted_segment >= before[i].0 + 6 and player.gaps.size > before[i].1
  }

  players
}

test "players see the rules kept through stalls, crashes and a failing disk" with scenarios {
  set_time_limit(120s)
  scenarios.run(main.main, autostart: false, other_programs: segmenter, () => {
    _ = watch_two_runs("", window: 1)
  })
}

test "a cap keeps the rules through crashes and a failing disk, and what went never comes back"
    with scenarios {
  set_time_limit(120s)
  scenarios.run(main.main, autostart: false, other_programs: segmenter, () => {
    // A segment and its part take 18 bytes, so the cap only has room for one.
    for player in watch_two_runs("--max-bytes 20", window: 4) {
      expect player.first_segment >= player.hinted_segment - 2
    }
  })
}

// A player that switches between the renditions, and so goes by their dates and reports.
type Switcher { dates: Map<(Text, Int), Moment> = Map(), reports: Int = 0 }

// A playlist's newest segment, and how many parts it has.
fn newest_in(text: Str) -> (Int, Int) {
  var segment = number_after("MEDIA-SEQUENCE:", text), parts = 0, newest = (-1, 0)
  for line in text.lines() {
    if line.starts_with("#EXT-X-PART:") {
      parts += 1
      newest = (segment, parts)
    } else if not line.starts_with("#") {
      newest = (segment, parts)
      segment += 1
      parts = 0
    }
  }

  newest
}

fn Switcher.poll(edit self, name: Str) {
  text = read_file("live/{name}/playlist.m3u8") else return
  var segment = number_after("MEDIA-SEQUENCE:", text), date: Moment? = none
  var previous_end = Moment.epoch()
  for line in text.lines() {
    if line.strip_prefix("#EXT-X-PROGRAM-DATE-TIME:") is some(printed) {
      begins = time.parse(printed) else panic("that's a date")
      expect begins >= previous_end and @dates.get_or_insert((name, segment), begins) == begins
      date = begins
    } else if line.starts_with("#EXT-X-PART:") {
      expect date is not none
    } else if line.strip_prefix("#EXTINF:") is some(length) {
      seconds = media.Seconds.read(length.trim_suffix(",")) else panic("that's a length")
      previous_end = (date.take() else panic("each segment has a date")) + seconds.units * 1us
      segment += 1
    } else if line.starts_with("#EXT-X-RENDITION-REPORT:") {
      other = read_file("live/{line.split('/').list()[1]}/playlist.m3u8") else panic("it was saved")
      parts = if line.contains("LAST-PART=") { number_after("LAST-PART=", line) + 1 } else { 0 }
      expect (number_after("LAST-MSN=", line), parts) <= newest_in(other)
      @reports += 1
    }
  }
}

fn Switcher.watch(edit self, length: Duration) {
  for _ in 0..length.ms() / 50 {
    wait(50ms)
    for name in ["hd", "sd"] { @poll(name) }
  }
}

test "dates and reports can be relied on through crashes, a failing disk and a clock that jumps"
    with scenarios {
  set_time_limit(120s)
  scenarios.run(main.main, autostart: false, other_programs: segmenter, () => {
    switchable = "{command} --window 4 --switchable"
    var player = Switcher {}
    first = simulate(() => {
      packager = start_command(switchable)
      player.watch(1s)
      move_clock(-1h)
      player.watch(2s)
      packager
    })

    first.signal(:kill)
    player.watch(100ms)
    before = (player.dates.size, player.reports)

    move_clock(2h)
    second = start_command(switchable)
    player.watch(3s)
    second.signal(:term)
    expect second.wait_for_exit(2s) == 143
    expect player.dates.size >= before.0 + 12 and player.reports > before.1
  })
}
