// Tells the fake segmenters what to do, and finds out how they were started.
import exec { Script, ScriptStep }
import ../../main
import ../../media

with main

// Has the rendition's next segmenter take these steps, and then hang.
pub fn script(steps: List<ScriptStep>, name: Str = "hd") {
  script_then_exit(steps + [:sleep(24h)], name)
}

pub fn script_then_exit(steps: List<ScriptStep>, name: Str = "hd", code: Int = 0) {
  Exec.register_once("cut", Script { steps, code }, [name])
}

// Has every segmenter that has no other script hang without a word.
pub fn script_silence() { Exec.register("cut", Script { steps: [:sleep(24h)] }) }

// The numbers that each of the rendition's segmenters was told to start from.
pub fn starts(name: Str = "hd") -> List<Text> {
  Exec.calls.filter(call => call[1] == name).map(call => call[3..].join(" "))
}

// How a segmenter cuts its stream. These fit `defaults` and `short_targets`.
pub table Cut  | part_length: Str | parts_per_segment: Int {
  seconds      | "1"              | 4
  half_seconds | "0.5"            | 2
}

// The lines of a sound segmenter that makes this many parts, and each segment that they fill.
pub fn announcements(
  parts: Int,
  cut: Cut = :seconds,
  first_segment: Int = 0,
  first_part: Int = 0,
) -> List<Text> {
  var lines = List<Text>()
  for i in 0..parts {
    lines.push("part {first_part + i} {cut.part_length}")
    if (i + 1) % cut.parts_per_segment == 0 {
      lines.push("segment {first_segment + i / cut.parts_per_segment}")
    }
  }

  lines
}

pub fn printed(lines: [Text]) -> Text { lines.map(line => "{line}\n").join("") }

// The steps of a segmenter that takes as long over each part as that part lasts.
pub fn in_real_time(lines: [Text]) -> List<ScriptStep> {
  var steps = List<ScriptStep>()
  for line in lines {
    if media.parse_announcement(line) is some(:part(_, length, _)) {
      steps.push(:sleep(length.units * 1us))
    }

    steps.push(:stdout("{line}\n"))
  }

  steps
}

// The steps of a sound segmenter for `short_targets`, which makes a segment each second.
pub fn steady(segments: Int, first_segment: Int = 0, first_part: Int = 0) -> List<ScriptStep> {
  in_real_time(announcements(2 * segments, :half_seconds, first_segment, first_part))
}
