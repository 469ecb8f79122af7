// Builds windows for the other tests.
import ./dates { Date }
import ./media
import ./window { Capacity, Limits, Window }

// 2027-01-07T12:00:00.000Z
pub const noon: Date = 1_799_323_200

// A window of half-second parts and two-second segments, which has been told these lines.
pub fn window_after(lines: [Str], capacity: Capacity = 2) -> Window {
  var window = Window.new(Limits { capacity, part_target: 0.5, segment_target: 2 })
  for line in lines { tell(edit window, line) }
  window
}

pub fn tell(edit window: Window, line: Str, read_at: Date = noon) {
  window.add(media.parse_announcement(line) else panic("that's an announcement"), read_at)
}

// Announces this many segments of two parts each.
pub fn add_segments(edit window: Window, count: Int) {
  for _ in 0..count {
    for _ in 0..2 { tell(edit window, "part {window.next_part} 0.5") }
    tell(edit window, "segment {window.next_segment}")
  }
}

// Marks an outage that ends at noon.
pub fn add_gap(edit window: Window) { window.mark_gap(noon, noon) }
