import ./samples { add_segments, tell, window_after }

test "a segment is as long as its parts" {
  window = window_after(["part 0 0.5", "part 1 0.25", "segment 0", "part 2 0.5"])
  expect window.segments == [Segment { number: 0, length: 0.75 }]
  expect window.parts.map(part => (part.number, part.segment)) == [(0, 0), (1, 0), (2, 1)]
  expect window.next_part == 3 and window.next_segment == 1
}

test "the window keeps the newest segments" {
  var window = window_after([])
  add_segments(edit window, 5)
  expect window.segments.map(segment => segment.number) == [3, 4]
  expect window.parts.map(part => part.number) == [6, 7, 8, 9]
}

test "only the newest three whole segments keep their parts" {
  var window = window_after([], capacity: 6)
  add_segments(edit window, 5)
  expect window.segments.size == 5
  expect window.parts.map(part => part.segment) == [2, 2, 3, 3, 4, 4]
}

test "a repeated or skipped number is refused" {
  line = each("part 1 0.5", "part 3 0.5", "segment 0", "segment 2")
  expect window_after(["part 0 0.5", "segment 0", "part 1 0.5", line]) fails Refusal.wrong_number
}

test "a part has to fit the part target" {
  length = each("0", "-0.5", "0.500001", "9000000000000")
  expect window_after(["part 0 {length}"]) fails Refusal.bad_part_length
}

test "a segment's length has to round to at most the segment target" {
  var window = window_after(["part 0 0.5", "part 1 0.5", "part 2 0.5", "part 3 0.5"])
  expect tell(edit window, "part 4 0.5") fails Refusal.long_segment
  tell(edit window, "part 4 0.499999")
  tell(edit window, "segment 0")
  expect window.segments[0].length == 2.499999
}

test "a segment needs a part" {
  expect window_after(["part 0 0.5", "segment 0", "segment 1"]) fails Refusal.empty_segment
}
