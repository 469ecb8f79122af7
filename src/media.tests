test "announcements are read" {
  expect parse_announcement("part 7 0.5") == :part(7, 0.5, false)
  expect parse_announcement("part 0 1 independent") == :part(0, 1, true)
  expect parse_announcement(" part\t7  0.33333333333 ") == :part(7, 0.333333, false)
  expect parse_announcement("segment 12") == :segment(12)
}

test "other lines aren't announcements" {
  expect parse_announcement(each("", "frame=25 fps=25", "parts 1 0.5", "a segment 3")) is none
}

test "a damaged announcement is garbled" {
  line = each(
    "part",
    "part 7",
    "part -7 0.5",
    "part 7 soon",
    "part 7 nan",
    "part 7 1e300",
    "part 7 0.5 maybe",
    "part 99999999999999999999 0.5",
    "segment",
    "segment 1.5",
    "segment 1 2",
  )
  expect parse_announcement(line) fails Garbled {}
}

test "a file's name reads back" (number: Size) {
  file = each(MediaFile.part(number), MediaFile.segment(number))
  expect MediaFile.of_name(file.name()) == file
}

test "other names aren't media files" {
  name = each("playlist.m3u8", "part-1.ts.tmp", "part-01.ts", "part-.ts", "part--1.ts", "ad-1.ts")
  expect MediaFile.of_name(name) is none
}
