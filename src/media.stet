// What the packager and a segmenter agree on: the names of the media files, and the lines that
// announce them.

// Parts and segments are counted separately. Part numbers run on from one segment to the next, so
// the next part has a name before anyone knows which segment it will fall in.
pub type Number = Int where it >= 0

pub type Seconds = Decimal(6)

pub type MediaFile = part(Number) | segment(Number)

pub fn MediaFile.name(self) -> Text {
  match self {
    :part(number) => "part-{number}.ts"
    :segment(number) => "segment-{number}.ts"
  }
}

// Returns none for any other name, such as that of a file that's still being written.
pub fn MediaFile.of_name(name: Str) -> MediaFile? {
  (kind, rest) = (try name.strip_suffix(".ts")).cut('-')
  number = try parse_number(try rest)
  file: MediaFile = if kind == "part" { :part(number) } else { :segment(number) }
  if file.name() == name { file } else { none }
}

pub type Announcement =
  | part(number: Number, length: Seconds, is_independent: Bool)
  | segment(number: Number)

// A line begins like an announcement, but the rest of it is wrong.
pub data Garbled {}

// Reads `part NUMBER SECONDS [independent]` or `segment NUMBER`. Returns none for a line that
// begins with any other word.
pub fn parse_announcement(line: Str) -> Announcement? {
  announcement = match line.words().list() {
    ["part", number, length] => parse_part(number, length, is_independent: false)
    ["part", number, length, "independent"] => parse_part(number, length, is_independent: true)
    ["segment", number] => parse_number(number).map(found => Announcement.segment(found))
    ["part" | "segment", ..] => none
    else => return none
  }

  announcement else fail Garbled {}
}

fn parse_part(number: Str, length: Str, is_independent: Bool) -> Announcement? {
  seconds = try Seconds.from_float(try length.to_float(), :half_even)
  Announcement.part(try parse_number(number), seconds, is_independent)
}

// Going through Size leaves room to count on from any number that's read.
fn parse_number(digits: Str) -> Number? { Size.of(try digits.parse_digits(10)) }
