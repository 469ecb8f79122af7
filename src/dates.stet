// The dates that tell a player which moments of the renditions match.
import time
import ./media { Seconds }

// Counted from the start of 1970, in the same type as lengths so that those add up exactly.
pub type Date = Seconds

// Reads the clock, in whole milliseconds.
pub fn now() -> Date { Date.units(Clock.now().ms() * 1000) }

// When a segmenter's first segment begins, given when its first part was read and how long that is.
pub fn of_first_segment(read_at: Date, part_length: Seconds, previous_end: Date?) -> Date {
  by_clock = read_at - part_length
  max(by_clock, previous_end else by_clock)
}

// Whether it's in the years 0 to 9999, since a playlist has four digits for that.
pub fn is_printable(date: Date) -> Bool { -62_167_219_200 <= date < 253_402_300_800 }

// Rounds down to a millisecond, as in 2027-01-07T12:00:01.000Z.
pub fn text(date: Date) -> Text {
  require is_printable(date)
  claim not result.bytes.has('\n')

  time.format_ms(Moment.from_ms(date.units.floor_div(1000)))
}

expect text(1_799_323_201.999999) == "2027-01-07T12:00:01.999Z"
expect text(-0.000001) == "1969-12-31T23:59:59.999Z"
expect text(-62_167_219_200) == "0000-01-01T00:00:00.000Z"
expect text(253_402_300_799.999999) == "9999-12-31T23:59:59.999Z"
