import ./samples { add_gap, add_segments, noon, tell, window_after }

test "a segment is as long as its parts" {
  window = window_after(["part 0 0.5", "part 1 0.25", "segment 0", "part 2 0.5"])
  expect window.segments == [Segment { number: 0, length: 0.75 }]
  expect window.parts.map(part => (part.number, part.segment)) == [(0, 0), (1, 0), (2, 1)]
  expect window.next_part == 3 and window.next_segment == 1
}

test "the window keeps the newest segments" {
  var window = window_after([])
  add_segments(edit window, 5)
  expect window.segments.map(segment => segment.number) == [3, 4]
  expect window.parts.map(part => part.number) == [6, 7, 8, 9]
}

test "only the newest three whole segments keep their parts" {
  var window = window_after([], capacity: 6)
  add_segments(edit window, 5)
  expect window.segments.size == 5
  expect window.parts.map(part => part.segment) == [2, 2, 3, 3, 4, 4]
}

test "a repeated or skipped number is refused" {
  line = each("part 1 0.5", "part 3 0.5", "segment 0", "segment 2")
  expect window_after(["part 0 0.5", "segment 0", "part 1 0.5", line]) fails Refusal.wrong_number
}

test "a part has to fit the part target" {
  length = each("0", "-0.5", "0.500001", "9000000000000")
  expect window_after(["part 0 {length}"]) fails Refusal.bad_part_length
}

test "a segment's length has to round to at most the segment target" {
  var window = window_after(["part 0 0.5", "part 1 0.5", "part 2 0.5", "part 3 0.5"])
  expect tell(edit window, "part 4 0.5") fails Refusal.long_segment
  tell(edit window, "part 4 0.499999")
  tell(edit window, "segment 0")
  expect window.segments[0].length == 2.499999
}

test "parts of a millisecond can fill a segment, and the next segment has room for as many" {
  var window = window_after([])
  for segment in 0..2 {
    for _ in 0..2499 { tell(edit window, "part {window.next_part} 0.001") }
    tell(edit window, "part {window.next_part} 0.000001")
    expect tell(edit window, "part {window.next_part} 0.000001") fails Refusal.too_many_parts
    tell(edit window, "segment {segment}")
  }
}

test "a segment needs a part" {
  expect window_after(["part 0 0.5", "segment 0", "segment 1"]) fails Refusal.empty_segment
}

test "after a gap, the numbers that were hinted at are refused" {
  var window = window_after(["part 0 0.5"])
  add_gap(edit window)
  expect tell(edit window, "part 1 0.5") fails Refusal.wrong_number
  tell(edit window, "part 2 0.5")
  expect tell(edit window, "segment 0") fails Refusal.wrong_number
  tell(edit window, "segment 1")
  expect window.segments
    == [Segment { number: 0, length: 2, is_gap: true }, Segment { number: 1, length: 0.5 }]
}

test "resuming with other limits keeps only the numbering" {
  var window = window_after([], capacity: 3)
  add_gap(edit window)
  add_segments(edit window, 2)
  window.resume(Limits { capacity: 2, part_target: 0.25, segment_target: 1 }, noon)
  expect window.segments == [Segment { number: 3, length: 1, is_gap: true }]
  expect window.parts == [] and window.next_part == 6 and window.expired_gaps == 1
}

test "the oldest segments can go early, with their parts, and a gap among them is counted" {
  var window = window_after(["part 0 0.5"], capacity: 6)
  add_gap(edit window)
  add_segments(edit window, 2)
  window.drop_oldest(2)
  expect window.segments == [Segment { number: 2, length: 1 }] and window.expired_gaps == 1
  expect window.parts.map(part => part.number) == [4, 5]
}

test "the newest gap can't go early until something is listed after it" {
  var window = window_after(["part 0 0.5", "segment 0"], capacity: 6)
  expect window.spare_segments() == 1
  for _ in 0..2 { add_gap(edit window) }
  expect window.spare_segments() == 2
  tell(edit window, "part 3 0.5")
  expect window.spare_segments() == 3
}

type Step = part | segment | gap | drop_oldest
type SmallCapacity = Int where 1 <= it <= 5

// The model keeps the whole stream, as a list of segments whose last is open.
data ModelSegment { parts: List<Int> = [], is_gap: Bool = false }

test "the window is the end of the whole stream" (capacity: SmallCapacity, steps: List<Step>) {
  var window = window_after([], capacity), stream: List<ModelSegment> = [ModelSegment {}], hint = 0
  var first = 0
  for step in steps {
    open = stream.size - 1
    match step {
      :part if stream[open].parts.size == 4 =>
        expect tell(edit window, "part {hint} 0.5") fails Refusal.long_segment
      :part => {
        tell(edit window, "part {hint} 0.5")
        stream[open].parts.push(hint)
        hint += 1
      }
      :segment if stream[open].parts.is_empty() =>
        expect tell(edit window, "segment {open}") fails Refusal.empty_segment
      :segment => {
        tell(edit window, "segment {open}")
        stream.push(ModelSegment {})
      }
      :gap => {
        add_gap(edit window)
        stream[open].is_gap = true
        stream.push(ModelSegment {})
        hint += 1
      }
      :drop_oldest => if window.spare_segments() > 0 {
        window.drop_oldest(1)
        first += 1
      }
    }

    whole = stream[..stream.size - 1]
    first = max(whole.size - capacity, first)
    expect window.first_segment() == first and window.next_part == hint
    expect window.segments.map(each => each.is_gap) == whole[first..].map(each => each.is_gap)
    expect window.expired_gaps == whole[..first].count(each => each.is_gap)
    expect window.parts.map(each => each.number)
      == stream[first..].last_items(4).flat_map(each => copy each.parts)
  }
}

// These are the command line's defaults.
const switchable = Limits { capacity: 6, part_target: 1, segment_target: 4, is_switchable: true }

test "later segments follow on exactly, whenever their parts are read" {
  var window = Window.new(switchable)
  tell(edit window, "part 0 0.333333", noon)
  for line in ["segment 0", "part 1 0.000001", "part 2 1", "segment 1", "part 3 1"] {
    tell(edit window, line, each(noon - 100, noon + 100))
  }

  expect window.segments.map(segment => segment.date) == [noon - 0.333333, noon]
  expect window.next_date == noon + 1.000001
}

test "a segment follows on from the one before, even if that has gone early" {
  var window = Window.new(switchable)
  for line in ["part 0 1", "segment 0"] { tell(edit window, line) }
  window.drop_oldest(1)
  tell(edit window, "part 1 1", noon + 100)
  expect window.next_date == noon
}

test "a first part that's refused dates nothing" {
  var window = Window.new(switchable)
  expect tell(edit window, "part 0 2") fails Refusal.bad_part_length
  expect window.next_date is none
}

test "a date that a playlist can't print is out of range" {
  var window = Window.new(switchable)
  tell(edit window, "part 0 1", 253_402_300_800)
  expect window.is_in_range()
  tell(edit window, "segment 0")
  expect not window.is_in_range()
}

// The lengths of the gaps for an outage that begins at noon, after parts of these lengths.
fn gaps_for(outage: Seconds, parts: [Seconds] = []) -> List<Seconds> {
  var window = Window.new(switchable)
  for length in parts {
    window.add(:part(window.next_part, length, false), noon + length)
  }

  window.mark_gap(noon, noon + outage)
  expect window.segments.all(segment => segment.is_gap) and window.next_part == parts.size + 1
  window.segments.map(segment => segment.length)
}

test "an outage is listed as gaps that add up to it" {
  expect gaps_for(0.3) == [0.3]
  expect gaps_for(4.499) == [4.499]
  expect gaps_for(4.5) == [4, 0.5]
  expect gaps_for(8.499) == [4, 4.499]
  expect gaps_for(8.5) == [4, 4, 0.5]
  expect gaps_for(12.2) == [4, 4, 4.2]
  expect gaps_for(10, [1, 1, 1, 1, 0.4]) == [4.4, 4, 1.6]
  expect gaps_for(4.5, [1, 1, 1, 1, 0.499999]) == [4.499999, 0.000001]
}

test "an outage lasts a millisecond, or as long as its parts, even if the clock went back" {
  outage = each(Seconds.units(0), -3600)
  expect gaps_for(outage) == [0.001]
  expect gaps_for(outage, [0.000001]) == [0.001]
  expect gaps_for(outage, [1, 0.5]) == [1.5]
}

test "an outage's first gap keeps its parts while it's one of the newest three" {
  var window = Window.new(switchable)
  tell(edit window, "part 0 1", noon + 1)
  gaps = each(1..=7)
  window.mark_gap(noon, noon + Seconds.units(4_000_000) * gaps)
  expect window.next_segment == gaps
  expect window.parts_of(0).size == if gaps <= 3 { 1 } else { 0 }
}

test "resuming with other limits keeps the dates, and the outage covers the parts that go" {
  var window = Window.new(switchable)
  for line in ["part 0 1", "segment 0", "part 1 1", "part 2 0.75"] { tell(edit window, line) }
  window.resume(Limits { ..switchable, segment_target: 1 }, each(noon - 3600, noon + 1.75))
  expect window.parts == [] and window.next_part == 4
  expect window.segments == [
    Segment { number: 1, length: 1, is_gap: true, date: noon },
    Segment { number: 2, length: 0.75, is_gap: true, date: noon + 1 },
  ]
}

test "parts that never had a date don't lengthen the outage that turns dates on" {
  var window = window_after(["part 0 0.5"])
  window.resume(Limits { ..window.limits, is_switchable: true }, noon)
  expect window.segments == [Segment { number: 0, length: 0.001, is_gap: true, date: noon }]
  expect window.parts == []
}

type DatedStep =
  | part(PartMicros)
  | segment
  | outage
  | drop_spare
  | next_run(SmallCapacity, Target)
  | clock(ClockChange)

type PartMicros = Int where 1 <= it <= 1_000_000
type Target = Int where 1 <= it <= 3
type ClockChange = Int where -10_000 <= it <= 30_000  // in milliseconds

// A slow model of --switchable, which keeps the whole stream and adds its gaps one by one.
type DatedStream {
  target: Seconds,
  started: Date = noon,
  whole: List<Segment> = [],
  first_listed: Int = 0,
  open_date: Date? = none,
  open_length: Seconds = 0,
  is_new_segmenter: Bool = true,
}

fn DatedStream.previous_end(self) -> Date? {
  last = try @whole.last()
  (try last.date) + last.length
}

fn DatedStream.add_part(edit self, length: Seconds, now: Date) {
  if @open_date is none {
    by_clock = now - length
    end = @previous_end() else by_clock
    @open_date = if @is_new_segmenter and by_clock >= end { by_clock } else { end }
  }

  @is_new_segmenter = false
  @open_length += length
}

fn DatedStream.close(edit self, length: Seconds, is_gap: Bool) {
  date = @open_date else @previous_end() else @started
  @whole.push(Segment { number: @whole.size, length, is_gap, date })
  @open_date = none
  @open_length = 0
}

fn DatedStream.add_outage(edit self, now: Date, drops_parts: Bool) {
  var left = now - (@open_date else @previous_end() else @started)
  if left < 0.001 { left = 0.001 }
  if left < @open_length { left = @open_length }
  if drops_parts { @open_length = 0 }
  while left >= @target + 0.5 {
    length = if @open_length > @target { @open_length } else { @target }
    @close(length, is_gap: true)
    left -= length
  }

  @close(left, is_gap: true)
  @is_new_segmenter = true
}

test "dates and gaps match the model, whatever the clock does" (steps: List<DatedStep>) {
  var window = Window.new(Limits { ..switchable, capacity: 3, segment_target: 2 })
  var model = DatedStream { target: 2 }, now = noon
  for step in steps {
    match step {
      :part(micros) => {
        length = Seconds.units(micros)
        if model.open_length + length >= model.target + 0.5 { continue }
        window.add(:part(window.next_part, length, false), now)
        model.add_part(length, now)
      }
      :segment => {
        if model.open_length == 0 { continue }
        tell(edit window, "segment {model.whole.size}", now)
        model.close(model.open_length, is_gap: false)
      }
      :outage => {
        window.mark_gap(model.started, now)
        model.add_outage(now, drops_parts: false)
      }
      :drop_spare => {
        model.first_listed += window.spare_segments()
        window.drop_oldest(window.spare_segments())
      }
      :next_run(capacity, seconds) => {
        limits = Limits {
          ..switchable,
          capacity,
          segment_target: Seconds.units(seconds * 1_000_000),
        }

        has_changed = limits != window.limits
        window = json.decode_saved<Window>(json.encode(window))
        window.resume(limits, now)

        if has_changed { model.first_listed = model.whole.size }
        model.target = limits.segment_target
        model.started = now
        model.add_outage(now, drops_parts: has_changed)
      }
      :clock(change) => now += Seconds.units(change * 1000)
    }

    model.first_listed = max(model.first_listed, model.whole.size - window.limits.capacity)
    expect window.segments == model.whole[model.first_listed..]
    expect window.next_date == (model.open_date else model.previous_end())
    expect window.expired_gaps == model.whole[..model.first_listed].count(each => each.is_gap)
  }
}
