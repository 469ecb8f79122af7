// One rendition's sliding window: which parts and segments its playlist lists, and which part it
// hints at.
import json { Json }
import ./dates { Date }
import ./media { Announcement, MediaFile, Number, Seconds }
import ./outage { Outage }

pub type Capacity = Int where it >= 1

pub data Limits {
  capacity: Capacity,           // in whole segments, counting gaps
  part_target: Seconds,         // the longest part
  segment_target: Seconds,      // the longest segment, once that's rounded to whole seconds
  is_switchable: Bool = false,  // whether segments have dates
}
  // These are the command line's bounds. A later run adds up dated parts even if its own differ.
  where not is_switchable or (part_target <= segment_target and 1 <= segment_target <= 86_400)

// Without --switchable, window.json has no trace of it.
pub Limits is Json { omits_defaults = true }

// A segment has to be shorter than this, to round to at most the target.
fn Limits.too_long(self) -> Seconds { @segment_target + 0.5 }

// One for each millisecond, which is the lowest part target and less than a frame of audio or
// video. Every publish goes through all the parts, and the other renditions wait meanwhile.
fn Limits.max_parts(self) -> Int { @too_long().units / 1000 }

pub data Part { number: Number, segment: Number, length: Seconds, is_independent: Bool }

// A gap is a segment that its segmenter never finished. It has no file, but may have some parts.
pub data Segment { number: Number, length: Seconds, is_gap: Bool = false, date: Date? = none }

// Players only fetch parts near the live edge, so only this many whole segments keep theirs.
const segments_with_parts = 3

pub type Window {
  pub readonly limits: Limits,
  pub readonly segments: List<Segment> = [],
  pub readonly parts: List<Part> = [],
  // The preload hint refers to these: the next part, and the open segment that it's expected in.
  pub readonly next_part: Number = 0,
  pub readonly next_segment: Number = 0,
  pub readonly expired_gaps: Number = 0,
  // Where the open segment begins. Until it has a part, this is where the previous one ends.
  pub readonly next_date: Date? = none,
}
  // A window never holds more than the configured number of whole segments.
  claim @segments.size <= @limits.capacity

  // Segment numbers count up by one, to just below the open segment's.
  claim every i, segment in @segments { segment.number == @next_segment - @segments.size + i }

  // Part numbers strictly increase, and the hinted part isn't listed.
  claim every i in 1..@parts.size { @parts[i - 1].number < @parts[i].number }
  claim every part in @parts { part.number < @next_part and part.segment <= @next_segment }

  // With --switchable, all that's listed has a date, and without it nothing has.
  claim every segment in @segments { (segment.date is not none) == @limits.is_switchable }
  claim if @next_date is none {
    not @limits.is_switchable or (@segments.is_empty() and @parts.is_empty())
  } else {
    @limits.is_switchable
  }

  // No segment begins before the previous one ends.
  claim every i, segment in @segments {
    next = if i + 1 < @segments.size { @segments[i + 1].date } else { @next_date }
    if segment.date is some(begins) and next is some(next_begins) {
      begins + segment.length <= next_begins
    }
  }

  // These two bound a window's size, whatever a segmenter announces. They restate
  // `segments_with_parts` and `max_parts` in numbers of their own, so that a slip in either fails a
  // proof. First, only the open segment and the newest three whole ones keep their parts.
  claim every method {
    @next_segment == old @next_segment or every part in @parts { part.segment >= @next_segment - 3 }
  }

  // And a segment gets at most one part for each millisecond (1000 units) of its target, and of the
  // 500 ms by which it may run over.
  claim every method {
    every part in @parts {
      (old @parts).has(part)
        or @parts_of(part.segment).size <= @limits.segment_target.units / 1000 + 500
    }
  }

  // No number is ever handed out again, and no date changes.
  claim every method { @follows(old self) }

pub Window is Json { is_saved = true }

// Whether a saved window's numbers can be counted on from, its parts' lengths added up, and its
// dates printed.
pub fn Window.is_in_range(self) -> Bool {
  [@next_part, @next_segment, @expired_gaps].all(number => Size.of(number) is not none)
    and @parts.all(part => 0 < part.length <= @limits.part_target)
    and @segments.all(segment => is_printable(segment.date))
    and is_printable(@next_date)
}

fn is_printable(date: Date?) -> Bool {
  if date is some(known) { dates.is_printable(known) } else { true }
}

// Why an announcement can't go in the playlist.
pub table Refusal | message: LogLine {
  wrong_number    | "its number isn't the next one"
  bad_part_length | "its length is zero or less, or is over the part target"
  long_segment    | "it makes the segment longer than the segment target"
  too_many_parts  | "the segment has too many parts"
  empty_segment   | "the segment has no parts"
}

pub fn Window.new(limits: Limits) -> Window { Window { limits } }

// The number of the oldest whole segment, or of the open one if there are none.
pub fn Window.first_segment(self) -> Int { @next_segment - @segments.size }

pub fn Window.parts_of(self, segment: Number) -> List<Part> {
  @parts.filter(part => part.segment == segment)
}

// The newest listed segment, and the position of its last part, counting from 0 within it.
pub data LiveEdge { segment: Number, part: Number? }

// Returns none if nothing is listed.
pub fn Window.live_edge(self) -> LiveEdge? {
  claim (result is none)
    == (@segments.is_empty() and every part in @parts { part.segment != @next_segment })
  claim if result is some(edge) { @ends_at(edge) }

  segment = if @has_open_parts() { @next_segment } else { try @segments.last()?.number }
  parts = @parts_of(segment).size
  LiveEdge { segment, part: if parts > 0 { parts - 1 } else { none } }
}

fn Window.has_open_parts(self) -> Bool { @parts.any(part => part.segment == @next_segment) }

fn Window.open_length(self) -> Seconds { @parts_of(@next_segment).sum(part => part.length) }

// Whether the newest thing that's listed is a gap, which no part has followed yet.
fn Window.is_at_gap(self) -> Bool {
  claim result == @is_at_gap_spec()

  @segments.last()?.is_gap == true and not @has_open_parts()
}

// The clock dates each segmenter's first part. Each but a stream's first follows a gap.
fn Window.needs_date_from_clock(self) -> Bool {
  @limits.is_switchable and (@next_date is none or @is_at_gap())
}

// Lists what a segmenter has announced, or fails with a Refusal and changes nothing.
pub fn Window.add(edit self, announcement: Announcement, read_at: Date) {
  // Nothing is listed but what was listed before, and what has just been announced.
  claim every part in @parts {
    (old @parts).has(part) or announcement == :part(part.number, part.length, part.is_independent)
  }

  claim every segment in @segments {
    (old @segments).has(segment) or announcement == :segment(segment.number)
  }

  // What's accepted is listed, and has a higher number than anything before it.
  claim if succeeds and announcement is :part(number, _, _) {
    @parts.last()?.number == number and number >= old @next_part
  }

  claim if succeeds and announcement is :segment(number) {
    @segments.last()?.number == number and number >= old @next_segment
  }

  // A part joins the segment that the hint refers to, and leaves it open.
  claim if succeeds and announcement is :part(_, _, _) {
    @parts.last()?.segment == @next_segment and @next_segment == old @next_segment
  }

  claim if fails { identical(self, old self) }

  match announcement {
    :part(number, length, is_independent) => {
      if number != @next_part { fail Refusal.wrong_number }
      if not (0 < length <= @limits.part_target) { fail Refusal.bad_part_length }
      if @open_length() + length >= @limits.too_long() { fail Refusal.long_segment }
      if @parts_of(@next_segment).size >= @limits.max_parts() { fail Refusal.too_many_parts }

      if @needs_date_from_clock() {
        @next_date = dates.of_first_segment(read_at, length, previous_end: @next_date)
      }

      @parts.push(Part { number, segment: @next_segment, length, is_independent })
      @next_part += 1
    }
    :segment(number) => {
      if number != @next_segment { fail Refusal.wrong_number }
      length = @open_length()
      if length == 0 { fail Refusal.empty_segment }
      @close_segments(1, length, is_gap: false)
    }
  }
}

// Gives up on the open segment and the hinted part, because their segmenter is gone. Players have
// seen both numbers, so the next segmenter gets new ones. `started` is the packager's start.
pub fn Window.mark_gap(edit self, started: Date, now: Date) {
  claim @has_only_added_gaps(old self)
  claim if not @limits.is_switchable { @segments.last()?.number == old @next_segment }

  // An outage's gaps reach the clock, and only pass it to cover a millisecond or the open parts.
  spec began = old @next_date else started
  spec ended = max(now, began + max((old self).open_length(), 0.001))
  claim if @limits.is_switchable { @spans(old @next_segment, began, ended) }

  @close_with_gaps(@outage(started, now))
}

// Carries on from where an earlier run of the packager stopped. What it listed may not fit other
// limits, so then only the numbering is kept, and the dates if they're still wanted.
pub fn Window.resume(edit self, limits: Limits, started: Date) {
  claim @limits == limits and @has_only_added_gaps(old self)

  // An outage's gaps reach this run's start, as those of `mark_gap` reach the clock.
  spec began = old @next_date else started
  spec dated_length = if old @next_date is none { 0 } else { (old self).open_length() }
  spec ended = max(started, began + max(dated_length, 0.001))
  claim if @limits.is_switchable { @spans(old @next_segment, began, ended) }

  // The outage ends as this run starts. It covers the open segment's parts, even if they now go.
  outage = @outage(started, now: started)
  if limits != @limits {
    @expired_gaps += @segments.count(segment => segment.is_gap)
    @segments.clear()
    @parts.clear()
    @limits = limits
    if not limits.is_switchable { @next_date = none }
  }

  @close_with_gaps(outage)
}

// What has been missed by now. Until something has a date, that's all since the packager started.
fn Window.outage(self, started: Date, now: Date) -> Outage {
  begins = @next_date else return Outage.new(started, now, open_length: 0)
  Outage.new(begins, now, @open_length())
}

// Turns the open segment into a gap, and skips the hinted part. Only with --switchable does the
// outage decide how many gaps there are, and how long.
fn Window.close_with_gaps(edit self, outage: Outage) {
  proved require @next_date is none or @next_date == outage.begins
  claim @has_only_added_gaps(old self)
  claim if @limits.is_switchable {
    @spans(old @next_segment, outage.begins, outage.begins + outage.length)
  } else {
    @segments.last()?.number == old @next_segment
  }

  target = @limits.segment_target
  gap_length = max(@open_length(), target)
  if @limits.is_switchable {
    @next_date = outage.begins
    gaps = outage.divide(first_length: gap_length, target, @limits.too_long())
    if gaps.first is some(length) { @close_segments(1, length, is_gap: true) }
    if gaps.full > 0 { @close_segments(gaps.full, target, is_gap: true) }
    @close_segments(1, gaps.last, is_gap: true)
  } else {
    @close_segments(1, gap_length, is_gap: true)
  }

  @next_part += 1
}

// No stream counts this far, so a file with such a number is a stray. Jumping past it could use up
// the numbers that a saved window may have.
const far_part = 1 << 52

// Moves the hint beyond the parts that are on disk, since some may never have been announced.
pub fn Window.skip_parts(edit self, on_disk: [Number]) {
  claim every number in on_disk {
    number != @next_part and (number < @next_part or number >= far_part)
  }

  claim identical(self, Window { ..old self, next_part: @next_part })

  // No file's name can take the hint anywhere near the end of the numbers.
  claim @next_part <= max(old @next_part, far_part) + on_disk.size

  numbers = on_disk.sorted()
  for at, number in numbers {
    invariant every done in numbers[..at] {
      done != @next_part and (done < @next_part or done >= far_part)
    }

    if number < far_part or number == @next_part { @next_part = max(@next_part, number + 1) }
  }
}

// How many whole segments can go before the window slides past them. The newest gap stays until
// something is listed after it, or no playlist would show that its segmenter was restarted.
pub fn Window.spare_segments(self) -> Int {
  @segments.size - if @is_at_gap() { 1 } else { 0 }
}

// Slides the window past its oldest segments early.
pub fn Window.drop_oldest(edit self, count: Int) {
  proved require 0 <= count <= @spare_segments()
  claim @is_newer_end_of(old self, count)

  // However low a cap is, a restart still shows.
  claim if (old self).is_at_gap_spec() { @is_at_gap_spec() }

  @expire_segments(count)
  first = @first_segment()
  proof later_parts_stay_in_order(@parts, first)
  @parts.retain(part => part.segment >= first)
}

proof fn later_parts_stay_in_order(parts: [Part], first: Int) {
  require every i in 1..parts.size { parts[i - 1].number < parts[i].number }

  spec kept = parts.filter(part => part.segment >= first)
  claim every i in 1..kept.size { kept[i - 1].number < kept[i].number }
}

fn Window.expire_segments(edit self, count: Int) {
  @expired_gaps += @segments[..count].count(segment => segment.is_gap)
  @segments.remove_range(0, count)
}

// Makes whole segments of this length, starting with the open one, and slides the window. A long
// outage has millions, so those that it would slide past are only counted.
fn Window.close_segments(edit self, count: Int, length: Seconds, is_gap: Bool) {
  require count >= 1 and length >= 0
  proved require @limits.is_switchable == (@next_date is not none)
  claim @next_segment == old @next_segment + count and @next_part == old @next_part
  claim @next_date == (old @next_date).map(first => first + length * count)
  claim @segments.last() is some(last) and last.is_gap == is_gap
  claim every part in @parts { (old @parts).has(part) }
  claim every segment in @segments {
    if segment.number < old @next_segment {
      (old @segments).has(segment)
    } else {
      segment.is_gap == is_gap
        and (segment.number > old @next_segment or segment.date == old @next_date)
    }
  }

  unlisted = max(count - @limits.capacity, 0)
  @expire_segments(max(@segments.size + count - unlisted - @limits.capacity, 0))
  if is_gap { @expired_gaps += unlisted }

  for i in unlisted..count {
    date = @next_date.map(first => first + length * i)
    @segments.push(Segment { number: @next_segment + i, length, is_gap, date })
  }

  @next_segment += count
  @next_date = @next_date.map(first => first + length * count)

  first_with_parts = @next_segment - min(@segments.size, segments_with_parts)
  @parts.retain(part => part.segment >= first_with_parts)
}

// Whether a player that has seen the earlier window can be shown this one: the hint hasn't moved
// back, its segment has lost no parts, whatever is new has a higher number than all that was
// there, and any dates still stand.
pub spec fn Window.follows(self, earlier: Window) -> Bool {
  @next_part >= earlier.next_part
    and @next_segment >= earlier.next_segment
    and every part in earlier.parts { part.segment < @next_segment or @parts.has(part) }
    and every part in @parts { earlier.parts.has(part) or part.number >= earlier.next_part }
    and every segment in @segments {
      earlier.segments.has(segment) or segment.number >= earlier.next_segment
    }
    and (not @limits.is_switchable or @keeps_dates(earlier))
}

pub proof fn follows_is_transitive(middle: Window) {
  claim every earlier: Window {
    every later: Window {
      if middle.follows(earlier) and later.follows(middle) and later.limits == middle.limits {
        later.follows(earlier)
      }
    }
  }
}

// Whether what was open or still to come in the earlier window begins no earlier than its whole
// segments end, and exactly where it did if it already had a part, and so a date.
spec fn Window.keeps_dates(self, earlier: Window) -> Bool {
  earlier.allows_date(@next_segment, @next_date) and every segment in @segments {
    segment.number < earlier.next_segment or earlier.allows_date(segment.number, segment.date)
  }
}

spec fn Window.allows_date(self, segment: Int, date: Date?) -> Bool {
  earliest = @next_date else return true
  is_fixed = segment == @next_segment and any part in @parts { part.segment == segment }
  date is some(given) and if is_fixed { given == earliest } else { given >= earliest }
}

// Whether that segment is the newest that's listed, and that part is its last.
pub spec fn Window.ends_at(self, edge: LiveEdge) -> Bool {
  parts = @parts.count(part => part.segment == edge.segment)
  (@lists(:segment(edge.segment)) or parts > 0)
    and every segment in @segments { segment.number <= edge.segment }
    and every part in @parts { part.segment <= edge.segment }
    and if edge.part is some(position) { position == parts - 1 } else { parts == 0 }
}

// Whether this is the earlier window, less just that many of its oldest segments and their parts.
pub spec fn Window.is_newer_end_of(self, earlier: Window, count: Int) -> Bool {
  0 <= count <= earlier.segments.size
    and @segments == earlier.segments[count..]
    and every part in @parts { earlier.parts.has(part) }
    and every part in earlier.parts { @parts.has(part) == (part.segment >= @first_segment()) }
    and @expired_gaps == earlier.expired_gaps + earlier.segments[..count].count(each => each.is_gap)
    and (@limits, @next_part, @next_segment, @next_date)
      == (earlier.limits, earlier.next_part, earlier.next_segment, earlier.next_date)
}

// Whether both numbers have moved on to end with a gap, and nothing but gaps is newly listed.
pub spec fn Window.has_only_added_gaps(self, earlier: Window) -> Bool {
  @is_at_gap_spec()
    and @next_segment > earlier.next_segment
    and @next_part > earlier.next_part
    and every part in @parts { earlier.parts.has(part) }
    and every segment in @segments { segment.is_gap or earlier.segments.has(segment) }
}

// Whether the whole segments from that one on begin and end at these dates.
pub spec fn Window.spans(self, first: Number, begins: Date, ends: Date) -> Bool {
  @next_date == ends
    and every segment in @segments { segment.number != first or segment.date == begins }
}

// What `is_at_gap` works out, worded apart from it for the claims.
pub spec fn Window.is_at_gap_spec(self) -> Bool {
  @last_segment_is_gap() and every part in @parts { part.segment != @next_segment }
}

// This goes on holding once parts have followed the gap.
pub spec fn Window.last_segment_is_gap(self) -> Bool {
  @segments.last() is some(last) and last.is_gap
}

// Whether this window's playlist lists the file.
pub spec fn Window.lists(self, file: MediaFile) -> Bool {
  match file {
    :part(number) => @parts.any(part => part.number == number)
    :segment(number) => @segments.any(segment => segment.number == number)
  }
}

// Whether the file belongs to the segment that the preload hint refers to, or to a later one.
pub spec fn Window.hints_at(self, file: MediaFile) -> Bool {
  match file {
    :part(number) => number >= @next_part
      or @parts.any(part => part.number == number and part.segment == @next_segment)
    :segment(number) => number >= @next_segment
  }
}

// Whether the window has slid past the file.
pub fn Window.has_expired(self, file: MediaFile) -> Bool {
  claim if result { not @hints_at(file) and not @lists(file) }

  // Every other segment does expire.
  claim if file is :segment(_) { result or @hints_at(file) or @lists(file) }

  match file {
    :part(number) => number < (@parts.first()?.number else @next_part)
    :segment(number) => number < @first_segment()
  }
}
