import ./samples { add_gap, add_segments, tell, window_after }

fn part(number: Int, bytes: Int) -> StoredFile { StoredFile { file: :part(number), bytes } }
fn segment(number: Int, bytes: Int) -> StoredFile { StoredFile { file: :segment(number), bytes } }

test "the open segment's parts and later files count, and can't go" {
  var window = window_after(["part 0 0.5", "segment 0", "part 1 0.5"])
  files = [part(0, 1), segment(0, 1), part(1, 100), part(2, 20), segment(1, 300)]
  expect trim(edit window, files, 50) == Trimmed { segments: 1, bytes_left: 420 }
  expect trim(edit window, files, 50) is none
  expect window.parts.map(each => each.number) == [1]
}

test "a gap takes along the segment file that was never finished" {
  var window = window_after(["part 0 0.5"])
  add_gap(edit window)
  add_segments(edit window, 1)
  files = [part(0, 10), part(1, 10), segment(0, 500), segment(1, 20)]
  expect trim(edit window, files, 100) == Trimmed { segments: 1, bytes_left: 20 }
}

test "sizes add up exactly, however large they are" {
  var window = window_after([], capacity: 3)
  add_segments(edit window, 3)
  huge = Int.max_value()
  files = List.filled_by(3, number => segment(number, huge))
  expect trim(edit window, files, i128(huge) * 2)
    == Trimmed { segments: 1, bytes_left: i128(huge) * 2 }
}

type Step = part(FileSize) | segment(FileSize) | gap | cap(SmallCap)
type FileSize = Int where 0 <= it <= 20
type SmallCap = Int where 1 <= it <= 150
type SmallCapacity = Int where 1 <= it <= 8

data ModelSegment { bytes: Int = 0, part_sizes: List<Int> = [], is_gap: Bool = false }

// A slow model of the cap, which keeps the whole stream and lets its segments go one by one.
type Stream { whole: List<ModelSegment> = [], open: ModelSegment = ModelSegment {}, first: Int = 0 }

fn Stream.close(edit self, bytes: Int, is_gap: Bool, capacity: Int) {
  @whole.push(ModelSegment { bytes, part_sizes: @open.part_sizes, is_gap })
  @open = ModelSegment {}
  if @whole.size - @first > capacity { @first += 1 }
}

fn Stream.bytes(self) -> Int {
  listed = @whole[@first..]
  listed.sum(each => each.bytes)
    + listed.last_items(3).sum(each => each.part_sizes.sum())
    + @open.part_sizes.sum()
}

fn Stream.trim(edit self, cap: Int, has_new_gap: Bool) -> Trimmed? {
  var segments = 0
  while @bytes() > cap and @whole.size - @first > if has_new_gap { 1 } else { 0 } {
    @first += 1
    segments += 1
  }

  if segments > 0 { Trimmed { segments, bytes_left: @bytes() } } else { none }
}

test "what goes matches the model" (
  capacity: SmallCapacity,
  first_cap: SmallCap,
  steps: List<Step>,
) {
  // No file is ever removed, as if each had only just expired.
  var window = window_after([], capacity), files = List<StoredFile>()
  var model = Stream {}, cap = first_cap
  for step in steps {
    match step {
      :part(bytes) => {
        if model.open.part_sizes.size == 4 { continue }
        files.push(part(window.next_part, bytes))
        tell(edit window, "part {window.next_part} 0.5")
        model.open.part_sizes.push(bytes)
      }
      :segment(bytes) => {
        if model.open.part_sizes.is_empty() { continue }
        files.push(segment(window.next_segment, bytes))
        tell(edit window, "segment {window.next_segment}")
        model.close(bytes, is_gap: false, capacity)
      }
      :gap => {
        add_gap(edit window)
        model.close(0, is_gap: true, capacity)
      }
      :cap(next) => {
        cap = next
        continue
      }
    }

    expect trim(edit window, files, cap) == model.trim(cap, has_new_gap: step is :gap)
    expect window.first_segment() == model.first
    expect window.expired_gaps == model.whole[..model.first].count(each => each.is_gap)
  }
}
