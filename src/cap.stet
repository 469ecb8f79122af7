// The cap on a rendition's disk space: what counts toward it, and how much has to go to meet it.
import ./media { MediaFile }
import ./window { Window }

// Sparse files can be so large that their total wouldn't fit in an Int.
pub type Cap = i128 where it >= 1

pub data StoredFile { file: MediaFile, bytes: Int }

pub data Trimmed { segments: Int, bytes_left: i128 }

// Drops the window's oldest segments until its use is within the cap, or no more can go. Returns
// none if none went.
pub fn trim(edit window: Window, files: [StoredFile], cap: Cap) -> Trimmed? {
  // Nothing goes unless the use is over the cap.
  claim if result is none { identical(window, old window) }
  claim if use_of(old window, files) <= cap { result is none }

  // The oldest go first, and the use was still over the cap when the last of them went.
  claim if result is some(trimmed) {
    trimmed.segments >= 1
      and window.is_newer_end_of(old window, trimmed.segments)
      and (trimmed.segments == 1
        or use_of(without_oldest(old window, trimmed.segments - 1), files) > cap)
      and trimmed.bytes_left == use_of(window, files)
  }

  // The use only stays over the cap if no whole segment is left, but for a gap that has to show.
  claim use_of(window, files) <= cap
    or window.segments.is_empty()
    or (window.segments.size == 1 and window.is_at_gap_spec())

  claim if (old window).is_at_gap_spec() { window.is_at_gap_spec() }

  if use_of(window, files) <= cap or window.spare_segments() == 0 { return none }

  // A run with a lower cap may have a very long window to trim, so this halves the range each time.
  var too_few = 0, count = window.spare_segments()
  while count - too_few > 1 {
    // The search stays among the segments that can go.
    invariant 0 <= too_few < count <= window.spare_segments()

    // Dropping `too_few` isn't enough, and dropping `count` is, unless no more can go.
    invariant too_few == 0 or use_of(without_oldest(window, too_few), files) > cap
    invariant count == window.spare_segments()
      or use_of(without_oldest(window, count), files) <= cap

    middle = too_few + (count - too_few) / 2
    if use_of(without_oldest(copy window, middle), files) <= cap {
      count = middle
    } else {
      too_few = middle
    }
  }

  window.drop_oldest(count)
  Trimmed { segments: count, bytes_left: use_of(window, files) }
}

// The size of the files that stay once this window has been published.
pub fn use_of(window: Window, files: [StoredFile]) -> i128 {
  files.sum(stored => i128(if window.has_expired(stored.file) { 0 } else { stored.bytes }))
}

fn without_oldest(take window: Window, count: Int) -> Window {
  proved require 0 <= count <= window.spare_segments()

  window.drop_oldest(count)
  window
}
