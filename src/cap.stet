// The cap on a rendition's disk space: what counts toward it, and how much has to go to meet it.
import ./media { MediaFile }
import ./window { Window }

// Sparse files can be so large that their total wouldn't fit in an Int.
pub type Cap = i128 where it >= 1

pub data StoredFile { file: MediaFile, bytes: Int }

pub data Trimmed { segments: Int, bytes_left: i128 }

// Drops the window's oldest segments until its use is within the cap, or no more can go. Returns
// none if none went.
pub fn trim(edit window: Window, files: [StoredFile], cap: Cap) -> Trimmed? {
  if use_of(window, files) <= cap or window.spare_segments() == 0 { return none }

  // A run with a lower cap may have a very long window to trim, so this halves the range each time.
  var too_few = 0, count = window.spare_segments()
  while count - too_few > 1 {
    middle = too_few + (count - too_few) / 2
    if use_of(without_oldest(copy window, middle), files) <= cap {
      count = middle
    } else {
      too_few = middle
    }
  }

  window.drop_oldest(count)
  Trimmed { segments: count, bytes_left: use_of(window, files) }
}

// The size of the files that stay once this window has been published.
fn use_of(window: Window, files: [StoredFile]) -> i128 {
  files.sum(stored => i128(if window.has_expired(stored.file) { 0 } else { stored.bytes }))
}

fn without_oldest(take window: Window, count: Int) -> Window {
  window.drop_oldest(count)
  window
}
