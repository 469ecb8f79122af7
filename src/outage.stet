// The arithmetic of an outage under --switchable: how long it lasts, and the gaps that it's listed
// as.
import ./dates { Date }
import ./media { Seconds }

const shortest: Seconds = 0.001

pub data Outage { begins: Date, length: Seconds }

// It lasts until now, whatever the clock has done. But it has to cover the open segment's parts,
// since players have seen those.
pub fn Outage.new(begins: Date, now: Date, open_length: Seconds) -> Outage {
  Outage { begins, length: max(now - begins, max(open_length, shortest)) }
}

// The gaps in a row that make up an outage.
pub data Gaps {
  first: Seconds?,  // none if the whole outage fits in the last
  full: Int,        // how many then last for just the segment target, which may be millions
  last: Seconds,
}

// The last gap takes what's left once that's shorter than `too_long`, and so fits in a segment.
pub fn Outage.divide(self, first_length: Seconds, target: Seconds, too_long: Seconds) -> Gaps {
  if @length < too_long { return Gaps { first: none, full: 0, last: @length } }

  left = @length - first_length
  full = if left < too_long { 0 } else { (left - too_long).units / target.units + 1 }
  Gaps { first: first_length, full, last: left - target * full }
}
