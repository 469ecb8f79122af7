// The log lines that are waiting to be written. Each source has a share of its own, so a flood from
// one neither fills memory nor crowds out another's lines.

// What a segmenter prints is kept apart from the packager's records about it, such as of a stall.
pub data Source { rendition: Text?, is_segmenter_output: Bool }

pub data Usage { bytes: Size = 0, dropped_lines: Int = 0 }

pub type Backlog {
  pub readonly share: Size,  // in bytes
  pub readonly lines: List<Text> = [],
  pub readonly usage: Map<Source, Usage> = Map(),
  has_closed: Bool = false,
}
  claim every _, usage in @usage { usage.bytes <= @share }

pub fn Backlog.new(share: Size) -> Backlog { Backlog { share } }

pub spec fn Backlog.usage_of(self, source: Source) -> Usage { @usage.get(source) else Usage {} }

pub fn Backlog.add(edit self, source: Source, take line: Text) {
  // A line is only dropped if its own source has no room for it, and then it's counted.
  spec before = (old self).usage_of(source)
  claim if before.bytes + (old line).size <= @share {
    @lines == old @lines + [old line] and @usage_of(source).bytes == before.bytes + (old line).size
  } else {
    @lines == old @lines and @usage_of(source).dropped_lines == before.dropped_lines + 1
  }

  claim every other: Source {
    other == source or @usage_of(other) == (old self).usage_of(other)
  }

  edit usage = @usage.get_or_insert(source, Usage {})
  if line.size <= @share - usage.bytes {
    usage.bytes += line.size
    @lines.push(line)
  } else {
    usage.dropped_lines += 1
  }
}

pub fn Backlog.is_empty(self) -> Bool { @usage.is_empty() }

pub data Batch { lines: List<Text>, usage: Map<Source, Usage> }

// Returns all that's waiting, which gives each source its whole share again.
pub fn Backlog.take_batch(edit self) -> Batch {
  claim result.lines == old @lines and result.usage == old @usage
  claim @lines.is_empty() and @usage.is_empty()

  Batch { lines: replace(edit @lines, []), usage: replace(edit @usage, Map()) }
}

// Says that the packager has finished its work.
pub fn Backlog.close(edit self) { @has_closed = true }

pub fn Backlog.is_closed(self) -> Bool { @has_closed }
