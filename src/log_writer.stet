// Writes the log from a task of its own. `Log.line` blocks every task while standard error is full,
// so a slow reader of the log would otherwise hold up every rendition.
import exec
import logging
import net
import system { LogRecord }
import tasks
import unix { Stderr }
import ./backlog { Backlog, Source }
import ./segmenter

// This is some thousands of lines.
const share_bytes = 256 << 10

// How long the last lines may keep the packager from exiting.
const flush_time = 1s

// A pipe takes this much in one piece or not at all, so giving up doesn't leave half a line in it.
const max_write_bytes = 4096

pub shared port Pending = Backlog { add, is_empty, take_batch, close, is_closed }

const changed = tasks.Notify.new()

pub fn new_backlog() -> Backlog { Backlog.new(share_bytes) }

// A provider that adds each record to Pending, as JSON, and never waits.
pub data QueuedLog {}

pub QueuedLog is Log {
  forward is_enabled

  fn line(self, line: LogLine) { @record(logging.wrap_plain_line(line)) }

  fn record(self, record: LogRecord) {
    source = Source {
      rendition: record.field("rendition")?.to_text(),
      is_segmenter_output: segmenter.is_about_output(record),
    }

    Pending.add(source, "{record.json(Clock.now())}\n")
    changed.wake_all()
  }
}

// Where the lines go. While it's full, only the task that writes has to wait. If it can't be opened
// for such writes, `open` returns none, and they block as `Log.line` does.
pub port LogStream {
  open() -> net.ConnId?
  write(stream: net.ConnId?, lines: Str) within forever -> done
}

default LogStream = StandardError {}

data StandardError {}

StandardError is LogStream {
  fn open(self) -> net.ConnId? {
    if Exec.standard_stream(:error) is :ok(stream) { stream } else { none }
  }

  // If a write fails, there's nowhere to say so, and the broadcast goes on without its log.
  fn write(self, stream: net.ConnId?, lines: Str) -> LogStream.write {
    if stream is some(opened) { _ = Net.write(opened, lines) } else { _ = Stderr.write(lines) }
    :done
  }
}

// Runs `work`, and meanwhile writes what it logs. A cancel only reaches the work, since that has
// more to log as it stops.
pub fn write_during<R>(work: fn() -> R) -> R {
  (outcome, _) = tasks.all(
    () => {
      returned = work()
      Pending.close()
      changed.wake_all()
      returned
    },
    () => tasks.uncanceled(forever, () => tasks.cancel_when(write_until_closed, wait_to_give_up)),
  )
  outcome
}

fn wait_to_give_up() {
  if changed.wait_until(forever, () => Pending.is_closed()) { _ = tasks.sleep(flush_time) }
}

fn write_until_closed() {
  stream = LogStream.open()
  while changed.wait_until(forever, () => Pending.is_closed() or not Pending.is_empty()) {
    if Pending.is_empty() or tasks.is_canceled() { return }
    batch = Pending.take_batch()

    // The backlog is now empty, so there's room for these.
    for source, usage in batch.usage {
      if usage.dropped_lines > 0 { log_dropped(source, usage.dropped_lines) }
    }

    write_lines(stream, batch.lines)
  }
}

fn log_dropped(source: Source, count: Int) {
  message: LogLine = if source.is_segmenter_output {
    "dropped segmenter output"
  } else {
    "dropped records"
  }

  var fields = List<(LogLine, LogLine)>()
  if source.rendition is some(name) { fields.push(("rendition", "{name}")) }
  logging.log(:warn, message, fields, numbers: [("lines", count)])
}

fn write_lines(stream: net.ConnId?, lines: [Text]) {
  var piece = ""
  for line in lines {
    if not piece.is_empty() and piece.size + line.size > max_write_bytes {
      _ = LogStream.write(stream, piece)
      piece.clear()
    }

    piece.add(line)
  }

  _ = LogStream.write(stream, piece)
}
