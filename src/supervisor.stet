// Keeps one rendition's playlist in step with its segmenter. Each rendition has a task of its own,
// so that one which is waiting for its segmenter or for a sync doesn't hold up the others.
import cli
import exec
import logging
import tasks
import ./cap { Cap }
import ./dates { Date }
import ./folder { Folder, Purpose }
import ./locks { Root }
import ./media { Announcement, Number }
import ./playlist { Name }
import ./segmenter { CannotStart, Job, Segmenter }
import ./uptime { Uptime }
import ./window { Limits, Window }

pub data Settings {
  program: cli.Setting,
  limits: Limits,
  max_bytes: Cap?,             // not one of the limits, since changing those clears the window
  stall_after: Duration,       // the longest that a segmenter may go without an announcement
  restart_interval: Duration,  // the shortest time from one start to the next
  started: Date,               // when the packager started
}

const publish_retry_interval = 1s

pub type Supervisor { name: Name, settings: Settings, folder: Folder, window: Window }
  // The window has the configured size, whatever size an earlier run's had.
  claim @window.limits == @settings.limits

  // A supervisor keeps one folder, and never starts its window afresh.
  claim every method { @continues(old self) }

// A rendition that has been accepted, with a first window that nobody has seen yet.
pub type Prepared { supervisor: Supervisor, first_gap: Number? }
  claim @supervisor.folder.is_locked()

// Works out the rendition's first window, which follows on from an earlier run's. It saves and logs
// nothing, since the run may yet be refused for another rendition.
pub fn prepare(root: Root, name: Name, settings: Settings) -> Prepared {
  // Nothing is listed but a gap and what the earlier run listed, and the numbers go on from there.
  claim if succeeds {
    window = result.supervisor.window
    result.supervisor.settings.limits == settings.limits
      and any Folder.load_window(from) returned loaded {
        identical(from, result.supervisor.folder)
          and if loaded is some(saved) {
            window.follows(saved)
              and window.next_part > saved.next_part
              and window.next_segment > saved.next_segment
              and every part in window.parts { saved.parts.has(part) }
              and every segment in window.segments { segment.is_gap or saved.segments.has(segment) }
          } else {
            window.parts.is_empty() and window.segments.is_empty()
          }
      }
  }

  folder = Folder.new(root, name)
  var window = Window.new(settings.limits), first_gap: Number? = none
  if folder.load_window() is some(saved) {
    window = saved
    first_gap = window.next_segment
    window.resume(settings.limits, settings.started)
  }

  var supervisor = Supervisor { name, settings, folder, window }
  supervisor.skip_parts_on_disk()
  supervisor.folder.check_can_publish(supervisor.window)
  Prepared { supervisor, first_gap }
}

// Publishes the rendition's first playlist, after which it's ready to run.
pub fn publish_first(take prepared: Prepared) -> Supervisor {
  // It carries on from the prepared window, and lists nothing more.
  spec first = (old prepared).supervisor
  claim before Folder.publish(folder, window) {
    identical(folder, first.folder)
      and window.limits == first.settings.limits
      and window.follows(first.window)
      and every part in window.parts { first.window.parts.has(part) }
      and every segment in window.segments { first.window.segments.has(segment) }
      and is_capped(window)
  }

  claim if succeeds {
    result.settings.limits == first.settings.limits
      and Folder.publish(result.folder, result.window) returned _
  }

  var supervisor = take prepared.supervisor
  with Log = log_fields(supervisor.name) {
    if prepared.first_gap is some(first_gap) { log_gap(first_gap, supervisor.window) }
    supervisor.apply_cap()
  }

  // This isn't `Supervisor.publish`, since a folder that was replaced after it had been checked has
  // to end the run, and since what this save logs has no rendition.
  supervisor.folder.publish(supervisor.window)
  supervisor
}

// Runs one segmenter after another, until the task is canceled. Only fails if the first can't
// start.
pub fn Supervisor.run(edit self) {
  claim before Folder.publish(folder, window) { may_publish(folder, window, old self) }

  // A segmenter starts from the numbers that the playlist hints at, and a restart comes after a
  // gap.
  claim before Segmenter.start(_, job) {
    if Segmenter.start called or Folder.publish called {
      last Folder.publish(_, shown) returned _
        and starts_at_hint(job, shown)
        and shown.last_segment_is_gap()
    } else {
      starts_at_hint(job, old @window)
    }
  }

  with Log = log_fields(@name) {
    var restarts = 0
    while not tasks.is_canceled() {
      invariant may_publish(@folder, @window, old self)
      invariant if Segmenter.start called or Folder.publish called {
        last Folder.publish(_, shown) returned _
          and shown == @window
          and @window.last_segment_is_gap()
      } else {
        @window == old @window
      }

      next_start = Clock.monotonic() + @settings.restart_interval
      @run_segmenter(restarts) catch CannotStart(e) {
        if restarts == 0 { fail e }
        log_failure("can't restart the segmenter", e.reason)
      }

      // A gap's playlist carries on from this window, and so from all that this one does.
      prove may_publish(@folder, @window, old self)
      proof window.follows_is_transitive(@window)
      if tasks.is_canceled() or not @publish_gap() { return }
      _ = tasks.sleep(max(next_start - Clock.monotonic(), 0s))
      restarts += 1
    }
  }
}

// Returns once the segmenter is gone, so two never write to the folder at the same time.
fn Supervisor.run_segmenter(edit self, restarts: Int) {
  claim after Segmenter.start(_, _) returned _ { Segmenter.stop called }
  claim before Segmenter.start(_, _) { Folder.relock(purpose: :segmenter) returned _ }

  // The folder may have been replaced during the wait for this start.
  @folder.relock(:segmenter) catch e { return log_failure("can't publish", "{e}") }

  var process = Segmenter.start(@settings.program, @job())
  logging.log(:info, if restarts == 0 { "started" } else { "restarted" }, numbers: [
    ("segment", @window.next_segment),
    ("part", @window.next_part),
    ("restarts", restarts),
  ])

  @follow(edit process)
  process.stop()
}

fn Supervisor.job(self) -> Job {
  Job {
    name: @name,
    folder: @folder.path,
    first_segment: @window.next_segment,
    first_part: @window.next_part,
  }
}

// Publishes what the segmenter announces, until the task is canceled or something goes wrong, which
// it logs. Lines that arrive together share one new playlist.
fn Supervisor.follow(edit self, edit process: Segmenter) {
  claim may_publish(@folder, @window, old self)
  claim before Folder.publish(folder, window) { may_publish(folder, window, old self) }

  var deadline = Uptime.read() + @settings.stall_after
  loop {
    invariant may_publish(@folder, @window, old self)

    time_left = max(deadline - Uptime.read(), 0s)
    output = tasks.limit_waits(time_left, () => process.read())
    if tasks.is_canceled() { return }

    has_announced = @take_lines(output.lines, output.read_at) catch Refused(e) {
      return logging.warn("refused", [("line", "{e.line}"), ("reason", e.reason)])
    }

    if has_announced {
      // Nothing can expire until a playlist is saved, so a segmenter that ran on would fill the
      // disk.
      @publish(:segmenter) catch e { return log_failure("can't publish", "{e}") }

      // Counting from after the save keeps a slow disk from being taken for a stall.
      deadline = Uptime.read() + @settings.stall_after
    }

    if output.exit is some(status) {
      return logging.warn("exited", [("status", describe(status))])
    }

    // Only a read that began after the deadline shows a stall. Since an earlier one, an
    // announcement may have come while this task was held up, as by a slow disk.
    if time_left == 0s and not has_announced {
      return logging.log(:warn, "stalled", numbers: [("silent_ms", @settings.stall_after.ms())])
    }
  }
}

// The segmenter and the window no longer agree, so nothing that it says from this line on is used.
data Refused { line: Text, reason: LogLine }

// Returns true if any of the lines added something to the window.
fn Supervisor.take_lines(edit self, lines: [Text], read_at: Date) -> Bool {
  claim every part in @window.parts {
    (old @window).parts.has(part)
      or announces(lines, :part(part.number, part.length, part.is_independent))
  }

  claim every segment in @window.segments {
    (old @window).segments.has(segment) or announces(lines, :segment(segment.number))
  }

  var has_announced = false
  for index, line in lines {
    segmenter.let_others_run(index)
    parsed = media.parse_announcement(line) catch media.Garbled(_) {
      fail Refused { line, reason: "it's garbled" }
    }

    if parsed is some(announcement) {
      @window.add(announcement, read_at) catch refusal {
        fail Refused { line, reason: refusal.message }
      }

      has_announced = true
    } else {
      segmenter.log_line(line)
    }
  }

  has_announced
}

// Keeps trying until the gap is in the playlist. Returns false if the task is canceled first.
fn Supervisor.publish_gap(edit self) -> Bool {
  claim if result {
    last Folder.publish(_, shown) returned _ and shown == @window and @window.last_segment_is_gap()
  }

  claim may_publish(@folder, @window, old self)
  claim before Folder.publish(folder, window) { may_publish(folder, window, old self) }

  first_gap = @window.next_segment
  @window.mark_gap(@settings.started, dates.now())
  log_gap(first_gap, @window)
  loop {
    invariant may_publish(@folder, @window, old self)
    invariant @window.is_at_gap_spec()

    @publish(:gap) catch e {
      log_failure("can't publish", "{e}")
      if tasks.sleep(publish_retry_interval) is :woke { continue }
      return false
    }

    return true
  }
}

// Takes the steps to each playlist after the first.
fn Supervisor.publish(edit self, purpose: Purpose) {
  claim before Folder.publish(_, window) { is_capped(window) }

  @folder.relock(purpose)
  if purpose is :gap { @skip_parts_on_disk() }
  @apply_cap()
  @folder.publish(@window)
}

// A segmenter may have written parts that it never announced. The hint mustn't lead to one of
// those.
fn Supervisor.skip_parts_on_disk(edit self) {
  on_disk =
    @folder.media_files().filter_map(file => if file is :part(number) { number } else { none })
  @window.skip_parts(on_disk)
}

// Trims the window, and the publish that follows removes the files. It never fails, since the cap
// mustn't cause a restart.
fn Supervisor.apply_cap(edit self) {
  // The window only changes if this rendition's own files are over the cap.
  claim identical(self, old self)
    or any Folder.measure(measured) returned files {
      identical(measured, @folder)
        and @settings.max_bytes is some(max_bytes)
        and cap.use_of(old @window, files) > max_bytes
    }

  claim if (old @window).is_at_gap_spec() { @window.is_at_gap_spec() }
  claim every part in @window.parts { (old @window).parts.has(part) }
  claim every segment in @window.segments { (old @window).segments.has(segment) }

  max_bytes = @settings.max_bytes else return
  files = @folder.measure() catch e { return log_failure("can't measure the folder", "{e}") }
  if cap.trim(edit @window, files, max_bytes) is some(trimmed) { log_trimmed(trimmed) }
}

fn log_fields(name: Name) -> logging.ExtraFields {
  logging.ExtraFields { fields: [("rendition", "{name}")] }
}

// Logs that the window's segments from this one on have just become gaps.
fn log_gap(first: Int, window: Window) {
  var numbers: List<(LogLine, Int)> = [("segment", first)]
  if window.limits.is_switchable { numbers.push(("gaps", window.next_segment - first)) }
  logging.log(:warn, "gap", numbers: numbers)
}

fn log_trimmed(trimmed: cap.Trimmed) {
  // The log's numbers end at 8 EiB, which only sparse files can pass.
  bytes = Int.of(trimmed.bytes_left) else Int.max_value()
  logging.log(:info, "trimmed", numbers: [("segments", trimmed.segments), ("bytes", bytes)])
}

fn log_failure(message: LogLine, error: LogLine) {
  // Canceling a task also makes its calls fail, which isn't worth reporting.
  if not tasks.is_canceled() { logging.error(message, [("error", error)]) }
}

fn describe(status: exec.ExitStatus) -> LogLine {
  match status {
    :exited(code) => "exit code {code}"
    :killed(signal) => "signal {signal}"
    else => "{status}"
  }
}

// What has to hold before each publish, since the supervisor was as `earlier`: the window carries
// on from every playlist before it, in the same folder, and only adds what a segmenter announced.
spec fn may_publish(folder: Folder, window: Window, earlier: Supervisor) -> Bool {
  folder.is_same_as(earlier.folder)
    and window.limits == earlier.settings.limits
    and window.follows(earlier.window)
    and adds_only_what_was_read(window, earlier.window)
    and follows_all_published(window)
}

// Whether the window is just as the latest check of the cap left it.
spec fn is_capped(window: Window) -> Bool {
  last Supervisor.apply_cap(checked) returned _ and checked.window == window
}

spec fn Supervisor.continues(self, earlier: Supervisor) -> Bool {
  @folder.is_same_as(earlier.folder)
    and @settings.limits == earlier.settings.limits
    and @window.follows(earlier.window)
}

spec fn starts_at_hint(job: Job, window: Window) -> Bool {
  job.first_part == window.next_part and job.first_segment == window.next_segment
}

// A publish that failed counts too, since players may have seen its playlist.
spec fn follows_all_published(window: Window) -> Bool {
  every Folder.publish(_, earlier) returned _ { window.follows(earlier) }
    and every Folder.publish(_, earlier) failed _ { window.follows(earlier) }
}

// Whether all that the window lists is a gap, was in the first one, or was read from a segmenter.
spec fn adds_only_what_was_read(window: Window, first: Window) -> Bool {
  every part in window.parts {
    first.parts.has(part) or was_read(:part(part.number, part.length, part.is_independent))
  }
    and every segment in window.segments {
      segment.is_gap or first.segments.has(segment) or was_read(:segment(segment.number))
    }
}

spec fn was_read(announcement: Announcement) -> Bool {
  any Segmenter.read returned output { announces(output.lines, announcement) }
}

spec fn announces(lines: [Text], announcement: Announcement) -> Bool {
  any line in lines {
    media.parse_announcement(line) returns some(parsed) and parsed == announcement
  }
}
