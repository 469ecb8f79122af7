// packager --out FOLDER --segmenter PROGRAM --rendition NAME=BANDWIDTH... [OPTIONS]
//
// Runs a segmenter for each rendition, and keeps a live playlist of what each one has finished.
import cli
import exec
import io
import logging
import sockets
import tasks
import unix { Stderr }
import ./cap { Cap }
import ./dates { Date }
import ./folder
import ./index
import ./locks { FolderLock, InUse, Replaced, Root, SharedFolder }
import ./log_writer { Pending }
import ./media { Seconds }
import ./playlist { BitsPerSecond, Name, Rendition }
import ./reports { Edges, SavedEdges }
import ./segmenter
import ./supervisor { Settings, Supervisor }
import ./uptime { Stopwatch, Uptime }
import ./window { Capacity, Limits }

// The claims on `publish` cover every change that the packager itself makes to a rendition's files.
claim never uses files except [
  files.read,
  io.make_folders,
  io.lock,
  FolderLock.open,
  index.check_can_save,
  index.save,
  folder.Folder.check_can_publish,
  folder.Folder.publish,
  exec.check_exists,
  exec.start,
]

// A rendition that has let go of its folder doesn't open it before it has been locked again.
claim before FolderLock.open(lock) { lock.is_held() }

// The claims on `publish` also cover all that's reported about a rendition.
claim never uses Edges.record except [folder.Folder.publish]

// And the supervisor's claims cover every call of `publish`, and every start of a segmenter.
claim never uses folder.Folder.publish except [supervisor.publish_first, Supervisor.run]
claim never uses segmenter.Segmenter.start except [Supervisor.run]

// These two claim that the cap is checked first.
claim never uses folder.Folder.publish except [supervisor.publish_first, Supervisor.publish]

// Gathers the parts from one segmenter per rendition into low-latency HLS playlists.
data Options {
  out: cli.File,                       // where the playlists and media files go
  segmenter: cli.Setting,              // run as PROGRAM NAME FOLDER FIRST_SEGMENT FIRST_PART
  renditions: Renditions,              // a rendition and its peak bits per second
  window: Capacity = 6,                // how many whole segments a playlist lists
  part_target: PartTarget = 1s,        // the length of the longest part
  segment_target: SegmentTarget = 4s,  // the length of the longest segment
  stall_after: Duration = 5s,          // restart a segmenter that announces nothing for this long
  switchable: Bool,                    // let players switch renditions after an outage
  max_bytes: Cap?,                     // cap each rendition's media files at this many bytes
}
  where part_target <= segment_target, "--part-target is longer than --segment-target",
    part_target < stall_after, "--stall-after has to be longer than --part-target"

Options is cli.Cli {
  out as "--out FOLDER"
  segmenter as "--segmenter PROGRAM"
  renditions as "-r --rendition NAME=BANDWIDTH"
  max_bytes as "--max-bytes N"
}

type Renditions = List<(Name, BitsPerSecond)>
  where has_distinct_names(it), "is needed at least once, with a different name each time"

// A day is far beyond any live stream's needs, and keeps sums of lengths in range.
type PartTarget = Duration where 1ms <= it <= 24h, "has to be from 1ms to 24h"

type SegmentTarget = Duration
  where 1s <= it <= 24h and it.micros() % 1_000_000 == 0, "has to be whole seconds, from 1s to 24h"

// Some disks ignore case, and two renditions can't share a folder.
fn has_distinct_names(renditions: [(Name, BitsPerSecond)]) -> Bool {
  names = Set.of(renditions.map(((name, _)) => name.lower_ascii()))
  names.size == renditions.size and names.size > 0
}

fn Options.settings(self, started: Date) -> Settings {
  limits = Limits {
    capacity: @window,
    part_target: Seconds.units(@part_target.micros()),
    segment_target: Seconds.units(@segment_target.micros()),
    is_switchable: @switchable,
  }

  // Each restart adds at least one gap. At this pace, a segmenter that keeps failing moves the
  // window no faster than one that works.
  Settings {
    program: @segmenter,
    limits,
    max_bytes: @max_bytes,
    stall_after: @stall_after,
    restart_interval: @segment_target,
    started,
  }
}

// Runs until the task is canceled.
fn serve(options: Options) {
  claim before supervisor.prepare(_, _, given) { given.limits.capacity == options.window }
  claim before supervisor.prepare(_, _, given) { given.max_bytes == options.max_bytes }

  // Nothing is saved until the segmenter has been found, and every rendition has been accepted.
  claim before folder.Folder.publish(_, _) { exec.check_exists returned _ }
  claim before supervisor.prepare(_, _, _) {
    folder.Folder.publish never called and index.save never called
  }

  settings = options.settings(dates.now())
  renditions = options.renditions.map(((name, bandwidth)) => Rendition { name, bandwidth })
  names = renditions.map(each => copy each.name)
  (out, _lock) = Root.lock(options.out.path(), names)
  segmenter.check_exists(settings.program)
  out.make_folders()
  prepared = names.map(name => supervisor.prepare(out, name, settings))
  index.check_can_save(out.path)

  with Edges = SavedEdges.new(names), Uptime = Stopwatch.new() {
    var supervisors = List<Supervisor>()
    for each in take prepared { supervisors.push(supervisor.publish_first(each)) }
    index.save(out.path, renditions)
    tasks.cancel_when(
      () => tasks.each(edit supervisors, (_, edit each) => each.run()),
      uptime.keep_ticking,
    )
  }
}

// Returns the exit code.
fn serve_and_report(options: Options) -> u8 {
  // A print that nobody reads would hold up every rendition.
  claim never uses Stdout
  claim never uses Stderr

  serve(options) catch e {
    if tasks.is_canceled() { return 0 }
    match e {
      InUse(_) => logging.error("another packager is using the folder")
      SharedFolder(names) => logging.error("two renditions share a folder", [
        ("first", "{names.first}"),
        ("second", "{names.second}"),
      ])
      Replaced(error) => logging.error("can't use the folder", [("error", "{error}")])
      io.Error(error) => logging.error("can't use the folder", [("error", "{error}")])
      folder.MissingWindow(error) =>
        log_cannot_resume(error.file, "it's missing, but the folder has a playlist or a segment")
      folder.DamagedWindow(error) => log_cannot_resume(error.file, error.reason)
      folder.WindowOutOfRange(error) => log_cannot_resume(error.file, folder.out_of_range_reason)
      segmenter.CannotStart(error) =>
        logging.error("can't start the segmenter", [("error", error.reason)])
    }

    return 1
  }

  0
}

fn log_cannot_resume(file: Str, reason: LogLine) {
  logging.error("can't resume", [("file", "{file}"), ("error", reason)])
}

fn serve_with_queued_log(options: Options) -> u8 {
  with Pending = log_writer.new_backlog() {
    with Log = log_writer.QueuedLog {} { log_writer.write_during(() => serve_and_report(options)) }
  }
}

fn main() -> u8 {
  options = cli.read<Options>("packager") catch e { return cli.report(e) }

  // This also makes the runtime's own messages JSON, such as the report of a panic.
  with Log = logging.JsonLogger.new() {
    // A signal cancels the work, which then needs long enough to stop the segmenters.
    (exit_code, received) = sockets.until_signal([:int, :term, :hup], segmenter.grace * 5, () => {
      serve_with_queued_log(options)
    })

    if received is some(signal) { Signals.exit_with_signal(signal) }
    exit_code
  }
}
