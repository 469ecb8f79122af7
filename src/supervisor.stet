// Keeps one rendition's playlist in step with its segmenter. Each rendition has a task of its own,
// so that one which is waiting for its segmenter or for the disk doesn't hold up the others.
import cli
import logging
import tasks
import ./folder { Folder }
import ./media
import ./playlist { Name }
import ./segmenter { Job, Segmenter }
import ./window { Limits, Refusal, Window }

pub data Settings { program: cli.Setting, limits: Limits }

pub type Supervisor { name: Name, settings: Settings, folder: Folder, window: Window }

// Prepares the rendition's folder and its first playlist.
pub fn Supervisor.open(out: Path, name: Name, settings: Settings) -> Supervisor {
  folder = Folder.create(out, name)
  window = Window.new(settings.limits)
  folder.publish(window)
  Supervisor { name, settings, folder, window }
}

// Runs until the segmenter ends or the task is canceled.
pub fn Supervisor.run(edit self) {
  with Log = logging.ExtraFields { fields: [("rendition", "{@name}")] } {
    var process = Segmenter.start(@settings.program, @job())
    logging.info("started")
    @follow(edit process)
    process.stop()
  }
}

fn Supervisor.job(self) -> Job {
  Job {
    name: @name,
    folder: @folder.path,
    first_segment: @window.next_segment,
    first_part: @window.next_part,
  }
}

// Publishes what the segmenter announces. Lines that arrive together share one new playlist.
fn Supervisor.follow(edit self, edit process: Segmenter) {
  while not tasks.is_canceled() {
    output = process.read()
    var has_changed = false
    for line in output.lines {
      if @take_line(line) { has_changed = true }
    }

    if has_changed { @folder.publish(@window) }
    if output.exit is not none { return }
  }
}

// Returns true if the line added something to the window.
fn Supervisor.take_line(edit self, line: Str) -> Bool {
  {
    announcement = media.parse_announcement(line) else {
      segmenter.log_line(line)
      return false
    }

    @window.add(announcement)
  } catch e {
    reason: LogLine = match e {
      media.Garbled(_) => "it's garbled"
      Refusal(refusal) => refusal.message
    }

    logging.warn("refused", [("line", "{line}"), ("reason", reason)])
    return false
  }

  true
}
