// The machine that the whole packager is tested on, with a fake disk, scripted segmenters and
// simulated time, and the ways to run it there. A file of tests gets it by `with main`.
import clock { FakeClock, FakeRandom }
import exec { FakeExec, FakeStreams, Script, Scripts }
import net
import sim
import sockets { FakeSignals }
import system { Disks, FakeDisk, FakeEnv, FakeLog }
import ./log_writer { LogStream }
import ./samples { noon }

with Env = FakeEnv { vars: Map(), arguments: [] },
  Fs, Disk, Disks, FileInfo, FileControl = FakeDisk.new(),
  Exec, Scripts = exec_with_segmenter(),
  Net = FakeStreams.new(),
  Signals = FakeSignals.new(),
  Random = FakeRandom.new(),
  Log = FakeLog.new(),
  LogStream = LogReader {}

// The segmenter can be found, but exits at once unless a test has given it a script.
fn exec_with_segmenter() -> FakeExec {
  var fake = FakeExec.new()
  fake.register("cut", Script { code: 127 })
  fake
}

// Whatever reads the packager's standard error. Each write is of about 4 KB at most.
pub data LogReader { time_per_write: Duration = 0s }

pub LogReader is LogStream {
  fn open(self) -> net.ConnId? { none }

  fn write(self, _stream: net.ConnId?, _lines: Str) -> LogStream.write {
    if @time_per_write == 0s or tasks.sleep(@time_per_write) is :woke { :done } else { :canceled }
  }
}

pub fn clock_at_noon() -> FakeClock { FakeClock { ms: noon.units / 1000 } }

// A command line that leaves the window, the targets and the stall limit at their defaults.
pub fn defaults(options: Str = "-r hd=1") -> Text { "--out live --segmenter cut {options}" }

// A command line whose window slides sooner.
pub fn short_targets(options: Str = "-r hd=1") -> Text {
  defaults("--window 2 --part-target 500ms --segment-target 2s {options}")
}

// Runs the packager for at most that long, and returns its exit code.
pub fn run_command(time: Duration, command: Str) -> u8 {
  Env.arguments = command.words().map(word => copy word)
  tasks.cancel_when(() => main(), () => { _ = tasks.sleep(time) })
}

// The same, for a run that has to succeed.
pub fn run_for(time: Duration, command: Str) { expect run_command(time, command) == 0 }

// Does something else during such a run, and returns its result once both have ended.
pub fn run_while<R, E>(time: Duration, command: Str, meanwhile: fn() -> R fails E) -> R {
  tasks.all(meanwhile, () => run_for(time, command)).0
}

// Stands for whatever keeps a supervisor from its segmenter for a while, such as another
// rendition's call to a slow disk.
data HoldUp { time: Duration }

HoldUp is Log {
  forward is_enabled, line

  fn record(self, record: system.LogRecord) {
    if record.field("line") is some(line) and line.to_text().contains("busy") {
      Sim.delay(@time.ms())
    }

    Log.record(record)
  }
}

// Runs the packager for that long, held up for two seconds by the output line that starts with
// "busy". Its log goes to `Log.lines`.
pub fn run_held_up(time: Duration) {
  sim.set_max_delay(0ms)  // A fake that takes time never answers a read that has none left.
  Env.arguments = short_targets().words().map(word => copy word)
  options = cli.read<Options>("packager")
  with Log = HoldUp { time: 2s } {
    tasks.cancel_when(() => serve(options), () => { _ = tasks.sleep(time) })
  }
}
