// How long the packager has been running, leaving out its pauses. A segmenter whose output isn't
// being read has to wait once its pipe is full, so its silence during a pause shows nothing.
import tasks

pub shared port Uptime = Stopwatch { read }

// While the packager runs, the stopwatch is read at least this often.
const tick = 100ms

// So a much longer step between two readings is a pause, and only this much of it counts.
const longest_step = 200ms

pub type Stopwatch { last_read: MonotonicTime, total: Duration = 0s }

pub fn Stopwatch.new() -> Stopwatch { Stopwatch { last_read: Clock.monotonic() } }

pub fn Stopwatch.read(edit self) -> Duration {
  now = Clock.monotonic()
  @total += min(now - @last_read, longest_step)
  @last_read = now
  @total
}

// Runs until the task is canceled. It needs a task of its own, since a supervisor can spend seconds
// on a flood of output, and that time has to count.
pub fn keep_ticking() {
  while tasks.sleep(tick) is :woke { _ = Uptime.read() }
}
