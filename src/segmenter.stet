// One run of a segmenter process, and the lines that it prints.
import children { Children }
import cli
import exec { any_argument }
import logging
import streams { LineReader }
import system
import tasks
import ./dates { Date }
import ./media { Number }
import ./playlist { Name }

// How long a segmenter has between SIGTERM and SIGKILL.
pub const grace = 1s

// No announcement comes near this. It keeps a line that never ends from filling memory.
const max_line_bytes = 64 << 10

const lines_per_turn = 100

const output_message: LogLine = "segmenter output"
const long_line_message: LogLine = "skipped a very long line from the segmenter"

pub data Job { name: Name, folder: Path, first_segment: Number, first_part: Number }

pub data CannotStart { reason: LogLine }

pub type Segmenter {
  process: Children<Name>,
  output: LineReader,
  errors: LineReader,
  errors_end_with_cr: Bool = false,  // whether the last byte read from standard error was a CR
}

// The whole lines that a segmenter has printed since the last look, and how it ended, if it has.
pub data Output { read_at: Date, lines: List<Text> = [], exit: exec.ExitStatus? = none }

fn command(program: cli.Setting, job: Job) -> exec.Command {
  "{program.setting()} {any_argument(job.name)} {any_argument(job.folder)} {job.first_segment} {job.first_part}"
}

// Fails if the program is missing or may not be executed. It starts nothing, so it can't tell
// whether the system will accept what's in the file.
pub fn check_exists(program: cli.Setting) {
  exec.check_exists("{program.setting()}") catch e { fail CannotStart { reason: "{e}" } }
}

pub fn Segmenter.start(program: cli.Setting, job: Job) -> Segmenter {
  // A segmenter is often a script, and an encoder that outlived it would go on writing files.
  options = exec.Start { output: :pipe, error: :pipe, group: :tree(0s) }
  started = exec.start(command(program, job), options)
  match started {
    :started(_) => {}
    :not_runnable => fail CannotStart { reason: "it isn't a program" }
    :failed(e) => fail CannotStart { reason: "{e}" }
  }

  var process = Children<Name>.new(max_queued_bytes: 0)
  _ = process.add(job.name, started, stop: exec.StopOptions { grace })
  Segmenter {
    process,
    output: LineReader.new(max_line_bytes),
    errors: LineReader.new(max_line_bytes),
  }
}

// Waits until the segmenter prints something or ends. Its standard error goes to the log.
pub fn Segmenter.read(edit self) -> Output {
  @process.wait()
  var output = Output { read_at: dates.now() }
  while @process.next() is some(event) {
    match take event {
      // An unfinished last line is left out, since "part 7 0.5" may be the start of "part 7 0.55".
      :output(_, bytes) => output.lines.append(split_lines(edit @output, bytes, has_ended: false))
      :error(_, bytes) => @log_errors(bytes, has_ended: false)
      :exited(_, result) => output.exit = result.status
      :writable(_) => panic("a segmenter is sent no input")
    }
  }

  output
}

// Returns once the segmenter and all that it started are gone, even in a canceled task.
pub fn Segmenter.stop(take self) {
  // Stopping drops what's still in the pipes, so take a last look at standard error.
  tasks.limit_waits(0s, () => @process.wait())
  var last_errors = List<u8>()
  while @process.next() is some(event) {
    if event is :error(_, bytes) { last_errors.extend(bytes) }
  }

  @process.stop_all()

  // An unfinished last line announces nothing, but it may say what went wrong.
  log_lines(split_lines(edit @output, [], has_ended: true))
  @log_errors(last_errors, has_ended: true)
}

fn Segmenter.log_errors(edit self, bytes: [u8], has_ended: Bool) {
  converted = with_lf_endings(bytes, edit @errors_end_with_cr)
  log_lines(split_lines(edit @errors, converted, has_ended))
}

// Call this before handling each line of a read, which can have thousands. Other renditions need
// their turns meanwhile, and so does the log's writer, or even a fast log would drop lines.
pub fn let_others_run(line_index: Int) {
  if line_index % lines_per_turn == lines_per_turn - 1 { _ = tasks.sleep(0s) }
}

pub fn log_line(line: Str) { logging.info(output_message, [("line", "{line}")]) }

// Whether a segmenter can cause any number of such records, just by printing.
pub fn is_about_output(record: system.LogRecord) -> Bool {
  record.message == output_message or record.message == long_line_message
}

fn log_lines(lines: [Text]) {
  for index, line in lines {
    let_others_run(index)
    log_line(line)
  }
}

// Turns each CR or CR LF into an LF, since encoders end their progress lines with a CR alone. The
// line ends at once, so `is_after_cr` is kept for the next read, which may begin with the LF.
fn with_lf_endings(bytes: [u8], edit is_after_cr: Bool) -> List<u8> {
  var converted = List<u8>()
  for byte in bytes {
    if byte == '\r' {
      converted.push('\n')
    } else if not (byte == '\n' and is_after_cr) {
      converted.push(byte)
    }

    is_after_cr = byte == '\r'
  }

  converted
}

fn split_lines(edit reader: LineReader, take bytes: List<u8>, has_ended: Bool) -> List<Text> {
  var lines = List<Text>()
  loop {
    has_line = reader.next_from_buffer(edit bytes, has_ended) catch streams.LineTooLong(_) {
      logging.warn(long_line_message)
      continue
    }

    if not has_line { return lines }
    lines.push(reader.line().utf8_lossy())
  }
}
