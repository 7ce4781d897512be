// Prints the runner's own lines among the output of its processes.
import io
import tasks
import ./transcript { Transcript }
import ./wording { Message, Report }

const own_label = "nudge"

pub type Printer { pub transcript: Transcript, max_files_shown: Size }

// `labels` is those that the processes' output may have.
pub fn Printer.new(labels: [Text], max_files_shown: Size) -> Printer {
  var width = own_label.size
  for label in labels { width = max(width, label.size) }
  Printer { transcript: Transcript(width), max_files_shown }
}

pub fn Printer.say(edit self, message: Message) {
  @transcript.add_line(own_label, message.text(@max_files_shown))
}

pub fn Printer.say_of(edit self, program_name: Str, report: Report) {
  @transcript.add_line(own_label, "{program_name}: {report.text(@max_files_shown)}")
}

pub fn Printer.print(edit self) {
  lines = @transcript.take_ready()
  if not lines.is_empty() { io.write_stdout(lines) }
}

// Keeps what the reader hasn't taken in time. It never fails, since lost output may be the very
// reason for stopping.
pub fn Printer.print_within(edit self, time: Duration) {
  lines = @transcript.take_ready()
  if lines.is_empty() { return }
  match tasks.limit_waits(time, () => Stdout.write_unbuffered(lines, 0)) {
    :done | :failed(_) | :malformed => {}
    :torn(size) => @transcript.keep_unprinted(lines[size..])
    :timed_out | :canceled => @transcript.keep_unprinted(lines)
  }
}
