// Times the tries of one copy's `ready` line, and remembers why the last one failed. Whether a try
// counts is up to the plan.
import exec
import ./reminder { Reminder }

pub const usual_timeout = 5s
const retry_delay = 100ms

// Only the end of a try's output is kept, so that it can't fill memory.
const kept_output_bytes = 1 << 16

pub data Failure { status: exec.ExitStatus, last_line: Text? }

pub type Tries {
  pub readonly next_at: MonotonicTime,
  pub reminder: Reminder,  // to say that the copy still isn't ready
  pub readonly last_failure: Failure? = none,
  output: List<u8> = [],  // of the try that's under way
}

pub fn Tries.new(started_at: MonotonicTime) -> Tries {
  Tries { next_at: started_at, reminder: Reminder(started_at) }
}

pub fn Tries.add_output(edit self, chunk: [u8]) {
  @output.extend(chunk)
  if @output.size > kept_output_bytes { @output.remove_range(0, @output.size - kept_output_bytes) }
}

pub fn Tries.failed(edit self, status: exec.ExitStatus, now: MonotonicTime) {
  output = replace(edit @output, []).utf8_lossy()
  last_line = output.trim_end().lines().last().map(line => copy line)
  @last_failure = Failure { status, last_line }
  @next_at = now + retry_delay
}
