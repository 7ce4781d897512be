// The event loop.
import io
import tasks
import ./config { Config }
import ./supervisor { Supervisor }

pub data AlreadyRunning {}

pub AlreadyRunning is Shown {
  fn text(self) -> LogLine {
    "another nudge, or a program that it started, is running in this folder"
  }
}

// Runs the programs until the task is canceled, and then stops them.
pub fn run(config: Config, max_files_shown: Size) {
  lock = io.lock("./", 0s) catch io.Error { reason: :busy, .. } { fail AlreadyRunning {} }
  var supervisor = Supervisor(config.programs, max_files_shown, lock)
  supervise(edit supervisor) catch e {
    // A cancel makes calls fail too, which isn't worth reporting.
    if not tasks.is_canceled() {
      supervisor.shut_down()
      fail e
    }
  }

  supervisor.shut_down()
}

fn supervise(edit supervisor: Supervisor) {
  while not tasks.is_canceled() {
    supervisor.advance()
    supervisor.print()
    supervisor.wait()
    supervisor.collect()
  }
}
