// The event loop.
import tasks
import ./config { Config }
import ./supervisor { Supervisor }

// Runs the programs until the task is canceled, and then stops them.
pub fn run(config: Config, max_files_shown: Size) {
  var supervisor = Supervisor(config.programs, max_files_shown)
  supervise(edit supervisor) catch e {
    // A cancel makes calls fail too, which isn't worth reporting.
    if not tasks.is_canceled() {
      supervisor.shut_down()
      fail e
    }
  }

  supervisor.shut_down()
}

fn supervise(edit supervisor: Supervisor) {
  while not tasks.is_canceled() {
    supervisor.advance()
    supervisor.print()
    supervisor.wait()
    supervisor.collect()
  }
}
