// nudge [--config FILE] [--all-files]
import cli
import io
import sockets
import system
import ./config { Config }
import ./runner

// Runs the programs in nudge.conf, and reloads, restarts or rebuilds them as the files below the
// current folder change.
data Options {
  config: cli.File?,  // read this in place of nudge.conf
  all_files: Bool,    // print every file behind an action, and not just the first ten
}

Options is cli.Cli { config as "-c --config FILE", all_files as "-a --all-files" }

const usual_files_shown = 10

fn report(exit_code: u8, message: Str) -> u8 {
  io.report(exit_code, "nudge: {system.unquoted_line(message)}")
}

fn run_until_signal(settings: Config, max_files_shown: Size) -> u8 {
  // If even that isn't enough, the runner dies, and the processes that track its children end them.
  var time_to_stop = 5s
  for program in settings.programs { time_to_stop = max(time_to_stop, program.grace + 5s) }

  (exit_code, received) = sockets.until_signal([:int, :term, :hup], time_to_stop, () => {
    runner.run(settings, max_files_shown) catch e { return report(1, "{e}") }
    0
  })

  if received is some(signal) { Signals.exit_with_signal(signal) }
  exit_code
}

pub fn main() -> u8 {
  options = cli.read<Options>("nudge") catch e { return cli.report(e) }
  path = options.config?.path() else "nudge.conf"
  text = io.read_text(path) catch e { return report(2, e.unquoted()) }
  settings = config.parse(text) catch e {
    line = if e.line_number is some(number) { ":{number}" } else { "" }
    return report(2, "{path.display()}{line}: {e.problem}")
  }

  run_until_signal(settings, if options.all_files { system.no_limit } else { usual_files_shown })
}
