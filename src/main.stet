// nudge [--config FILE] [--all-files]
import cli
import io
import sockets
import system
import ./config { Config }
import ./runner

// Runs the programs in nudge.conf, and reloads, restarts or rebuilds them as the files below the
// current folder change.
data Options {
  config: cli.File?,  // read this in place of nudge.conf
  all_files: Bool,    // print every file behind an action, and not just the first ten
}

Options is cli.Cli { config as "-c --config FILE", all_files as "-a --all-files" }

const usual_files_shown = 10

fn report(exit_code: u8, message: Str) -> u8 {
  io.report(exit_code, "nudge: {system.unquoted_line(message)}")
}

// Programs stop one after another along a chain of needs. Each has its grace, and 5 s to spare.
fn time_to_stop(programs: [config.Program]) -> Duration {
  var chains = List.filled(programs.size, 0s)
  for index in config.start_order(programs) {
    afterward = programs[index].needs.map(need => chains[need]).max() else 0s
    chains[index] = programs[index].grace + 5s + afterward
  }

  chains.max() else panic("a config has a program")
}

fn run_until_signal(settings: Config, max_files_shown: Size) -> u8 {
  // If even that isn't enough, the runner dies, and the processes that track its children end them.
  time_limit = time_to_stop(settings.programs)

  (exit_code, received) = sockets.until_signal([:int, :term, :hup], time_limit, () => {
    runner.run(settings, max_files_shown) catch e { return report(1, "{e}") }
    0
  })

  if received is some(signal) { Signals.exit_with_signal(signal) }
  exit_code
}

pub fn main() -> u8 {
  options = cli.read<Options>("nudge") catch e { return cli.report(e) }
  path = options.config?.path() else "nudge.conf"
  text = io.read_text(path) catch e { return report(2, e.unquoted()) }
  settings = config.parse(text) catch e {
    line = if e.line_number is some(number) { ":{number}" } else { "" }
    return report(2, "{path.display()}{line}: {e.problem}")
  }

  run_until_signal(settings, if options.all_files { system.no_limit } else { usual_files_shown })
}
