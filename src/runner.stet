// The event loop. It gathers changes into bursts, and lets the supervisor act only between them.
import io
import tasks
import unix
import ./burst { Burst, Timing }
import ./config { Config }
import ./git
import ./supervisor { Supervisor }
import ./tree { Tree }

pub data AlreadyRunning {}

pub AlreadyRunning is Shown {
  fn text(self) -> LogLine {
    "another nudge, or a program that it started, is running in this folder"
  }
}

type Runner { timing: Timing, tree: Tree, supervisor: Supervisor, burst: Burst? = none }

// Runs the programs until the task is canceled, and then stops them.
pub fn run(config: Config, max_files_shown: Size) {
  lock = io.lock("./", 0s) catch io.Error { reason: :busy, .. } { fail AlreadyRunning {} }
  var runner = Runner {
    timing: config.timing,
    tree: Tree.open(config),
    supervisor: Supervisor(config.programs, max_files_shown, lock),
  }

  runner.supervise() catch e {
    // A cancel makes calls fail too, which isn't worth reporting.
    if not tasks.is_canceled() {
      runner.supervisor.shut_down()
      fail e
    }
  }

  runner.supervisor.shut_down()
}

fn Runner.supervise(edit self) {
  @supervisor.say("watching {@tree.file_count().with_noun("file", "files")}")
  while not tasks.is_canceled() {
    if @burst is none { @supervisor.advance() }
    @supervisor.print()
    for event in @wait() {
      for path in @tree.touched_by(event) { @add_to_burst(path) }
    }

    // A build's last writes may not have been reported yet. If they came after its result, they'd
    // restart the program a second time, or retry a failed build without end.
    has_build_ended = @supervisor.collect()
    if has_build_ended { @open_burst().extend(Clock.monotonic()) }
    @end_burst_if_over()
  }
}

// Waits for a file, a process or the end of the burst.
fn Runner.wait(edit self) -> List<unix.Change> {
  time_left = if @burst is some(burst) { burst.ends_at() - Clock.monotonic() } else { forever }
  tasks.cancel_when_with(
    edit @supervisor,
    () => tasks.limit_waits(time_left, () => @tree.wait()),
    (edit supervisor) => supervisor.wait(),
  )
}

fn Runner.open_burst(edit self) -> edit Burst {
  if @burst is none { @burst = Burst(@timing, Clock.monotonic()) }
  @burst else panic("there's a burst now")
}

fn Runner.add_to_burst(edit self, path: Str) {
  edit burst = @open_burst()
  was_storm = burst.is_storm
  burst.add(path, Clock.monotonic())
  if burst.is_storm and not was_storm { @supervisor.say("waiting out a storm of changes") }
}

fn Runner.end_burst_if_over(edit self) {
  edit burst = @burst else return
  if Clock.monotonic() < burst.ends_at() { return }
  if not burst.files.is_empty() and git.is_busy() {
    if not burst.is_storm { @supervisor.say("waiting for git") }
    return burst.extend_as_storm(Clock.monotonic())
  }

  var changed = List<Text>()
  for path in burst.files.keys().sorted() {
    if @tree.confirm(path) { changed.push(path) }
  }

  @supervisor.add_changes(changed)
  @burst = none
}
