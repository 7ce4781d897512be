// The event loop. It gathers changes into bursts, and lets the supervisor act only between them.
import children
import exec
import io
import tasks
import ./burst { Burst, Timing }
import ./config { Config }
import ./git
import ./hearing { Span }
import ./saves { Subject }
import ./supervisor { Supervisor }
import ./tree { Tree }
import ./watcher { Notice, Watcher, is_accounted_for, is_as_found }

pub data AlreadyRunning {}

pub AlreadyRunning is Shown {
  fn text(self) -> LogLine {
    "another nudge, or a program that it started, is running in this folder"
  }
}

const catch_up_time = 10ms

// If a burst's files take longer than this to read, another burst may well have begun meanwhile.
const long_read = 100ms

type Runner {
  timing: Timing,
  watcher: Watcher,
  supervisor: Supervisor,
  burst: Burst? = none,
  are_steps_put_off: Bool = false,  // for a burst that began while the last one's files were read
}

// Runs the programs until the task is canceled, and then stops them.
pub fn run(config: Config, max_files_shown: Size) {
  // Whether it's canceled or fails, it stops what it has started.
  claim after Runner.supervise(_) returned _ { Supervisor.shut_down called }
  claim after Runner.supervise(_) failed _ { Supervisor.shut_down called }

  lock = io.lock("./", 0s) catch io.Error { reason: :busy, .. } { fail AlreadyRunning {} }
  var runner = Runner {
    timing: config.timing,
    watcher: Watcher.open(config),
    supervisor: Supervisor(config.programs, max_files_shown, lock),
  }

  runner.supervise() catch e {
    // A cancel makes calls fail too, which isn't worth reporting.
    if not tasks.is_canceled() {
      runner.supervisor.shut_down()
      fail e
    }
  }

  runner.supervisor.shut_down()
}

fn Runner.supervise(edit self) {
  proved require @burst is none

  // No step is taken from a burst's first change until it has been handed over, which is only once
  // its time is up. Tries are begun and killed at any time.
  claim before Supervisor.advance(_) { is_handed_over() }
  claim before Supervisor.add_changes(_, _, _) { last Runner.is_burst_over(_) returned true }
  claim never uses Supervisor.carry_out except [Supervisor.advance]
  claim never uses exec.start except [Supervisor.carry_out, Supervisor.keep_trying]
  claim never uses Supervisor.send_reload except [Supervisor.carry_out]
  claim never uses children.Children.stop except [Supervisor.carry_out, Supervisor.kill_try]

  @supervisor.printer.say(:watching(@watcher.tree.file_count()))
  if not @watcher.tree.links.is_empty() {
    @supervisor.printer.say(:not_following(@watcher.tree.links))
  }

  while not tasks.is_canceled() {
    invariant if @burst is none { is_handed_over() }

    if @burst is none { @supervisor.advance() }
    @supervisor.keep_trying()
    @supervisor.printer.print()
    is_alert = @may_be_reading()
    @wait(longest: if is_alert { hearing.heartbeat } else { forever })
    @gather_changes()
    if is_alert {
      @watcher.tree.check_folder()
      @check_hearing()
    }

    // A build's last writes may not have been reported yet. If they came after its result, they'd
    // restart the program a second time, or retry a failed build without end.
    has_build_ended = @supervisor.collect()
    if has_build_ended { @open_burst().extend(Clock.monotonic()) }
    if @is_burst_over() { @catch_up() }
    if not tasks.is_canceled() and @is_burst_over() {
      began_at = Clock.monotonic()
      @end_burst()
      if @burst is none { @catch_up_after(Clock.monotonic() - began_at) }
    }

    if not tasks.is_canceled() { @remind() }
  }
}

spec fn is_handed_over() -> Bool {
  after Burst.add(_, _, _) returned _ { Supervisor.add_changes called }
}

// Waits for a file, a process, the next try, or the burst's next reminder or end.
fn Runner.wait(edit self, longest: Duration) {
  time_left = min(time_until(@burst?.wakes_at()), longest)
  tasks.cancel_when_with(
    edit @supervisor,
    () => @watcher.listen(time_left),
    // This limit isn't on the files' side, where tries that are always due would leave them unread.
    (edit supervisor) => tasks.limit_waits(
      time_until(supervisor.wakes_at()),
      () => supervisor.wait(),
    ),
  )
}

// If no file has changed yet, it's the earliest that the next may.
fn Runner.began_at(self) -> MonotonicTime { @burst?.began_at() else @watcher.hearing.heard_until }

fn Runner.may_be_reading(self) -> Bool { @supervisor.may_be_reading(@began_at()) }

// Programs that print a lot cut each wait short, so none would show that the queue is empty.
fn Runner.check_hearing(edit self) {
  claim if @burst is none { old @burst is none and Burst.add never called }

  if @watcher.hearing.time_to_check(Clock.monotonic()) is some(time) {
    @watcher.listen(time)
    @gather_changes()
  }
}

fn time_until(time: MonotonicTime?) -> Duration {
  if time is some(then) { then - Clock.monotonic() } else { forever }
}

// Reads the events that are queued. It may only seem quiet because the loop was held up, as by a
// terminal that has stalled, since a wait that begins after its deadline reads nothing.
fn Runner.catch_up(edit self) {
  claim if @burst is none { old @burst is none and Burst.add never called }

  until = Clock.monotonic() + catch_up_time
  while Clock.monotonic() < until and not tasks.is_canceled() {
    @watcher.listen(until - Clock.monotonic())
    @gather_changes()
  }
}

// Steps are never put off twice in a row, or large files that never rest would hold them for good.
fn Runner.catch_up_after(edit self, reading_time: Duration) {
  claim if @burst is none { old @burst is none and Burst.add never called }

  if reading_time > long_read and not @are_steps_put_off { @catch_up() }
  @are_steps_put_off = @burst is not none
}

// Adds what the watcher has just heard to the burst.
fn Runner.gather_changes(edit self) {
  claim if @burst is none { old @burst is none and Burst.add never called }

  while @watcher.next() is some(notice) {
    Notice { time, touched, blind_spot, may_have_removed } = take notice
    for path in take touched { @add_to_burst(:file(path), time) }
    if blind_spot is some(spot) and @may_be_reading() { @add_to_burst(spot, time) }
    if may_have_removed { @discount_temporary_files() }
  }
}

// A file that's rewritten through temporary files would otherwise keep its burst new for ever.
fn Runner.discount_temporary_files(edit self) {
  claim (@burst is none) == (old @burst is none)
  claim before Burst.discount_newest(_) { last Tree.has_come_and_gone(_, _) returned true }

  edit burst = @burst else return
  while burst.newest() is some(newest) and @watcher.tree.has_come_and_gone(newest) {
    burst.discount_newest()
  }
}

fn Runner.open_burst(edit self) -> edit Burst {
  if @burst is none { @burst = Burst(@timing, Clock.monotonic()) }
  @burst else panic("there's a burst now")
}

fn Runner.add_to_burst(edit self, subject: Subject, time: Span) {
  edit burst = @open_burst()
  was_storm = burst.is_storm
  burst.add(subject, time)
  if burst.is_storm and not was_storm { @supervisor.printer.say(:storm) }
}

// Says what a long burst is waiting for, if that's due.
fn Runner.remind(edit self) {
  // It only prints. The burst keeps its files and its end, and no plan is told of anything.
  claim @burst?.ends_at() == (old @burst)?.ends_at() and @burst?.files == (old @burst)?.files
  claim Supervisor.add_changes never called and Supervisor.advance never called

  edit burst = @burst else return
  last_changed = burst.take_reminder(Clock.monotonic()) else return
  @supervisor.printer.say(
    if git.is_busy() { :still_waiting_for_git } else { :still_waiting(last_changed) }
  )
}

fn Runner.is_burst_over(self) -> Bool {
  claim result
    == (@burst is some(burst) and last Clock.monotonic returned now and now >= burst.ends_at())

  @burst is some(burst) and Clock.monotonic() >= burst.ends_at()
}

// Hands the burst's changes to the plans, unless git has more to come.
fn Runner.end_burst(edit self) {
  // It hands over each of the burst's blind spots, and each of its files that the tree confirms, as
  // the tree found it, and nothing else.
  claim before Supervisor.add_changes(_, saves, _) {
    (old @burst) is some(burst)
      and every subject in burst.files { is_accounted_for(subject, saves) }
  }

  claim before Supervisor.add_changes(_, saves, _) {
    (old @burst) is some(burst)
      and every save in saves { burst.files.has(save.subject) and is_as_found(save) }
  }

  // A save counts for a program whose main process has ended, whatever that left running.
  claim before Supervisor.add_changes(_, _, _) { Supervisor.notice_crashes called }

  // A burst that has files waits for git.
  claim before Supervisor.add_changes(_, _, _) {
    (old @burst) is some(burst) and (burst.files.is_empty() or last git.is_busy returned false)
  }

  edit burst = @burst else panic("only an open burst can be over")
  if not burst.files.is_empty() and git.is_busy() {
    if not burst.is_storm { @supervisor.printer.say(:waiting_for_git) }
    return burst.extend_as_storm(Clock.monotonic())
  }

  saves = @watcher.confirm(burst.files)
  @supervisor.notice_crashes()
  if tasks.is_canceled() { return }  // A read that's cut short would pass for a change.
  @supervisor.add_changes(saves, @began_at())
  @burst = none
}
