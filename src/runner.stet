// The event loop. It gathers changes into bursts, and lets the supervisor act only between them.
import children
import exec
import io
import tasks
import unix
import ./burst { Burst, Timing }
import ./config { Config }
import ./git
import ./hearing { Hearing }
import ./rewrites { Rewrites }
import ./saves { Outcome, Save, Subject }
import ./supervisor { Supervisor }
import ./tree { Tree }
import ./wording

pub data AlreadyRunning {}

pub AlreadyRunning is Shown {
  fn text(self) -> LogLine {
    "another nudge, or a program that it started, is running in this folder"
  }
}

const catch_up_time = 10ms

// If a burst's files take longer than this to read, another burst may well have begun meanwhile.
const long_read = 100ms

type Runner {
  timing: Timing,
  tree: Tree,
  supervisor: Supervisor,
  hearing: Hearing,
  burst: Burst? = none,
  rewrites: Rewrites = Rewrites(),  // those of the burst
  first_change: MonotonicTime? = none,  // the earliest that the burst's may have been
  are_steps_put_off: Bool = false,  // for a burst that began while the last one's files were read
}

// Runs the programs until the task is canceled, and then stops them.
pub fn run(config: Config, max_files_shown: Size) {
  // Whether it's canceled or fails, it stops what it has started.
  claim after Runner.supervise(_) returned _ { Supervisor.shut_down called }
  claim after Runner.supervise(_) failed _ { Supervisor.shut_down called }

  lock = io.lock("./", 0s) catch io.Error { reason: :busy, .. } { fail AlreadyRunning {} }
  var runner = Runner {
    timing: config.timing,
    tree: Tree.open(config),
    supervisor: Supervisor(config.programs, max_files_shown, lock),
    hearing: Hearing(Clock.monotonic()),
  }

  runner.supervise() catch e {
    // A cancel makes calls fail too, which isn't worth reporting.
    if not tasks.is_canceled() {
      runner.supervisor.shut_down()
      fail e
    }
  }

  runner.supervisor.shut_down()
}

fn Runner.supervise(edit self) {
  proved require @burst is none

  // No step is taken from a burst's first change until it has been handed over, which is only once
  // its time is up. Tries are begun and killed at any time.
  claim before Supervisor.advance(_) { is_handed_over() }
  claim before Supervisor.add_changes(_, _, _) { last Runner.is_burst_over(_) returned true }
  claim never uses Supervisor.carry_out except [Supervisor.advance]
  claim never uses exec.start except [Supervisor.carry_out, Supervisor.keep_trying]
  claim never uses Supervisor.send_reload except [Supervisor.carry_out]
  claim never uses children.Children.stop except [Supervisor.carry_out, Supervisor.kill_try]

  @supervisor.say("watching {@tree.file_count().with_noun("file", "files")}")
  if not @tree.links.is_empty() {
    @supervisor.say(
      "not following links ({wording.files(@tree.links, @supervisor.max_files_shown)})"
    )
  }

  while not tasks.is_canceled() {
    invariant if @burst is none { is_handed_over() }

    if @burst is none { @supervisor.advance() }
    @supervisor.keep_trying()
    @supervisor.print()
    is_alert = @may_be_reading()
    @handle(@wait(longest: if is_alert { hearing.heartbeat } else { forever }))
    if is_alert {
      @tree.check_folder()
      @check_hearing()
    }

    // A build's last writes may not have been reported yet. If they came after its result, they'd
    // restart the program a second time, or retry a failed build without end.
    has_build_ended = @supervisor.collect()
    if has_build_ended { @open_burst().extend(Clock.monotonic()) }
    if @is_burst_over() { @catch_up() }
    if not tasks.is_canceled() and @is_burst_over() {
      began_at = Clock.monotonic()
      @end_burst()
      if @burst is none { @catch_up_after(Clock.monotonic() - began_at) }
    }

    if not tasks.is_canceled() { @remind() }
  }
}

spec fn is_handed_over() -> Bool {
  after Burst.add(_, _, _) returned _ { Supervisor.add_changes called }
}

// Waits for a file, a process, the next try, or the burst's next reminder or end.
fn Runner.wait(edit self, longest: Duration) -> List<unix.Change> {
  time_left = min(time_until(@burst?.wakes_at()), longest)
  tasks.cancel_when_with(
    edit @supervisor,
    () => listen(edit @tree, edit @hearing, time_left),
    // This limit isn't on the files' side, where tries that are always due would leave them unread.
    (edit supervisor) => tasks.limit_waits(
      time_until(supervisor.wakes_at()),
      () => supervisor.wait(),
    ),
  )
}

// If no file has changed yet, it's the earliest that the next may.
fn Runner.began_at(self) -> MonotonicTime { @first_change else @hearing.heard_until }

fn Runner.may_be_reading(self) -> Bool { @supervisor.may_be_reading(@began_at()) }

fn listen(edit tree: Tree, edit hearing: Hearing, limit: Duration) -> List<unix.Change> {
  began_at = Clock.monotonic()
  events = tasks.limit_waits(limit, () => tree.wait())
  hearing.note_wait(began_at, Clock.monotonic(), limit, has_events: not events.is_empty())
  events
}

// Programs that print a lot cut each wait short, so none would show that the queue is empty.
fn Runner.check_hearing(edit self) {
  claim if @burst is none { old @burst is none and Burst.add never called }

  if @hearing.time_to_check(Clock.monotonic()) is some(time) {
    @handle(listen(edit @tree, edit @hearing, time))
  }
}

fn time_until(time: MonotonicTime?) -> Duration {
  if time is some(then) { then - Clock.monotonic() } else { forever }
}

// Reads the events that are queued. It may only seem quiet because the loop was held up, as by a
// terminal that has stalled, since a wait that begins after its deadline reads nothing.
fn Runner.catch_up(edit self) {
  claim if @burst is none { old @burst is none and Burst.add never called }

  until = Clock.monotonic() + catch_up_time
  while Clock.monotonic() < until and not tasks.is_canceled() {
    @handle(listen(edit @tree, edit @hearing, until - Clock.monotonic()))
  }
}

// Steps are never put off twice in a row, or large files that never rest would hold them for good.
fn Runner.catch_up_after(edit self, reading_time: Duration) {
  claim if @burst is none { old @burst is none and Burst.add never called }

  if reading_time > long_read and not @are_steps_put_off { @catch_up() }
  @are_steps_put_off = @burst is not none
}

fn Runner.handle(edit self, events: [unix.Change]) {
  claim if @burst is none { old @burst is none and Burst.add never called }

  @tree.follow_logs(events)
  for event in events {
    touched = @tree.take_in(event)
    for path in touched { @add_to_burst(:file(path)) }
    time = @hearing.span(Clock.monotonic())
    @rewrites.follow(event, touched, time, path => @tree.glimpse(path))
    if @tree.blind_spot(event, rewrites.is_unsure(time)) is some(spot) and @may_be_reading() {
      @add_to_burst(spot)
    }

    if event.kind is :removed | :moved_away | :events_lost { @discount_temporary_files() }
  }
}

// A file that's rewritten through temporary files would otherwise keep its burst new for ever.
fn Runner.discount_temporary_files(edit self) {
  claim (@burst is none) == (old @burst is none)
  claim before Burst.discount_newest(_) { last Tree.has_come_and_gone(_, _) returned true }

  edit burst = @burst else return
  while burst.newest() is some(newest) and @tree.has_come_and_gone(newest) {
    burst.discount_newest()
  }
}

fn Runner.open_burst(edit self) -> edit Burst {
  if @burst is none { @burst = Burst(@timing, Clock.monotonic()) }
  @burst else panic("there's a burst now")
}

fn Runner.add_to_burst(edit self, subject: Subject) {
  @first_change = @began_at()
  edit burst = @open_burst()
  was_storm = burst.is_storm
  burst.add(subject, Clock.monotonic())
  if burst.is_storm and not was_storm { @supervisor.say("waiting out a storm of changes") }
}

// Says what a long burst is waiting for, if that's due.
fn Runner.remind(edit self) {
  // It only prints. The burst keeps its files and its end, and no plan is told of anything.
  claim @burst?.ends_at() == (old @burst)?.ends_at() and @burst?.files == (old @burst)?.files
  claim Supervisor.add_changes never called and Supervisor.advance never called

  edit burst = @burst else return
  last_changed = burst.take_reminder(Clock.monotonic()) else return
  cause = if git.is_busy() {
    "for git"
  } else {
    "(last changed: {wording.files([last_changed], 1)})"
  }

  @supervisor.say("still waiting {cause}")
}

fn Runner.is_burst_over(self) -> Bool {
  claim result
    == (@burst is some(burst) and last Clock.monotonic returned now and now >= burst.ends_at())

  @burst is some(burst) and Clock.monotonic() >= burst.ends_at()
}

// Hands the burst's changes to the plans, unless git has more to come.
fn Runner.end_burst(edit self) {
  // It hands over each of the burst's blind spots, and each of its files that the tree confirms, as
  // the tree found it, and nothing else.
  claim before Supervisor.add_changes(_, saves, _) {
    (old @burst) is some(burst)
      and every subject in burst.files { is_accounted_for(subject, saves) }
  }

  claim before Supervisor.add_changes(_, saves, _) {
    (old @burst) is some(burst)
      and every save in saves { burst.files.has(save.subject) and is_as_found(save) }
  }

  // A save counts for a program whose main process has ended, whatever that left running.
  claim before Supervisor.add_changes(_, _, _) { Supervisor.notice_crashes called }

  // A burst that has files waits for git.
  claim before Supervisor.add_changes(_, _, _) {
    (old @burst) is some(burst) and (burst.files.is_empty() or last git.is_busy returned false)
  }

  edit burst = @burst else panic("only an open burst can be over")
  if not burst.files.is_empty() and git.is_busy() {
    if not burst.is_storm { @supervisor.say("waiting for git") }
    return burst.extend_as_storm(Clock.monotonic())
  }

  // A log's creation is reported before its writer is seen to have it open.
  @tree.find_logs()
  var saves = List<Save>()
  subjects =
    burst.files.keys().sorted_by(subject => if subject is :file(path) { path[..] } else { "" })
  for at, subject in subjects {
    invariant every done in subjects[..at] { is_accounted_for(done, saves) }

    outcome: Outcome = match subject {
      :file(path) => @tree.confirm(path, @rewrites) else continue
      :folder(_) | :lost_events => :put_back(:missing)
    }

    saves.push(Save { subject, outcome })
  }

  @supervisor.notice_crashes()
  if tasks.is_canceled() { return }  // A read that's cut short would pass for a change.
  @supervisor.add_changes(saves, @began_at())
  @burst = none
  @first_change = none
  @rewrites = Rewrites()
}

spec fn is_accounted_for(subject: Subject, saves: [Save]) -> Bool {
  saves.any(save => save.subject == subject)
    or (subject is :file(path) and Tree.confirm(_, path, _) returned none)
}

spec fn is_as_found(save: Save) -> Bool {
  if save.subject is :file(file) {
    any Tree.confirm(_, path, _) returned outcome { path == file and outcome == save.outcome }
  } else {
    save.outcome is :put_back(:missing)
  }
}
