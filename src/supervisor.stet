// Carries out each program's plan with real processes, and reports what happens.
import children { Children }
import exec
import io
import net
import tasks
import ./config { Program }
import ./intake { Intake, Standing, Verdict }
import ./main_process
import ./plan { Cause, Order, Plan, Wait, strongest }
import ./printer { Printer }
import ./retries { Builds }
import ./saves { Save }
import ./shell_line
import ./tries { Tries }
import ./wording { Intent, MissedReload, Report }

// How long the reader gets for the last of the output, once everything has stopped.
const last_print_time = 2s

type Role = run | build | ready

// A program has at most one process in each role.
type Job { program: Size, role: Role }

type Supervised {
  program: Program,
  plan: Plan,
  intake: Intake = Intake(),
  last_reload: Reload? = none,  // the last one that the running copy was sent
  tries: Tries = Tries(MonotonicTime.distant_past()),  // those of its latest copy
  explained_wait: Wait? = none,  // what it has been said to wait for, since its last change
}

type Reload { causes: List<Cause>, sent_at: MonotonicTime }

pub type Supervisor {
  programs: List<Supervised>,
  start_order: List<Size>,
  children: Children<Job>,
  // Builds that have ended, and that their plans haven't been told of yet.
  ended_builds: List<(Size, exec.ExitStatus)> = [],
  pub printer: Printer,
  // Every process shares the folder's lock, so it's held until they've all ended, even if the
  // runner is killed first.
  lock: net.Conn,
}

pub fn Supervisor.new(programs: [Program], max_files_shown: Size, lock: io.Lock) -> Supervisor {
  shared_lock = match Exec.from_file(lock.file, 0) {
    :ok(conn) => conn
    :failed(reason) => fail io.error(".", reason)
  }

  labels =
    programs.map(program => label(program, if program.build is none { :run } else { :build }))
  Supervisor {
    programs: programs.map(program => Supervised {
      program,
      plan: Plan(program.build is not none, program.ready is not none),
    }),
    start_order: config.start_order(programs),
    children: Children<Job>.new(max_queued_bytes: 0),  // They get no input.
    printer: Printer(labels, max_files_shown),
    lock: shared_lock,
  }
}

fn label(program: Program, role: Role) -> Text {
  if role is :build { "{program.name} build" } else { program.name }
}

fn Supervisor.say_of(edit self, index: Size, report: Report) {
  @printer.say_of(@programs[index].program.name, report)
}

// Merges a burst's saves into the plans of the programs that they count for.
pub fn Supervisor.add_changes(edit self, saves: [Save], began_at: MonotonicTime) {
  claim @programs.size == (old @programs).size
  claim every index in 0..@programs.size {
    has_taken_in(@programs[index], (old @programs)[index], saves, began_at)
  }

  unchanged =
    saves.filter_map(save => if @is_unchanged(save, began_at) { copy save.subject } else { none })
  if not unchanged.is_empty() { @printer.say(:unchanged(unchanged)) }

  builds = Builds(@programs.filter_map(each => each.chain_of_build()), @programs.size)
  var intents = List<Intent>()
  for index in 0..@programs.size {
    before = strongest(@programs[index].plan.pending)
    verdict = @programs[index].take_in(saves, began_at, builds)
    if not verdict.refused.is_empty() { @say_of(index, :refused(verdict.refused)) }
    if not verdict.has_taken_any { continue }
    supervised = @programs[index]
    if supervised.plan.build is :failed {
      @say_of(index, :retries_cut)
    } else {
      intents.push(Intent(supervised.program.name, supervised.plan, before))
    }
  }

  if not intents.is_empty() { @printer.say(:plan(intents)) }
}

// Whether it's listed as unchanged, which a file that came and went never is.
fn Supervisor.is_unchanged(self, save: Save, began_at: MonotonicTime) -> Bool {
  save.is_there_as_it_was()
    and not @programs.any(each => each.intake.counts(each.program, each.plan, save, began_at))
}

// Returns none if it isn't being built.
fn Supervised.chain_of_build(self) -> Size? {
  if @plan.is_building() { @intake.chained_retries } else { none }
}

fn Supervised.take_in(
  edit self,
  saves: [Save],
  began_at: MonotonicTime,
  builds: Builds,
) -> Verdict {
  claim has_taken_in(self, old self, saves, began_at)

  verdict = @intake.take_in(@program, edit @plan, saves, began_at, builds)
  if verdict.has_taken_any { @explained_wait = none }
  verdict
}

// Just the saves that count are merged into its plan. If none does, it's left alone.
spec fn has_taken_in(
  after: Supervised,
  before: Supervised,
  saves: [Save],
  began_at: MonotonicTime,
) -> Bool {
  standing = Standing { program: before.program, plan: before.plan, intake: before.intake }
  identical(after.program, before.program)
    and intake.has_taken_in(after.plan, standing, saves, began_at)
    and (identical(after, before) or intake.has_any_for(standing, saves, began_at))
}

// Whether a file that's put back in such a burst could count for any program.
pub fn Supervisor.may_be_reading(self, burst_began_at: MonotonicTime) -> Bool {
  @programs.any(each => each.intake.may_be_reading(each.plan, burst_began_at))
}

// Takes every step that the plans allow now.
pub fn Supervisor.advance(edit self) {
  for (index, status) in replace(edit @ended_builds, []) { @conclude_build(index, status) }
  if @has_step() { @notice_crashes() }
  for index in copy @start_order {
    if @programs[index].plan.pending.is_empty() { continue }
    while @next_order(index) is some(order) { @carry_out(index, order) }
    @explain_wait(index)
  }
}

fn Supervisor.has_step(self) -> Bool {
  @start_order.any(index => {
    plan = @programs[index].plan
    not plan.pending.is_empty() and plan.has_step(@are_needs_steady(index))
  })
}

// Nothing reports the end of a main process, so call this before any decision that depends on it.
pub fn Supervisor.notice_crashes(edit self) {
  for index in 0..@programs.size { @notice_crash(index) }
}

fn Supervisor.notice_crash(edit self, index: Size) {
  child = @children.child(Job { program: index, role: :run }) else return
  if not @programs[index].plan.is_up() { return }
  if not (main_process.has_ended(Exec.pid(child)) else Exec.has_ended(child)) { return }
  @programs[index].plan.crashed()
  @programs[index].intake.note_loading_over(Clock.monotonic())
  @kill_try(index)
}

fn Supervisor.next_order(edit self, index: Size) -> Order? {
  are_needs_steady = @are_needs_steady(index)
  @programs[index].plan.advance(are_needs_steady)
}

fn Supervisor.are_needs_steady(self, index: Size) -> Bool {
  @programs[index].program.needs.all(need => @is_steady(need))
}

// A plan only hears at the next `collect` that its copy couldn't be started.
fn Supervisor.is_steady(self, index: Size) -> Bool {
  @programs[index].plan.is_steady() and @children.has(Job { program: index, role: :run })
}

// Says what a program waits for, unless that has been said since its last change.
fn Supervisor.explain_wait(edit self, index: Size) {
  // It only prints.
  claim never uses programs
  claim @programs.size == (old @programs).size and every other in 0..@programs.size {
    identical(@programs[other].plan, (old @programs)[other].plan)
  }

  // A crash neither ends a wait nor begins a new one.
  if @programs[index].plan.process is :crashed { return }

  wait = @programs[index].plan.wait(@are_needs_steady(index))
  if replace(edit @programs[index].explained_wait, wait) == wait { return }
  supervised = @programs[index]
  match wait {
    none => {}
    some(:until_ready) =>
      @printer.say_of(supervised.program.name, :reload_waits(supervised.plan.pending))
    some(:for_needs) => {
      unsteady = supervised.program.needs.filter(need => not @is_steady(need))
      names = unsteady.map(need => copy @programs[need].program.name)
      @printer.say_of(supervised.program.name, :waiting_for(names, supervised.plan.pending))
    }
  }
}

// Begins the tries that are due, and says which copies have long been unready.
pub fn Supervisor.keep_trying(edit self) {
  claim before Supervisor.start(_, job) { job.role is :ready }

  for index in 0..@programs.size {
    if @programs[index].plan.wants_try() and @programs[index].tries.next_at <= Clock.monotonic() {
      @programs[index].plan.begin_try()
      @start(Job { program: index, role: :ready })
    }

    edit supervised = @programs[index]
    if supervised.plan.process is :unready
        and supervised.tries.reminder.take_due(Clock.monotonic()) {
      @say_of(index, :still_not_ready(supervised.tries.last_failure))
    }
  }
}

// When `keep_trying` next has something to do, if no process ends until then.
pub fn Supervisor.wakes_at(self) -> MonotonicTime? {
  @programs.filter_map(supervised => supervised.wakes_at()).min()
}

fn Supervised.wakes_at(self) -> MonotonicTime? {
  if @plan.process is not :unready { return none }
  reminder_at = @tries.reminder.due_at
  if @plan.wants_try() { min(@tries.next_at, reminder_at) } else { reminder_at }
}

fn Supervisor.try_ended(edit self, index: Size, status: exec.ExitStatus) {
  passed = status is :exited(0)
  if passed { @notice_crash(index) }
  if not @programs[index].plan.try_ended(passed) { return }
  if passed {
    @programs[index].intake.note_loading_over(Clock.monotonic())
    @say_of(index, :ready)
  } else {
    @programs[index].tries.failed(status, Clock.monotonic())
  }
}

fn Supervisor.kill_try(edit self, index: Size) {
  claim before Children<Job>.stop(_, job) { job.role is :ready }

  @children.stop(Job { program: index, role: :ready })
}

fn Supervisor.conclude_build(edit self, index: Size, status: exec.ExitStatus) {
  unseen = @programs[index].intake.note_build_end()
  match @programs[index].plan.build_ended(status is :exited(0)) {
    :built => @say_of(index, :built)
    :superseded => {}
    :failed => {
      @say_of(index, :build_failed(status, @programs[index].plan.is_up()))

      // They're all lighter changes, since a source would have superseded the build.
      if not unseen.is_empty() { @say_of(index, :missed_by_build(unseen)) }
    }
  }
}

fn Supervisor.carry_out(edit self, index: Size, order: Order) {
  // A program is only started, or stopped for a restart, while all that it needs are steady.
  proved require if order.step is :start | :stop {
    index < @programs.size and every need in @programs[index].program.needs {
      need < @programs.size and @programs[need].plan.is_steady()
    }
  }

  @say_of(index, :order(order))
  match order.step {
    :build => @start(Job { program: index, role: :build })
    :stop_build => @children.stop(Job { program: index, role: :build })
    :start => {
      @start(Job { program: index, role: :run })
      @programs[index].note_start(Clock.monotonic())
    }
    :stop => {
      @programs[index].intake.note_stop()
      @kill_try(index)
      @children.stop(Job { program: index, role: :run })
    }
    :reload => @send_reload(index, order.changes.keys())
  }
}

fn Supervised.note_start(edit self, now: MonotonicTime) {
  @tries = Tries(now)
  @intake.note_start(@plan.has_ready_line, now)
}

fn Supervisor.start(edit self, job: Job) {
  // The plan is proved never to ask for a second copy. This checks that it was told the truth.
  if @children.has(job) { panic("the last process in this role hasn't ended") }

  program = @programs[job.program].program
  line = match job.role {
    :run => shell_line.with_exec(program.run)
    :build => program.build else panic("the config has a build wherever it has rebuild patterns")
    :ready => program.ready else panic("a program with no ready line is never unready")
  }

  (timeout, grace) = match job.role {
    :run | :build => (forever, program.grace)
    :ready => (program.ready_timeout else tries.usual_timeout, 0s)
  }

  options = exec.Start {
    output: :pipe,
    error: :same_as_output,
    extra_fds: [@lock.id()],
    input_permit: exec.any_input(),  // The lock counts as input.
    // A tree only counts as ended once all its descendants have, even those that left its group.
    group: :tree(0s),
    ends_group: :after(grace),
    parent_death_signal: :term,
  }

  // With any shorter `after_kill`, a process that's stuck in the kernel would be reported as ended.
  // Once a tree has ended, only a process that isn't ours can still hold its output open.
  stop = exec.StopOptions { grace, after_kill: forever, read_after: 200ms }
  _ = @children.add(job, exec.start(exec.any_shell("/bin/sh", line), options), timeout, stop)
}

// Only the main process is signaled, since its workers may not expect it.
fn Supervisor.send_reload(edit self, index: Size, causes: [Cause]) {
  @programs[index].last_reload = Reload { causes, sent_at: Clock.monotonic() }
  signal = @programs[index].program.reload_signal
  child = @children.child(Job { program: index, role: :run })
  if child is some(running) and Exec.signal(running, signal, false) is :done { return }
  @restart_in_place_of_reload(index, causes, :not_signaled)
}

fn Supervisor.restart_in_place_of_reload(
  edit self,
  index: Size,
  causes: [Cause],
  why: MissedReload,
) {
  @say_of(index, :reload_upgraded(why))
  for cause in causes { @programs[index].plan.add(cause, :restart) }
}

// Waits until a process prints or ends. A cancel loses nothing.
pub fn Supervisor.wait(edit self) { @children.wait() }

// Handles what `wait` found. Returns whether a build has just ended.
pub fn Supervisor.collect(edit self) -> Bool {
  builds_before = @ended_builds.size
  while @children.next() is some(event) {
    match event {
      :output(job, chunk) | :error(job, chunk) => @take_output(job, chunk)
      :writable(_) => {}
      :exited(job, result) => {
        if job.role is not :ready { @printer.transcript.finish(@label_of(job)) }
        match job.role {
          :build => @ended_builds.push((job.program, result.status))
          :run => @program_ended(job.program, result)
          :ready => @try_ended(job.program, result.status)
        }
      }
    }
  }

  @ended_builds.size > builds_before
}

fn Supervisor.take_output(edit self, job: Job, chunk: [u8]) {
  if job.role is not :ready { return @printer.transcript.add_chunk(@label_of(job), chunk) }
  edit supervised = @programs[job.program]
  if supervised.plan.ready_try is :running { supervised.tries.add_output(chunk) }
}

fn Supervisor.label_of(self, job: Job) -> Text { label(@programs[job.program].program, job.role) }

fn Supervisor.program_ended(edit self, index: Size, result: exec.RunResult) {
  @programs[index].plan.process_ended()
  @programs[index].intake.note_loading_over(Clock.monotonic())
  @kill_try(index)
  if result.status is not :canceled {
    @say_of(index, :ended(result.status))
  } else if result.stop_result is some(:killed(9)) {
    @say_of(index, :killed(@programs[index].program.grace))
  }

  reload = @programs[index].last_reload.take() else return
  if reload.may_have_missed(@programs[index].program, result.status, Clock.monotonic()) {
    @restart_in_place_of_reload(index, reload.causes, :not_outlived)
  }
}

// Whether a program that ended may never have acted on this reload. It may have no handler yet, or
// take the signal as a request to quit. Or it had already crashed, which isn't reported until the
// processes that it left behind have had their grace period.
fn Reload.may_have_missed(
  self,
  program: Program,
  status: exec.ExitStatus,
  now: MonotonicTime,
) -> Bool {
  if status is :canceled { return false }  // It was stopped, for a restart that's already planned.
  status == :killed(program.reload_signal.number) or now - @sent_at <= program.grace + 1s
}

// Stops every process and waits for them all, even in a canceled task. Builds and tries are stopped
// at once, and each program once all that need it have ended.
pub fn Supervisor.shut_down(edit self) {
  claim if succeeds { @children.is_empty() }
  claim never uses exec.start
  claim before Children<Job>.stop(_, job) {
    job.role is not :run or last Supervisor.is_needed(_, job.program) returned false
  }

  tasks.uncanceled(forever, () => {
    @printer.say(:stopping)
    for program in 0..@programs.size {
      @children.stop(Job { program, role: :build })
      @kill_try(program)
      @programs[program].last_reload = none  // There's no restart for one that's missed now.
    }

    var untold = copy @start_order
    loop {
      _ = @collect()
      for program in replace(edit untold, []) {
        if @is_needed(program) {
          untold.push(program)
        } else {
          @children.stop(Job { program, role: :run })
        }
      }

      if @children.is_empty() { return @printer.print_within(last_print_time) }

      // Only `wait` sends SIGKILL, so a reader that has stalled mustn't hold it up.
      @printer.print_within(100ms)
      @wait()
    }
  })
}

// Whether a program that needs this one has yet to end.
fn Supervisor.is_needed(self, index: Size) -> Bool {
  @programs.any(other => other.plan.process is not :down and other.program.needs.has(index))
}
