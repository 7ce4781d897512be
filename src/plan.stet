// Decides what to do next for one program. It's told of changes and of processes that end, and
// answers with one step at a time. It uses no ports, and leaves the timing to its caller.
must only panic explicitly

import ./saves { Subject }

// What a changed file calls for. Each action does all that the weaker ones would have done.
pub table Action | strength: Int {
  reload         | 1
  restart        | 2
  rebuild        | 3
}

pub fn stronger(first: Action?, second: Action?) -> Action? {
  if (second?.strength else 0) > (first?.strength else 0) { second } else { first }
}

pub type Cause = startup | save(Subject)

// Changes that the program hasn't seen yet, each with the action that it still requires.
pub type Changes = Map<Cause, Action>

pub type Process =
  | down
  | unready
  | ready
  | stopping  // It has been told to stop.
  | crashed   // Its main process has ended by itself, but what that started may not have.

// A try of the program's `ready` line.
pub type Try =
  | idle
  | running
  | outdated  // It's running, but its copy has been told to stop or has ended.

pub type Build =
  | idle
  | running
  | outdated  // It's running, but a source has changed since it began.
  | stopping
  | failed  // The last one failed, and no change has called for another try.

pub type BuildOutcome = built | failed | superseded

// A restart is a stop and then a start, and a rebuild is a build and then a restart.
pub type Step = reload | stop | start | build | stop_build

// Why a step that's due can't be taken yet.
pub type Wait = for_needs | until_ready

// A step for the caller to carry out, with the changes that were pending when it was chosen.
pub data Order { step: Step, changes: Changes }

pub type Plan {
  pub readonly has_ready_line: Bool,
  pub readonly pending: Changes = Map(),
  pub readonly process: Process = :down,
  pub readonly build: Build = :idle,
  pub readonly ready_try: Try = :idle,
  pub readonly has_ended_by_itself: Bool = false,  // It hasn't been started since.
}
  // Changes stay pending for as long as their build is under way or has failed.
  claim @build is :idle or calls_for(@pending, :rebuild)
  claim if @ready_try is :running { @process is :unready }
  claim @process is :down or @has_ended_by_itself == (@process is :crashed)

spec fn calls_for(changes: Changes, action: Action) -> Bool {
  any _, required in changes { required == action }
}

pub fn strongest(changes: Changes) -> Action? {
  claim (result is none) == changes.is_empty()
  claim if result is some(action) {
    calls_for(changes, action)
      and every _, required in changes { required.strength <= action.strength }
  }

  if changes.any((_, required) => required is :rebuild) { return :rebuild }
  if changes.any((_, required) => required is :restart) { return :restart }
  if changes.is_empty() { none } else { :reload }
}

// A program is first built, if it has a build, and then started.
pub fn Plan.new(has_build: Bool, has_ready_line: Bool = false) -> Plan {
  var plan = Plan { has_ready_line }
  plan.add(:startup, if has_build { :rebuild } else { :restart })
  plan
}

// A failed build is tried again, unless the change is a lighter one and `may_retry` is false.
pub fn Plan.add(edit self, cause: Cause, action: Action, may_retry: Bool = true) {
  // The change is pending, and no other is lost or weakened.
  claim @pending.get(cause) is some(required) and required.strength >= action.strength
  claim every other, before in old @pending {
    @pending.get(other) is some(required) and required.strength >= before.strength
  }

  // Nothing is pending that wasn't asked for.
  claim every other, required in @pending {
    (old @pending).get(other) == required or (other == cause and required == action)
  }

  claim identical(self, Plan { ..old self, pending: @pending, build: @build })
  claim (@build is :failed) == (old @build is :failed and not may_retry and action is not :rebuild)
  claim if action is :rebuild { @build is not :running }

  is_covered = @pending.get(cause) is some(required) and required.strength >= action.strength
  if not is_covered { @pending[cause] = action }
  if @build is :failed and (may_retry or action is :rebuild) { @build = :idle }
  if @build is :running and action is :rebuild { @build = :outdated }
}

// A build is under way until its end has been reported.
pub fn Plan.is_building(self) -> Bool { @build is :running | :outdated | :stopping }

// Whether there's a copy that hasn't been told to stop.
pub fn Plan.is_up(self) -> Bool { @process is :unready | :ready }

// Whether the programs that need this one may be started or restarted.
pub fn Plan.is_steady(self) -> Bool {
  // It's ready, with no build or restart under way or due. Nothing is due behind a failed build.
  spec is_due = calls_for(@pending, :restart) or calls_for(@pending, :rebuild)
  claim result == (@process is :ready and not @is_building() and (@build is :failed or not is_due))

  @process is :ready and (@build is :failed or strongest(@pending) is none | some(:reload))
}

// The first row that matches wins, and none means that there's nothing to do but wait.
table next_step(build: Build, action: Action, process: Process) -> Step? {
  :outdated                        | _        | _                     => :stop_build
  :running or :stopping or :failed | _        | _                     => none
  :idle                            | :rebuild | _                     => :build
  :idle                            | _        | :stopping or :crashed => none
  :idle                            | _        | :down                 => :start
  :idle                            | :restart | _                     => :stop
  :idle                            | :reload  | _                     => :reload
}

table wait_before(step: Step, process: Process, are_needs_steady: Bool) -> Wait? {
  :start or :stop | _        | false => :for_needs
  :reload         | :unready | _     => :until_ready
  _               | _        | _     => none
}

fn Plan.due_step(self) -> Step? { next_step(@build, try strongest(@pending), @process) }

pub fn Plan.wait(self, are_needs_steady: Bool) -> Wait? {
  wait_before(try @due_step(), @process, are_needs_steady)
}

// Whether `advance` would return a step.
pub fn Plan.has_step(self, are_needs_steady: Bool) -> Bool {
  @due_step() is not none and @wait(are_needs_steady) is none
}

// Returns the next step, and takes it as begun. Call it until it returns none.
pub fn Plan.advance(edit self, are_needs_steady: Bool) -> Order? {
  // The strongest action is taken, and no weaker or stronger one. A stop and a start wait for the
  // program's needs, a reload only for the program itself, and a build for neither.
  claim is_step(result, :build) == (old @build is :idle and calls_for(old @pending, :rebuild))
  claim is_step(result, :stop)
    == (old @is_up()
      and are_needs_steady
      and calls_for(old @pending, :restart)
      and not calls_for(old @pending, :rebuild))
  claim is_step(result, :reload)
    == (old @process is :ready
      and calls_for(old @pending, :reload)
      and not calls_for(old @pending, :restart)
      and not calls_for(old @pending, :rebuild))

  // A copy is only started once the last one has ended, and never from sources that aren't built.
  claim is_step(result, :start)
    == (old @process is :down
      and are_needs_steady
      and not (old @pending).is_empty()
      and not calls_for(old @pending, :rebuild))
  claim @process
    == if is_step(result, :start) {
      if @has_ready_line { Process.unready } else { Process.ready }
    } else if is_step(result, :stop) {
      Process.stopping
    } else {
      old @process
    }

  // A build is only stopped if it's outdated, and counts as under way until its end is reported.
  claim is_step(result, :stop_build) == (old @build is :outdated)
  claim @build
    == if is_step(result, :build) {
      Build.running
    } else if is_step(result, :stop_build) {
      Build.stopping
    } else {
      old @build
    }

  claim @has_ended_by_itself == (old @has_ended_by_itself and not is_step(result, :start))

  // A try counts for nothing once its copy has been told to stop.
  claim @ready_try == if is_step(result, :stop) { outdate(old @ready_try) } else { old @ready_try }

  // A change stays pending until a start or a reload delivers it.
  claim if is_step(result, :start) or is_step(result, :reload) {
    @pending.is_empty()
  } else {
    identical(@pending, old @pending)
  }

  claim if result is some(order) { identical(order.changes, old @pending) }

  step = try @due_step()
  if wait_before(step, @process, are_needs_steady) is not none { return none }
  order = Order { step, changes: @pending }
  match step {
    :build => @build = :running
    :stop_build => @build = :stopping
    :stop => {
      @process = :stopping
      @ready_try = outdate(@ready_try)
    }
    :reload => @pending.clear()
    :start => {
      @process = if @has_ready_line { :unready } else { :ready }
      @has_ended_by_itself = false
      @pending.clear()
    }
  }

  order
}

spec fn is_step(order: Order?, step: Step) -> Bool { order is some(given) and given.step == step }

// The main process has ended without being asked to, but what it started may not have.
pub fn Plan.crashed(edit self) {
  require @is_up()
  claim identical(self, Plan {
    ..old self,
    process: :crashed,
    ready_try: outdate(old @ready_try),
    has_ended_by_itself: true,
  })

  @has_ended_by_itself = true
  @process = :crashed
  @ready_try = outdate(@ready_try)
}

// The program has ended, along with all that it started, whether or not it was asked to.
pub fn Plan.process_ended(edit self) {
  claim identical(self, Plan {
    ..old self,
    process: :down,
    ready_try: outdate(old @ready_try),
    has_ended_by_itself: old @has_ended_by_itself or old @is_up(),
  })

  if @is_up() { @has_ended_by_itself = true }
  @process = :down
  @ready_try = outdate(@ready_try)
}

fn outdate(ready_try: Try) -> Try {
  if ready_try is :idle { :idle } else { :outdated }
}

// Even an outdated try has to end before the next is begun.
pub fn Plan.wants_try(self) -> Bool { @process is :unready and @ready_try is :idle }

pub fn Plan.begin_try(edit self) {
  require @wants_try()
  claim identical(self, Plan { ..old self, ready_try: :running })

  @ready_try = :running
}

// Returns whether the try counted.
pub fn Plan.try_ended(edit self, passed: Bool) -> Bool {
  claim result == (old @ready_try is :running)
  claim @process == if result and passed { Process.ready } else { old @process }
  claim identical(self, Plan { ..old self, process: @process, ready_try: :idle })

  counts = @ready_try is :running
  @ready_try = :idle
  if counts and passed { @process = :ready }
  counts
}

pub fn Plan.build_ended(edit self, succeeded: Bool) -> BuildOutcome {
  require @build is :running | :outdated | :stopping
  claim identical(self, Plan { ..old self, pending: @pending, build: @build })
  claim (result is :built) == (succeeded and old @build is :running)
  claim (@build is :failed) == (not succeeded and old @build is :running)
  claim @build is :idle | :failed

  // Once they're built, changes still require a restart. Otherwise they stay as they were.
  claim if result is :built {
    @pending.size == (old @pending).size and every cause, before in old @pending {
      @pending.get(cause) == if before is :rebuild { Action.restart } else { before }
    }
  } else {
    identical(@pending, old @pending)
  }

  if @build is not :running {
    @build = :idle
    return :superseded
  }

  if not succeeded {
    @build = :failed
    return :failed
  }

  @build = :idle
  for _, edit required in @pending {
    if required is :rebuild { required = :restart }
  }

  :built
}
