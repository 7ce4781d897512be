// Harm that must never come to a developer, stated over whole runs of a Plan and without its rules.
// These functions are only here to be proved.
import ./plan { Action, Cause, Order, Plan }
import ./saves { Subject }

pub type Event =
  | changed(Cause, Action, may_retry: Bool)
  | crashed  // Its main process has ended.
  | process_ended
  | build_ended(succeeded: Bool)
  | try_due
  | try_ended(passed: Bool)
  | advanced(are_needs_steady: Bool)

// Counts the copies that are alive, from the orders alone.
pub fn never_runs_two_copies(has_build: Bool, has_ready_line: Bool, events: [Event]) -> Bool {
  claim result

  var plan = Plan.new(has_build, has_ready_line), copies = 0
  for event in events {
    invariant copies == if plan.process is :down { 0 } else { 1 }

    if event is :process_ended and copies > 0 { copies -= 1 }
    if play(edit plan, event)?.step is some(:start) { copies += 1 }
    if copies > 1 { return false }
  }

  true
}

// From the moment that a source changes, the program is neither signaled, stopped nor started until
// a build that began after that change has succeeded.
pub fn never_disturbs_for_unbuilt_sources(
  has_build: Bool,
  has_ready_line: Bool,
  events: [Event],
) -> Bool {
  claim result

  var plan = Plan.new(has_build, has_ready_line), is_unbuilt = has_build, is_build_current = false
  for event in events {
    invariant if is_unbuilt {
      any _, required in plan.pending { required is :rebuild }
    }

    invariant is_build_current == (plan.build is :running)

    if event is :changed(_, :rebuild, _) {
      is_unbuilt = true
      is_build_current = false
    }

    if event is :build_ended(succeeded) {
      if succeeded and is_build_current { is_unbuilt = false }
      is_build_current = false
    }

    step = play(edit plan, event)?.step
    if step is some(:build) { is_build_current = true }
    if is_unbuilt and step is some(:reload | :stop | :start) { return false }
  }

  true
}

// The program is only stopped if it has missed a change that a reload can't deliver, and only built
// if a source has changed since its last good build.
pub fn never_does_needless_work(has_build: Bool, has_ready_line: Bool, events: [Event]) -> Bool {
  claim result

  var plan = Plan.new(has_build, has_ready_line), is_stale = true, is_unbuilt = has_build
  for event in events {
    invariant is_stale or every _, required in plan.pending { required is :reload }
    invariant is_unbuilt or every _, required in plan.pending { required is not :rebuild }

    if event is :changed(_, :restart | :rebuild, _) { is_stale = true }
    if event is :changed(_, :rebuild, _) { is_unbuilt = true }
    if event is :build_ended(true) and plan.build is :running { is_unbuilt = false }
    step = play(edit plan, event)?.step
    if step is some(:stop) and not is_stale { return false }
    if step is some(:build | :stop_build) and not is_unbuilt { return false }
    if step is some(:start) { is_stale = false }
  }

  true
}

// Whichever subject is followed, an order names it just when it has changed since the last start or
// reload. There's no order that names nothing.
pub fn names_just_what_is_unseen(
  has_build: Bool,
  has_ready_line: Bool,
  subject: Subject,
  events: [Event],
) -> Bool {
  claim result

  var plan = Plan.new(has_build, has_ready_line), is_unseen = false
  for event in events {
    invariant is_unseen == plan.pending.has(:save(subject))

    if event is :changed(cause, _, _) and cause == :save(subject) { is_unseen = true }
    order = play(edit plan, event) else continue
    if order.changes.is_empty() or order.changes.has(:save(subject)) != is_unseen { return false }
    if order.step is :start | :reload { is_unseen = false }
  }

  true
}

// A copy is ready just from when a try passes that was begun for it, until it's told to stop or
// ends. No try is begun while another is under way.
pub fn is_only_ready_by_its_own_try(has_build: Bool, events: [Event]) -> Bool {
  claim result

  var plan = Plan.new(has_build, has_ready_line: true)
  var is_up = false, is_trying = false, is_own_try = false, has_passed = false
  for event in events {
    invariant plan.has_ready_line and is_up == plan.is_up()
    invariant is_trying == (plan.ready_try is not :idle)
    invariant is_own_try == (plan.ready_try is :running)
    invariant has_passed == (plan.process is :ready)

    if event is :try_due and plan.wants_try() {
      if is_trying or not is_up { return false }
      is_trying = true
      is_own_try = true
    }

    if event is :try_ended(passed) {
      if passed and is_own_try { has_passed = true }
      is_trying = false
      is_own_try = false
    }

    step = play(edit plan, event)?.step
    if event is :crashed | :process_ended or step is some(:stop | :start) {
      is_up = step is some(:start)
      is_own_try = false
      has_passed = false
    }

    if (plan.process is :ready) != has_passed { return false }
    if not has_passed and (plan.is_steady() or step is some(:reload)) { return false }
  }

  true
}

// It counts as having ended by itself just from the end of a main process that wasn't told to stop,
// until the next start. So a program that's running, or only down for a restart, never does.
pub fn knows_who_ended_it(has_build: Bool, has_ready_line: Bool, events: [Event]) -> Bool {
  claim result

  var plan = Plan.new(has_build, has_ready_line), is_wanted = false, has_quit = false
  for event in events {
    invariant is_wanted == plan.is_up() and has_quit == plan.has_ended_by_itself

    if event is :crashed | :process_ended and replace(edit is_wanted, false) { has_quit = true }
    step = play(edit plan, event)?.step
    if step is some(:stop | :start) {
      is_wanted = step is some(:start)
      has_quit = false
    }

    if plan.has_ended_by_itself != has_quit or (has_quit and plan.is_steady()) { return false }
  }

  true
}

// Whoever was let go ahead by a steady program doesn't then have it taken away. Short of a new
// change or its own end, it's neither built nor stopped, and stays ready.
pub fn stays_once_steady(take plan: Plan, events: [Event]) -> Bool {
  claim result

  if not plan.is_steady() { return true }
  for event in events {
    invariant plan.is_steady()

    if event is :changed(_, _, _) | :crashed | :process_ended { continue }
    if play(edit plan, event)?.step is some(:build | :stop | :start) { return false }
  }

  plan.process is :ready
}

// Whatever state it's in when the changes stop, and however its processes end, four steps at most
// are left: to stop an outdated build, to build, to stop and to start.
pub fn comes_to_rest(take plan: Plan, events: [Event]) -> Bool {
  claim result

  var steps = 0
  for event in events {
    invariant 0 <= steps and steps + most_steps_left(plan) <= 4

    if event is :changed(_, _, _) { continue }
    if play(edit plan, event) is not none { steps += 1 }
  }

  steps <= 4
}

spec fn most_steps_left(plan: Plan) -> Int {
  if plan.pending.is_empty() or plan.build is :failed { return 0 }
  if plan.build is :outdated { return 4 }
  if plan.build is :running { return 2 }
  if plan.pending.any((_, required) => required is :rebuild) { return 3 }
  if plan.is_up() { 2 } else { 1 }
}

// It doesn't come to rest too soon. Once its needs are steady, a change only waits for a process to
// end, for a failed build, or as a reload for its program to be ready.
pub fn never_stalls(take plan: Plan) -> Bool {
  claim result

  plan.advance(are_needs_steady: true) is not none
    or plan.pending.is_empty()
    or plan.build is :running | :stopping | :failed
    or plan.process is :stopping | :crashed
    or (plan.process is :unready and plan.pending.all((_, required) => required is :reload))
}

// Returns what the plan ordered, if anything.
fn play(edit plan: Plan, event: Event) -> Order? {
  match event {
    :changed(cause, action, may_retry) => plan.add(cause, action, may_retry)
    :crashed => if plan.is_up() { plan.crashed() }
    :process_ended => plan.process_ended()
    :build_ended(succeeded) => if plan.is_building() { _ = plan.build_ended(succeeded) }
    :try_due => if plan.wants_try() { plan.begin_try() }
    :try_ended(passed) => _ = plan.try_ended(passed)
    :advanced(are_needs_steady) => return plan.advance(are_needs_steady)
  }

  none
}
