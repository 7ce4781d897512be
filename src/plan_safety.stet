// Harm that must never come to a developer, stated over whole runs of a Plan and without its rules.
// These functions are only here to be proved.
import ./plan { Action, Cause, Plan, Step }

pub type Event =
  | changed(Cause, Action, may_retry: Bool)
  | process_ended
  | build_ended(succeeded: Bool)
  | advanced

// Counts the copies that are alive, from the orders alone.
pub fn never_runs_two_copies(has_build: Bool, events: [Event]) -> Bool {
  claim result

  var plan = Plan.new(has_build), copies = 0
  for event in events {
    invariant copies == if plan.process is :down { 0 } else { 1 }

    if event is :process_ended and copies > 0 { copies -= 1 }
    if play(edit plan, event) is some(:start) { copies += 1 }
    if copies > 1 { return false }
  }

  true
}

// From the moment that a source changes, the program is neither signaled, stopped nor started until
// a build that began after that change has succeeded.
pub fn never_disturbs_for_unbuilt_sources(has_build: Bool, events: [Event]) -> Bool {
  claim result

  var plan = Plan.new(has_build), is_unbuilt = has_build, is_build_current = false
  for event in events {
    invariant if is_unbuilt {
      any _, required in plan.pending { required is :rebuild }
    }

    invariant is_build_current == (plan.build is :running)

    if event is :changed(_, :rebuild, _) {
      is_unbuilt = true
      is_build_current = false
    }

    if event is :build_ended(succeeded) {
      if succeeded and is_build_current { is_unbuilt = false }
      is_build_current = false
    }

    step = play(edit plan, event)
    if step is some(:build) { is_build_current = true }
    if is_unbuilt and step is some(:reload | :stop | :start) { return false }
  }

  true
}

// Returns the step that the plan ordered, if any.
fn play(edit plan: Plan, event: Event) -> Step? {
  match event {
    :changed(cause, action, may_retry) => plan.add(cause, action, may_retry)
    :process_ended => plan.process_ended()
    :build_ended(succeeded) => if plan.is_building() { _ = plan.build_ended(succeeded) }
    :advanced => return plan.advance()?.step
  }

  none
}
