// Decides which of a burst's saves count for one program, and merges those into its plan.
import ./config { Program }
import ./do_overs { Calls, DoOvers }
import ./plan { Action, Plan, stronger }
import ./retries { Builds }
import ./saves { Outcome, Save, Subject }

// How long a copy that has no `ready` line is taken to be reading its files.
const loading_time = 5s

pub type Intake {
  // Its copy may have read the files of any burst that began by this time.
  loading_until: MonotonicTime = MonotonicTime.distant_past(),
  do_overs: DoOvers = DoOvers(),
  // How many retries in a row led to its latest build, each called for during another build.
  pub readonly chained_retries: Size = 0,
  // The files that have changed since the build that's under way began.
  changed_during_build: Set<Subject> = Set(),
}

pub fn Intake.new() -> Intake { Intake {} }

pub fn Intake.note_start(edit self, has_ready_line: Bool, now: MonotonicTime) {
  @do_overs.note_start()
  @loading_until = if has_ready_line { MonotonicTime.distant_future() } else { now + loading_time }
}

// Its copy has become ready or has ended. The time is kept, since events from before it may not
// have been read yet.
pub fn Intake.note_loading_over(edit self, now: MonotonicTime) {
  @loading_until = min(@loading_until, now)
}

// What this copy has read no longer matters, since another will follow.
pub fn Intake.note_stop(edit self) { @loading_until = MonotonicTime.distant_past() }

// Returns the files that changed while the build ran.
pub fn Intake.note_build_end(edit self) -> List<Subject> {
  replace(edit @changed_during_build, Set()).keys()
}

// Which saves of its files a program has a use for, besides those that change them.
type Interest {
  is_building: Bool,  // Its build may have read its sources in between.
  is_loading: Bool,   // It may have read any of its files itself, as it was getting ready.
  needs_retry: Bool,  // It has ended by itself or its build has failed, and a save tries again.
}

fn Intake.interest(self, plan: Plan, burst_began_at: MonotonicTime) -> Interest {
  Interest {
    is_building: plan.build is :running,  // One that's outdated is followed by another anyway.
    is_loading: burst_began_at <= @loading_until,
    needs_retry: plan.has_ended_by_itself or plan.build is :failed,
  }
}

fn Interest.counts(self, outcome: Outcome, action: Action) -> Bool {
  may_have_read = @is_loading or (@is_building and action is :rebuild)
  match outcome {
    :changed => true
    :unchanged => @needs_retry
    :put_back(:there) => @needs_retry or may_have_read
    :put_back(:missing) => may_have_read
  }
}

// Returns none if the save doesn't count for this program.
fn Interest.action_for(self, program: Program, save: Save) -> Action? {
  action = try program.action_for_save(save.subject)
  if @counts(save.outcome, action) { action } else { none }
}

// Whether a file that's put back in such a burst could count.
pub fn Intake.may_be_reading(self, plan: Plan, burst_began_at: MonotonicTime) -> Bool {
  interest = @interest(plan, burst_began_at)
  interest.is_building or interest.is_loading
}

// One that counts may still be refused.
pub fn Intake.counts(
  self,
  program: Program,
  plan: Plan,
  save: Save,
  began_at: MonotonicTime,
) -> Bool {
  @interest(plan, began_at).action_for(program, save) is not none
}

// What a program has made of the saves that count for it.
pub data Verdict { has_taken_any: Bool = false, refused: List<Subject> = [] }

pub fn Intake.take_in(
  edit self,
  program: Program,
  edit plan: Plan,
  saves: [Save],
  began_at: MonotonicTime,
  builds: Builds,
) -> Verdict {
  spec before = Standing { program, plan: old plan, intake: old self }
  claim has_taken_in(plan, before, saves, began_at)
  claim every save in saves { is_accounted_for(plan, before, save, began_at, result) }
  claim has_any_for(before, saves, began_at)
    or (identical(self, old self) and identical(plan, old plan) and not result.has_taken_any)

  // The first save may change it, which mustn't affect the others.
  interest = @interest(plan, began_at)
  var do_overs = @do_overs, verdict = Verdict {}
  admission = do_overs.admit(plan, interest.calls(program, saves), builds.is_any_under_way)
  for at, save in saves {
    invariant has_taken_in(plan, before, saves[..at], began_at)
    invariant every done in saves[..at] { is_accounted_for(plan, before, done, began_at, verdict) }
    invariant has_any_for(before, saves[..at], began_at)
      or (identical(self, old self) and identical(plan, old plan) and not verdict.has_taken_any)

    action = interest.action_for(program, save) else continue
    if save.outcome is not :changed and not admission.admits(action) {
      verdict.refused.push(save.subject)
      continue
    }

    if action is :rebuild {
      @chained_retries = 0
    } else if plan.build is :failed {
      @chained_retries = builds.chained_retries
    }

    if plan.is_building() { @changed_during_build.add(save.subject) }
    plan.add(:save(save.subject), action, builds.may_retry)
    verdict.has_taken_any = true
  }

  @do_overs = do_overs
  verdict
}

fn Interest.calls(self, program: Program, saves: [Save]) -> Calls {
  claim result == Calls {} or any save in saves { @action_for(program, save) is not none }

  var calls = Calls {}
  for save in saves {
    action = @action_for(program, save) else continue
    edit so_far = if save.outcome is :changed { calls.changed } else { calls.as_it_was }
    so_far = stronger(so_far, action)
    if @needs_retry and save.is_there_as_it_was() { calls.is_retry = true }
  }

  calls
}

// The rest is only for the claims. It restates the rules on purpose, so keep it apart from the
// code.

// How a program stood before a burst was taken in.
pub data Standing { program: Program, plan: Plan, intake: Intake }

// What a save calls for. It doesn't depend on the burst's other saves.
spec fn called_for(before: Standing, save: Save, began_at: MonotonicTime) -> Action? {
  action = before.program.action_for_save(save.subject)
  is_retry = save.outcome is not :put_back(:missing)
    and (before.plan.has_ended_by_itself or before.plan.build is :failed)
  may_have_read = began_at <= before.intake.loading_until
    or (before.plan.build is :running and action == :rebuild)
  is_misread = save.outcome is :put_back(_) and may_have_read
  if save.outcome is :changed or is_retry or is_misread { action } else { none }
}

pub spec fn has_any_for(before: Standing, saves: [Save], began_at: MonotonicTime) -> Bool {
  any save in saves { called_for(before, save, began_at) is not none }
}

pub spec fn has_taken_in(
  after: Plan,
  before: Standing,
  saves: [Save],
  began_at: MonotonicTime,
) -> Bool {
  // Each one that counts is pending with the action that it calls for, and nothing is lost or
  // weakened. Only a file that's as it was may be refused, and only once the do-over has been used.
  has_new = every save in saves {
    may_be_refused = save.outcome is not :changed and before.intake.do_overs.is_used()
    if called_for(before, save, began_at) is some(action) and not may_be_refused {
      covers(after.pending.get(:save(save.subject)), action)
    }
  }

  has_old = every cause, action in before.plan.pending { covers(after.pending.get(cause), action) }

  // Nothing else is pending, and nothing stronger.
  has_no_more = every cause, action in after.pending {
    before.plan.pending.get(cause) == action or any save in saves {
      cause == :save(save.subject) and called_for(before, save, began_at) == action
    }
  }

  has_new and has_old and has_no_more
}

// A save that counts and doesn't become pending is handed back, to be named.
spec fn is_accounted_for(
  after: Plan,
  before: Standing,
  save: Save,
  began_at: MonotonicTime,
  verdict: Verdict,
) -> Bool {
  action = called_for(before, save, began_at) else return true
  covers(after.pending.get(:save(save.subject)), action) or verdict.refused.has(save.subject)
}

spec fn covers(pending: Action?, action: Action) -> Bool {
  pending is some(required) and required.strength >= action.strength
}
