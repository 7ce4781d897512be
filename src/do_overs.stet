// Limits how often files that end as they were may have a program's build or start done over.
// Nobody can know who wrote a file, so a build's own writes would otherwise stop it for ever.
import ./plan { Action, Plan, stronger, strongest }

type Allowance =
  | unused
  | reloaded  // It has only gone on a reload, which is no do-over unless it leads to a start.
  | used

pub type DoOvers {
  allowance: Allowance = :unused,
  was_renewed_by_output: Bool = false,  // since the last change that no build can have made
}

// The strongest actions that a burst's saves call for, of those that count for the program.
pub data Calls {
  changed: Action? = none,    // by the files that have changed
  as_it_was: Action? = none,  // by those that haven't
  // One of those is a save that tries again after a crash or a failed build.
  is_retry: Bool = false,
}

// Which actions a burst's files may call for, if they end as they were.
pub type Admission = all | up_to(Action) | nothing

pub fn Admission.admits(self, action: Action) -> Bool {
  match self {
    :all => true
    :up_to(limit) => action.strength <= limit.strength
    :nothing => false
  }
}

pub fn DoOvers.new() -> DoOvers { DoOvers {} }

pub fn DoOvers.is_used(self) -> Bool { @allowance is :used }

// Takes note of a burst, which may use the do-over or allow another.
pub fn DoOvers.admit(edit self, plan: Plan, calls: Calls, is_any_building: Bool) -> Admission {
  // A burst that has nothing for the program makes no difference.
  claim if calls == Calls {} { identical(self, old self) }

  // Nothing is refused before the first do-over, beside a changed source, or if it tries again
  // while no build is under way.
  claim if not old @is_used()
      or calls.changed == :rebuild
      or (calls.is_retry and not is_any_building) {
    result is :all
  }

  // A program that's on its way up may be set back by its own build's writes, or by those of a
  // build that it has set off.
  is_on_its_way = not plan.pending.is_empty() and plan.build is not :failed
  may_be_output = is_on_its_way and is_any_building
  is_retry = calls.is_retry and not may_be_output
  if is_retry or calls.changed == :rebuild or (calls.changed is not none and not may_be_output) {
    self = DoOvers {}
  } else if calls.changed is not none and @is_used() and not @was_renewed_by_output {
    self = DoOvers { was_renewed_by_output: true }
  }

  covered = stronger(covered_by(plan), calls.changed)
  if is_retry or stronger(covered, calls.as_it_was) == covered { return :all }
  if @is_used() {
    return if covered is some(action) { :up_to(action) } else { :nothing }
  }

  is_reload = calls.as_it_was == :reload and plan.is_up() and plan.build is not :failed
  @allowance = if is_reload { :reloaded } else { :used }
  :all
}

// An action that's no stronger than this has nothing done over.
fn covered_by(plan: Plan) -> Action? {
  match plan.build {
    :failed => none
    :running => :restart
    :idle | :outdated | :stopping => strongest(plan.pending)
  }
}

pub fn DoOvers.note_start(edit self) {
  if @allowance is :reloaded { @allowance = :used }
}

// This is only here to be proved. Whatever a program's builds write, short of changing a source,
// they're done over twice at most, and just once if they change none of its other files either.
pub fn ends_its_builds(first: DoOvers, plan: Plan, bursts: [Calls]) -> Bool {
  require plan.build is :running
  claim result

  var do_overs = first, restarts = 0, has_output = false
  for calls in bursts {
    invariant restarts + (if do_overs.is_used() { 0 } else { 1 })
      <= if has_output and do_overs.was_renewed_by_output { 2 } else { 1 }

    if calls.changed == :rebuild { continue }
    if calls.changed is not none { has_output = true }
    admission = do_overs.admit(plan, calls, is_any_building: true)
    if calls.as_it_was == :rebuild and admission.admits(:rebuild) { restarts += 1 }
  }

  restarts <= if has_output { 2 } else { 1 }
}
