// Words each of the runner's own lines in the transcript. Failures and warnings go to standard
// error, and are worded where they arise.
import exec
import printf
import unix { SignalKind }
import ./plan { Action, Changes, Order, Plan, strongest }
import ./saves { Subject }
import ./tries

// A line about the runner as a whole.
pub type Message =
  | watching(file_count: Int)
  | not_following([Subject])
  | storm
  | waiting_for_git
  | still_waiting_for_git
  | still_waiting(last_changed: Subject)
  | unchanged([Subject])
  | plan([Intent])
  | stopping

// A line about one program.
pub type Report =
  | order(read Order)
  | waiting_for(needs: List<Text>, read Changes)
  | reload_waits(read Changes)
  | refused([Subject])
  | built
  | build_failed(exec.ExitStatus, is_up: Bool)
  | missed_by_build([Subject])
  | retries_cut
  | ready
  | still_not_ready(tries.Failure?)
  | reload_upgraded(MissedReload)
  | ended(exec.ExitStatus)
  | killed(grace: Duration)

pub table MissedReload | reason: Str {
  not_signaled         | "it couldn't be signaled"
  not_outlived         | "it didn't outlive the signal"
}

// What a program's pending changes come to, once a burst has added to them.
pub type Intent { name: Text, action: Action, upgraded_from: Action?, has_no_copy: Bool }

// Every list of files is sorted, and is cut short after `max_files`.
pub fn Message.text(self, max_files: Size) -> Text {
  match self {
    :watching(file_count) => "watching {file_count.with_noun("file", "files")}"
    :not_following(links) => "not following links ({files(links, max_files)})"
    :storm => "waiting out a storm of changes"
    :waiting_for_git => "waiting for git"
    :still_waiting_for_git => "still waiting for git"
    :still_waiting(last_changed) => "still waiting (last changed: {files([last_changed], 1)})"
    :unchanged(subjects) => "unchanged ({files(subjects, max_files)})"
    :plan(intents) => "plan: {intents.map(intent => intent.text()).join(", ")}"
    :stopping => "stopping everything"
  }
}

pub fn Report.text(self, max_files: Size) -> Text {
  match self {
    :order(given) => order(given, max_files)
    :waiting_for(needs, changes) =>
      "waiting for {needs.sorted().join(", ")} ({reasons(changes, max_files)})"
    :reload_waits(changes) => "reload waits until it's ready ({reasons(changes, max_files)})"
    :refused(subjects) =>
      "not starting over again for files that were put back ({files(subjects, max_files)})"
    :built => "built"
    :build_failed(status, is_up) => {
      state = if is_up { "left running" } else { "not running" }
      "build failed ({ending(status)}); {state}, and its changes stay pending"
    }
    :missed_by_build(subjects) => {
      listed = files(subjects, max_files)
      "not built again for changes made while it ran ({listed}); save again to retry"
    }
    :retries_cut => "not built again, since builds may be setting each other off"
    :ready => "ready"
    :still_not_ready(last_failure) => still_not_ready(last_failure)
    :reload_upgraded(missed) => "reload upgraded to restart, since {missed.reason}"
    :ended(status) => "ended ({ending(status)})"
    :killed(grace) => "killed, since it was still running {grace} after SIGTERM"
  }
}

// `before` is what the plan came to until this burst.
pub fn Intent.new(name: Str, plan: Plan, before: Action?) -> Intent {
  action = strongest(plan.pending) else panic("a change has just been added")
  Intent {
    name,
    action,
    upgraded_from: if before == action { none } else { before },
    has_no_copy: plan.process is :down | :crashed,
  }
}

fn Intent.text(self) -> Text {
  if @upgraded_from is some(weaker) {
    return "{@action.name} {@name} (upgraded from {weaker.name})"
  }

  if @has_no_copy and @action is not :rebuild { "start {@name}" } else { "{@action.name} {@name}" }
}

fn order(order: Order, max_files: Size) -> Text {
  verb = if order.step is :stop_build { "stop the outdated build" } else { order.step.name }
  "{verb} ({reasons(order.changes, max_files)})"
}

// Names the files that call for an action, and then the lighter changes that it takes care of.
fn reasons(changes: Changes, max_files: Size) -> Text {
  action = strongest(changes)
  causes = list_causes(changes, max_files, required => required == action)
  if changes.all((_, required) => required == action) { return causes }
  "{causes}; also covers {list_causes(changes, max_files, required => required != action)}"
}

// The first run comes before any file.
fn list_causes(changes: Changes, max_files: Size, is_listed: fn(Action) -> Bool) -> Text {
  var names = changes.filter_map((cause, required) => {
    if cause is :save(subject) and is_listed(required) { name_of(subject) } else { none }
  })

  names.sort()
  if changes.get(:startup) is some(required) and is_listed(required) {
    names.insert(0, "first run")
  }

  cut_short(names, max_files)
}

fn files(subjects: [Subject], max_files: Size) -> Text {
  var names = subjects.map(subject => name_of(subject))
  names.sort()
  cut_short(names, max_files)
}

fn cut_short(names: [Text], max_files: Size) -> Text {
  shown = names.first_items(max_files).map(name => printf.replace_control_chars(name)).join(", ")
  if names.size > max_files { "{shown} and {names.size - max_files} more" } else { shown }
}

fn name_of(subject: Subject) -> Text {
  match subject {
    :file(path) => path
    :folder(path) => "{path}/"
    :lost_events => "./"
  }
}

fn still_not_ready(last_failure: tries.Failure?) -> Text {
  failure = last_failure else return "still not ready"
  output = if failure.last_line is some(line) {
    ": {printf.replace_control_chars(line)}"
  } else {
    ""
  }

  "still not ready ({ending(failure.status)}{output})"
}

fn ending(status: exec.ExitStatus) -> Text {
  match status {
    :exited(code) => "exit code {code}"
    :killed(number) => if SignalKind.of_number(number) is some(signal) {
      "killed by SIG{signal.name.upper_ascii()}"
    } else {
      "killed by signal {number}"
    }
    :failed(reason) => "couldn't start /bin/sh: {reason}"
    :not_runnable => "couldn't start /bin/sh"
    :needs_terminal => "it tried to use the terminal"
    :timed_out => "timed out"
    :canceled | :too_large => "stopped"
  }
}
