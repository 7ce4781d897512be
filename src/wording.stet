// The runner's own messages.
import exec
import printf
import unix { SignalKind }
import ./plan { Action, Changes, Order, Plan, strongest }
import ./saves { Subject }
import ./tries

// Says what a plan with pending changes now comes to. `before` is what it came to until this burst.
pub fn intent(name: Str, plan: Plan, before: Action?) -> Text {
  action = strongest(plan.pending) else panic("a change has just been added")
  if before is some(weaker) and weaker != action {
    return "{action.name} {name} (upgraded from {weaker.name})"
  }

  if plan.process is :down | :crashed and action is not :rebuild {
    "start {name}"
  } else {
    "{action.name} {name}"
  }
}

pub fn order(order: Order, max_files: Size) -> Text {
  verb = if order.step is :stop_build { "stop the outdated build" } else { order.step.name }
  "{verb} ({reasons(order.changes, max_files)})"
}

// Names the files that call for an action, and then the lighter changes that it takes care of.
pub fn reasons(changes: Changes, max_files: Size) -> Text {
  action = strongest(changes)
  causes = list_causes(changes, max_files, required => required == action)
  if changes.all((_, required) => required == action) { return causes }
  "{causes}; also covers {list_causes(changes, max_files, required => required != action)}"
}

// The first run comes before any file.
fn list_causes(changes: Changes, max_files: Size, is_listed: fn(Action) -> Bool) -> Text {
  var names = changes.filter_map((cause, required) => {
    if cause is :save(subject) and is_listed(required) { name_of(subject) } else { none }
  })

  names.sort()
  if changes.get(:startup) is some(required) and is_listed(required) {
    names.insert(0, "first run")
  }

  cut_short(names, max_files)
}

pub fn files(subjects: [Subject], max_files: Size) -> Text {
  var names = subjects.map(subject => name_of(subject))
  names.sort()
  cut_short(names, max_files)
}

fn cut_short(names: [Text], max_files: Size) -> Text {
  shown = names.first_items(max_files).map(name => printf.replace_control_chars(name)).join(", ")
  if names.size > max_files { "{shown} and {names.size - max_files} more" } else { shown }
}

fn name_of(subject: Subject) -> Text {
  match subject {
    :file(path) => path
    :folder(path) => "{path}/"
    :lost_events => "./"
  }
}

pub fn still_not_ready(last_failure: tries.Failure?) -> Text {
  failure = last_failure else return "still not ready"
  output = if failure.last_line is some(line) {
    ": {printf.replace_control_chars(line)}"
  } else {
    ""
  }

  "still not ready ({ending(failure.status)}{output})"
}

pub fn ending(status: exec.ExitStatus) -> Text {
  match status {
    :exited(code) => "exit code {code}"
    :killed(number) => if SignalKind.of_number(number) is some(signal) {
      "killed by SIG{signal.name.upper_ascii()}"
    } else {
      "killed by signal {number}"
    }
    :failed(reason) => "couldn't start /bin/sh: {reason}"
    :not_runnable => "couldn't start /bin/sh"
    :needs_terminal => "it tried to use the terminal"
    :timed_out => "timed out"
    :canceled | :too_large => "stopped"
  }
}
