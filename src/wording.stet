// The runner's own messages.
import exec
import printf
import unix { SignalKind }
import ./plan { Action, Cause, Changes, Order, Plan, strongest }
import ./tries

// Says what a plan with pending changes now comes to. `before` is what it came to until this burst.
pub fn intent(name: Str, plan: Plan, before: Action?) -> Text {
  action = strongest(plan.pending) else panic("a change has just been added")
  if before is some(weaker) and weaker != action {
    return "{action.name} {name} (upgraded from {weaker.name})"
  }

  if plan.process is :down | :crashed and action is not :rebuild {
    "start {name}"
  } else {
    "{action.name} {name}"
  }
}

pub fn order(order: Order, max_files: Size) -> Text {
  verb = if order.step is :stop_build { "stop the outdated build" } else { order.step.name }
  "{verb} ({reasons(order.changes, max_files)})"
}

// Names the files that call for an action, and then the lighter changes that it takes care of.
pub fn reasons(changes: Changes, max_files: Size) -> Text {
  action = strongest(changes)
  listed = changes.keys()
  causes = listed.filter(cause => changes[cause] == action)
  covered = listed.filter(cause => changes[cause] != action)
  also = if covered.is_empty() { "" } else { "; also covers {list(covered, max_files)}" }
  "{list(causes, max_files)}{also}"
}

pub fn files(paths: [Text], max_files: Size) -> Text {
  list(paths.map(path => Cause.file(path)), max_files)
}

// Every list is sorted, with the first run first, and is cut short after `max_files`.
fn list(take causes: List<Cause>, max_files: Size) -> Text {
  causes.sort_by(cause => if cause is :file(path) { path[..] } else { "" })
  shown = causes.first_items(max_files)
    .map(cause => match cause {
      :startup => "first run"
      :file(path) => printf.replace_control_chars(path)
    })
    .join(", ")
  if causes.size > max_files { "{shown} and {causes.size - max_files} more" } else { shown }
}

pub fn still_not_ready(last_failure: tries.Failure?) -> Text {
  failure = last_failure else return "still not ready"
  output = if failure.last_line is some(line) {
    ": {printf.replace_control_chars(line)}"
  } else {
    ""
  }

  "still not ready ({ending(failure.status)}{output})"
}

pub fn ending(status: exec.ExitStatus) -> Text {
  match status {
    :exited(code) => "exit code {code}"
    :killed(number) => if SignalKind.of_number(number) is some(signal) {
      "killed by SIG{signal.name.upper_ascii()}"
    } else {
      "killed by signal {number}"
    }
    :failed(reason) => "couldn't start /bin/sh: {reason}"
    :not_runnable => "couldn't start /bin/sh"
    :needs_terminal => "it tried to use the terminal"
    :timed_out => "timed out"
    :canceled | :too_large => "stopped"
  }
}
