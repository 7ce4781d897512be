// Which action each program gets for a burst, on a simulated machine.
import exec { Script }
import sim
import server/scenarios
import ./edits { save }
import ./projects { two_programs, with_project }
import ./sessions { server, set_command, started, stubborn_server }

with scenarios

const api_killed = "api: killed, since it was still running 5s after SIGTERM"

test "a reload only signals the program that it's for" {
  with_project(two_programs, () => {
    var session = started()
    save(["views/a.html", "README"])
    expect session.after(1m) == ["plan: reload api", "api: reload (views/a.html)"]
    expect Exec.signals == [:hup] and Exec.calls.size == 3
  })
}

test "a program that dies of its reload signal is started again" {
  with_project(two_programs, () => {
    set_command("exec ./api", server)
    var session = started()
    save(["views/a.html"])
    expect session.after(1m) == [
      "plan: reload api",
      "api: reload (views/a.html)",
      "api: ended (killed by SIGHUP)",
      "api: reload upgraded to restart, since it didn't outlive the signal",
      "api: start (views/a.html)",
    ]
  })
}

test "a crash long after a reload isn't blamed on it" {
  with_project(two_programs, () => {
    set_command("exec ./api", Script { steps: [:sleep(1m)], code: 1, ignores_signals: true })
    var session = started()
    save(["views/a.html"])
    expect session.after(1h).last() == "api: ended (exit code 1)"
    expect Exec.calls.size == 3
  })
}

test "a program that can't be signaled is restarted" {
  with_project(two_programs, () => {
    var session = started()
    Exec.signal.answer_next(:failed(:denied))
    save(["views/a.html"])
    expect session.after(1m).last_items(4) == [
      "api: reload upgraded to restart, since it couldn't be signaled",
      "api: stop (views/a.html)",
      api_killed,
      "api: start (views/a.html)",
    ]
  })
}

test "a program that ends by itself stays down until it has a change" {
  with_project(two_programs, () => {
    set_command("exec ./api", Script { code: 1 })
    var session = started()
    expect session.after(1h) == []
    set_command("exec ./api", server)
    save(["views/a.html"])
    expect session.after(1m) == ["plan: start api", "api: start (views/a.html)"]
  })
}

test "a burst is one plan, with the strongest action for each program" {
  with_project(two_programs, () => {
    var session = started()
    for path in ["views/a.html", ".env", "src/b.c", "src/a.c"] {
      save([path])
      expect session.after(150ms) == []
    }

    expect session.after(1m) == [
      "plan: rebuild api, restart web",
      "api: build (src/a.c, src/b.c; also covers .env, views/a.html)",
      "web: stop (.env)",
      "web: start (.env)",
      "api: built",
      "api: stop (.env, src/a.c, src/b.c; also covers views/a.html)",
      api_killed,
      "api: start (.env, src/a.c, src/b.c; also covers views/a.html)",
    ]
    expect not Exec.signals.has(:hup)
  })
}

test "a heavier change upgrades a restart that's under way" {
  with_project(two_programs, () => {
    var session = started()
    save(["bin/api"])
    expect session.after(3s) == ["plan: restart api", "api: stop (bin/api)"]
    save(["src/a.c"])
    expect session.after(1m) == [
      "plan: rebuild api (upgraded from restart)",
      "api: build (src/a.c; also covers bin/api)",
      api_killed,
      "api: built",
      "api: start (bin/api, src/a.c)",
    ]
  })
}

test "a copy that outlasts SIGKILL is waited for, however long it takes" {
  with_project(two_programs, () => {
    set_command("exec ./api", Script { ..stubborn_server, steps: [:sleep(2h)] })
    var session = started()
    save(["bin/api"])
    expect session.after(1s) == ["plan: restart api", "api: stop (bin/api)"]

    // The signal is sent and has no effect, as on a process that's stuck in a disk call.
    Exec.signal.answer_next(:done)
    expect session.after(1h) == []
    expect session.after(1h).last() == "api: start (bin/api)"
  })
}

table File | path: Str {
  view     | "views/a.html"
  setting  | ".env"
  source   | "src/a.c"
}

table Pause   | time: Duration {
  none_at_all | 0s
  blink       | 209ms  // With the 1 ms below, the next save ties with the end of the burst.
  second      | 1s
  build       | 3s
  long        | 20s
}

test "however edits and builds overlap, each edit is delivered by an action that's strong enough" (
  edits: [(File, Pause, Bool); 5],
) {
  // With slow file calls, a save can land after a burst is over and before its action is printed.
  // That rightly begins a new burst, but `cross_off` couldn't tell.
  sim.set_max_delay(0ms)
  with_project(two_programs, () => {
    var session = started(), owed = Set<File>()
    for (file, pause, build_passes) in edits {
      set_command("make", Script { steps: [:sleep(3s)], code: if build_passes { 0 } else { 2 } })
      save([file.path])

      // An action that's taken in the same instant as the save can't know of it.
      for line in session.after(1ms) { cross_off(edit owed, line) }
      owed.add(file)
      for line in session.after(pause.time) { cross_off(edit owed, line) }
    }

    // Once a build that may yet fail is over, one more edit gets one that passes.
    set_command("make", Script {})
    for line in session.after(1m) { cross_off(edit owed, line) }
    save(["views/a.html"])
    for line in session.after(1m) { cross_off(edit owed, line) }
    expect owed.is_empty() and session.process.exit_code() is none
  })
}

fn cross_off(edit owed: Set<File>, line: Str) {
  if line.starts_with("api: reload") { expect owed.all(file => file is :view) }
  if line.starts_with("api: reload") or line.starts_with("api: start") {
    owed.retain(file => not line.contains(file.path))
  }
}
