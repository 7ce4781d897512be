// Builds that fail or become outdated, on a simulated machine.
import exec { Script }
import server/scenarios { write_file }
import ./edits { save }
import ./projects { one_program, two_programs, with_project }
import ./sessions { set_command, started, starting }

with scenarios

test "a program whose first build fails isn't started" {
  with_project(two_programs, () => {
    set_command("make", Script { code: 2 })
    var session = starting()
    expect session.after(1m).last()
      == "api: build failed (exit code 2); not running, and its changes stay pending"
  })
}

test "a failed build leaves the program alone, and its changes go into the next one" {
  with_project(two_programs, () => {
    var session = started()
    set_command("make", Script { steps: [:stdout("a.c:1: oops\n")], code: 2 })
    save(["src/a.c", "views/a.html"])
    expect session.after(1h) == [
      "plan: rebuild api",
      "api: build (src/a.c; also covers views/a.html)",
      "api build | a.c:1: oops",
      "api: build failed (exit code 2); left running, and its changes stay pending",
    ]
    expect Exec.signals == []

    set_command("make", Script {})
    save(["src/b.c"])
    expect session.after(1m).last() == "api: start (src/a.c, src/b.c; also covers views/a.html)"
  })
}

test "a build has failed if it has any exit code but 0, or can't be started" {
  with_project(two_programs, () => {
    var session = started()
    set_command("make", each(Script { code: each(1, 127, 255) }, Script { runnable: false }))
    save(["src/a.c"])
    [_, _, ending] = session.after(1h) else panic("there's a plan, a build and its end")
    expect ending.starts_with("api: build failed")
    expect Exec.signals == []
  })
}

test "a build is begun again if its sources change" {
  with_project(two_programs, () => {
    var session = started()
    save(["src/a.c"])
    _ = session.after(1s)
    save(["src/b.c"])
    expect session.after(3s) == [
      "plan: rebuild api",
      "api: stop the outdated build (src/a.c, src/b.c)",
      "api: build (src/a.c, src/b.c)",
    ]
  })
}

test "a build that keeps writing another program's files has that one's failed build retried each time" {
  with_project(two_programs, () => {
    write_file("nudge.conf", "{two_programs.config}\nbuild = make web\nrebuild = *.ts")
    set_command("make", Script { steps: [:sleep(1h)] })
    set_command("make web", Script { steps: [:sleep(1s)], code: 2 })
    var session = started()
    for _ in 0..10 {
      save(["web/library.js"])
      expect session.after(5s).has("web: build (first run; also covers web/library.js)")
    }
  })
}

test "a long build's output has failed builds retried even while they overlap" {
  with_project(two_programs, () => {
    var config: Text = two_programs.config
    for name in ["a", "b"] {
      config += "\n[{name}]\nbuild = make {name}\nrun = ./{name}\nrestart = {name}.js"
      set_command("make {name}", Script { steps: [:sleep(3s)], code: 2 })
    }

    write_file("nudge.conf", config)
    set_command("make", Script { steps: [:sleep(1h)] })
    var session = started()
    for _ in 0..10 {
      for name in ["a", "b"] {
        save(["{name}.js"])
        expect session.after(2s).has("{name}: build (first run; also covers {name}.js)")
      }
    }
  })
}

test "a mend that's saved while its build is failing is named after the failure" {
  with_project(one_program("build = make\nrebuild = *.c\nrestart = .env"), () => {
    set_command("make", Script { steps: [:sleep(2s)] })
    var session = started()
    set_command("make", Script { steps: [:sleep(2s)], code: 1 })
    save([".env", "a.c"])
    expect session.after(700ms) == ["plan: rebuild a", "a: build (a.c; also covers .env)"]

    set_command("make", Script { steps: [:sleep(2s)] })
    save([".env"])
    expect session.after(1m) == [
      "plan: rebuild a",
      "a: build failed (exit code 1); left running, and its changes stay pending",
      "a: not built again for changes made while it ran (.env); save again to retry",
    ]
    expect Exec.signals == []

    save([".env"])
    expect session.after(1m) == [
      "plan: rebuild a",
      "a: build (a.c; also covers .env)",
      "a: built",
      "a: stop (.env, a.c)",
      "a: start (.env, a.c)",
    ]
  })
}
