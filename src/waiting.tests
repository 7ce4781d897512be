// Programs that wait to be ready, and for each other, on a simulated machine.
import exec { Script }
import server/scenarios { start_command }
import ./edits { save }
import ./projects { Project, program_names, with_project }
import ./sessions { ends_after, server, set_command, started, starting, stubborn_server }

with scenarios

// A program's `ready` line, if any, is `check NAME`, which passes after 1 s.
fn checked(config: Str) -> Project {
  commands = program_names(config).map(name => ("check {name}", ends_after(1s)))
  Project { config, commands, is_punctual: true }
}

fn times_run(line: Str) -> Int { Exec.calls.count(words => words.last() == line) }

const tried_program = "[a]\nrun = ./a\nready = check a\nreload = page\nrestart = .env\ngrace = 2s"

test "a try is made again 100 ms after each failure, in silence, until one passes" {
  with_project(checked(tried_program), () => {
    set_command("check a", Script { steps: [:stdout("no\n"), :sleep(400ms)], code: 1 })
    var session = starting()
    expect session.after(4999ms) == ["watching 0 files", "a: start (first run)"]
    expect times_run("check a") == 10
    set_command("check a", Script { steps: [:stdout("yes\n")] })
    expect session.after(2ms) == ["a: ready"]
    expect session.after(1h) == [] and times_run("check a") == 11
  })
}

test "a try that runs out of time is killed, and has failed" {
  (setting, timeout) = each(("", 5s), ("ready_timeout = 1s", 1s))
  with_project(checked("{tried_program}\n{setting}"), () => {
    set_command("check a", stubborn_server)
    var session = starting()
    _ = session.after(timeout - 1ms)
    expect Exec.signals == []
    set_command("check a", Script {})
    expect session.after(100ms) == [] and Exec.signals.has(:kill)

    // It takes a millisecond to be killed.
    expect session.after(3ms) == ["a: ready"] and times_run("check a") == 2
  })
}

test "a reload waits until its program is ready, which it then stays" {
  with_project(checked(tried_program), () => {
    set_command("exec ./a", stubborn_server)
    set_command("check a", ends_after(3s))
    var session = starting()
    _ = session.after(500ms)
    save(["page"])
    expect session.after(2499ms) == ["plan: reload a", "a: reload waits until it's ready (page)"]
    expect session.after(1m) == ["a: ready", "a: reload (page)"]
    save(["page"])
    expect session.after(1m) == ["plan: reload a", "a: reload (page)"]
    expect Exec.signals == [:hup, :hup] and Exec.calls.size == 2
  })
}

test "a restart covers a reload that's waiting, and the old copy's try counts for nothing" {
  with_project(checked(tried_program), () => {
    set_command("check a", ends_after(3s))
    var session = starting()
    _ = session.after(500ms)
    save(["page"])
    _ = session.after(500ms)
    save([".env"])
    expect session.after(211ms) == [
      "plan: restart a (upgraded from reload)",
      "a: stop (.env; also covers page)",
      "a: start (.env; also covers page)",
    ]
    expect session.after(2998ms) == []
    expect session.after(2ms) == ["a: ready"]
    expect session.after(1m) == [] and not Exec.signals.has(:hup)
  })
}

test "a try that outlasts SIGKILL and passes makes no later copy ready, and is waited for" {
  with_project(checked(tried_program), () => {
    set_command("exec ./a", ends_after(1s))
    set_command("check a", ends_after(3s))
    Exec.signal.answer_next(:done)  // It's sent, and has no effect.
    var session = starting()
    expect session.after(1500ms).last() == "a: ended (exit code 0)"
    set_command("exec ./a", server)
    save([".env"])
    expect session.after(1499ms) == ["plan: start a", "a: start (.env)"]
    expect times_run("check a") == 1
    expect session.after(3s) == []
    expect session.after(2ms) == ["a: ready"]
  })
}

test "a copy that's told to stop has its try killed, and gets no other" {
  with_project(checked(tried_program), () => {
    set_command("exec ./a", stubborn_server)
    var session = starting()
    _ = session.after(500ms)
    if each(true, false) { save([".env"]) } else { session.process.signal(:int) }
    expect not session.after(1900ms).has("a: ready")
    expect Exec.signals.has(:kill) and times_run("check a") == 1
  })
}

test "a copy that ends while a reload waits is started for those files" {
  with_project(checked(tried_program), () => {
    set_command("exec ./a", ends_after(900ms, 1))
    var session = starting()
    _ = session.after(500ms)
    save(["page"])
    expect session.after(1m)[2..]
      == ["a: ended (exit code 1)", "a: start (page)", "a: ended (exit code 1)"]
    expect times_run("check a") == 2
  })
}

test "a copy that isn't ready says why, each 10 s from its start" {
  (check, timeout, cause) = each(
    (Script { steps: [:stdout("a\nno socket\n")], code: 3 }, 5s, " (exit code 3: no socket)"),
    (Script { steps: [:stderr("\u{1b}c")], code: 1 }, 5s, " (exit code 1: \u{fffd}c)"),
    (Script { code: 1 }, 5s, " (exit code 1)"),
    (server, 1s, " (timed out)"),
    (Script { steps: [:stdout("dialing"), :sleep(1h)] }, 1s, " (timed out: dialing)"),
    (Script { steps: [:stdout("dialing"), :sleep(1h)] }, 1m, ""),
  )
  with_project(checked("{tried_program}\nready_timeout = {timeout}"), () => {
    set_command("check a", check)
    var session = starting()
    expect session.after(1ms) == ["watching 0 files", "a: start (first run)"]
    for _ in 0..2 {
      expect session.after(9998ms) == []
      expect session.after(2ms) == ["a: still not ready{cause}"]
    }
  })
}

test "a new copy has its own 10 s, and isn't blamed for the last one's tries" {
  with_project(checked("{tried_program}\nready_timeout = 1m"), () => {
    set_command("check a", Script { steps: [:stdout("old"), :sleep(3s)], code: 1 })
    var session = starting()
    _ = session.after(5s)
    set_command("check a", ends_after(15s, 2))
    save([".env"])
    expect session.after(10s).last() == "a: start (.env)"
    expect session.after(11s) == ["a: still not ready", "a: still not ready (exit code 2)"]
  })
}

// A config with these programs, each with these settings besides its run line.
fn config_of(programs: [(Str, Str)]) -> Text {
  programs.map(((name, settings)) => "[{name}]\nrun = ./{name}\n{settings}\n").join("")
}

test "bad needs or a bad ready_timeout are refused, and nothing is started" {
  settings = each(
    "needs = dbb",
    "needs = a",
    "needs = b",
    "ready = true\nready_timeout = 0s",
    "ready_timeout = 1s",
  )
  with_project(
    checked(config_of([("a", settings), ("b", "needs = c"), ("c", "needs = a")])),
    () => {
      expect start_command("").wait_for_exit(1s) == 2 and Exec.calls.is_empty()
    },
  )
}

test "without ready lines, each program starts once, right after those that it needs" {
  config =
    config_of([("a", "needs = b c\nneeds = b"), ("b", "needs = d"), ("c", "needs = d"), ("d", "")])
  with_project(checked(config), () => {
    var session = starting()
    expect session.after(1m)[1..] == ["d", "b", "c", "a"].map(name => "{name}: start (first run)")
  })
}

test "a program that couldn't be started is waited for" {
  with_project(checked(config_of([("a", "needs = b"), ("b", "")])), () => {
    set_command("exec ./b", Script { runnable: false })
    _ = started()
    expect times_run("exec ./a") == 0
  })
}

const stack = """
  [web]
  run = ./web
  needs = api
  ready = check web
  restart = .env web.src
  reload = page
  grace = 4s

  [api]
  run = ./api
  needs = db
  ready = check api
  restart = .env api.src lib/
  grace = 4s

  [db]
  run = ./db
  ready = check db
  restart = .env db.src
  grace = 4s
  """

fn restart_of(name: Str, files: Str) -> List<Text> {
  ["{name}: stop ({files})", "{name}: start ({files})", "{name}: ready"]
}

test "the stack is started and restarted from the bottom up, and only for its own files" {
  with_project(checked(stack), () => {
    var session = starting()
    expect session.after(1m)[1..] == [
      "db: start (first run)",
      "api: waiting for db (first run)",
      "web: waiting for api, db (first run)",
      "db: ready",
      "api: start (first run)",
      "api: ready",
      "web: start (first run)",
      "web: ready",
    ]

    save([".env"])
    expect session.after(1s) == [
      "plan: restart web, restart api, restart db",
      "db: stop (.env)",
      "api: waiting for db (.env)",
      "web: waiting for api, db (.env)",
      "db: start (.env)",
    ]
    expect session.after(1m)
      == ["db: ready"] + restart_of("api", ".env") + restart_of("web", ".env")

    save(["db.src"])
    expect session.after(1m) == ["plan: restart db"] + restart_of("db", "db.src")
  })
}

test "while a need is down, a reload goes ahead, and a restart waits and merges with later changes" {
  with_project(checked(stack), () => {
    set_command("exec ./web", stubborn_server)
    set_command("exec ./db", ends_after(20s, 1))
    var session = started()
    expect session.after(1m) == ["db: ended (exit code 1)"]
    save(["page"])
    expect session.after(1m) == ["plan: reload web", "web: reload (page)"]
    save(["web.src"])
    expect session.after(1m) == ["plan: restart web", "web: waiting for db (web.src)"]
    save(["page"])
    files = "web.src; also covers page"
    expect session.after(1m) == ["plan: restart web", "web: waiting for db ({files})"]
    expect Exec.signals == [:hup]

    set_command("exec ./db", server)
    save(["db.src"])
    expect session.after(1m).filter(line => not line.starts_with("web: killed"))
      == ["plan: start db", "db: start (db.src)", "db: ready"] + restart_of("web", files)
  })
}

test "a start waits for a need that became unsteady while the old copy was stopping" {
  with_project(checked(stack), () => {
    set_command("exec ./api", stubborn_server)
    var session = started()
    save(["api.src"])
    _ = session.after(3500ms)
    save(["db.src"])
    expect session.after(1m)[3..] == [
      "api: killed, since it was still running 4s after SIGTERM",
      "api: waiting for db (api.src)",
      "db: ready",
      "api: start (api.src)",
      "api: ready",
    ]
  })
}

test "nothing that needs a program is started while that's never ready" {
  with_project(checked(stack), () => {
    set_command("check db", Script { steps: [:stdout("no socket\n")], code: 3 })
    var session = starting()
    expect session.after(25s)[4..] == ["db: still not ready (exit code 3: no socket)"; 2]
  })
}

test "tries go on during a storm, and what they release waits for its end" {
  with_project(checked(stack), () => {
    set_command("check db", Script { code: 1 })
    var session = starting()
    _ = session.after(500ms)
    save(List.filled_by(25, index => "lib/{index}"))
    expect session.after(450ms) == ["waiting out a storm of changes"]
    set_command("check db", Script {})
    expect session.after(51ms) == ["db: ready"]
    expect session.after(1499ms) == []
    expect session.after(20ms).last()?.starts_with("api: start (first run, lib/0, ") == true
    expect session.after(1m) == ["api: ready", "web: start (first run)", "web: ready"]
  })
}

const generator_and_user = """
  [a]
  build = make
  run = ./a
  rebuild = schema

  [b]
  run = ./b
  needs = a
  restart = gen schema
  """

test "a program waits for the build of one that it needs, and is restarted once however that ends" {
  with_project(checked(generator_and_user), () => {
    set_command("make", ends_after(1s))
    var session = starting()
    expect session.after(1s)[1..] == ["a: build (first run)", "b: waiting for a (first run)"]
    save(["gen"])
    expect session.after(1m)
      == ["plan: start b", "a: built", "a: start (first run)", "b: start (first run, gen)"]

    save(["schema"])
    expect session.after(1210ms)[1..] == ["a: build (schema)", "b: waiting for a (schema)"]
    save(["gen"])
    expect session.after(1m) == [
      "plan: restart b",
      "a: built",
      "a: stop (schema)",
      "b: waiting for a (gen, schema)",
      "a: start (schema)",
      "b: stop (gen, schema)",
      "b: start (gen, schema)",
    ]

    set_command("make", ends_after(1s, 2))
    save(["schema"])
    expect session.after(1m)[2..] == [
      "b: waiting for a (schema)",
      "a: build failed (exit code 2); left running, and its changes stay pending",
      "b: stop (schema)",
      "b: start (schema)",
    ]
  })
}

test "a build waits for no other program, but a start waits for a first build that has failed" {
  with_project(checked("{generator_and_user}\nbuild = make b"), () => {
    set_command("make", ends_after(1s, 2))
    set_command("make b", Script {})
    var session = starting()
    expect session.after(1m)[2..] == [
      "b: build (first run)",
      "b: built",
      "b: waiting for a (first run)",
      "a: build failed (exit code 2); not running, and its changes stay pending",
    ]
    set_command("make", ends_after(1s))
    save(["schema"])
    expect session.after(1m).last_items(3)
      == ["a: built", "a: start (first run, schema)", "b: start (first run, schema)"]
  })
}

fn stubborn_stack() -> Project {
  var project = checked("{stack}\n[docs]\nrun = ./docs\ngrace = 4s")
  for name in program_names(project.config) {
    project.commands.push(("exec ./{name}", stubborn_server))
  }

  project
}

fn killed(name: Str) -> Text {
  "{name}: killed, since it was still running 4s after SIGTERM"
}

fn times_told_to_stop() -> Int { Exec.signals.count(signal => signal is :term) }

test "the stack is stopped from the top down, and each program gets its whole grace" {
  with_project(stubborn_stack(), () => {
    var session = started()
    session.process.signal(:int)
    expect session.after(3999ms) == ["stopping everything"] and times_told_to_stop() == 2
    expect session.after(4s).sorted() == [killed("docs"), killed("web")]
    expect times_told_to_stop() == 3
    expect session.after(4s) == [killed("api")] and times_told_to_stop() == 4
    expect session.after(10ms) == [killed("db")] and session.process.exit_code() == 130
  })
}

test "a program is stopped after one that needs it through another, which has already ended" {
  with_project(stubborn_stack(), () => {
    set_command("exec ./api", ends_after(5s))
    var session = started()
    session.process.signal(:int)
    expect session.after(3999ms) == ["stopping everything"] and times_told_to_stop() == 2
    expect session.after(4010ms).last() == killed("db") and session.process.exit_code() == 130
  })
}

test "a runner that fails stops the stack in order too" {
  with_project(stubborn_stack(), () => {
    var session = started()
    session.process.close_output()
    save(["page"])
    for told in 2..=4 {
      _ = session.after(4s)
      expect times_told_to_stop() == told
    }

    expect session.process.wait_for_exit(1s) == 1
  })
}

test "a needed program's build and try are stopped at once, and nothing that waits is begun" {
  with_project(checked("{stack}\nbuild = make\nrebuild = db.c"), () => {
    set_command("exec ./web", stubborn_server)
    set_command("make", ends_after(3s))
    var session = started()
    set_command("check db", ends_after(3s))
    for path in [".env", "db.c"] {
      save([path])
      _ = session.after(500ms)
    }

    Exec.signals.clear()
    Exec.calls.clear()
    session.process.signal(:int)
    expect session.after(10ms) == ["stopping everything"]
    expect times_told_to_stop() == 2 and Exec.signals.has(:kill)
    expect session.after(1m) == [killed("web")] and Exec.calls.is_empty()
  })
}

test "a crash counts before it's reported, and doesn't have a wait printed twice" {
  with_project(checked(stack), () => {
    for name in ["db", "web"] { set_command("exec ./{name}", ends_after(20s, 1)) }
    var session = starting()

    // Each crash comes 5 ms before a burst is handed over, when only files are being listened to.
    _ = session.after(19_795ms)
    save(["api.src", "web.src"])
    lines = session.after(2s)
    expect lines.has("api: waiting for db (api.src)") and not lines.has("api: stop (api.src)")
    save(["api.src"])
    expect session.after(1m).filter(line => line.starts_with("web: "))
      == ["web: ended (exit code 1)"]
  })
}
