// These tests run the real main on a simulated machine, whose commands are scripts.
import exec { Script }
import server/scenarios { CommandResult, HostProcess, run_command, start_command, wait, write_file }

const two_programs = """
  [api]
  build = make
  run = api
  rebuild = src/
  restart = .env bin/
  reload = views/

  [web]
  run = web
  restart = .env web/
  """

const server = Script { steps: [:sleep(1000h)] }

with scenarios

fn with_project(scene: fn()) {
  files: List<(Str, [u8])> = [
    ("nudge.conf", two_programs),
    (".env", ""),
    ("src/a.c", ""),
    ("src/b.c", ""),
    ("views/a.html", ""),
    ("web/a.js", ""),
  ]
  scenarios.run(main, autostart: false, files: files, () => {
    set_command("make", Script { steps: [:sleep(3s)] })
    set_command("api", server)
    set_command("web", server)
    scene()
  })
}

fn set_command(line: Text, script: Script) { Exec.register("/bin/sh", script, [line]) }

type Session { process: HostProcess, bytes_read: Size = 0 }

// Lets time pass, and returns what was printed since the last call, without the runner's own label.
fn Session.after(edit self, time: Duration) -> List<Text> {
  wait(time)
  output = @process.stdout()
  lines = output[@bytes_read..].lines().map(line => copy line.trim_prefix("nudge     | "))
  @bytes_read = output.size
  lines
}

// Returns once both programs are running.
fn started(arguments: Str = "") -> Session {
  var session = Session { process: start_command(arguments) }
  _ = session.after(10s)
  session
}

test "programs are built and started, and their output is labeled" {
  with_project(() => {
    set_command("web", Script { steps: [:stdout("hello\nbye"), :sleep(1s)], code: 3 })
    var session = Session { process: start_command("") }
    expect session.after(10s) == [
      "api: build (first run)",
      "web: start (first run)",
      "web       | hello",
      "web       | bye",
      "web: ended (exit code 3)",
      "api: built",
      "api: start (first run)",
    ]
  })
}

test "a program whose first build fails isn't started" {
  with_project(() => {
    set_command("make", Script { code: 2 })
    var session = Session { process: start_command("") }
    expect session.after(1m).last()
      == "api: build failed (exit code 2); not running, and its changes stay pending"
  })
}

test "a signal stops every program, by force if it has to" {
  with_project(() => {
    set_command("web", Script { ..server, ignores_signals: true })
    var session = started()
    session.process.signal(:term)
    expect session.after(4s) == ["stopping everything"]
    expect session.after(2s) == ["web: killed, since it was still running 5s after SIGTERM"]
    expect session.process.exit_code() == 143
  })
}

test "of two runners in one folder, only one starts anything" {
  with_project(() => {
    runners = [start_command(""), start_command("")]
    wait(1m)
    expect runners.count(process => process.exit_code() is none) == 1
    refused = runners.first_where(process => process.exit_code() == 1) else panic("one is refused")
    expect refused.stdout() == "" and refused.stderr().contains("another nudge")
    expect Exec.calls.size == 3
  })
}

test "a missing or wrong config is refused" {
  with_project(() => {
    expect run_command("-c other")
      == CommandResult { exit_code: 2, stderr: "nudge: other: no such file or folder\n" }
    write_file("other", "[a]\nrun =")
    expect run_command("-c other")
      == CommandResult { exit_code: 2, stderr: "nudge: other:2: run has no value\n" }
  })
}
