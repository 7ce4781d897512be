// Programs that wait to be ready, and for each other, on a simulated machine.
import exec { Script }
import sim
import server/scenarios { start_command }
import ./main as nudge
import ./sessions { Session, save, server, set_command, started, stubborn_server }

with scenarios

// Each program runs `./NAME`. Its `ready` line, if any, is `check NAME`, which passes after 1 s.
fn with_config(config: Str, scene: fn()) {
  sim.set_max_delay(0ms)  // These tests say exactly when each line is printed.
  files: List<(Str, [u8])> = [("nudge.conf", config)]
  scenarios.run(nudge.main, autostart: false, files: files, () => {
    for line in config.lines() {
      name = line.strip_prefix("[")?.strip_suffix("]") else continue
      set_command("exec ./{name}", server)
      set_command("check {name}", ends_after(1s))
    }

    scene()
  })
}

fn ends_after(time: Duration, code: Int = 0) -> Script { Script { steps: [:sleep(time)], code } }

fn starting() -> Session { Session { process: start_command("") } }

fn times_run(line: Str) -> Int { Exec.calls.count(words => words.last() == line) }

const one_program = "[a]\nrun = ./a\nready = check a\nreload = page\nrestart = .env\ngrace = 2s"

test "a try is made again 100 ms after each failure, in silence, until one passes" {
  with_config(one_program, () => {
    set_command("check a", Script { steps: [:stdout("no\n"), :sleep(400ms)], code: 1 })
    var session = starting()
    expect session.after(4999ms) == ["watching 0 files", "a: start (first run)"]
    expect times_run("check a") == 10
    set_command("check a", Script { steps: [:stdout("yes\n")] })
    expect session.after(2ms) == ["a: ready"]
    expect session.after(1h) == [] and times_run("check a") == 11
  })
}

test "a try that runs out of time is killed, and has failed" {
  (setting, timeout) = each(("", 5s), ("ready_timeout = 1s", 1s))
  with_config("{one_program}\n{setting}", () => {
    set_command("check a", stubborn_server)
    var session = starting()
    _ = session.after(timeout - 1ms)
    expect Exec.signals == []
    set_command("check a", Script {})
    expect session.after(100ms) == [] and Exec.signals.has(:kill)

    // It takes a millisecond to be killed.
    expect session.after(3ms) == ["a: ready"] and times_run("check a") == 2
  })
}

test "a reload waits until its program is ready, which it then stays" {
  with_config(one_program, () => {
    set_command("exec ./a", stubborn_server)
    set_command("check a", ends_after(3s))
    var session = starting()
    _ = session.after(500ms)
    save(["page"])
    expect session.after(2499ms) == ["plan: reload a", "a: reload waits until it's ready (page)"]
    expect session.after(1m) == ["a: ready", "a: reload (page)"]
    save(["page"])
    expect session.after(1m) == ["plan: reload a", "a: reload (page)"]
    expect Exec.signals == [:hup, :hup] and Exec.calls.size == 2
  })
}

test "a restart covers a reload that's waiting, and the old copy's try counts for nothing" {
  with_config(one_program, () => {
    set_command("check a", ends_after(3s))
    var session = starting()
    _ = session.after(500ms)
    save(["page"])
    _ = session.after(500ms)
    save([".env"])
    expect session.after(211ms) == [
      "plan: restart a (upgraded from reload)",
      "a: stop (.env; also covers page)",
      "a: start (.env; also covers page)",
    ]
    expect session.after(2998ms) == []
    expect session.after(2ms) == ["a: ready"]
    expect session.after(1m) == [] and not Exec.signals.has(:hup)
  })
}

test "a try that outlasts SIGKILL and passes makes no later copy ready, and is waited for" {
  with_config(one_program, () => {
    set_command("exec ./a", ends_after(1s))
    set_command("check a", ends_after(3s))
    Exec.signal.answer_next(:done)  // It's sent, and has no effect.
    var session = starting()
    expect session.after(1500ms).last() == "a: ended (exit code 0)"
    set_command("exec ./a", server)
    save([".env"])
    expect session.after(1499ms) == ["plan: start a", "a: start (.env)"]
    expect times_run("check a") == 1
    expect session.after(3s) == []
    expect session.after(2ms) == ["a: ready"]
  })
}

test "a copy that's told to stop has its try killed, and gets no other" {
  with_config(one_program, () => {
    set_command("exec ./a", stubborn_server)
    var session = starting()
    _ = session.after(500ms)
    if each(true, false) { save([".env"]) } else { session.process.signal(:int) }
    expect not session.after(1900ms).has("a: ready")
    expect Exec.signals.has(:kill) and times_run("check a") == 1
  })
}

test "a copy that ends while a reload waits is started for those files" {
  with_config(one_program, () => {
    set_command("exec ./a", ends_after(900ms, 1))
    var session = starting()
    _ = session.after(500ms)
    save(["page"])
    expect session.after(1m)[2..]
      == ["a: ended (exit code 1)", "a: start (page)", "a: ended (exit code 1)"]
    expect times_run("check a") == 2
  })
}

test "a copy that isn't ready says why, each 10 s from its start" {
  (check, timeout, cause) = each(
    (Script { steps: [:stdout("a\nno socket\n")], code: 3 }, 5s, " (exit code 3: no socket)"),
    (Script { steps: [:stderr("\u{1b}c")], code: 1 }, 5s, " (exit code 1: \u{fffd}c)"),
    (Script { code: 1 }, 5s, " (exit code 1)"),
    (server, 1s, " (timed out)"),
    (Script { steps: [:stdout("dialing"), :sleep(1h)] }, 1s, " (timed out: dialing)"),
    (Script { steps: [:stdout("dialing"), :sleep(1h)] }, 1m, ""),
  )
  with_config("{one_program}\nready_timeout = {timeout}", () => {
    set_command("check a", check)
    var session = starting()
    expect session.after(1ms) == ["watching 0 files", "a: start (first run)"]
    for _ in 0..2 {
      expect session.after(9998ms) == []
      expect session.after(2ms) == ["a: still not ready{cause}"]
    }
  })
}

test "a new copy has its own 10 s, and isn't blamed for the last one's tries" {
  with_config("{one_program}\nready_timeout = 1m", () => {
    set_command("check a", Script { steps: [:stdout("old"), :sleep(3s)], code: 1 })
    var session = starting()
    _ = session.after(5s)
    set_command("check a", ends_after(15s, 2))
    save([".env"])
    expect session.after(10s).last() == "a: start (.env)"
    expect session.after(11s) == ["a: still not ready", "a: still not ready (exit code 2)"]
  })
}
