// How the command starts, stops and refuses to start, on a simulated machine.
import exec { Script }
import server/scenarios { CommandResult, run_command, start_command, wait, write_file }
import ./projects { two_programs, with_project }
import ./sessions { set_command, started, starting }

with scenarios

test "programs are built and started, and their output is labeled" {
  with_project(two_programs, () => {
    set_command("exec ./web", Script { steps: [:stdout("hello\nbye"), :sleep(1s)], code: 3 })
    var session = starting()
    expect session.after(10s) == [
      "watching 5 files",
      "api: build (first run)",
      "web: start (first run)",
      "web       | hello",
      "web       | bye",
      "web: ended (exit code 3)",
      "api: built",
      "api: start (first run)",
    ]
  })
}

test "a signal stops every program, by force if it has to" {
  with_project(two_programs, () => {
    var session = started()
    session.process.signal(:term)
    expect session.after(4s) == ["stopping everything"]
    expect session.after(2s) == ["api: killed, since it was still running 5s after SIGTERM"]
    expect session.process.exit_code() == 143
  })
}

test "of two runners in one folder, only one starts anything" {
  with_project(two_programs, () => {
    runners = [start_command(""), start_command("")]
    wait(1m)
    expect runners.count(process => process.exit_code() is none) == 1
    refused = runners.first_where(process => process.exit_code() == 1) else panic("one is refused")
    expect refused.stdout() == "" and refused.stderr().contains("another nudge")
    expect Exec.calls.size == 3
  })
}

test "a missing or wrong config is refused" {
  with_project(two_programs, () => {
    expect run_command("-c other")
      == CommandResult { exit_code: 2, stderr: "nudge: other: no such file or folder\n" }
    write_file("other", "[a]\nrun =")
    expect run_command("-c other")
      == CommandResult { exit_code: 2, stderr: "nudge: other:2: run has no value\n" }
  })
}

test "a bad command line is refused, and nothing is started" {
  (arguments, problem) =
    each(("--nope", "unknown option --nope"), ("extra", "it doesn't take any operands"))
  with_project(two_programs, () => {
    expect run_command(arguments)
      == CommandResult { exit_code: 2, stderr: "nudge: {problem} (see --help)\n" }
    expect Exec.calls.is_empty()
  })
}

test "the help lists each option" {
  with_project(two_programs, () => {
    help = run_command("--help")
    expect help.exit_code == 0 and Exec.calls.is_empty()
    expect help.stdout.contains("-c, --config FILE") and help.stdout.contains("-a, --all-files")
  })
}
