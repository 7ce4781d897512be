// Starts the real main on a simulated machine, and reads what it prints. Its commands are scripts.
import exec { Script }
import server/scenarios { HostProcess, start_command, wait }

pub const server = Script { steps: [:sleep(1000h)] }

// It survives a reload, and takes its whole grace period to stop.
pub const stubborn_server = Script { ..server, ignores_signals: true }

pub fn ends_after(time: Duration, code: Int = 0) -> Script {
  Script { steps: [:sleep(time)], code }
}

with scenarios

pub fn set_command(line: Text, script: Script) { Exec.register("/bin/sh", script, [line]) }

pub data Session { process: HostProcess, bytes_read: Size = 0 }

// Lets time pass, and returns what was printed since the last call, without the runner's own label.
pub fn Session.after(edit self, time: Duration) -> List<Text> {
  wait(time)
  output = @process.stdout()
  lines = output[@bytes_read..].lines().map(line => copy without_own_label(line))
  @bytes_read = output.size
  lines
}

fn without_own_label(line: Str) -> Str {
  if line.starts_with("nudge ") and line.cut_text("| ") is (_, some(text)) { text } else { line }
}

// What's printed until all is at rest, less the lines about killing `a`, if it ignores SIGTERM.
pub fn Session.until_rest(edit self) -> List<Text> {
  @after(1m).filter(line => not line.starts_with("a: killed"))
}

pub fn starting(arguments: Str = "") -> Session { Session { process: start_command(arguments) } }

// Returns once the programs are running.
pub fn started(arguments: Str = "") -> Session {
  var session = starting(arguments)
  _ = session.after(10s)
  session
}

pub fn restart_for(files: Str) -> List<Text> {
  ["plan: restart a", "a: stop ({files})", "a: start ({files})"]
}

pub fn rebuild_for(files: Str) -> List<Text> {
  ["plan: rebuild a", "a: build ({files})", "a: built", "a: stop ({files})", "a: start ({files})"]
}
