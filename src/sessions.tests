// What the tests that run the real main on a simulated machine share.
import exec { Script }
import server/scenarios { HostProcess, read_file, start_command, wait, write_file }

pub const server = Script { steps: [:sleep(1000h)] }

// It survives a reload, and takes its whole grace period to stop.
pub const stubborn_server = Script { ..server, ignores_signals: true }

with scenarios

pub fn set_command(line: Text, script: Script) { Exec.register("/bin/sh", script, [line]) }

pub data Session { process: HostProcess, bytes_read: Size = 0 }

// Lets time pass, and returns what was printed since the last call, without the runner's own label.
pub fn Session.after(edit self, time: Duration) -> List<Text> {
  wait(time)
  output = @process.stdout()
  lines = output[@bytes_read..].lines().map(line => copy without_own_label(line))
  @bytes_read = output.size
  lines
}

fn without_own_label(line: Str) -> Str {
  if line.starts_with("nudge ") and line.cut_text("| ") is (_, some(text)) { text } else { line }
}

// Returns once the programs are running.
pub fn started(arguments: Str = "") -> Session {
  var session = Session { process: start_command(arguments) }
  _ = session.after(10s)
  session
}

// Gives each file bytes that it didn't have.
pub fn save(paths: [Text]) {
  for path in paths {
    write_file(path, concat([read_file(path) else "", "edited\n"]))
  }
}
