// Sessions of three programs on a simulated machine, in which the referee judges each line.
import exec { Script }
import unix { SignalKind }
import server/scenarios { read_file, write_file }
import ./edits { save }
import ./projects { Project, with_project }
import ./referee { App, Behavior, Referee, Saved, Way, three_in_a_stack, three_programs, try_time }
import ./sessions { Session, server, set_command, started, stubborn_server }

with scenarios

type Trial { session: Session, referee: Referee }

const tick = 50ms

fn refereed(config: Str) -> Project {
  var files = Saved.all.map(file => (copy file.path, copy "first"))

  // The referee learns of a crash from its line, so the runner mustn't find out sooner by looking.
  // A crash that ties with a step has a test of its own in waiting.tests.
  files.push(("/proc", "not a folder"))

  // The referee takes it that the runner learns of a save at once.
  Project { config, files, is_punctual: true }
}

// Returns once the programs are running.
fn Trial.new(is_stack: Bool = false) -> Trial {
  for app in App.all { set_behavior(app, Behavior {}) }
  trial = Trial { session: started(), referee: Referee(is_stack) }
  Exec.calls.clear()
  trial
}

fn set_behavior(app: App, behavior: Behavior) {
  if app.build_time is some(time) {
    code = if behavior.build_passes { 0 } else { 2 }
    set_command("make {app.name}", Script { steps: [:sleep(time)], code })
  }

  try_code = if behavior.try_passes { 0 } else { 1 }
  set_command("check {app.name}", Script { steps: [:sleep(try_time)], code: try_code })
  set_command("exec ./{app.name}", match behavior.temper {
    :stubborn => stubborn_server
    :fragile => server
    :crashing => Script { ..stubborn_server, steps: [:sleep(1s)], code: 1 }
  })
}

fn Trial.arrange(edit self, app: App, behavior: Behavior) {
  set_behavior(app, behavior)
  @referee.foresee(app, behavior)
}

fn Trial.save(edit self, file: Saved, way: Way = :edit_it) {
  before = read_file(file.path) else panic("a trial removes no file")
  if way is not :rewrite { save([file.path]) }
  if way is not :edit_it { write_file(file.path, before) }
  @referee.saved(file, way)
}

fn Trial.pass(edit self, ticks: Int) {
  for _ in 0..ticks {
    @referee.pass(tick)
    outputs = @referee.outputs()
    for line in @session.after(tick) { @referee.judge(line) }

    // The runner hears of a build's last write only after the build has ended, which is the worst
    // case.
    for file in outputs { @save(file) }

    // All that's printed is done, and nothing else is but tries.
    commands = Exec.calls.filter_map(words => copy words.last())
    expect commands.filter(line => not line.starts_with("check ")) == @referee.commands
    signals = Exec.signals.filter(signal => signal is not :kill | :cont)
    expect signals.map(signal => copy signal.name).sorted() == @referee.signals.sorted()
  }
}

// Every build, stop and crash has to be over within 10 s, and nothing may follow but reminders of a
// copy that isn't ready.
fn Trial.come_to_rest(edit self) {
  @pass(10s.ms() / tick.ms())
  @referee.expect_nothing_left_to_do()
  for line in @session.after(1m) {
    expect line.contains("still not ready")
    @referee.judge(line)
  }

  expect @session.process.exit_code() is none
}

table Gap      | ticks: Int {
  same_burst   | 2
  next_burst   | 5
  same_instant | 0
  half_a_build | 10
  a_stop       | 15
  a_build      | 26
  a_rebuild    | 45
}

// A save, how one program behaves from then on, and the time until the next save.
type Turn { file: Saved, way: Way, app: App, behavior: Behavior, gap: Gap }

fn Trial.play(edit self, turns: [Turn]) {
  for turn in turns {
    @arrange(turn.app, turn.behavior)
    @save(turn.file, turn.way)
    @pass(turn.gap.ticks)
  }
}

test "whatever the saves, failures and crashes, each of three programs gets just what it needs" (
  turns: [Turn; 12],
) {
  with_project(refereed(three_programs), () => {
    var trial = Trial()
    trial.play(turns)
    trial.come_to_rest()

    // What a failed build has left pending is delivered once one passes.
    for app in App.all { trial.arrange(app, Behavior {}) }
    trial.save(:binary)
    trial.come_to_rest()
  })
}

test "whatever the saves, failures and crashes, a stack's programs get what they need in turn" (
  turns: [Turn; 12],
) {
  with_project(refereed(three_in_a_stack), () => {
    var trial = Trial(is_stack: true)
    trial.play(turns)
    trial.come_to_rest()

    // This starts whatever has crashed, and retries whatever has failed.
    for app in App.all { trial.arrange(app, Behavior {}) }
    trial.save(:setting)
    trial.come_to_rest()
    expect trial.referee.is_all_delivered()
  })
}

table Farewell | signal: SignalKind | exit_code: Int {
  hangup       | :hup               | 129
  ctrl_c       | :int               | 130
  kill         | :term              | 143
}

// Each process has 500 ms of grace, and they're all stopped at once.
fn Trial.end(edit self, farewell: Farewell) {
  @session.process.signal(farewell.signal)

  // A save just before the signal may still be the one that makes a storm.
  lines = @session.after(550ms).filter(line => line != "waiting out a storm of changes")
  expect lines.first() == "stopping everything"
  expect lines[1..].all(line => line.contains(": killed, ") or line.contains(": ended ("))
  expect Exec.calls.size == @referee.commands.size
  expect @session.process.exit_code() == farewell.exit_code
}

test "whatever is under way, a signal stops it all within the grace period and begins nothing" (
  turns: [Turn; 4],
  farewell: Farewell,
) {
  with_project(refereed(three_programs), () => {
    var trial = Trial()
    trial.play(turns)
    trial.end(farewell)
  })
}

test "whatever is under way in a stack, a signal stops it from the top down and begins nothing" (
  turns: [Turn; 4],
  farewell: Farewell,
) {
  with_project(refereed(three_in_a_stack), () => {
    var trial = Trial(is_stack: true)
    trial.play(turns)
    calls = Exec.calls.size
    trial.session.process.signal(farewell.signal)
    var printed_at = Map<Text, Duration>()
    for ticks in 0..=30 {
      for line in trial.session.after(tick) { printed_at[line] = tick * (ticks + 1) }
    }

    // Each has its whole grace after the one above it has gone.
    var last_kill = 0s
    for app in trial.referee.stubborn_ones() {
      kill = printed_at["{app.name}: killed, since it was still running 500ms after SIGTERM"]
      expect kill >= last_kill + 500ms
      last_kill = kill
    }

    expect Exec.calls.size == calls and trial.session.process.exit_code() == farewell.exit_code
  })
}

test "a signal drops a burst that's open or just ending, and stops a build" {
  with_project(refereed(three_programs), () => {
    var trial = Trial()
    trial.save(:source)
    trial.pass(each(3, 4, 5))  // The burst is over after 193 ms, and the build begins 10 ms later.
    trial.end(each(Farewell.all))
  })
}

test "two failed builds that write each other's files don't set each other off without end" {
  with_project(refereed(three_programs), () => {
    var trial = Trial()
    for app in App.all {
      trial.arrange(app, Behavior { build_passes: false, output: :binary })
    }

    trial.save(:library)
    trial.come_to_rest()
    expect trial.referee.commands.size == 2 + 3  // Each is built, and there are three retries.

    // A change to a source begins the count again, even during the last retry.
    trial.save(:library)
    while trial.referee.commands.size < 2 * (2 + 3) { trial.pass(1) }
    trial.save(:library)
    trial.come_to_rest()
    expect trial.referee.commands.size == 3 * (2 + 3)

    // A save of mine still has both tried again.
    for app in App.all { trial.arrange(app, Behavior {}) }
    trial.save(:binary)
    trial.come_to_rest()
    expect trial.referee.commands.last_items(2).sorted() == ["exec ./api", "exec ./web"]
  })
}
