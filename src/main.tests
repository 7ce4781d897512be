// These tests run the real main on a simulated machine, whose commands are scripts.
import exec { Script }
import file_details
import io
import sim
import system
import unix { SignalKind }
import server/scenarios {
  CommandResult, read_file, remove_file, run_command, start_command, wait, write_file,
}
import ./edits { save, top }
import ./projects { Project, one_program, two_programs, with_project }
import ./referee { App, Behavior, Referee, Saved, Way, three_in_a_stack, three_programs, try_time }
import ./sessions { Session, restart_for, server, set_command, started, starting, stubborn_server }

with scenarios

test "programs are built and started, and their output is labeled" {
  with_project(two_programs, () => {
    set_command("exec ./web", Script { steps: [:stdout("hello\nbye"), :sleep(1s)], code: 3 })
    var session = starting()
    expect session.after(10s) == [
      "watching 5 files",
      "api: build (first run)",
      "web: start (first run)",
      "web       | hello",
      "web       | bye",
      "web: ended (exit code 3)",
      "api: built",
      "api: start (first run)",
    ]
  })
}

test "a program whose first build fails isn't started" {
  with_project(two_programs, () => {
    set_command("make", Script { code: 2 })
    var session = starting()
    expect session.after(1m).last()
      == "api: build failed (exit code 2); not running, and its changes stay pending"
  })
}

const api_killed = "api: killed, since it was still running 5s after SIGTERM"

test "a reload only signals the program that it's for" {
  with_project(two_programs, () => {
    var session = started()
    save(["views/a.html", "README"])
    expect session.after(1m) == ["plan: reload api", "api: reload (views/a.html)"]
    expect Exec.signals == [:hup] and Exec.calls.size == 3
  })
}

test "a program that dies of its reload signal is started again" {
  with_project(two_programs, () => {
    set_command("exec ./api", server)
    var session = started()
    save(["views/a.html"])
    expect session.after(1m) == [
      "plan: reload api",
      "api: reload (views/a.html)",
      "api: ended (killed by SIGHUP)",
      "api: reload upgraded to restart, since it didn't outlive the signal",
      "api: start (views/a.html)",
    ]
  })
}

test "a crash long after a reload isn't blamed on it" {
  with_project(two_programs, () => {
    set_command("exec ./api", Script { steps: [:sleep(1m)], code: 1, ignores_signals: true })
    var session = started()
    save(["views/a.html"])
    expect session.after(1h).last() == "api: ended (exit code 1)"
    expect Exec.calls.size == 3
  })
}

test "a program that can't be signaled is restarted" {
  with_project(two_programs, () => {
    var session = started()
    Exec.signal.answer_next(:failed(:denied))
    save(["views/a.html"])
    expect session.after(1m).last_items(4) == [
      "api: reload upgraded to restart, since it couldn't be signaled",
      "api: stop (views/a.html)",
      api_killed,
      "api: start (views/a.html)",
    ]
  })
}

test "a program that ends by itself stays down until it has a change" {
  with_project(two_programs, () => {
    set_command("exec ./api", Script { code: 1 })
    var session = started()
    expect session.after(1h) == []
    set_command("exec ./api", server)
    save(["views/a.html"])
    expect session.after(1m) == ["plan: start api", "api: start (views/a.html)"]
  })
}

test "a burst is one plan, with the strongest action for each program" {
  with_project(two_programs, () => {
    var session = started()
    for path in ["views/a.html", ".env", "src/b.c", "src/a.c"] {
      save([path])
      expect session.after(150ms) == []
    }

    expect session.after(1m) == [
      "plan: rebuild api, restart web",
      "api: build (src/a.c, src/b.c; also covers .env, views/a.html)",
      "web: stop (.env)",
      "web: start (.env)",
      "api: built",
      "api: stop (.env, src/a.c, src/b.c; also covers views/a.html)",
      api_killed,
      "api: start (.env, src/a.c, src/b.c; also covers views/a.html)",
    ]
    expect not Exec.signals.has(:hup)
  })
}

test "a heavier change upgrades a restart that's under way" {
  with_project(two_programs, () => {
    var session = started()
    save(["bin/api"])
    expect session.after(3s) == ["plan: restart api", "api: stop (bin/api)"]
    save(["src/a.c"])
    expect session.after(1m) == [
      "plan: rebuild api (upgraded from restart)",
      "api: build (src/a.c; also covers bin/api)",
      api_killed,
      "api: built",
      "api: start (bin/api, src/a.c)",
    ]
  })
}

test "a failed build leaves the program alone, and its changes go into the next one" {
  with_project(two_programs, () => {
    var session = started()
    set_command("make", Script { steps: [:stdout("a.c:1: oops\n")], code: 2 })
    save(["src/a.c", "views/a.html"])
    expect session.after(1h) == [
      "plan: rebuild api",
      "api: build (src/a.c; also covers views/a.html)",
      "api build | a.c:1: oops",
      "api: build failed (exit code 2); left running, and its changes stay pending",
    ]
    expect Exec.signals == []

    set_command("make", Script {})
    save(["src/b.c"])
    expect session.after(1m).last() == "api: start (src/a.c, src/b.c; also covers views/a.html)"
  })
}

test "a build has failed if it has any exit code but 0, or can't be started" {
  with_project(two_programs, () => {
    var session = started()
    set_command("make", each(Script { code: each(1, 127, 255) }, Script { runnable: false }))
    save(["src/a.c"])
    [_, _, ending] = session.after(1h) else panic("there's a plan, a build and its end")
    expect ending.starts_with("api: build failed")
    expect Exec.signals == []
  })
}

test "a copy that outlasts SIGKILL is waited for, however long it takes" {
  with_project(two_programs, () => {
    set_command("exec ./api", Script { ..stubborn_server, steps: [:sleep(2h)] })
    var session = started()
    save(["bin/api"])
    expect session.after(1s) == ["plan: restart api", "api: stop (bin/api)"]

    // The signal is sent and has no effect, as on a process that's stuck in a disk call.
    Exec.signal.answer_next(:done)
    expect session.after(1h) == []
    expect session.after(1h).last() == "api: start (bin/api)"
  })
}

test "a build is begun again if its sources change" {
  with_project(two_programs, () => {
    var session = started()
    save(["src/a.c"])
    _ = session.after(1s)
    save(["src/b.c"])
    expect session.after(3s) == [
      "plan: rebuild api",
      "api: stop the outdated build (src/a.c, src/b.c)",
      "api: build (src/a.c, src/b.c)",
    ]
  })
}

test "nothing is begun until a storm has passed" {
  with_project(two_programs, () => {
    var session = started(each("", "--all-files"))
    save(List.filled_by(20, index => "views/{index.zero_pad(2)}"))
    expect session.after(1s) == ["waiting out a storm of changes"]
    var lines = List<Text>()
    for index in 20..50 {
      save(["views/{index}"])
      lines += session.after(1900ms)
    }

    expect lines.size == 5
    expect lines.all(line => line.starts_with("still waiting (last changed: views/"))
    [_, action] = session.after(1s) else panic("there's a plan and one action")
    shows_all = session.process.words().has("--all-files")
    expect action.ends_with(if shows_all { "views/49)" } else { "views/09 and 40 more)" })
  })
}

test "a file that keeps being rewritten through temporary files holds up a save for just 5 s" {
  with_project(two_programs, () => {
    var session = started()
    save(["web/a.js"])
    for index in 0..55 {
      save(["views/temporary-{index}", "views/a.html"])
      wait(50ms)
      remove_file("views/temporary-{index}")
      wait(50ms)
    }

    expect session.after(0s).first() == "plan: reload api, restart web"
  })
}

// The ways in which a busy program may write to a watched folder, and leave no new file behind.
type Chatter = in_place | through_file | through_folder | scratch_file | scratch_pair | journal

fn Chatter.make(self, id: Int, time: Duration) {
  views = io.Folder.open_to_edit("views")
  names: List<Text> = match self {
    :in_place => ["a.html"]
    :through_file | :scratch_file => ["{id}"]
    :through_folder => ["{id}/a.html"]
    :scratch_pair => ["{id}", "{id}.lock"]
    :journal => ["journal"]
  }

  for name in names { save(["views/{name}"]) }
  wait(time)
  match self {
    :in_place => {}
    :through_file => views.rename("{id}", "a.html")
    :through_folder => {
      views.remove_tree("site")
      views.rename("{id}", "site")
    }
    :scratch_file | :scratch_pair | :journal => for name in names { views.remove(name) }
  }
}

test "however a program keeps rewriting files, a save is held up for just the limit" (
  chatters: [Chatter; 3],
  is_storm: Bool,
) {
  sim.set_max_delay(0ms)
  with_project(two_programs, () => {
    var session = started()
    saved_at = Clock.monotonic()
    save(["web/a.js", "views/a.html", "views/site/a.html", "views/journal"])
    if is_storm { save(List.filled_by(20, index => "web/{index}.js")) }

    // It never pauses for as long as the quiet time.
    (pause, limit) = if is_storm { (1500ms, 1m + 2s) } else { (150ms, 5s + 200ms) }
    var id = 0, lines = List<Text>()
    while not lines.any(line => line.starts_with("web: stop")) {
      expect Clock.monotonic() - saved_at <= limit + pause
      chatters[id % 3].make(id, pause / 2)
      lines += session.after(pause / 2)
      id += 1
    }

    expect Clock.monotonic() - saved_at >= limit
    expect lines.has("waiting out a storm of changes") == is_storm
  })
}

// The ways in which a storm may change one of its files, src/N.c.
table Gust        | needs_file: Bool {
  create          | false
  rewrite         | true
  rename_new      | false
  rename_over_old | true
  remove          | true
}

fn Gust.make(self, index: Int) {
  match self {
    :create | :rewrite => save(["src/{index}.c"])
    :remove => remove_file("src/{index}.c")
    :rename_new | :rename_over_old => {
      write_file("src/{index}.tmp", "renamed")
      io.Folder.open_to_edit("src").rename("{index}.tmp", "{index}.c")
    }
  }
}

// Changes 60 files, by each of the gusts in turn, and pauses for a second after the thirtieth.
fn check_storm(rule: Str, gusts: [Gust], gap: Duration) {
  with_project(one_program(rule), () => {
    io.make_folders("src")
    for index in 0..60 {
      if gusts[index % gusts.size].needs_file { save(["src/{index}.c"]) }
    }

    var session = started("--all-files")
    for index in 0..60 {
      gusts[index % gusts.size].make(index)
      wait(if index == 29 { 1s } else { gap })
    }

    files = List.filled_by(60, index => "src/{index}.c").sorted().join(", ")
    expect session.after(1m) == [
      "waiting out a storm of changes",
      "plan: restart a",
      "a: stop ({files})",
      "a: start ({files})",
    ]
  })
}

test "a slow removal of many files is one storm" { check_storm("restart = *.c", [:remove], 0s) }

test "a slow copy through temporary names is one storm" {
  check_storm("restart = src/", [:rename_new], 10ms)
}

test "a storm is one plan, however its files are changed" (gusts: [Gust; 3], is_slow: Bool) {
  check_storm("restart = src/", gusts, if is_slow { 100ms } else { 0s })
}

test "a checkout that pauses is waited for" {
  with_project(two_programs, () => {
    var session = started()
    save([".git/index.lock", "views/a.html"])
    expect session.after(25s)
      == ["waiting for git", "still waiting for git", "still waiting for git"]
    save(["src/a.c"])
    remove_file(".git/index.lock")
    expect session.after(1m).first() == "plan: rebuild api"
  })
}

table File | path: Str {
  view     | "views/a.html"
  setting  | ".env"
  source   | "src/a.c"
}

table Pause   | time: Duration {
  none_at_all | 0s
  blink       | 209ms  // With the 1 ms below, the next save ties with the end of the burst.
  second      | 1s
  build       | 3s
  long        | 20s
}

test "however edits and builds overlap, each edit is delivered by an action that's strong enough" (
  edits: [(File, Pause, Bool); 5],
) {
  // With slow file calls, a save can land after a burst is over and before its action is printed.
  // That rightly begins a new burst, but `cross_off` couldn't tell.
  sim.set_max_delay(0ms)
  with_project(two_programs, () => {
    var session = started(), owed = Set<File>()
    for (file, pause, build_passes) in edits {
      set_command("make", Script { steps: [:sleep(3s)], code: if build_passes { 0 } else { 2 } })
      save([file.path])

      // An action that's taken in the same instant as the save can't know of it.
      for line in session.after(1ms) { cross_off(edit owed, line) }
      owed.add(file)
      for line in session.after(pause.time) { cross_off(edit owed, line) }
    }

    // Once a build that may yet fail is over, one more edit gets one that passes.
    set_command("make", Script {})
    for line in session.after(1m) { cross_off(edit owed, line) }
    save(["views/a.html"])
    for line in session.after(1m) { cross_off(edit owed, line) }
    expect owed.is_empty() and session.process.exit_code() is none
  })
}

fn cross_off(edit owed: Set<File>, line: Str) {
  if line.starts_with("api: reload") { expect owed.all(file => file is :view) }
  if line.starts_with("api: reload") or line.starts_with("api: start") {
    owed.retain(file => not line.contains(file.path))
  }
}

// A session of three programs, in which a referee judges each line as it's printed.
type Trial { session: Session, referee: Referee }

const tick = 50ms

fn refereed(config: Str) -> Project {
  var files = Saved.all.map(file => (copy file.path, copy "first"))

  // The referee learns of a crash from its line, so the runner mustn't find out sooner by looking.
  // A crash that ties with a step has a test of its own in waiting.tests.
  files.push(("/proc", "not a folder"))

  // The referee takes it that the runner learns of a save at once.
  Project { config, files, is_punctual: true }
}

// Returns once the programs are running.
fn Trial.new(is_stack: Bool = false) -> Trial {
  for app in App.all { set_behavior(app, Behavior {}) }
  trial = Trial { session: started(), referee: Referee(is_stack) }
  Exec.calls.clear()
  trial
}

fn set_behavior(app: App, behavior: Behavior) {
  if app.build_time is some(time) {
    code = if behavior.build_passes { 0 } else { 2 }
    set_command("make {app.name}", Script { steps: [:sleep(time)], code })
  }

  try_code = if behavior.try_passes { 0 } else { 1 }
  set_command("check {app.name}", Script { steps: [:sleep(try_time)], code: try_code })
  set_command("exec ./{app.name}", match behavior.temper {
    :stubborn => stubborn_server
    :fragile => server
    :crashing => Script { ..stubborn_server, steps: [:sleep(1s)], code: 1 }
  })
}

fn Trial.arrange(edit self, app: App, behavior: Behavior) {
  set_behavior(app, behavior)
  @referee.foresee(app, behavior)
}

fn Trial.save(edit self, file: Saved, way: Way = :edit_it) {
  before = read_file(file.path) else panic("a trial removes no file")
  if way is not :rewrite { save([file.path]) }
  if way is not :edit_it { write_file(file.path, before) }
  @referee.saved(file, way)
}

fn Trial.pass(edit self, ticks: Int) {
  for _ in 0..ticks {
    @referee.pass(tick)
    outputs = @referee.outputs()
    for line in @session.after(tick) { @referee.judge(line) }

    // The runner hears of a build's last write only after the build has ended, which is the worst
    // case.
    for file in outputs { @save(file) }

    // All that's printed is done, and nothing else is but tries.
    commands = Exec.calls.filter_map(words => copy words.last())
    expect commands.filter(line => not line.starts_with("check ")) == @referee.commands
    signals = Exec.signals.filter(signal => signal is not :kill | :cont)
    expect signals.map(signal => copy signal.name).sorted() == @referee.signals.sorted()
  }
}

// Every build, stop and crash has to be over within 10 s, and nothing may follow but reminders of a
// copy that isn't ready.
fn Trial.come_to_rest(edit self) {
  @pass(10s.ms() / tick.ms())
  @referee.expect_nothing_left_to_do()
  for line in @session.after(1m) {
    expect line.contains("still not ready")
    @referee.judge(line)
  }

  expect @session.process.exit_code() is none
}

table Gap      | ticks: Int {
  same_burst   | 2
  next_burst   | 5
  same_instant | 0
  half_a_build | 10
  a_stop       | 15
  a_build      | 26
  a_rebuild    | 45
}

// A save, how one program behaves from then on, and the time until the next save.
type Turn { file: Saved, way: Way, app: App, behavior: Behavior, gap: Gap }

fn Trial.play(edit self, turns: [Turn]) {
  for turn in turns {
    @arrange(turn.app, turn.behavior)
    @save(turn.file, turn.way)
    @pass(turn.gap.ticks)
  }
}

test "whatever the saves, failures and crashes, each of three programs gets just what it needs" (
  turns: [Turn; 12],
) {
  with_project(refereed(three_programs), () => {
    var trial = Trial()
    trial.play(turns)
    trial.come_to_rest()

    // What a failed build has left pending is delivered once one passes.
    for app in App.all { trial.arrange(app, Behavior {}) }
    trial.save(:binary)
    trial.come_to_rest()
  })
}

test "in a stack too, each gets just what it needs, in its turn, and every wait ends" (
  turns: [Turn; 12],
) {
  with_project(refereed(three_in_a_stack), () => {
    var trial = Trial(is_stack: true)
    trial.play(turns)
    trial.come_to_rest()

    // This starts whatever has crashed, and retries whatever has failed.
    for app in App.all { trial.arrange(app, Behavior {}) }
    trial.save(:setting)
    trial.come_to_rest()
    expect trial.referee.is_all_delivered()
  })
}

table Farewell | signal: SignalKind | exit_code: Int {
  hangup       | :hup               | 129
  ctrl_c       | :int               | 130
  kill         | :term              | 143
}

// Each process has 500 ms of grace, and they're all stopped at once.
fn Trial.end(edit self, farewell: Farewell) {
  @session.process.signal(farewell.signal)

  // A save just before the signal may still be the one that makes a storm.
  lines = @session.after(550ms).filter(line => line != "waiting out a storm of changes")
  expect lines.first() == "stopping everything"
  expect lines[1..].all(line => line.contains(": killed, ") or line.contains(": ended ("))
  expect Exec.calls.size == @referee.commands.size
  expect @session.process.exit_code() == farewell.exit_code
}

test "whatever is under way, a signal stops it all within the grace period and begins nothing" (
  turns: [Turn; 4],
  farewell: Farewell,
) {
  with_project(refereed(three_programs), () => {
    var trial = Trial()
    trial.play(turns)
    trial.end(farewell)
  })
}

test "whatever is under way in a stack, a signal stops it from the top down and begins nothing" (
  turns: [Turn; 4],
  farewell: Farewell,
) {
  with_project(refereed(three_in_a_stack), () => {
    var trial = Trial(is_stack: true)
    trial.play(turns)
    calls = Exec.calls.size
    trial.session.process.signal(farewell.signal)
    var printed_at = Map<Text, Duration>()
    for ticks in 0..=30 {
      for line in trial.session.after(tick) { printed_at[line] = tick * (ticks + 1) }
    }

    // Each has its whole grace after the one above it has gone.
    var last_kill = 0s
    for app in trial.referee.stubborn_ones() {
      kill = printed_at["{app.name}: killed, since it was still running 500ms after SIGTERM"]
      expect kill >= last_kill + 500ms
      last_kill = kill
    }

    expect Exec.calls.size == calls and trial.session.process.exit_code() == farewell.exit_code
  })
}

test "a signal drops a burst that's open or just ending, and stops a build" {
  with_project(refereed(three_programs), () => {
    var trial = Trial()
    trial.save(:source)
    trial.pass(each(3, 4, 5))  // The burst is over after 193 ms, and the build begins 10 ms later.
    trial.end(each(Farewell.all))
  })
}

test "two failed builds that write each other's files don't set each other off without end" {
  with_project(refereed(three_programs), () => {
    var trial = Trial()
    for app in App.all {
      trial.arrange(app, Behavior { build_passes: false, output: :binary })
    }

    trial.save(:library)
    trial.come_to_rest()
    expect trial.referee.commands.size == 2 + 3  // Each is built, and there are three retries.

    // A change to a source begins the count again, even during the last retry.
    trial.save(:library)
    while trial.referee.commands.size < 2 * (2 + 3) { trial.pass(1) }
    trial.save(:library)
    trial.come_to_rest()
    expect trial.referee.commands.size == 3 * (2 + 3)

    // A save of mine still has both tried again.
    for app in App.all { trial.arrange(app, Behavior {}) }
    trial.save(:binary)
    trial.come_to_rest()
    expect trial.referee.commands.last_items(2).sorted() == ["exec ./api", "exec ./web"]
  })
}

test "a build that keeps writing another program's files has that one's failed build retried each time" {
  with_project(two_programs, () => {
    write_file("nudge.conf", "{two_programs.config}\nbuild = make web\nrebuild = *.ts")
    set_command("make", Script { steps: [:sleep(1h)] })
    set_command("make web", Script { steps: [:sleep(1s)], code: 2 })
    var session = started()
    for _ in 0..10 {
      save(["web/library.js"])
      expect session.after(5s).has("web: build (first run; also covers web/library.js)")
    }
  })
}

test "a long build's output has failed builds retried even while they overlap" {
  with_project(two_programs, () => {
    var config: Text = two_programs.config
    for name in ["a", "b"] {
      config += "\n[{name}]\nbuild = make {name}\nrun = ./{name}\nrestart = {name}.js"
      set_command("make {name}", Script { steps: [:sleep(3s)], code: 2 })
    }

    write_file("nudge.conf", config)
    set_command("make", Script { steps: [:sleep(1h)] })
    var session = started()
    for _ in 0..10 {
      for name in ["a", "b"] {
        save(["{name}.js"])
        expect session.after(2s).has("{name}: build (first run; also covers {name}.js)")
      }
    }
  })
}

test "a signal stops every program, by force if it has to" {
  with_project(two_programs, () => {
    var session = started()
    session.process.signal(:term)
    expect session.after(4s) == ["stopping everything"]
    expect session.after(2s) == ["api: killed, since it was still running 5s after SIGTERM"]
    expect session.process.exit_code() == 143
  })
}

test "of two runners in one folder, only one starts anything" {
  with_project(two_programs, () => {
    runners = [start_command(""), start_command("")]
    wait(1m)
    expect runners.count(process => process.exit_code() is none) == 1
    refused = runners.first_where(process => process.exit_code() == 1) else panic("one is refused")
    expect refused.stdout() == "" and refused.stderr().contains("another nudge")
    expect Exec.calls.size == 3
  })
}

test "a pattern that looks mistaken is refused, and nothing is started" {
  (line, pattern) = each(
    ("restart = *.c, *.h", "*.c,"),
    ("restart = *.c,*.h", "*.c,*.h"),
    (`restart = "my dir/"`, `"my`),
    ("restart = '*.c'", "'*.c'"),
    (`restart = src/*.{c, h}`, `src/*.{c,`),
    ("restart = .git/HEAD", ".git/HEAD"),
    ("ignore = dist/, tmp/", "dist/,"),
  )
  (rules, above, number) = if line.starts_with("ignore") { ("", line, 1) } else { (line, "", 4) }
  with_project(one_program(rules, above), () => {
    process = start_command("")
    wait(1s)
    expect process.exit_code() == 2 and process.stdout() == "" and Exec.calls.is_empty()
    expect process.stderr().starts_with("nudge: nudge.conf:{number}: {pattern} ")
  })
}

test "git's folder may be ignored, or made an exception" {
  with_project(one_program("restart = * !.git/", above: "ignore = .git/"), () => {
    var session = started()
    save([".git/HEAD", "a.c"])
    expect session.after(1s) == restart_for("a.c")
  })
}

test "a pattern that only resembles a mistake keeps its meaning" {
  rules = `restart = *.{c,h} a\,b [,]* bob's.txt .github/ .gitignore`
  with_project(one_program(rules), () => {
    var session = started()
    for path in ["a,b", "a.h", ",a", "bob's.txt", ".github/ci", ".gitignore"] {
      save([path])
      expect session.after(1s) == restart_for(path)
    }
  })
}

// Where a link may be, and what the test's rules below make of it, worked out by hand.
table Spot    | path: Str      | has_rule: Bool | ignores_file: Bool | ignores_folder: Bool {
  setting     | ".env"         | true           | false              | false
  git         | ".git"         | false          | true               | true
  beside      | "lib.c"        | true           | false              | false
  inside      | "lib/a.c"      | true           | false              | false
  backup      | "lib/a.c~"     | false          | true               | true
  deep        | "lib/b/c"      | false          | false              | false
  excepted    | "lib/old.c"    | false          | false              | false
  ignored     | "skip.c"       | true           | true               | true
  top         | "src"          | false          | false              | false
  if_a_folder | "vendor"       | true           | false              | true
  in_ignored  | "x/vendor/a.c" | true           | true               | true
}

table Target | path: Str {
  file       | "/outside/file"
  folder     | "/outside"
  own_folder | "/here"
  chain      | "/outside/link"  // a link to a folder
  nothing    | "/outside/missing"
  cycle      | "/outside/cycle"
}

test "whatever links there are, just those that would hide an edit are named" (
  targets: [Target?; 11],
) {
  with_project(
    one_program("restart = .env *.c !old.c vendor", above: "ignore = vendor/ skip.c"),
    () => {
      save(["/outside/file", "lib/b/plain.c", "x/vendor/plain.c"])
      file_details.make_symlink("/outside", "/outside/link")
      file_details.make_symlink("/outside/cycle", "/outside/cycle")
      var named = List<Text>()
      for spot in Spot.all {
        target = targets[Int(spot)] else continue
        file_details.make_symlink(system.any_path(target.path), system.any_path(spot.path))
        is_folder = target is :folder | :own_folder | :chain
        is_ignored = if is_folder { spot.ignores_folder } else { spot.ignores_file }
        if not is_ignored and (spot.has_rule or is_folder) { named.push(spot.path) }
      }

      var session = starting()
      warning: List<Text> = if named.is_empty() {
        []
      } else {
        ["not following links ({named.join(", ")})"]
      }

      expect session.after(1s)[1..] == warning + ["a: start (first run)"]

      save(["/outside/file", "/outside/a.c"])
      expect session.after(1m) == []
    },
  )
}

test "the list of links is cut like any other" {
  with_project(one_program("restart = *.c"), () => {
    for index in 0..12 {
      file_details.make_symlink("nowhere", "./{index.zero_pad(2)}.c")
    }

    (option, ending) = each(("", ", 09.c and 2 more)"), ("--all-files", ", 11.c)"))
    var session = starting(option)
    expect session.after(1s)[1].ends_with(ending)
  })
}

test "a long storm says what it's waiting for" {
  sim.set_max_delay(0ms)
  with_project(one_program("restart = *.c\nreload = public/"), () => {
    var session = started()
    save(["a.c"])
    save(List.filled_by(25, index => "public/first-{index}"))
    expect session.after(500ms) == ["waiting out a storm of changes"]
    for second in 1..=25 {
      save(["public/{second}"])
      expect session.after(1s)
        == if second is 10 | 20 { ["still waiting (last changed: public/{second})"] } else { [] }
    }

    expect session.after(900ms) == []
    [plan, stop, start] = session.after(200ms) else panic("there's one restart")
    expect plan == "plan: restart a" and stop.starts_with("a: stop (a.c;")
    expect start.starts_with("a: start (a.c;") and session.after(1m) == []
  })
}

// What may happen in each second of a long burst.
type Delay = new_file | old_file | unwatched_file | git_begins | git_ends | nothing

test "whatever holds a burst up, its cause is printed each 10 s until the plan, and at no other time" (
  delays: [Delay; 45],
  is_settle_long: Bool,
) {
  // The odd quiet times keep a burst from ending in the same instant as a line is due.
  sim.set_max_delay(0ms)
  timing = "settle = {if is_settle_long { "15503ms" } else { "2503ms" }}\nstorm_settle = 3503ms"
  with_project(one_program("restart = *.c", above: timing), () => {
    var session = started()
    save(["earlier.c"])
    _ = session.after(33s)

    var last_changed: Text = "a.c", git_began: Int? = none
    save(["a.c"])
    wait(1ms)
    for second, delay in delays {
      match delay {
        :new_file | :old_file => {
          last_changed = if delay is :new_file { "{second}.c" } else { "a.c" }
          save([last_changed])
        }
        :unwatched_file => save(["README"])
        :git_begins => {
          save([".git/index.lock"])
          git_began = second
        }
        :git_ends => if git_began.take() is not none { remove_file(".git/index.lock") }
        :nothing => {}
      }

      lines = session.after(998ms)
      expect not lines.any(line => line.starts_with("still"))
      if lines.has("plan: restart a") {
        expect session.after(1m) == []
        return
      }

      is_git_busy = git_began is some(began) and second - began < 30
      cause = if is_git_busy { "for git" } else { "(last changed: {last_changed})" }
      expect session.after(2ms) == if second % 10 == 9 { ["still waiting {cause}"] } else { [] }
    }
  })
}

test "a build's result that waits out a long quiet time isn't a burst of edits" {
  with_project(one_program("build = make", above: "settle = 25s"), () => {
    set_command("make", Script {})
    var session = started()
    expect session.after(1m) == ["a: built", "a: start (first run)"]
  })
}

test "a mend that's saved while its build is failing is named after the failure" {
  with_project(one_program("build = make\nrebuild = *.c\nrestart = .env"), () => {
    set_command("make", Script { steps: [:sleep(2s)] })
    var session = started()
    set_command("make", Script { steps: [:sleep(2s)], code: 1 })
    save([".env", "a.c"])
    expect session.after(700ms) == ["plan: rebuild a", "a: build (a.c; also covers .env)"]

    set_command("make", Script { steps: [:sleep(2s)] })
    save([".env"])
    expect session.after(1m) == [
      "plan: rebuild a",
      "a: build failed (exit code 1); left running, and its changes stay pending",
      "a: not built again for changes made while it ran (.env); save again to retry",
    ]
    expect Exec.signals == []

    save([".env"])
    expect session.after(1m) == [
      "plan: rebuild a",
      "a: build (a.c; also covers .env)",
      "a: built",
      "a: stop (.env, a.c)",
      "a: start (.env, a.c)",
    ]
  })
}

test "changes from different bursts are sorted, in a build and after its failure" {
  with_project(one_program("build = make\nrebuild = *.c\nreload = *.html"), () => {
    set_command("make", Script {})
    var session = started()
    set_command("make", Script { steps: [:sleep(3s)], code: 1 })
    save(["z.c"])
    _ = session.after(1m)
    save(["a.c"])
    expect session.after(1s) == ["plan: rebuild a", "a: build (a.c, z.c)"]
    for path in ["z.html", "a.html"] {
      save([path])
      wait(500ms)
    }

    expect session.after(1m).last()?.contains("while it ran (a.html, z.html);") == true
  })
}

test "the changes that a failed build didn't see are cut like any other list" {
  with_project(two_programs, () => {
    var session = started()
    set_command("make", Script { steps: [:sleep(3s)], code: 1 })
    save(["src/a.c"])
    wait(1s)
    save(List.filled_by(12, index => "views/{index.zero_pad(2)}"))
    expect session.after(1m).last()?.ends_with(", views/09 and 2 more); save again to retry")
      == true
  })
}

test "a missing or wrong config is refused" {
  with_project(two_programs, () => {
    expect run_command("-c other")
      == CommandResult { exit_code: 2, stderr: "nudge: other: no such file or folder\n" }
    write_file("other", "[a]\nrun =")
    expect run_command("-c other")
      == CommandResult { exit_code: 2, stderr: "nudge: other:2: run has no value\n" }
  })
}

test "a bad command line is refused, and nothing is started" {
  (arguments, problem) =
    each(("--nope", "unknown option --nope"), ("extra", "it doesn't take any operands"))
  with_project(two_programs, () => {
    expect run_command(arguments)
      == CommandResult { exit_code: 2, stderr: "nudge: {problem} (see --help)\n" }
    expect Exec.calls.is_empty()
  })
}

test "the help lists each option" {
  with_project(two_programs, () => {
    help = run_command("--help")
    expect help.exit_code == 0 and Exec.calls.is_empty()
    expect help.stdout.contains("-c, --config FILE") and help.stdout.contains("-a, --all-files")
  })
}
