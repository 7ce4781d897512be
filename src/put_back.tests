// Files that end as they were, but may have been read meanwhile, on a simulated machine.
import exec { Script }
import file_details
import server/scenarios { read_file, set_disk_fault, wait, write_file }
import ./edits { change_and_put_back, save, top, touch }
import ./projects { Project, with_project }
import ./sessions {
  Session, ends_after, restart_for, server, set_command, starting, stubborn_server,
}

with scenarios

// It's built for 3 s. .slow is only there to be read, before any source.
const built_program = """
  [a]
  build = make
  run = ./a
  rebuild = *.c

  [other]
  run = ./other
  restart = /.slow
  """

const unbuilt_program = built_program.replace("build = make\n", "").replace("rebuild", "restart")

// What may be reading the sources for the first 3 s, and the line that says that it has begun.
table Reader | config: Text                                         | first_line: Str {
  build      | built_program                                        | "a: build ("
  loading    | unbuilt_program                                      | "a: start ("
  unready    | unbuilt_program.replace("[a]", "[a]\nready = check") | "a: start ("
}

// A file that the project has, or that only another branch has.
table Source | path: Str   | is_there: Bool {
  top        | "a.c"       | true
  inner      | "gen/b.c"   | true
  new        | "x.c"       | false
  new_inner  | "extra/y.c" | false
}

fn sources_for(config: Str) -> Project {
  var files: List<(Text, Text)> = [(".slow", "first")]
  for source in Source.all {
    if source.is_there { files.push((source.path, "first")) }
  }

  commands: List<(Text, Script)> = [("make", ends_after(3s)), ("check", ends_after(3s))]
  Project { config, files, commands, is_punctual: true }
}

fn Source.mode(self) -> Int? { file_details.metadata_in(top(), @path)?.mode }

fn Source.is_as_it_was(self) -> Bool {
  if @is_there { read_file(@path) == "first" and @mode() == 0o644 } else { @mode() is none }
}

// It does no more than it has to, as git does.
fn Source.put_back(self) {
  if self is :inner and top().exists("away") {
    top().remove_tree("gen")
    top().rename("away", "gen")
  }

  if not @is_there { return top().remove_tree(@path.cut('/').0) }
  if read_file(@path) != "first" { write_file(@path, "first") }
  if @mode() != 0o644 { file_details.set_metadata(top(), @path, mode: 0o644) }
}

type Edit = write | rename_over | empty | remove | change_mode | touch | move_folder | put_back

fn Edit.make(self, source: Source) {
  path = source.path
  if self is not :write | :put_back and source.mode() is none { return }
  match self {
    :write => write_file(path, "other")
    :rename_over => top().save(path, "other")
    :empty => top().open_to_write(path).resize(0)
    :remove => top().remove(path)
    :change_mode => file_details.set_metadata(top(), path, mode: 0o755)
    :touch => touch(path)
    :move_folder => if source is :inner and not top().exists("away") { top().rename("gen", "away") }
    :put_back => source.put_back()
  }
}

table Gap   | time: Duration {
  long      | 150ms
  just_over | 60ms
  no_gap    | 0s
  new_burst | 400ms
}

// What keeps the runner from listening, from one of the edits until the sources have been put back.
type Holdup = nothing | paused | reading

fn Holdup.begin(self, edit session: Session) {
  match self {
    :nothing => {}
    :paused => session.process.signal(:stop)
    :reading => {
      save([".slow"])
      wait(190ms)
      set_disk_fault(:stalled(".slow"), optional: true)
      wait(30ms)
    }
  }
}

fn Holdup.end(self, edit session: Session) {
  if self is :paused { session.process.signal(:cont) } else { set_disk_fault(:ok) }
}

type EditIndex = Int where 0 <= it < 4

// Keeps track of whether the latest reader could have seen any source as other than it ends.
type Witness { reader: Reader, is_tainted: Bool = false, starts: Int = 0 }

fn Witness.pass(edit self, edit session: Session, time: Duration) {
  for line in session.after(time) {
    if line.starts_with(@reader.first_line) { @is_tainted = false }
    if line.starts_with("a: not starting over again") { @is_tainted = false }
    if line.starts_with("a: start") {
      expect not @is_tainted
      @starts += 1
    }
  }

  if time > 50ms and not Source.all.all(source => source.is_as_it_was()) { @is_tainted = true }
}

fn check_edits(reader: Reader, edits: [(Edit, Source, Gap)], holdup: Holdup, held_up_from: Int) {
  with_project(sources_for(reader.config), () => {
    var session = starting()
    var witness = Witness { reader }
    witness.pass(edit session, 505ms)
    for index, (change, source, gap) in edits {
      if index == held_up_from { holdup.begin(edit session) }
      change.make(source)
      witness.pass(edit session, gap.time)
    }

    for source in Source.all { source.put_back() }
    holdup.end(edit session)
    witness.pass(edit session, 10s)
    expect not witness.is_tainted and witness.starts >= 1
    if reader is :build { expect witness.starts == 1 }
  })
}

test "however sources are changed and put back, and whatever holds the runner up, nothing that saw it is left running" (
  reader: Reader,
  edits: [(Edit, Source, Gap); 4],
  holdup: Holdup,
  held_up_from: EditIndex,
) {
  check_edits(reader, edits, holdup, held_up_from)
}

// Among drawn edits, one that's noticed can hide one that isn't.
test "nor is anything that saw any one edit" {
  first = (each(Edit.all), each(Source.all), Gap.just_over)
  check_edits(each(Reader.all), [first, (:touch, :new, :just_over)], each(Holdup.all), each(0, 1))
}

const built_once: List<Text> = ["a: built", "a: start (first run)"]

fn built_again_for(files: Str) -> List<Text> {
  [
    "plan: rebuild a",
    "a: stop the outdated build (first run, {files})",
    "a: build (first run, {files})",
    "a: built",
    "a: start (first run, {files})",
  ]
}

test "a source that comes and goes counts for a build, unless that's within 50 ms each time" {
  with_project(sources_for(built_program), () => {
    var session = starting()
    _ = session.after(505ms)
    (stay, is_moved) = (each(45ms, 51ms), each(false, true))  // A rename takes 2 ms here.
    for _ in 0..2 {
      write_file("extra/y.c", "other")
      wait(stay)
      if is_moved { top().rename("extra", ".git") }
      top().remove_tree(if is_moved { ".git" } else { "extra" })
      wait(100ms)
    }

    expect session.after(1m) == if stay > 50ms { built_again_for("extra/y.c") } else { built_once }
  })
}

test "a file that comes and goes is nothing to a program that's at rest, even if it has crashed" {
  with_project(sources_for(built_program), () => {
    var session = starting()
    set_command("exec ./a", each(server, Script { code: 1 }))
    _ = session.after(1m)
    write_file("x.c", "other")
    wait(100ms)
    Source.new.put_back()
    expect session.after(1m) == []
  })
}

test "a quick save counts for a build if the runner was paused for it, but not if it was before" {
  with_project(sources_for(built_program), () => {
    var session = starting()
    _ = session.after(505ms)
    session.process.signal(:stop)
    wait(1s)
    is_in_pause = each(true, false)
    if is_in_pause { write_file("a.c", "first") }
    session.process.signal(:cont)
    wait(10ms)
    if not is_in_pause { write_file("a.c", "first") }
    expect session.after(1m)
      == if is_in_pause { built_again_for("a.c") } else { ["unchanged (a.c)"] + built_once }
  })
}

test "a rewrite may have another mode for 50 ms, and touches are no chmod" {
  with_project(sources_for(built_program), () => {
    var session = starting()
    _ = session.after(505ms)
    top().remove("a.c")
    write_file("a.c", "first")
    Edit.change_mode.make(:top)
    stay = each(30ms, 51ms)
    wait(stay)
    Source.top.put_back()
    for _ in 0..2 {
      wait(100ms)
      touch("a.c")
    }

    expect session.after(1m)
      == if stay > 50ms { built_again_for("a.c") } else { ["unchanged (a.c)"] + built_once }
  })
}

test "a source that's put back between the end of its burst and its reading counts for the build" {
  with_project(sources_for(built_program), () => {
    var session = starting()
    _ = session.after(2900ms)  // The build ends within the burst.
    write_file("a.c", "other")
    save([".slow"])
    wait(290ms)
    set_disk_fault(:stalled(".slow"))
    wait(30ms)
    Source.top.put_back()
    set_disk_fault(:ok)
    lines = session.after(1m).filter(line => line.starts_with("a: "))
    expect lines.first() == "a: build (first run, a.c)"
    expect lines.count(line => line.starts_with("a: start")) == 1
  })
}

test "a folder that came and went unseen counts for a build, if it could have had sources" {
  rule = each("*.c", "/*.c")
  with_project(sources_for(built_program.replace("*.c", rule)), () => {
    var session = starting()
    _ = session.after(505ms)
    session.process.signal(:stop)
    write_file("extra/y.c", "other")
    wait(1s)
    Source.new_inner.put_back()
    top().make_folders("stays")
    session.process.signal(:cont)
    expect session.after(1m) == if rule == "*.c" { built_again_for("extra/") } else { built_once }
  })
}

test "with no ready line, a file that's put back counts in a burst that begins within 5 s of the start" {
  with_project(sources_for(unbuilt_program), () => {
    var session = starting()
    age = each(10ms, 4990ms, 5010ms)
    _ = session.after(age)
    change_and_put_back("a.c")
    expect session.after(1m) == if age < 5s { restart_for("a.c") } else { ["unchanged (a.c)"] }
  })
}

test "a copy that may be loading is reloaded at once, and a quick rewrite is nothing to it" {
  with_project(sources_for(unbuilt_program.replace("restart = *.c", "reload = *.c")), () => {
    var session = starting()
    _ = session.after(100ms)
    write_file("a.c", "first")
    expect session.after(1s) == ["unchanged (a.c)"]
    change_and_put_back("a.c")
    expect session.after(300ms)[..2] == ["plan: reload a", "a: reload (a.c)"]
  })
}

test "a file that's put back during a pause counts for a copy that was loading when the pause began" {
  config = unbuilt_program.replace("[a]", each("[a]", "[a]\nready = check"))
  with_project(sources_for(config), () => {
    var session = starting()
    _ = session.after(100ms)
    session.process.signal(:stop)
    change_and_put_back("a.c")
    wait(10s)
    session.process.signal(:cont)
    expect session.after(1m).filter(line => line != "a: ready" and line != "a: still not ready")
      == restart_for("a.c")
  })
}

fn make_folder_anew() {
  top().remove_tree("gen")
  write_file("gen/b.c", "first")
}

test "a folder that's made anew in one go is nothing to a build" {
  with_project(sources_for(built_program), () => {
    var session = starting()
    _ = session.after(505ms)
    make_folder_anew()
    expect session.after(1m) == ["unchanged (gen/b.c)"] + built_once
  })
}

// What a build may do to its sources and leave them as they were.
type Habit = format | generate_slowly | save_twice | use_scratch_source | remake_folder | lift_mode

fn Habit.make(self) {
  match self {
    :format => top().save("a.c", "first")
    :generate_slowly => change_and_put_back("a.c")
    :save_twice => for _ in 0..2 { write_file("a.c", "first") }
    :remake_folder => make_folder_anew()
    :use_scratch_source | :lift_mode => {
      if self is :lift_mode { Edit.change_mode.make(:top) } else { Edit.write.make(:new) }
      wait(100ms)
      for source in Source.all { source.put_back() }
    }
  }
}

// How far into a build it's done, in ticks. The last is in the build's final 100 ms.
table Timing | ticks: Int {
  at_once    | 1
  halfway    | 15
  at_the_end | 29
}

// `stamp` is when it really changes a file that only calls for a restart.
type Habits { first: (Habit, Timing), second: (Habit, Timing)?, stamp: Timing? }

// Acts as each build until `a` is started, and returns how many of its own there were.
fn Habits.play(self, edit session: Session) -> Int {
  var ages = Map<Text, Int>(), builds = 0
  for _ in 0..1000 {
    for line in session.after(100ms) {
      (name, some(message)) = line.cut_text(": ") else continue
      if name == "a" and message.starts_with("start") { return builds }
      if message.starts_with("build (") {
        ages[name] = 0
        if name == "a" { builds += 1 }
      } else if message.starts_with("buil") or message.starts_with("stop the outdated") {
        _ = ages.swap_remove(name)
      }
    }

    for _, edit age in ages {
      age += 1
      if @stamp?.ticks == age { save(["stamp"]) }
      if @first.1.ticks == age { @first.0.make() }
      if @second is some((habit, timing)) and timing.ticks == age { habit.make() }
    }
  }

  panic("it's never started")
}

// How things stand when a source is edited.
type Past = running | loading | crashed | failed

const stamped_program = built_program.replace("[a]", "[a]\nrestart = stamp")

test "however a build that passes rewrites its sources or puts them back, its program is soon started" (
  habits: Habits,
  past: Past,
) {
  with_project(sources_for(stamped_program), () => {
    var session = starting()
    if past is :crashed { set_command("exec ./a", Script { code: 1 }) }
    _ = session.after(if past is :loading { 4s } else { 10s })
    if past is :failed {
      set_command("make", Script { code: 1 })
      save(["z.c"])
      _ = session.after(1s)
    }

    set_command("make", Script { steps: [:sleep(3s)] })
    set_command("exec ./a", server)
    save(["z.c"])
    expect habits.play(edit session) <= if habits.stamp is none { 2 } else { 3 }
    expect session.after(1m) == []
  })
}

test "nor can it be kept down by setting off the failed build of a program that it needs" (
  habits: Habits,
) {
  config = stamped_program.replace("[a]", "[a]\nneeds = other")
  with_project(sources_for("{config}\nbuild = make other\nrebuild = *.c"), () => {
    var session = starting()
    set_command("make other", Script {})
    set_command("exec ./a", Script { code: 1 })
    _ = session.after(1m)
    set_command("make other", Script { steps: [:sleep(3s)], code: 1 })
    set_command("exec ./a", server)
    save(["z.c"])
    _ = habits.play(edit session)
  })
}

fn refusal_of(files: Str) -> Text {
  "a: not starting over again for files that were put back ({files})"
}

test "a build is done over once, and once more after a real change, even a lighter one" {
  with_project(sources_for(stamped_program), () => {
    var session = starting()
    _ = session.after(505ms)
    change_and_put_back("a.c")
    expect session.after(500ms) == built_again_for("a.c")[..3]
    for path in ["gen/b.c", "a.c"] { change_and_put_back(path) }
    expect session.after(300ms) == [refusal_of("a.c, gen/b.c")]

    save([each("stamp", "z.c")])
    _ = session.after(500ms)
    change_and_put_back("a.c")
    expect session.after(500ms).any(line => line.starts_with("a: stop the outdated build"))
    change_and_put_back("gen/b.c")
    [refusal, _, start] = session.after(1m) else panic("it's built and started")
    expect refusal == refusal_of("gen/b.c") and not start.contains("gen/b.c")
  })
}

test "a start is done over once, even by way of a reload that the copy dies of" {
  config = unbuilt_program.replace("restart = *.c", each("restart = *.c", "reload = *.c"))
  with_project(sources_for(config), () => {
    var session = starting()
    _ = session.after(505ms)
    change_and_put_back("a.c")
    expect session.after(500ms).last() == "a: start (a.c)"
    change_and_put_back("a.c")
    expect session.after(500ms) == [refusal_of("a.c")]

    // A file that's never compared always counts.
    for _ in 0..3 {
      write_file("a.c", "")
      expect session.after(500ms).last() == "a: start (a.c)"
    }
  })
}

test "a reload that the copy outlives is no do-over" {
  with_project(sources_for(unbuilt_program.replace("[a]", "[a]\nreload = page")), () => {
    var session = starting()
    set_command("exec ./a", stubborn_server)
    write_file("page", "first")
    _ = session.after(505ms)
    for _ in 0..2 {
      change_and_put_back("page")
      expect session.after(500ms) == ["plan: reload a", "a: reload (page)"]
    }

    change_and_put_back("a.c")
    expect session.after(500ms) == restart_for("a.c")[..2]
  })
}

test "each save that tries again allows one more do-over" {
  with_project(sources_for(built_program), () => {
    var session = starting()
    set_command(each("make", "exec ./a"), Script { steps: [:sleep(3s)], code: 1 })
    for _ in 0..3 {
      _ = session.after(1m)
      touch("a.c")
      expect session.after(500ms).first() == "plan: rebuild a"
      change_and_put_back("a.c")
      expect session.after(500ms).first() == "plan: rebuild a"
      change_and_put_back("a.c")
      expect session.after(500ms) == [refusal_of("a.c")]
    }
  })
}
