// Files that end as they were, but may have been read meanwhile, on a simulated machine.
import exec { Script }
import server/scenarios { set_disk_fault, wait, write_file }
import ./edits { Meanwhile, Resave, change_and_put_back, save, top, touch }
import ./projects { filled_project, with_project }
import ./sessions { Session, rebuild_for, restart_for, server, set_command, started, starting }
import ./sources {
  Edit, Source, built_again_for, built_program, make_folder_anew, sources_for, unbuilt_program,
}

with scenarios

// What may be reading the sources for the first 3 s, and the line that says that it has begun.
table Reader | config: Text                                         | first_line: Str {
  build      | built_program                                        | "a: build ("
  loading    | unbuilt_program                                      | "a: start ("
  unready    | unbuilt_program.replace("[a]", "[a]\nready = check") | "a: start ("
}

table Gap   | time: Duration {
  long      | 150ms
  just_over | 60ms
  no_gap    | 0s
  new_burst | 400ms
}

// What keeps the runner from listening, from one of the edits until the sources have been put back.
type Holdup = nothing | paused | reading

fn Holdup.begin(self, edit session: Session) {
  match self {
    :nothing => {}
    :paused => session.process.signal(:stop)
    :reading => {
      save([".slow"])
      wait(190ms)
      set_disk_fault(:stalled(".slow"), optional: true)
      wait(30ms)
    }
  }
}

fn Holdup.end(self, edit session: Session) {
  if self is :paused { session.process.signal(:cont) } else { set_disk_fault(:ok) }
}

type EditIndex = Int where 0 <= it < 4

// Keeps track of whether the latest reader could have seen any source as other than it ends.
type Witness { reader: Reader, is_tainted: Bool = false, starts: Int = 0 }

fn Witness.pass(edit self, edit session: Session, time: Duration) {
  for line in session.after(time) {
    if line.starts_with(@reader.first_line) { @is_tainted = false }
    if line.starts_with("a: not starting over again") { @is_tainted = false }
    if line.starts_with("a: start") {
      expect not @is_tainted
      @starts += 1
    }
  }

  if time > 50ms and not Source.all.all(source => source.is_as_it_was()) { @is_tainted = true }
}

fn check_edits(reader: Reader, edits: [(Edit, Source, Gap)], holdup: Holdup, held_up_from: Int) {
  with_project(sources_for(reader.config), () => {
    var session = starting()
    var witness = Witness { reader }
    witness.pass(edit session, 505ms)
    for index, (change, source, gap) in edits {
      if index == held_up_from { holdup.begin(edit session) }
      change.make(source)
      witness.pass(edit session, gap.time)
    }

    for source in Source.all { source.put_back() }
    holdup.end(edit session)
    witness.pass(edit session, 10s)
    expect not witness.is_tainted and witness.starts >= 1
    if reader is :build { expect witness.starts == 1 }
  })
}

test "however sources are changed and put back, and whatever holds the runner up, nothing that saw it is left running" (
  reader: Reader,
  edits: [(Edit, Source, Gap); 4],
  holdup: Holdup,
  held_up_from: EditIndex,
) {
  check_edits(reader, edits, holdup, held_up_from)
}

// Among drawn edits, one that's noticed can hide one that isn't.
test "whichever one edit is made to a source that's then put back, nothing that saw it is left running" {
  first = (each(Edit.all), each(Source.all), Gap.just_over)
  check_edits(each(Reader.all), [first, (:touch, :new, :just_over)], each(Holdup.all), each(0, 1))
}

const built_once: List<Text> = ["a: built", "a: start (first run)"]

test "a source that comes and goes counts for a build, unless that's within 50 ms each time" {
  with_project(sources_for(built_program), () => {
    var session = starting()
    _ = session.after(505ms)
    (stay, is_moved) = (each(45ms, 51ms), each(false, true))  // A rename takes 2 ms here.
    for _ in 0..2 {
      write_file("extra/y.c", "other")
      wait(stay)
      if is_moved { top().rename("extra", ".git") }
      top().remove_tree(if is_moved { ".git" } else { "extra" })
      wait(100ms)
    }

    expect session.after(1m) == if stay > 50ms { built_again_for("extra/y.c") } else { built_once }
  })
}

test "a file that comes and goes is nothing to a program that's at rest, even if it has crashed" {
  with_project(sources_for(built_program), () => {
    var session = starting()
    set_command("exec ./a", each(server, Script { code: 1 }))
    _ = session.after(1m)
    write_file("x.c", "other")
    wait(100ms)
    Source.new.put_back()
    expect session.after(1m) == []
  })
}

test "a quick save counts for a build if the runner was paused for it, but not if it was before" {
  with_project(sources_for(built_program), () => {
    var session = starting()
    _ = session.after(505ms)
    session.process.signal(:stop)
    wait(1s)
    is_in_pause = each(true, false)
    if is_in_pause { write_file("a.c", "first") }
    session.process.signal(:cont)
    wait(10ms)
    if not is_in_pause { write_file("a.c", "first") }
    expect session.after(1m)
      == if is_in_pause { built_again_for("a.c") } else { ["unchanged (a.c)"] + built_once }
  })
}

test "a rewrite may have another mode for 50 ms, and touches are no chmod" {
  with_project(sources_for(built_program), () => {
    var session = starting()
    _ = session.after(505ms)
    top().remove("a.c")
    write_file("a.c", "first")
    Edit.change_mode.make(:top)
    stay = each(30ms, 51ms)
    wait(stay)
    Source.top.put_back()
    for _ in 0..2 {
      wait(100ms)
      touch("a.c")
    }

    expect session.after(1m)
      == if stay > 50ms { built_again_for("a.c") } else { ["unchanged (a.c)"] + built_once }
  })
}

test "a source that's put back between the end of its burst and its reading counts for the build" {
  with_project(sources_for(built_program), () => {
    var session = starting()
    _ = session.after(2900ms)  // The build ends within the burst.
    write_file("a.c", "other")
    save([".slow"])
    wait(290ms)
    set_disk_fault(:stalled(".slow"))
    wait(30ms)
    Source.top.put_back()
    set_disk_fault(:ok)
    lines = session.after(1m).filter(line => line.starts_with("a: "))
    expect lines.first() == "a: build (first run, a.c)"
    expect lines.count(line => line.starts_with("a: start")) == 1
  })
}

test "a folder that came and went unseen counts for a build, if it could have had sources" {
  rule = each("*.c", "/*.c")
  with_project(sources_for(built_program.replace("*.c", rule)), () => {
    var session = starting()
    _ = session.after(505ms)
    session.process.signal(:stop)
    write_file("extra/y.c", "other")
    wait(1s)
    Source.new_inner.put_back()
    top().make_folders("stays")
    session.process.signal(:cont)
    expect session.after(1m) == if rule == "*.c" { built_again_for("extra/") } else { built_once }
  })
}

test "with no ready line, a file that's put back counts in a burst that begins within 5 s of the start" {
  with_project(sources_for(unbuilt_program), () => {
    var session = starting()
    age = each(10ms, 4990ms, 5010ms)
    _ = session.after(age)
    change_and_put_back("a.c")
    expect session.after(1m) == if age < 5s { restart_for("a.c") } else { ["unchanged (a.c)"] }
  })
}

test "a copy that may be loading is reloaded at once, and a quick rewrite is nothing to it" {
  with_project(sources_for(unbuilt_program.replace("restart = *.c", "reload = *.c")), () => {
    var session = starting()
    _ = session.after(100ms)
    write_file("a.c", "first")
    expect session.after(1s) == ["unchanged (a.c)"]
    change_and_put_back("a.c")
    expect session.after(300ms)[..2] == ["plan: reload a", "a: reload (a.c)"]
  })
}

test "a file that's put back during a pause counts for a copy that was loading when the pause began" {
  config = unbuilt_program.replace("[a]", each("[a]", "[a]\nready = check"))
  with_project(sources_for(config), () => {
    var session = starting()
    _ = session.after(100ms)
    session.process.signal(:stop)
    change_and_put_back("a.c")
    wait(10s)
    session.process.signal(:cont)
    expect session.after(1m).filter(line => line != "a: ready" and line != "a: still not ready")
      == restart_for("a.c")
  })
}

test "a folder that's made anew in one go is nothing to a build" {
  with_project(sources_for(built_program), () => {
    var session = starting()
    _ = session.after(505ms)
    make_folder_anew()
    expect session.after(1m) == ["unchanged (gen/b.c)"] + built_once
  })
}

test "a build that may have read a source before it was put back is begun again" {
  with_project(filled_project(), () => {
    var session = started()
    save(["a.c"])
    _ = session.after(each(500ms, 1200ms))  // The later burst outlasts the build.
    meanwhile = each(Meanwhile.all)
    for path in ["z.c", ".env"] { change_and_put_back(path, meanwhile) }
    lines = session.until_rest().filter(line => line != "a: stop the outdated build (a.c, z.c)")
    expect lines == ["unchanged (.env)"] + rebuild_for("a.c, z.c")

    change_and_put_back("z.c", meanwhile)
    expect session.until_rest() == ["unchanged (z.c)"]
  })
}

test "saves in different bursts don't add up to a file that was put back" {
  with_project(filled_project(), () => {
    var session = started()
    save(["a.c"])
    for _ in 0..2 {
      _ = session.after(300ms)
      Resave.rewrite.make("a.c")
    }

    expect session.until_rest() == ["unchanged (a.c)"] + rebuild_for("a.c")[2..]
  })
}

test "a copy that may have read a file before it was put back, while getting ready, is restarted" {
  with_project(filled_project("[b]\nrun = ./b\nrestart = gen\nready = check b"), () => {
    set_command("check b", Script { steps: [:sleep(1s)] })
    var session = started()
    save(["gen"])
    _ = session.after(each(500ms, 1200ms))  // It gets ready during the later burst.
    change_and_put_back("gen")
    expect session.until_rest().last_items(4)
      == ["plan: restart b", "b: stop (gen)", "b: start (gen)", "b: ready"]

    change_and_put_back("gen")
    expect session.until_rest() == ["unchanged (gen)"]
  })
}

test "a source that's put back while an outdated build is stopping isn't a cause of the next one" {
  with_project(filled_project("[b]\nrun = ./b\nbuild = make b\nrebuild = gen page"), () => {
    set_command("make b", Script { steps: [:sleep(3s)], ignores_signals: true })
    var session = started()
    for _ in 0..2 {
      save(["gen"])
      _ = session.after(500ms)
    }

    change_and_put_back("page")
    expect session.until_rest()[..2] == ["unchanged (page)", "b: build (gen)"]
  })
}
