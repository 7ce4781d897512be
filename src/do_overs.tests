// How often files that are put back have a build or a start done over, on a simulated machine.
import exec { Script }
import server/scenarios { wait, write_file }
import ./edits { change_and_put_back, save, top, touch }
import ./projects { with_project }
import ./sessions { Session, restart_for, server, set_command, starting, stubborn_server }
import ./sources {
  Edit, Source, built_again_for, built_program, make_folder_anew, sources_for, unbuilt_program,
}

with scenarios

// What a build may do to its sources and leave them as they were.
type Habit = format | generate_slowly | save_twice | use_scratch_source | remake_folder | lift_mode

fn Habit.make(self) {
  match self {
    :format => top().save("a.c", "first")
    :generate_slowly => change_and_put_back("a.c")
    :save_twice => for _ in 0..2 { write_file("a.c", "first") }
    :remake_folder => make_folder_anew()
    :use_scratch_source | :lift_mode => {
      if self is :lift_mode { Edit.change_mode.make(:top) } else { Edit.write.make(:new) }
      wait(100ms)
      for source in Source.all { source.put_back() }
    }
  }
}

// How far into a build it's done, in ticks. The last is in the build's final 100 ms.
table Timing | ticks: Int {
  at_once    | 1
  halfway    | 15
  at_the_end | 29
}

// `stamp` is when it really changes a file that only calls for a restart.
type Habits { first: (Habit, Timing), second: (Habit, Timing)?, stamp: Timing? }

// Acts as each build until `a` is started, and returns how many of its own there were.
fn Habits.play(self, edit session: Session) -> Int {
  var ages = Map<Text, Int>(), builds = 0
  for _ in 0..1000 {
    for line in session.after(100ms) {
      (name, some(message)) = line.cut_text(": ") else continue
      if name == "a" and message.starts_with("start") { return builds }
      if message.starts_with("build (") {
        ages[name] = 0
        if name == "a" { builds += 1 }
      } else if message.starts_with("buil") or message.starts_with("stop the outdated") {
        _ = ages.swap_remove(name)
      }
    }

    for _, edit age in ages {
      age += 1
      if @stamp?.ticks == age { save(["stamp"]) }
      if @first.1.ticks == age { @first.0.make() }
      if @second is some((habit, timing)) and timing.ticks == age { habit.make() }
    }
  }

  panic("it's never started")
}

// How things stand when a source is edited.
type Past = running | loading | crashed | failed

const stamped_program = built_program.replace("[a]", "[a]\nrestart = stamp")

test "however a build that passes rewrites its sources or puts them back, its program is soon started" (
  habits: Habits,
  past: Past,
) {
  with_project(sources_for(stamped_program), () => {
    var session = starting()
    if past is :crashed { set_command("exec ./a", Script { code: 1 }) }
    _ = session.after(if past is :loading { 4s } else { 10s })
    if past is :failed {
      set_command("make", Script { code: 1 })
      save(["z.c"])
      _ = session.after(1s)
    }

    set_command("make", Script { steps: [:sleep(3s)] })
    set_command("exec ./a", server)
    save(["z.c"])
    expect habits.play(edit session) <= if habits.stamp is none { 2 } else { 3 }
    expect session.after(1m) == []
  })
}

test "a build that puts back its sources can't keep its program down by setting off a need's failed build" (
  habits: Habits,
) {
  config = stamped_program.replace("[a]", "[a]\nneeds = other")
  with_project(sources_for("{config}\nbuild = make other\nrebuild = *.c"), () => {
    var session = starting()
    set_command("make other", Script {})
    set_command("exec ./a", Script { code: 1 })
    _ = session.after(1m)
    set_command("make other", Script { steps: [:sleep(3s)], code: 1 })
    set_command("exec ./a", server)
    save(["z.c"])
    _ = habits.play(edit session)
  })
}

fn refusal_of(files: Str) -> Text {
  "a: not starting over again for files that were put back ({files})"
}

test "a build is done over once, and once more after a real change, even a lighter one" {
  with_project(sources_for(stamped_program), () => {
    var session = starting()
    _ = session.after(505ms)
    change_and_put_back("a.c")
    expect session.after(500ms) == built_again_for("a.c")[..3]
    for path in ["gen/b.c", "a.c"] { change_and_put_back(path) }
    expect session.after(300ms) == [refusal_of("a.c, gen/b.c")]

    save([each("stamp", "z.c")])
    _ = session.after(500ms)
    change_and_put_back("a.c")
    expect session.after(500ms).any(line => line.starts_with("a: stop the outdated build"))
    change_and_put_back("gen/b.c")
    [refusal, _, start] = session.after(1m) else panic("it's built and started")
    expect refusal == refusal_of("gen/b.c") and not start.contains("gen/b.c")
  })
}

test "a start is done over once, even by way of a reload that the copy dies of" {
  config = unbuilt_program.replace("restart = *.c", each("restart = *.c", "reload = *.c"))
  with_project(sources_for(config), () => {
    var session = starting()
    _ = session.after(505ms)
    change_and_put_back("a.c")
    expect session.after(500ms).last() == "a: start (a.c)"
    change_and_put_back("a.c")
    expect session.after(500ms) == [refusal_of("a.c")]

    // A file that's never compared always counts.
    for _ in 0..3 {
      write_file("a.c", "")
      expect session.after(500ms).last() == "a: start (a.c)"
    }
  })
}

test "a reload that the copy outlives is no do-over" {
  with_project(sources_for(unbuilt_program.replace("[a]", "[a]\nreload = page")), () => {
    var session = starting()
    set_command("exec ./a", stubborn_server)
    write_file("page", "first")
    _ = session.after(505ms)
    for _ in 0..2 {
      change_and_put_back("page")
      expect session.after(500ms) == ["plan: reload a", "a: reload (page)"]
    }

    change_and_put_back("a.c")
    expect session.after(500ms) == restart_for("a.c")[..2]
  })
}

test "each save that tries again allows one more do-over" {
  with_project(sources_for(built_program), () => {
    var session = starting()
    set_command(each("make", "exec ./a"), Script { steps: [:sleep(3s)], code: 1 })
    for _ in 0..3 {
      _ = session.after(1m)
      touch("a.c")
      expect session.after(500ms).first() == "plan: rebuild a"
      change_and_put_back("a.c")
      expect session.after(500ms).first() == "plan: rebuild a"
      change_and_put_back("a.c")
      expect session.after(500ms) == [refusal_of("a.c")]
    }
  })
}
