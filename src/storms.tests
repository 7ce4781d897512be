// Storms and other long bursts, on a simulated machine.
import exec { Script }
import io
import sim
import server/scenarios { remove_file, wait, write_file }
import ./edits { save }
import ./projects { one_program, two_programs, with_project }
import ./sessions { set_command, started }

with scenarios

test "nothing is begun until a storm has passed" {
  with_project(two_programs, () => {
    var session = started(each("", "--all-files"))
    save(List.filled_by(20, index => "views/{index.zero_pad(2)}"))
    expect session.after(1s) == ["waiting out a storm of changes"]
    var lines = List<Text>()
    for index in 20..50 {
      save(["views/{index}"])
      lines += session.after(1900ms)
    }

    expect lines.size == 5
    expect lines.all(line => line.starts_with("still waiting (last changed: views/"))
    [_, action] = session.after(1s) else panic("there's a plan and one action")
    shows_all = session.process.words().has("--all-files")
    expect action.ends_with(if shows_all { "views/49)" } else { "views/09 and 40 more)" })
  })
}

test "a file that keeps being rewritten through temporary files holds up a save for just 5 s" {
  with_project(two_programs, () => {
    var session = started()
    save(["web/a.js"])
    for index in 0..55 {
      save(["views/temporary-{index}", "views/a.html"])
      wait(50ms)
      remove_file("views/temporary-{index}")
      wait(50ms)
    }

    expect session.after(0s).first() == "plan: reload api, restart web"
  })
}

// The ways in which a busy program may write to a watched folder, and leave no new file behind.
type Chatter = in_place | through_file | through_folder | scratch_file | scratch_pair | journal

fn Chatter.make(self, id: Int, time: Duration) {
  views = io.Folder.open_to_edit("views")
  names: List<Text> = match self {
    :in_place => ["a.html"]
    :through_file | :scratch_file => ["{id}"]
    :through_folder => ["{id}/a.html"]
    :scratch_pair => ["{id}", "{id}.lock"]
    :journal => ["journal"]
  }

  for name in names { save(["views/{name}"]) }
  wait(time)
  match self {
    :in_place => {}
    :through_file => views.rename("{id}", "a.html")
    :through_folder => {
      views.remove_tree("site")
      views.rename("{id}", "site")
    }
    :scratch_file | :scratch_pair | :journal => for name in names { views.remove(name) }
  }
}

test "however a program keeps rewriting files, a save is held up for just the limit" (
  chatters: [Chatter; 3],
  is_storm: Bool,
) {
  sim.set_max_delay(0ms)
  with_project(two_programs, () => {
    var session = started()
    saved_at = Clock.monotonic()
    save(["web/a.js", "views/a.html", "views/site/a.html", "views/journal"])
    if is_storm { save(List.filled_by(20, index => "web/{index}.js")) }

    // It never pauses for as long as the quiet time.
    (pause, limit) = if is_storm { (1500ms, 1m + 2s) } else { (150ms, 5s + 200ms) }
    var id = 0, lines = List<Text>()
    while not lines.any(line => line.starts_with("web: stop")) {
      expect Clock.monotonic() - saved_at <= limit + pause
      chatters[id % 3].make(id, pause / 2)
      lines += session.after(pause / 2)
      id += 1
    }

    expect Clock.monotonic() - saved_at >= limit
    expect lines.has("waiting out a storm of changes") == is_storm
  })
}

// The ways in which a storm may change one of its files, src/N.c.
table Gust        | needs_file: Bool {
  create          | false
  rewrite         | true
  rename_new      | false
  rename_over_old | true
  remove          | true
}

fn Gust.make(self, index: Int) {
  match self {
    :create | :rewrite => save(["src/{index}.c"])
    :remove => remove_file("src/{index}.c")
    :rename_new | :rename_over_old => {
      write_file("src/{index}.tmp", "renamed")
      io.Folder.open_to_edit("src").rename("{index}.tmp", "{index}.c")
    }
  }
}

// Changes 60 files, by each of the gusts in turn, and pauses for a second after the thirtieth.
fn check_storm(rule: Str, gusts: [Gust], gap: Duration) {
  with_project(one_program(rule), () => {
    io.make_folders("src")
    for index in 0..60 {
      if gusts[index % gusts.size].needs_file { save(["src/{index}.c"]) }
    }

    var session = started("--all-files")
    for index in 0..60 {
      gusts[index % gusts.size].make(index)
      wait(if index == 29 { 1s } else { gap })
    }

    files = List.filled_by(60, index => "src/{index}.c").sorted().join(", ")
    expect session.after(1m) == [
      "waiting out a storm of changes",
      "plan: restart a",
      "a: stop ({files})",
      "a: start ({files})",
    ]
  })
}

test "a slow removal of many files is one storm" { check_storm("restart = *.c", [:remove], 0s) }

test "a slow copy through temporary names is one storm" {
  check_storm("restart = src/", [:rename_new], 10ms)
}

test "a storm is one plan, however its files are changed" (gusts: [Gust; 3], is_slow: Bool) {
  check_storm("restart = src/", gusts, if is_slow { 100ms } else { 0s })
}

test "a checkout that pauses is waited for" {
  with_project(two_programs, () => {
    var session = started()
    save([".git/index.lock", "views/a.html"])
    expect session.after(25s)
      == ["waiting for git", "still waiting for git", "still waiting for git"]
    save(["src/a.c"])
    remove_file(".git/index.lock")
    expect session.after(1m).first() == "plan: rebuild api"
  })
}

test "a long storm says what it's waiting for" {
  sim.set_max_delay(0ms)
  with_project(one_program("restart = *.c\nreload = public/"), () => {
    var session = started()
    save(["a.c"])
    save(List.filled_by(25, index => "public/first-{index}"))
    expect session.after(500ms) == ["waiting out a storm of changes"]
    for second in 1..=25 {
      save(["public/{second}"])
      expect session.after(1s)
        == if second is 10 | 20 { ["still waiting (last changed: public/{second})"] } else { [] }
    }

    expect session.after(900ms) == []
    [plan, stop, start] = session.after(200ms) else panic("there's one restart")
    expect plan == "plan: restart a" and stop.starts_with("a: stop (a.c;")
    expect start.starts_with("a: start (a.c;") and session.after(1m) == []
  })
}

// What may happen in each second of a long burst.
type Delay = new_file | old_file | unwatched_file | git_begins | git_ends | nothing

test "whatever holds a burst up, its cause is printed each 10 s until the plan, and at no other time" (
  delays: [Delay; 45],
  is_settle_long: Bool,
) {
  // The odd quiet times keep a burst from ending in the same instant as a line is due.
  sim.set_max_delay(0ms)
  timing = "settle = {if is_settle_long { "15503ms" } else { "2503ms" }}\nstorm_settle = 3503ms"
  with_project(one_program("restart = *.c", above: timing), () => {
    var session = started()
    save(["earlier.c"])
    _ = session.after(33s)

    var last_changed: Text = "a.c", git_began: Int? = none
    save(["a.c"])
    wait(1ms)
    for second, delay in delays {
      match delay {
        :new_file | :old_file => {
          last_changed = if delay is :new_file { "{second}.c" } else { "a.c" }
          save([last_changed])
        }
        :unwatched_file => save(["README"])
        :git_begins => {
          save([".git/index.lock"])
          git_began = second
        }
        :git_ends => if git_began.take() is not none { remove_file(".git/index.lock") }
        :nothing => {}
      }

      lines = session.after(998ms)
      expect not lines.any(line => line.starts_with("still"))
      if lines.has("plan: restart a") {
        expect session.after(1m) == []
        return
      }

      is_git_busy = git_began is some(began) and second - began < 30
      cause = if is_git_busy { "for git" } else { "(last changed: {last_changed})" }
      expect session.after(2ms) == if second % 10 == 9 { ["still waiting {cause}"] } else { [] }
    }
  })
}

test "a build's result that waits out a long quiet time isn't a burst of edits" {
  with_project(one_program("build = make", above: "settle = 25s"), () => {
    set_command("make", Script {})
    var session = started()
    expect session.after(1m) == ["a: built", "a: start (first run)"]
  })
}
