// How lists of files are sorted and cut short, on a simulated machine.
import exec { Script }
import file_details
import server/scenarios { wait }
import ./edits { save }
import ./projects { Project, one_program, two_programs, with_project }
import ./sessions { set_command, started, starting, stubborn_server }

with scenarios

test "changes from different bursts are sorted in a start" {
  with_project(Project { ..one_program("restart = gen schema"), is_punctual: true }, () => {
    set_command("exec ./a", stubborn_server)
    var session = started()
    save(["schema"])
    _ = session.after(1s)
    save(["gen"])
    expect session.after(1m).last() == "a: start (gen, schema)"
  })
}

test "changes from different bursts are sorted, in a build and after its failure" {
  with_project(one_program("build = make\nrebuild = *.c\nreload = *.html"), () => {
    set_command("make", Script {})
    var session = started()
    set_command("make", Script { steps: [:sleep(3s)], code: 1 })
    save(["z.c"])
    _ = session.after(1m)
    save(["a.c"])
    expect session.after(1s) == ["plan: rebuild a", "a: build (a.c, z.c)"]
    for path in ["z.html", "a.html"] {
      save([path])
      wait(500ms)
    }

    expect session.after(1m).last()?.contains("while it ran (a.html, z.html);") == true
  })
}

test "the changes that a failed build didn't see are cut like any other list" {
  with_project(two_programs, () => {
    var session = started()
    set_command("make", Script { steps: [:sleep(3s)], code: 1 })
    save(["src/a.c"])
    wait(1s)
    save(List.filled_by(12, index => "views/{index.zero_pad(2)}"))
    expect session.after(1m).last()?.ends_with(", views/09 and 2 more); save again to retry")
      == true
  })
}

test "the list of links is cut like any other" {
  with_project(one_program("restart = *.c"), () => {
    for index in 0..12 {
      file_details.make_symlink("nowhere", "./{index.zero_pad(2)}.c")
    }

    (option, ending) = each(("", ", 09.c and 2 more)"), ("--all-files", ", 11.c)"))
    var session = starting(option)
    expect session.after(1s)[1].ends_with(ending)
  })
}
