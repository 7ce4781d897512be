// Patterns that are mistakes or only look like them, on a simulated machine.
import server/scenarios { start_command, wait }
import ./edits { save }
import ./projects { one_program, with_project }
import ./sessions { restart_for, started }

with scenarios

test "a pattern that looks mistaken is refused, and nothing is started" {
  (line, pattern) = each(
    ("restart = *.c, *.h", "*.c,"),
    ("restart = *.c,*.h", "*.c,*.h"),
    (`restart = "my dir/"`, `"my`),
    ("restart = '*.c'", "'*.c'"),
    (`restart = src/*.{c, h}`, `src/*.{c,`),
    ("restart = .git/HEAD", ".git/HEAD"),
    ("ignore = dist/, tmp/", "dist/,"),
  )
  (rules, above, number) = if line.starts_with("ignore") { ("", line, 1) } else { (line, "", 4) }
  with_project(one_program(rules, above), () => {
    process = start_command("")
    wait(1s)
    expect process.exit_code() == 2 and process.stdout() == "" and Exec.calls.is_empty()
    expect process.stderr().starts_with("nudge: nudge.conf:{number}: {pattern} ")
  })
}

test "git's folder may be ignored, or made an exception" {
  with_project(one_program("restart = * !.git/", above: "ignore = .git/"), () => {
    var session = started()
    save([".git/HEAD", "a.c"])
    expect session.after(1s) == restart_for("a.c")
  })
}

test "a pattern that only resembles a mistake keeps its meaning" {
  rules = `restart = *.{c,h} a\,b [,]* bob's.txt .github/ .gitignore`
  with_project(one_program(rules), () => {
    var session = started()
    for path in ["a,b", "a.h", ",a", "bob's.txt", ".github/ci", ".gitignore"] {
      save([path])
      expect session.after(1s) == restart_for(path)
    }
  })
}
