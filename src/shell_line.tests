// test/run_lines.py tries many more lines, against the real /bin/sh.

expect with_exec("./serve --name='a b' > log 2>&1") == "exec ./serve --name='a b' > log 2>&1"
expect with_exec("cd api && A=1 B=$HOME ./serve") == "cd api && A=1 B=$HOME exec ./serve"

test "exec goes just before the last command's program" {
  before = each(
    "",
    `A='1 2' B="a && b" C=z\ w `,
    `A=${A:-a; b} B="${B:-it's}" C="${C#'"'}" D="$$(" `,
    `cd "my app"&&`,
    `2>&1 A=1 >| 'a log' <&- `,
    `! A=1 \command -- `,
  )
  command = each(`./serve`, `/bin/sh -c 'a && b'`, `./serve a#b # && it's $(b)`, `./serve \; \`)
  expect with_exec(before + command) == "{before}exec {command}"
}

test "a line that isn't plainly safe to change is left alone" {
  line = each(
    "a | b",
    "a; b",
    "a & b",
    "a || b",
    "(a && b)",
    "a $(b)",
    "a \"$(b)\"",
    "a $\{A:-`b`}",
    "a 'b",
    "a $\{A",
    "a >",
    "cd api && time a",
    "A=1",
  )
  expect with_exec(line) == line
}

test "the shell is asked about a name that isn't plainly a path" {
  (name, arguments) =
    each(("serve", " a"), ("exec", " a"), (".", " ./script"), (`$A ${B:-./b} c`, " d"))
  changed = with_exec("cd api && {name}{arguments}")
  expect changed.starts_with("cd api && $(") and changed.contains("set -- {name} '';")
  expect changed.ends_with("echo exec) {name}{arguments}")
}

test "nothing but one exec, or the word that may expand to it, is ever added" (line: Text) {
  changed = with_exec(line)
  expect changed == line or changed.size > line.size and adds_only_exec(line, changed)
}

fn adds_only_exec(line: Str, changed: Str) -> Bool {
  for at in 0..line.size {
    after = changed.bytes.strip_prefix(line.bytes[..at]) else continue
    added = after.strip_suffix(line.bytes[at..])?.utf8() else continue
    if added == "exec " or added.starts_with("$(exec 2>") and added.ends_with("echo exec) ") {
      return true
    }
  }

  false
}
