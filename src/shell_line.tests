// test/run_lines.py tries many more lines, against the real /bin/sh.

expect with_exec("./serve --name='a b' > log 2>&1") == "exec ./serve --name='a b' > log 2>&1"
expect with_exec("cd api && A=1 B=$HOME ./serve") == "cd api && A=1 B=$HOME exec ./serve"

test "exec goes just before the last command's program" {
  before = each(
    "",
    `A='1 2' B="a && b" C=z\ w `,
    `A=${A:-a; b} B="${B:-it's}" C="${C#'"'}" D="$$(" `,
    `cd "my app"&&`,
    `2>&1 A=1 >| 'a log' <&- `,
    `! A=1 \command -- `,
  )
  command = each(`./serve`, `/bin/sh -c 'a && b'`, `./serve a#b # && it's $(b)`, `./serve \; \`)
  expect with_exec(before + command) == "{before}exec {command}"
}

test "a line that isn't plainly safe to change is left alone" {
  line = each(
    "a | b",
    "a; b",
    "a & b",
    "a || b",
    "(a && b)",
    "a $(b)",
    "a \"$(b)\"",
    "a $\{A:-`b`}",
    "a 'b",
    "a $\{A",
    "a >",
    "cd api && exec a",
    ". ./script",
    "A=1",
  )
  expect with_exec(line) == line
}

test "nothing but one exec is ever added" (line: Text) {
  changed = with_exec(line)
  expect changed == line
    or changed.size == line.size + 5 and changed.replace("exec ", "") == line.replace("exec ", "")
}
