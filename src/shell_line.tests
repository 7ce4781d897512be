expect with_exec("./serve --name='a b' > log 2>&1") == "exec ./serve --name='a b' > log 2>&1"
expect with_exec("cd api && A=1 B=$HOME ./serve") == "cd api && A=1 B=$HOME exec ./serve"

test "a line that isn't plainly safe to change is left alone" {
  line = each(
    "a | b",
    "a; b",
    "a & b",
    "a || b",
    "(a && b)",
    "sh -c 'a && b'",
    "A='1 2' a",
    "a # && b",
    "cd api && exec a",
    ". ./script",
    "A=1",
  )
  expect with_exec(line) == line
}

test "nothing but one exec is ever added" (line: Text) {
  changed = with_exec(line)
  expect changed == line
    or changed.size == line.size + 5 and changed.replace("exec ", "") == line.replace("exec ", "")
}
