fn last_line_of(chunks: [Text]) -> Text? {
  var tries = Tries(Clock.monotonic())
  tries.add_output("an earlier try")
  tries.failed(:exited(1), Clock.monotonic())
  for chunk in chunks { tries.add_output(chunk) }
  tries.failed(:exited(1), Clock.monotonic())
  tries.last_failure?.last_line
}

test last_line_of {
  []                        => none
  [" \n\n"]                 => none
  ["one\ntw", "o"]          => "two"
  ["one\r\ntwo\r\n", " \n"] => "two"
}

test "only the end of an endless line is kept" {
  line = last_line_of(["x".repeat(100_000), "end"]) else panic("there was output")
  expect line.size == 65_536 and line.ends_with("xend")
}
