test "lines from different processes are never mixed" {
  var transcript = Transcript(4)
  transcript.add_chunk("api", "one\ntw")
  transcript.add_chunk("db", "ready\n\n")
  transcript.add_chunk("api", "o\nthree")
  transcript.finish("db")
  expect transcript.take_ready() == "api  | one\ndb   | ready\ndb   | \napi  | two\n"
  transcript.finish("api")
  expect transcript.take_ready() == "api  | three\n"
}

test "an endless line is shown in pieces, and no character is cut" {
  var transcript = Transcript(1)
  start = "x".repeat(long_line_bytes)
  transcript.add_chunk("a", concat([start, "é".bytes[..1]]))
  transcript.add_chunk("a", concat(["é".bytes[1..], "\n"]))
  expect transcript.take_ready() == "a | {start}\na | é\n"
}
