// Merges the output of several processes into whole lines, each behind a label.

// Output with no line break is shown in pieces of about this size, so that it can't fill memory.
const long_line_bytes = 1 << 16

pub type Transcript {
  label_width: Size,
  unfinished: Map<Text, List<u8>> = Map(),  // by label
  ready: List<u8> = [],
}

pub fn Transcript.new(label_width: Size) -> Transcript { Transcript { label_width } }

pub fn Transcript.add_line(edit self, label: Str, line: [u8]) {
  @ready.extend("{label.pad_end(@label_width)} | ")
  @ready.extend(line)
  @ready.push('\n')
}

// Adds a chunk of a process's output, which may end in the middle of a line.
pub fn Transcript.add_chunk(edit self, label: Str, chunk: [u8]) {
  var text = @unfinished.swap_remove(label) else []
  text.extend(chunk)
  var rest = text[..]
  while rest.cut('\n') is (line, some(after)) {
    @add_line(label, line)
    rest = after
  }

  if rest.size >= long_line_bytes {
    piece = rest.trim_partial_char()
    @add_line(label, piece)
    rest = rest[piece.size..]
  }

  if not rest.is_empty() { @unfinished[label] = copy rest }
}

// Shows the last line of a process that has ended, if it had no line break.
pub fn Transcript.finish(edit self, label: Str) {
  if @unfinished.swap_remove(label) is some(line) { @add_line(label, line) }
}

pub fn Transcript.take_ready(edit self) -> List<u8> { replace(edit @ready, []) }

// Takes back output that was taken and couldn't be printed.
pub fn Transcript.keep_unprinted(edit self, output: [u8]) { @ready = concat([output, @ready]) }
