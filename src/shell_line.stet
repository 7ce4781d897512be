// Some shells, such as Debian's, stay on as the parent of the command that they run. The shell
// would then get the reload signal in the program's place, and die of it.
import shlex
import ./shell_words { Word, name_chars }

// Words that mean something to the shell, and so can't follow `exec`.
const shell_names: List<Text> = [".", ":", "eval", "exec", "exit", "source", "time", "wait"]

// Puts `exec` before the program in the last command of a line such as `cd api && PORT=80 ./serve`.
// A line that's more than commands joined by `&&` is returned as it is.
pub fn with_exec(line: Str) -> Text {
  words = shell_words.last_command(line) else return line
  [name, ..] = from_name_on(words) else return line
  if shell_names.any(word => word == name.text) or name.text.starts_with("-") { return line }
  "{line[..name.start]}exec {line[name.start..]}"
}

// Skips what has to stay before `exec`, as in `! PORT=80 command -- ./serve`.
fn from_name_on(words: [Word]) -> [Word] {
  var rest = words
  if rest.first()?.text == "!" { rest = rest[1..] }
  while rest.first() is some(word) and is_assignment(word.text) { rest = rest[1..] }
  while begins_with(rest, "command") {
    rest = rest[1..]
    if begins_with(rest, "--") { rest = rest[1..] }
  }

  rest
}

fn begins_with(words: [Word], unquoted: Str) -> Bool {
  words.first() is some(word) and shlex.split(word.text) is some([only]) and only == unquoted
}

fn is_assignment(word: Str) -> Bool {
  (name, some(_)) = word.cut('=') else return false
  name.get(0) is some(first) and not first.is_digit() and name.bytes.all(c => name_chars.has(c))
}
