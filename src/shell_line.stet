// Some shells, such as Debian's, stay on as the parent of the command that they run. The shell
// would then get the reload signal in the program's place, and die of it.
import shlex
import ./shell_words { Word, name_chars }

// These are only syntax at the start of a command, so nothing can be put before them.
const reserved_words =
  `! [[ { } case coproc do done elif else esac fi for function if in select then time until while`

// Puts `exec` before the program in the last command of a line such as `cd api && PORT=80 ./serve`.
// A line that's more than commands joined by `&&` is returned as it is.
pub fn with_exec(line: Str) -> Text {
  words = shell_words.last_command(line) else return line
  command = from_name_on(words)
  name = command.first() else return line
  if reserved_words.words().has(name.text) { return line }
  is_path = name.text.has('/') and not name.text.has('$')
  prefix = if is_path { "exec" } else { exec_if_program(command) }
  "{line[..name.start]}{prefix} {line[name.start..]}"
}

// Returns a word that expands to `exec` if this command names a program, and to nothing if it names
// a builtin or a function, which `exec` can't run. Only the shell can tell, since the name may come
// from a variable, and an earlier command may have defined a function.
fn exec_if_program(command: [Word]) -> Text {
  // A word with a `$` may expand to nothing, and leave the next one as the name.
  last = command.find_where(word => not word.text.has('$')) else command.size - 1
  name_words = command[..=last].map(word => word.text).join(" ")
  steps: List<Text> = [
    "exec 2>/dev/null",  // The command itself reports any error in its words.
    "set -- {name_words} ''",
    `case ${IFS-} in (*[cex]*) exit;; esac`,  // The shell would split `exec` in pieces.
    `case $1 in (-*) exit;; esac`,            // It's an option of `command`.
    `[ "$(PATH=/dev/null command -v "$1")" = "${1##*/}" ] || echo exec`,
  ]
  "$({steps.join("; ")})"
}

// Skips what has to stay before `exec`, as in `! PORT=80 command -- ./serve`.
fn from_name_on(words: [Word]) -> [Word] {
  var rest = words
  if rest.first()?.text == "!" { rest = rest[1..] }
  while rest.first() is some(word) and is_assignment(word.text) { rest = rest[1..] }
  while begins_with(rest, "command") {
    rest = rest[1..]
    if begins_with(rest, "--") { rest = rest[1..] }
  }

  rest
}

fn begins_with(words: [Word], unquoted: Str) -> Bool {
  words.first() is some(word) and shlex.split(word.text) is some([only]) and only == unquoted
}

fn is_assignment(word: Str) -> Bool {
  (name, some(_)) = word.cut('=') else return false
  name.get(0) is some(first) and not first.is_digit() and name.bytes.all(c => name_chars.has(c))
}
