// Some shells, such as Debian's, stay on as the parent of the command that they run. The shell
// would then get the reload signal in the program's place, and die of it.

const operators = ascii_set(";&|(`")
const quoting = ascii_set("\"'\\#\{")

// Words that mean something to the shell, and so can't follow `exec`.
const shell_words: List<Text> = [
  "", "!", ".", ":", "command", "eval", "exec", "exit", "source", "time", "wait",
]

// Puts `exec` before the last command of a line such as `cd api && PORT=80 ./serve`. A line that
// would take a real parser to understand is returned as it is.
pub fn with_exec(line: Str) -> Text {
  if line.replace("&&", "").replace(">&", "").find_in(operators) is not none { return line }
  var command = (line.split_text("&&").last() else line).trim_start()
  while command.words().first() is some(word) and is_assignment(word) {
    command = command[word.size..].trim_start()
  }

  before = line[..line.size - command.size]
  program = command.words().first() else ""
  if before.find_in(quoting) is not none or shell_words.any(word => word == program) { return line }
  "{before}exec {command}"
}

fn is_assignment(word: Str) -> Bool {
  (name, some(_)) = word.cut('=') else return false
  not name.is_empty() and name.bytes.all(c => c.is_letter() or c.is_digit() or c == '_')
}
