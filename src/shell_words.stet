// Finds where a shell line's words begin and end, as /bin/sh does. Nothing is expanded or unquoted.
import scan { Scanner }

pub data Word { start: Size, text: Str }

pub const name_chars = ascii_set_where(c => c.is_letter() or c.is_digit() or c == '_')

const blanks = ascii_set(" \t")
const word_ends = ascii_set(" \t\n;&|()<>")
const digits = ascii_set("0123456789")

// Longer ones come first, since the first that matches is taken.
const redirections: List<Text> = ["<<-", "<<", "<&", "<>", "<", ">>", ">&", ">|", ">"]

// Returns the words of the last command, without its redirections or a closing comment. Returns
// none unless the line is just simple commands joined by `&&`, with no command substitution.
pub fn last_command(line: Str) -> List<Word>? {
  var scanner = scan.new(line), words = List<Word>()
  loop {
    scanner.skip_while(blanks)
    if scanner.peek() is none | some('#') { return words }
    if scanner.eat("&&") {
      words.clear()
    } else if eat_redirection(edit scanner) {
      scanner.skip_while(blanks)
      _ = try eat_word(edit scanner)
    } else {
      start = scanner.offset()
      words.push(Word { start, text: line[start..try eat_word(edit scanner)] })
    }
  }
}

// Consumes an operator such as `2>&`, if one comes next, but not the word that it applies to.
fn eat_redirection(edit scanner: Scanner) -> Bool {
  var ahead = scanner
  ahead.skip_while(digits)
  if not redirections.any(operator => ahead.eat(operator)) { return false }
  scanner = ahead
  true
}

// What a part of a word is inside. A single quote is only text in `"${A:-it's}"`.
type Nest = double_quotes | braces | braces_in_quotes

// Returns where the word ends. Returns none if an operator comes first, or if the word has a
// command substitution or is left open.
fn eat_word(edit scanner: Scanner) -> Size? {
  start = scanner.offset()
  var open = List<Nest>()
  while not open.is_empty() or scanner.peek_byte() is some(c) and not word_ends.has(c) {
    inside = open.last()
    in_quotes = inside is some(:double_quotes | :braces_in_quotes)
    match try scanner.next() {
      '\\' => _ = scanner.next()
      '\'' if not in_quotes => {
        _ = scanner.eat_until('\'')
        _ = try scanner.next()
      }
      '"' if inside is some(:double_quotes) => _ = open.pop()
      '"' => open.push(:double_quotes)
      '}' if inside is some(:braces | :braces_in_quotes) => _ = open.pop()
      '`' => return none
      '$' => {
        if scanner.eat("(") { return none }
        if scanner.eat("\{") {
          has_pattern = eat_parameter(edit scanner)
          open.push(if in_quotes and not has_pattern { :braces_in_quotes } else { :braces })
        } else {
          _ = scanner.eat("$")  // The second half of `$$` opens nothing.
        }
      }
      else => {}
    }
  }

  if scanner.offset() > start { scanner.offset() } else { none }
}

// Consumes the name after `${`, and returns whether a pattern follows, as in `${A#'x'}`. Quotes in
// a pattern count even if there are double quotes around it all.
fn eat_parameter(edit scanner: Scanner) -> Bool {
  if scanner.eat_while(name_chars).is_empty() { _ = scanner.next() }  // a name such as @ or #
  scanner.peek() is some('#' | '%')
}
