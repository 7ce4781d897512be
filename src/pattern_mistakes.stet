// Finds patterns that are valid, but that can hardly mean what their writer meant.
import glob
import scan { Scanner }
import ./patterns { max_alternatives }

pub table Mistake | advice: Str {
  quote           | `has a quote mark at one end; leave out quotes, and write ? for a space, or \ before a quote in a name`
  comma           | `has a comma; put just spaces between patterns, or write \, for a comma in a name`
  brace           | `has a brace without its partner; write {a,b} with no spaces, or \ before a brace in a name`
  git             | "is in .git, which is never watched; name the files that git changes instead"
}

const quotes = ascii_set(`"'`)

// `selects` says whether the line picks files to act on, as all but `ignore` do.
pub fn find(pattern: Str, selects: Bool) -> Mistake? {
  shape = mask_literals(pattern.trim_prefix("!"))
  if shape.trim_chars(quotes) != shape { return :quote }

  var depth = 0
  for byte in shape.bytes {
    if byte == '{' { depth += 1 }
    if byte == '}' { depth -= 1 }
    if depth < 0 { return :brace }
    if byte == ',' and depth == 0 { return :comma }
  }

  if depth > 0 { return :brace }
  if selects and not pattern.starts_with("!") and is_in_git(shape) { :git } else { none }
}

fn is_in_git(shape: Str) -> Bool {
  // Braces that can't be expanded are refused when the pattern is added.
  paths = glob.expand_braces(shape, max_alternatives) else return false
  paths.any(path => path.split('/').has(".git"))
}

// Puts _ in place of each set in brackets, and of each escaped character that could be punctuation.
fn mask_literals(pattern: Str) -> Text {
  var scanner = scan.new(pattern), shape = ""
  while scanner.next() is some(char) {
    if char == '[' {
      skip_set(edit scanner)
      shape.push('_')
    } else if char == '\\' {
      shape.push_char(
        if scanner.next() is some(next) and next is 'a'..='z' | '.' { next } else { '_' }
      )
    } else {
      shape.push_char(char)
    }
  }

  shape
}

// Moves past the ] that closes a set. As in git, that's not its first member, or a class's end.
fn skip_set(edit scanner: Scanner) {
  _ = scanner.eat("!") or scanner.eat("^")
  _ = scanner.eat("]")
  while scanner.next() is some(char) and char != ']' {
    if char == '\\' { _ = scanner.next() }
    if char == '[' and scanner.peek() == ':' {
      var ahead = copy scanner
      name = ahead.eat_until(']')
      if name.size > 1 and name.ends_with(":") and ahead.eat("]") { scanner = ahead }
    }
  }
}
