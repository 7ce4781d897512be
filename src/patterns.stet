// Sets of paths, written as patterns in the syntax of .gitignore, with braces for alternatives.
import glob

pub data InvalidPattern { pattern: Text }

type Pattern { glob: glob.GitPattern, is_exception: Bool }

pub type Patterns { patterns: List<Pattern> = [] }

// Each pair of braces multiplies the patterns, so there has to be some limit.
pub const max_alternatives = 1024

pub fn Patterns.new() -> Patterns { Patterns {} }

pub fn Patterns.add(edit self, pattern: Str) {
  alternatives = glob.expand_braces(pattern.trim_prefix("!"), max_alternatives)
    else fail InvalidPattern { pattern }
  for alternative in alternatives {
    parsed = parse(alternative) else fail InvalidPattern { pattern }
    @patterns.push(Pattern { glob: parsed, is_exception: pattern.starts_with("!") })
  }
}

// Git accepts ./a, ../a and a//b, which then match nothing. The first has an obvious meaning, and
// the others are refused, so that no rule is silently dead.
fn parse(pattern: Str) -> glob.GitPattern? {
  anchored = if pattern.starts_with("./") { pattern[1..] } else { pattern }
  names = anchored.trim_prefix("/").trim_suffix("/").split('/')
  if names.any(name => name is "" | "." | "..") { return none }
  glob.GitPattern.parse(anchored)
}

pub fn Patterns.is_empty(self) -> Bool { @patterns.is_empty() }

// The last pattern that matches the path, or a folder above it, decides. So unlike in git,
// `src/ !*.md` does leave out src/notes.md.
pub fn Patterns.has(self, path: Str, is_folder: Bool = false) -> Bool {
  @patterns.last_where(pattern => pattern.covers(path, is_folder)) is some(last)
    and not last.is_exception
}

fn Pattern.covers(self, path: Str, is_folder: Bool) -> Bool {
  if @glob.matches(path, is_folder) { return true }
  for at, byte in path.bytes {
    if byte == '/' and @glob.matches(path[..at], true) { return true }
  }

  false
}
