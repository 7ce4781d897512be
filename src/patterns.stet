// Sets of paths, written as patterns in the syntax of .gitignore, with braces for alternatives.
import glob

pub data InvalidPattern { pattern: Text }

type Pattern {
  glob: glob.GitPattern,
  is_exception: Bool,
  folders: List<glob.GitPattern>,  // those that it may match something in
}

pub type Patterns { patterns: List<Pattern> = [] }

// Each pair of braces multiplies the patterns, so there has to be some limit.
pub const max_alternatives = 1024

pub fn Patterns.new() -> Patterns { Patterns {} }

pub fn Patterns.add(edit self, pattern: Str) {
  alternatives = glob.expand_braces(pattern.trim_prefix("!"), max_alternatives)
    else fail InvalidPattern { pattern }
  for alternative in alternatives {
    anchored = if alternative.starts_with("./") { alternative[1..] } else { alternative[..] }
    parsed = parse(anchored) else fail InvalidPattern { pattern }
    is_exception = pattern.starts_with("!")
    @patterns.push(Pattern { glob: parsed, is_exception, folders: folders_of(anchored) })
  }
}

// Git accepts ./a, ../a and a//b, which then match nothing. The first has an obvious meaning, and
// the others are refused, so that no rule is silently dead.
fn parse(pattern: Str) -> glob.GitPattern? {
  names = pattern.trim_prefix("/").trim_suffix("/").split('/')
  if names.any(name => name is "" | "." | "..") { return none }
  glob.GitPattern.parse(pattern)
}

// For a/b/*.c these are /a and /a/b. A single name matches at any depth.
fn folders_of(pattern: Str) -> List<glob.GitPattern> {
  path = pattern.trim_suffix("/")
  names = (if path.has('/') { path.trim_prefix("/") } else { "**/*" }).split('/').list()
  List.filled_by(names.size, depth => "/{names[..depth].join("/")}").filter_map(text => parse(text))
}

pub fn Patterns.is_empty(self) -> Bool { @patterns.is_empty() }

// The last pattern that matches the path, or a folder above it, decides. So unlike in git,
// `src/ !*.md` does leave out src/notes.md.
pub fn Patterns.has(self, path: Str, is_folder: Bool = false) -> Bool {
  @patterns.last_where(pattern => pattern.covers(path, is_folder)) is some(last)
    and not last.is_exception
}

// Returns false only if it has no file below this folder.
pub fn Patterns.may_have_any_in(self, folder: Str) -> Bool {
  @patterns.last_where(pattern => {
    pattern.covers(folder, is_folder: true)
      or (not pattern.is_exception and pattern.folders.any(each => each.matches(folder, true)))
  }) is some(last) and not last.is_exception
}

fn Pattern.covers(self, path: Str, is_folder: Bool) -> Bool {
  if @glob.matches(path, is_folder) { return true }
  for at, byte in path.bytes {
    if byte == '/' and @glob.matches(path[..at], true) { return true }
  }

  false
}
