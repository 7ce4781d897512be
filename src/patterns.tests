fn of(words: Str) -> Patterns {
  var patterns = Patterns()
  for word in words.words() { patterns.add(word) }
  patterns
}

test "a name matches at any depth, and a path from the top" {
  expect of("*.go").has(each("main.go", "cmd/api/main.go", ".hidden.go"))
  expect not of("*.go").has("main.go.orig")
  expect of(each("/go.mod", "./go.mod")).has("go.mod")
  expect not of(each("/go.mod", "./go.mod")).has("vendor/go.mod")
  expect of("api/*.go").has("api/a.go") and not of("api/*.go").has("api/v1/a.go")
  expect of("api/**/*.go").has(each("api/a.go", "api/v1/a.go"))
}

test "a folder stands for all that's below it" {
  expect of(each("views", "views/", "/views/")).has("views/shop/café.html")
  expect not of("views/").has(each("views", "views2/a.html"))
  expect of("views/").has("views", is_folder: true)
}

test "braces give alternatives" {
  expect of(`*.{c,h}`).has(each("a.c", "a.h")) and not of(`*.{c,h}`).has("a.o")
}

test "the last pattern that matches decides" {
  patterns = of("src/ !*.md src/help.md")
  expect patterns.has(each("src/a.c", "src/help.md")) and not patterns.has("src/notes.md")
}

test "a pattern that could never match is refused" {
  expect of(
    each("../lib", "a//b", "a/./b", ".", "./", "/", "!", "[a", `a\`, `{1..3}`)
  ) fails InvalidPattern { .. }
}

// A pattern by its parts, so that the model below needn't parse one.
table Name | text: Str {
  a        | "a"
  ab       | "ab"
  a_c      | "a.c"
  hidden   | ".c"
  spaced   | "a b"
  accented | "é.c"
}

table Part    | text: Str {
  a           | "a"
  anything    | "*"
  c_file      | "*.c"
  any_folders | "**"
  a_or_ab     | `{a,ab}`
  a_something | "a?*"
  not_hidden  | "[!.]*"
}

fn Part.fits(self, name: Name) -> Bool {
  match self {
    :a => name is :a
    :anything | :any_folders => true
    :c_file => name is :a_c | :hidden | :accented
    :a_or_ab => name is :a | :ab
    :a_something => name is :ab | :a_c | :spaced
    :not_hidden => name is not :hidden
  }
}

table Start | text: Str {
  plain     | ""
  slash     | "/"
  dot_slash | "./"
}

type Parts = List<Part> where 1 <= it.size <= 3
type Rule { is_exception: Bool, start: Start, parts: Parts, is_for_folders: Bool }
type Rules = List<Rule> where it.size <= 4

fn Rule.text(self) -> Text {
  body = @parts.map(part => copy part.text).join("/")
  "{if @is_exception { "!" } else { "" }}{@start.text}{body}{if @is_for_folders { "/" } else { "" }}"
}

// Whether the rule names this very path, as gitignore's manual has it.
fn Rule.names(self, path: [Name], is_folder: Bool) -> Bool {
  if @is_for_folders and not is_folder { return false }
  if @start is :plain and @parts is [only] { return only.fits(path[path.size - 1]) }
  fits(@parts, path)
}

fn fits(parts: [Part], path: [Name]) -> Bool {
  first = parts.first() else return path.is_empty()
  name = path.first() else return false
  if first is :any_folders {
    return parts.size == 1 or fits(parts[1..], path) or fits(parts, path[1..])
  }

  first.fits(name) and fits(parts[1..], path[1..])
}

fn model_has(rules: [Rule], path: [Name], is_folder: Bool) -> Bool {
  var has = false
  for rule in rules {
    for depth in 1..=path.size {
      if rule.names(path[..depth], is_folder or depth < path.size) { has = not rule.is_exception }
    }
  }

  has
}

// Returns every path that's up to three names deep.
fn all_paths() -> List<List<Name>> {
  var paths = List<List<Name>>()
  for first in Name.all {
    paths.push([first])
    for second in Name.all {
      paths.push([first, second])
      for third in Name.all { paths.push([first, second, third]) }
    }
  }

  paths
}

test "drawn patterns have just the paths that a plain model has" (rules: Rules) {
  patterns = of(rules.map(rule => rule.text()).join(" "))
  for path in all_paths() {
    text = path.map(name => copy name.text).join("/")
    for is_folder in [false, true] {
      expect (text, patterns.has(text, is_folder)) == (text, model_has(rules, path, is_folder))
    }
  }
}

fn may_have_any_in(words: Str, folder: Str) -> Bool { of(words).may_have_any_in(folder) }

test may_have_any_in {
  "*.c", "a/b"               => true
  "/*.c", "a"                => false
  "a/*/*.c", "a"             => true
  "a/*/*.c", "a/b"           => true
  "a/*/*.c", "b"             => false
  "a/*/*.c", "a/b/c"         => false
  "*.c !vendor/", "vendor/a" => false
  "*.c !old.c", "a"          => true
}

test "no folder is ruled out that has a path which drawn patterns have" (rules: Rules) {
  patterns = of(rules.map(rule => rule.text()).join(" "))
  for path in all_paths() {
    if not model_has(rules, path, is_folder: false) { continue }
    for depth in 1..path.size {
      expect patterns.may_have_any_in(path[..depth].map(name => copy name.text).join("/"))
    }
  }
}
