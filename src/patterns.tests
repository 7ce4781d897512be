fn of(words: Str) -> Patterns {
  var patterns = Patterns()
  for word in words.words() { patterns.add(word) }
  patterns
}

test "a name matches at any depth, and a path from the top" {
  expect of("*.go").has(each("main.go", "cmd/api/main.go", ".hidden.go"))
  expect not of("*.go").has("main.go.orig")
  expect of(each("/go.mod", "./go.mod")).has("go.mod")
  expect not of(each("/go.mod", "./go.mod")).has("vendor/go.mod")
  expect of("api/*.go").has("api/a.go") and not of("api/*.go").has("api/v1/a.go")
  expect of("api/**/*.go").has(each("api/a.go", "api/v1/a.go"))
}

test "a folder stands for all that's below it" {
  expect of(each("views", "views/", "/views/")).has("views/shop/café.html")
  expect not of("views/").has(each("views", "views2/a.html"))
  expect of("views/").has("views", is_folder: true)
}

test "braces give alternatives" {
  expect of(`*.{c,h}`).has(each("a.c", "a.h")) and not of(`*.{c,h}`).has("a.o")
}

test "the last pattern that matches decides" {
  patterns = of("src/ !*.md src/help.md")
  expect patterns.has(each("src/a.c", "src/help.md")) and not patterns.has("src/notes.md")
}

test "a pattern that could never match is refused" {
  expect of(
    each("../lib", "a//b", "a/./b", ".", "./", "/", "!", "[a", `a\`, `{1..3}`)
  ) fails InvalidPattern { .. }
}
