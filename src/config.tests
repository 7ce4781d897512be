import glob

const sample = """
  # Two programs.
  ignore = node_modules/
  settle = 50ms
  storm_files = 7
  storm_settle = 3s

  [api]
  build = make api
  run = PORT=80 ./api  # the shell's comment
  rebuild = *.c
  rebuild = Makefile
  restart = .env *.c
  reload = *
  signal = SIGUSR1
  grace = 1s

  [web]
  run = ./web
  """

test "settings are read, and have defaults" {
  config = parse(sample)
  [api, web] = config.programs else panic("there are two programs")
  expect api.name == "api" and api.run == "PORT=80 ./api  # the shell's comment"
  expect api.build == "make api" and api.reload_signal == :usr1 and api.grace == 1s
  expect web.build is none and web.reload_signal == :hup and web.grace == 5s
  expect config.timing == Timing { settle: 50ms, storm_files: 7, storm_settle: 3s }
  expect config.ignored.has(each("a/node_modules/b.js", ".git/HEAD", "a.c~", "src/.a.c.swp"))
  expect not config.ignored.has(each(".env", ".gitignore"))
}

test "no exception brings back git's files or an editor's" {
  config = parse("ignore = {each("/* !/src/", "!*", "/* !src !src/**")}\n[a]\nrun = a")
  expect not config.ignored.has("src/a.c")
  expect config.ignored.has(each("src/.a.c.swp", "src/a.c~", "src/.#a.c", "src/.git/HEAD"))
}

test "a file calls for the strongest action that matches it" {
  [api, web] = parse(sample).programs else panic("there are two programs")
  expect api.action_for(each("main.c", "Makefile")) == :rebuild
  expect api.action_for(".env") == :restart
  expect api.action_for("page.html") == :reload
  expect web.action_for("main.c") is none
}

fn refusal(text: Str) -> Text {
  _ = parse(text) catch e {
    return if e.line_number is some(number) { "{number}: {e.problem}" } else { e.problem }
  }

  "accepted"
}

expect refusal("") == "there's no [program]"
expect refusal("[a]") == "a has no run command"
expect refusal("[a]\nrun = a\nrebuild = *.c") == "a has rebuild patterns but no build command"
expect refusal("[a]\nrun = a\n[a]") == "3: there's already a program named a"
expect refusal("[a b]") == "1: a program's name is made of letters, digits, - and _"
expect refusal("[a]\nrun a") == "2: expected [name] or key = value"
expect refusal("[a]\nrun =") == "2: run has no value"
expect refusal("[a]\nrun = a\nrun = b") == "3: run is set twice"
expect refusal("run = a") == "1: run isn't a setting that goes above the first [program]"
expect refusal("[a]\nignore = b") == "2: ignore isn't a setting of a program"
expect refusal("storm_files = 0") == "1: 0 isn't a whole number above 0"
expect refusal("ignore = a # why") == "1: a comment needs a line of its own"
expect refusal("ignore = ../a") == "1: ../a isn't a pattern for paths inside this folder"

expect refusal("ignore = a, b")
  == `1: a, has a comma; put just spaces between patterns, or write \, for a comma in a name`

expect refusal("[a]\nsignal = KILL") == "2: KILL isn't a signal to reload by, such as HUP or USR1"
expect refusal("[a]\nsignal = RT7") == "2: RT7 isn't a signal to reload by, such as HUP or USR1"
expect refusal("[a]\ngrace = -1s") == "2: -1s isn't a length of time, such as 200ms or 5s"

expect refusal("[a]\nrun = a\nready = true\nready_timeout = 0s") == "4: ready_timeout can't be zero"
expect refusal("[a]\nrun = a\nready_timeout = 1s") == "a has a ready_timeout but no ready command"
expect refusal("[a]\nrun = a\nready_timeout = 1s\nready = true") == "accepted"
expect refusal("[a]\nready = a\nready = b") == "3: ready is set twice"

// Programs named a, b, c and so on, each with one of these lines.
fn programs_with(lines: [Str]) -> Text {
  var text = ""
  for index, line in lines { text.add("[{"abcd"[index..=index]}]\nrun = a\n{line}\n") }
  text
}

expect refusal(programs_with(["needs = dbb"])) == "a needs dbb, but there's no such program"
expect refusal(programs_with(["needs = a"])) == "the needs go in a circle: a needs a"

expect refusal(programs_with(["needs = b", "needs = c", "needs = a"]))
  == "the needs go in a circle: a needs b needs c needs a"

expect refusal(programs_with(["needs = b", "needs = c", "needs = b"]))
  == "the needs go in a circle: b needs c needs b"

test "a program needs whatever its needs do, and just a circle is refused" (pairs: [(u8, u8)?; 5]) {
  var lines: List<Text> = ["", "", "", ""], reaches = [[false; 4]; 4]
  for pair in pairs {
    (from, to) = pair else continue
    lines[from % 4].add("needs = {Char('a' + to % 4)}\n")
    reaches[from % 4][to % 4] = true
  }

  for through in 0..4 {
    for from in 0..4 {
      for to in 0..4 {
        if reaches[from][through] and reaches[through][to] { reaches[from][to] = true }
      }
    }
  }

  text = programs_with(lines.map(line => line[..]))
  positions: List<Size> = [0, 1, 2, 3]
  if positions.any(index => reaches[index][index]) {
    expect refusal(text).starts_with("the needs go in a circle")
  } else {
    programs = parse(text).programs
    order = start_order(programs)
    expect order.sorted() == positions
    for at, from in order {
      expect programs[from].needs.sorted() == positions.filter(to => reaches[from][to])
      expect programs[from].needs.all(need => order[..at].has(need))
    }
  }
}

test "a damaged file is refused, or else gives programs that can be run" (at: u16, patch: Text) {
  cut = Int(at) % sample.size
  config = parse("{sample[..cut]}{patch}{sample[cut + 1..]}") catch _ { return }
  for program in config.programs {
    expect not program.run.is_empty()
    expect program.build is not none or program.action_for("main.c") != :rebuild
  }
}

// A pattern by its pieces, so that the test knows what each character is without parsing it.
type Kind = plain | quote | comma | open | close

table Piece      | text: Str      | kind: Kind {
  letter         | "a"            | :plain
  star           | "*"            | :plain
  accented       | "é"            | :plain
  slash          | "/"            | :plain
  double_quote   | `"`            | :quote
  single_quote   | "'"            | :quote
  comma          | ","            | :comma
  open           | `{a`           | :open
  close          | `a}`           | :close
  choice         | `{a,{b,c}}`    | :plain
  git            | ".git"         | :plain
  escaped_git    | `\.git`        | :plain
  git_or_hg      | `.{hg,git}`    | :plain
  escaped_quote  | `\"`           | :plain
  escaped_comma  | `\,`           | :plain
  escaped_open   | `\{`           | :plain
  escaped_close  | `\}`           | :plain
  escaped_set    | `\[`           | :plain
  escaped_accent | `\é`           | :plain
  backslash      | `\\`           | :plain
  set            | `[,{"]`        | :plain
  set_with_end   | `[],}]`        | :plain
  negated_set    | `[!],]`        | :plain
  caret_set      | `[^]{]`        | :plain
  set_with_class | `[[:digit:],]` | :plain
  set_with_colon | `[[:,]`        | :plain
  escaped_in_set | `[\],]`        | :plain
}

type Pieces = List<Piece> where 1 <= it.size <= 5

fn has_stray_punctuation(kinds: [Kind]) -> Bool {
  for at, kind in kinds {
    depth = kinds[..at].count(each => each is :open) - kinds[..at].count(each => each is :close)
    if kind is :comma | :close and depth == 0 { return true }
    if kind is :quote and (at == 0 or at == kinds.size - 1) { return true }
  }

  kinds.count(kind => kind is :open) != kinds.count(kind => kind is :close)
}

fn is_in_git(pattern: Str) -> Bool {
  alternatives = glob.expand_braces(pattern.trim_prefix("!"), 1024) else []
  alternatives.any(path => path.split('/').any(name => name is ".git" | `\.git`))
}

fn check_pattern(key: Str, is_exception: Bool, pieces: [Piece]) {
  pattern = "{if is_exception { "!" } else { "" }}{pieces.map(piece => copy piece.text).join("")}"
  line = "{key} = first {pattern} last"
  program = "[a]\nrun = a\nbuild = a"
  (text, number) = if key == "ignore" { ("{line}\n{program}", 1) } else { ("{program}\n{line}", 4) }

  kinds = pieces.map(piece => piece.kind)
  var alone = Patterns()
  var is_refused =
    has_stray_punctuation(kinds) or (is_in_git(pattern) and key != "ignore" and not is_exception)
  alone.add(pattern) catch _ { is_refused = true }
  expect refusal(text).starts_with(if is_refused { "{number}: {pattern} " } else { "accepted" })
}

test "a drawn pattern is refused just if it has a mistake" (pieces: Pieces, is_exception: Bool) {
  for key in ["ignore", "reload", "restart", "rebuild"] { check_pattern(key, is_exception, pieces) }
}

test "each pattern of three pieces is refused just if it has a mistake" {
  for first in Piece.all {
    for second in Piece.all {
      for third in Piece.all { check_pattern("restart", false, [first, second, third]) }
    }
  }
}
