const sample = """
  # Two programs.
  ignore = node_modules/
  settle = 50ms
  storm_files = 7
  storm_settle = 3s

  [api]
  build = make api
  run = PORT=80 ./api  # the shell's comment
  rebuild = *.c
  rebuild = Makefile
  restart = .env *.c
  reload = *
  signal = SIGUSR1
  grace = 1s

  [web]
  run = ./web
  """

test "settings are read, and have defaults" {
  config = parse(sample)
  [api, web] = config.programs else panic("there are two programs")
  expect api.name == "api" and api.run == "PORT=80 ./api  # the shell's comment"
  expect api.build == "make api" and api.reload_signal == :usr1 and api.grace == 1s
  expect web.build is none and web.reload_signal == :hup and web.grace == 5s
  expect config.timing == Timing { settle: 50ms, storm_files: 7, storm_settle: 3s }
  expect config.ignored.has(each("a/node_modules/b.js", ".git/HEAD", "a.c~", "src/.a.c.swp"))
  expect not config.ignored.has(each(".env", ".gitignore"))
}

test "no exception brings back git's files or an editor's" {
  config = parse("ignore = {each("/* !/src/", "!*", "/* !src !src/**")}\n[a]\nrun = a")
  expect not config.ignored.has("src/a.c")
  expect config.ignored.has(each("src/.a.c.swp", "src/a.c~", "src/.#a.c", "src/.git/HEAD"))
}

test "a file calls for the strongest action that matches it" {
  [api, web] = parse(sample).programs else panic("there are two programs")
  expect api.action_for(each("main.c", "Makefile")) == :rebuild
  expect api.action_for(".env") == :restart
  expect api.action_for("page.html") == :reload
  expect web.action_for("main.c") is none
}

fn refusal(text: Str) -> Text {
  _ = parse(text) catch e {
    return if e.line_number is some(number) { "{number}: {e.problem}" } else { e.problem }
  }

  "accepted"
}

expect refusal("") == "there's no [program]"
expect refusal("[a]") == "a has no run command"
expect refusal("[a]\nrun = a\nrebuild = *.c") == "a has rebuild patterns but no build command"
expect refusal("[a]\nrun = a\n[a]") == "3: there's already a program named a"
expect refusal("[a b]") == "1: a program's name is made of letters, digits, - and _"
expect refusal("[a]\nrun a") == "2: expected [name] or key = value"
expect refusal("[a]\nrun =") == "2: run has no value"
expect refusal("[a]\nrun = a\nrun = b") == "3: run is set twice"
expect refusal("run = a") == "1: run isn't a setting that goes above the first [program]"
expect refusal("[a]\nignore = b") == "2: ignore isn't a setting of a program"
expect refusal("storm_files = 0") == "1: 0 isn't a whole number above 0"
expect refusal("ignore = a # why") == "1: a comment needs a line of its own"
expect refusal("ignore = ../a") == "1: ../a isn't a pattern for paths inside this folder"
expect refusal("[a]\nsignal = KILL") == "2: KILL isn't a signal to reload by, such as HUP or USR1"
expect refusal("[a]\nsignal = RT7") == "2: RT7 isn't a signal to reload by, such as HUP or USR1"
expect refusal("[a]\ngrace = -1s") == "2: -1s isn't a length of time, such as 200ms or 5s"

test "a damaged file is refused, or else gives programs that can be run" (at: u16, patch: Text) {
  cut = Int(at) % sample.size
  config = parse("{sample[..cut]}{patch}{sample[cut + 1..]}") catch _ { return }
  for program in config.programs {
    expect not program.run.is_empty()
    expect program.build is not none or program.action_for("main.c") != :rebuild
  }
}
