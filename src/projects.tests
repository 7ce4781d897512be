// Sets up a project on a simulated machine, on which a test then runs the real main.
import exec { Script }
import sim
import server/scenarios
import ./main as nudge
import ./sessions { ends_after, server, set_command, stubborn_server }

with scenarios

pub data Project {
  config: Text,
  files: List<(Text, Text)> = [],
  // Each shell line's script. Besides these, `./NAME` is a server for each program in the config.
  commands: List<(Text, Script)> = [],
  is_punctual: Bool = false,  // Nothing is resumed late, so a test can say just when a line comes.
}

pub fn with_project(project: Project, scene: fn()) {
  if project.is_punctual { sim.set_max_delay(0ms) }
  var files: List<(Str, [u8])> = [("nudge.conf", project.config)]
  for (path, contents) in project.files { files.push((path, contents)) }
  scenarios.run(nudge.main, autostart: false, files: files, () => {
    for name in program_names(project.config) { set_command("exec ./{name}", server) }
    for (line, script) in project.commands { set_command(line, script) }
    scene()
  })
}

pub fn program_names(config: Str) -> List<Text> {
  config.lines().filter_map(line => copy line.strip_prefix("[")?.strip_suffix("]"))
}

const api_and_web = """
  [api]
  build = make
  run = ./api
  rebuild = src/
  restart = .env bin/
  reload = views/

  [web]
  run = ./web
  restart = .env web/
  """

pub const two_programs = Project {
  config: api_and_web,
  files: [(".env", ""), ("src/a.c", ""), ("src/b.c", ""), ("views/a.html", ""), ("web/a.js", "")],
  commands: [("make", ends_after(3s)), ("exec ./api", stubborn_server)],
}

// Its one program, `a`, has these settings besides its run line. `above` goes before that.
pub fn one_program(settings: Str, above: Str = "") -> Project {
  Project { config: "{above}\n[a]\nrun = ./a\n{settings}" }
}

const built_a = """
  [a]
  build = make
  run = ./a
  rebuild = *.c
  restart = .env kick *.bin
  reload = page
  grace = 0s
  """

// Its files have bytes to compare, but for `kick`. `more` goes at the end of the config.
pub fn filled_project(more: Str = "") -> Project {
  Project {
    config: "{built_a}\n{more}",
    files: [
      (".env", "A=1"),
      ("a.c", "int a;"),
      ("z.c", "int z;"),
      ("page", "hello"),
      ("gen", "generated"),
      ("kick", ""),
    ],
    commands: [("make", ends_after(1s)), ("exec ./a", stubborn_server)],
    is_punctual: true,
  }
}
