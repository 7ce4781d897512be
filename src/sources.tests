// A project whose sources are changed and put back, for put_back.tests and do_overs.tests.
import exec { Script }
import file_details
import server/scenarios { read_file, write_file }
import ./edits { top, touch }
import ./projects { Project }
import ./sessions { ends_after }

with scenarios

// It's built for 3 s. .slow is only there to be read, before any source.
pub const built_program = """
  [a]
  build = make
  run = ./a
  rebuild = *.c

  [other]
  run = ./other
  restart = /.slow
  """

pub const unbuilt_program =
  built_program.replace("build = make\n", "").replace("rebuild", "restart")

// A file that the project has, or that only another branch has.
pub table Source | path: Str   | is_there: Bool {
  top            | "a.c"       | true
  inner          | "gen/b.c"   | true
  new            | "x.c"       | false
  new_inner      | "extra/y.c" | false
}

pub fn sources_for(config: Str) -> Project {
  var files: List<(Text, Text)> = [(".slow", "first")]
  for source in Source.all {
    if source.is_there { files.push((source.path, "first")) }
  }

  commands: List<(Text, Script)> = [("make", ends_after(3s)), ("check", ends_after(3s))]
  Project { config, files, commands, is_punctual: true }
}

fn Source.mode(self) -> Int? { file_details.metadata_in(top(), @path)?.mode }

pub fn Source.is_as_it_was(self) -> Bool {
  if @is_there { read_file(@path) == "first" and @mode() == 0o644 } else { @mode() is none }
}

// It does no more than it has to, as git does.
pub fn Source.put_back(self) {
  if self is :inner and top().exists("away") {
    top().remove_tree("gen")
    top().rename("away", "gen")
  }

  if not @is_there { return top().remove_tree(@path.cut('/').0) }
  if read_file(@path) != "first" { write_file(@path, "first") }
  if @mode() != 0o644 { file_details.set_metadata(top(), @path, mode: 0o644) }
}

pub type Edit = write | rename_over | empty | remove | change_mode | touch | move_folder | put_back

pub fn Edit.make(self, source: Source) {
  path = source.path
  if self is not :write | :put_back and source.mode() is none { return }
  match self {
    :write => write_file(path, "other")
    :rename_over => top().save(path, "other")
    :empty => top().open_to_write(path).resize(0)
    :remove => top().remove(path)
    :change_mode => file_details.set_metadata(top(), path, mode: 0o755)
    :touch => touch(path)
    :move_folder => if source is :inner and not top().exists("away") { top().rename("gen", "away") }
    :put_back => source.put_back()
  }
}

pub fn make_folder_anew() {
  top().remove_tree("gen")
  write_file("gen/b.c", "first")
}

pub fn built_again_for(files: Str) -> List<Text> {
  [
    "plan: rebuild a",
    "a: stop the outdated build (first run, {files})",
    "a: build (first run, {files})",
    "a: built",
    "a: start (first run, {files})",
  ]
}
