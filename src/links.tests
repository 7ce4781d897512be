// Which symbolic links are named at startup, on a simulated machine.
import file_details
import system
import server/scenarios
import ./edits { save }
import ./projects { one_program, with_project }
import ./sessions { starting }

with scenarios

// Where a link may be, and what the test's rules below make of it, worked out by hand.
table Spot    | path: Str      | has_rule: Bool | ignores_file: Bool | ignores_folder: Bool {
  setting     | ".env"         | true           | false              | false
  git         | ".git"         | false          | true               | true
  beside      | "lib.c"        | true           | false              | false
  inside      | "lib/a.c"      | true           | false              | false
  backup      | "lib/a.c~"     | false          | true               | true
  deep        | "lib/b/c"      | false          | false              | false
  excepted    | "lib/old.c"    | false          | false              | false
  ignored     | "skip.c"       | true           | true               | true
  top         | "src"          | false          | false              | false
  if_a_folder | "vendor"       | true           | false              | true
  in_ignored  | "x/vendor/a.c" | true           | true               | true
}

table Target | path: Str {
  file       | "/outside/file"
  folder     | "/outside"
  own_folder | "/here"
  chain      | "/outside/link"  // a link to a folder
  nothing    | "/outside/missing"
  cycle      | "/outside/cycle"
}

test "whatever links there are, just those that would hide an edit are named" (
  targets: [Target?; 11],
) {
  with_project(
    one_program("restart = .env *.c !old.c vendor", above: "ignore = vendor/ skip.c"),
    () => {
      save(["/outside/file", "lib/b/plain.c", "x/vendor/plain.c"])
      file_details.make_symlink("/outside", "/outside/link")
      file_details.make_symlink("/outside/cycle", "/outside/cycle")
      var named = List<Text>()
      for spot in Spot.all {
        target = targets[Int(spot)] else continue
        file_details.make_symlink(system.any_path(target.path), system.any_path(spot.path))
        is_folder = target is :folder | :own_folder | :chain
        is_ignored = if is_folder { spot.ignores_folder } else { spot.ignores_file }
        if not is_ignored and (spot.has_rule or is_folder) { named.push(spot.path) }
      }

      var session = starting()
      warning: List<Text> = if named.is_empty() {
        []
      } else {
        ["not following links ({named.join(", ")})"]
      }

      expect session.after(1s)[1..] == warning + ["a: start (first run)"]

      save(["/outside/file", "/outside/a.c"])
      expect session.after(1m) == []
    },
  )
}
