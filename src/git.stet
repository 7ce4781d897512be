// Tells whether git is in the middle of rewriting the work tree. A checkout can pause for longer
// than any quiet time, as when it downloads a large file, but it holds the index's lock throughout.
import file_details
import io
import system

// An older lock was left by a crash, or belongs to a commit whose message is being written.
const max_lock_age = 30s

pub fn is_busy() -> Bool {
  // This is only a hint, so a repository that can't be read is treated like none at all.
  lock = find_index_lock() catch _ { none }
  lock is some(stat) and (Clock.now() - stat.modified.moment()).abs() < max_lock_age
}

fn find_index_lock() -> io.Stat? {
  found = try file_details.find_upward(".", [".git"])
  if (try io.stat(found.path)).kind is :folder { return io.stat("{found.path}/index.lock") }

  // In a linked work tree or a submodule, .git is a file that names the real folder.
  pointer = io.read_text(found.path)
  target = try pointer.trim().strip_prefix("gitdir: ")
  folder = if target.starts_with("/") { copy target } else { "{found.folder.display()}/{target}" }
  io.stat(system.any_path("{folder}/index.lock"))
}
