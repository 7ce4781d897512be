// The ways in which tests save files, on a simulated machine.
import file_details
import io
import system
import server/scenarios { read_file, remove_file, wait, write_file }

with scenarios

pub fn top() -> io.Folder { io.Folder.open_to_edit(".") }

// Gives each file bytes that it didn't have.
pub fn save(paths: [Text]) {
  for path in paths {
    write_file(path, concat([read_file(path) else "", "edited\n"]))
  }
}

pub fn touch(path: Str) {
  file_details.set_metadata(top(), path, modified: system.FileTime.of(Clock.now()))
}

// The ways to save a file and leave it as it was.
pub type Resave = touch | rewrite | rename_copy | remove_and_write

pub fn Resave.make(self, path: Str) {
  bytes = top().read(path)
  match self {
    :touch => touch(path)
    :rewrite => write_file(path, bytes)
    :rename_copy => {
      write_file("copy", bytes)
      top().rename("copy", path)
    }
    :remove_and_write => {
      remove_file(path)
      write_file(path, bytes)
    }
  }
}

// What a file may be until it's put back.
pub type Meanwhile = other_bytes | emptied | removed

// It takes 100 ms, so a burst of just this lasts 300 ms.
pub fn change_and_put_back(path: Str, meanwhile: Meanwhile = :other_bytes) {
  bytes = top().read(path)
  match meanwhile {
    :other_bytes => write_file(path, "other")
    :emptied => top().open_to_write(path).resize(0)
    :removed => remove_file(path)
  }

  wait(100ms)
  write_file(path, bytes)
}
