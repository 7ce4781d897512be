// The ways in which tests save files, on a simulated machine.
import file_details
import io
import system
import server/scenarios { read_file, remove_file, wait, write_file }

with scenarios

pub fn top() -> io.Folder { io.Folder.open_to_edit(".") }

// Gives each file bytes that it didn't have.
pub fn save(paths: [Text]) {
  for path in paths {
    write_file(path, concat([read_file(path) else "", "edited\n"]))
  }
}

pub fn touch(path: Str) {
  file_details.set_metadata(top(), path, modified: system.FileTime.of(Clock.now()))
}

// What a file may be until it's put back.
pub type Meanwhile = other_bytes | emptied | removed

// It takes 100 ms, so a burst of just this lasts 300 ms.
pub fn change_and_put_back(path: Str, meanwhile: Meanwhile = :other_bytes) {
  bytes = top().read(path)
  match meanwhile {
    :other_bytes => write_file(path, "other")
    :emptied => top().open_to_write(path).resize(0)
    :removed => remove_file(path)
  }

  wait(100ms)
  write_file(path, bytes)
}
