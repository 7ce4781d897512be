// Notices writes through memory mappings. One shows only as a close, but so does opening a file to
// write and writing nothing, which isn't a change. On a disk a mapping's first write moves the
// file's time, but later ones needn't, and on tmpfs none need.
import io
import ./sighting { Contents, Sighting }
import ./tmpfs

pub type Mappings {
  tmpfs_devices: List<Int>,
  // The files that have been written and not closed since, and that have no fingerprint to go by.
  left_open: Set<Text> = Set(),
  // The files that were read for a close since the last wait, which covers all that it returned.
  just_read: Set<Text> = Set(),
}

pub fn Mappings.new() -> Mappings { Mappings { tmpfs_devices: tmpfs.devices() } }

// A large file is only read where nothing else would show a mapping's writes.
pub fn Mappings.read(self, top: io.Folder, path: Str, stat: io.Stat) -> Contents {
  sighting.read(top, path, stat, even_if_large: @tmpfs_devices.has(stat.device))
}

pub fn Mappings.note_wait(edit self) { @just_read.clear() }

pub fn Mappings.note_write(edit self, path: Str) { @left_open.add(path) }

// `kept` is what the end of a burst has found, or none if the file has gone.
pub fn Mappings.note_sighting(edit self, path: Str, kept: Sighting?) {
  if kept is none or kept?.contents is some(:compared(_)) { _ = @left_open.swap_remove(path) }
}

// A file that's reported as closed, and how it is now.
pub data Close { path: Str, stat: io.Stat?, was_listed: Bool }

// Returns whether the file has been written since it was last sighted.
pub fn Mappings.note_close(edit self, top: io.Folder, close: Close, kept: Sighting?) -> Bool {
  // A file that was found in a new folder may well be open still.
  was_left_open = not close.was_listed and @left_open.swap_remove(close.path)
  if close.stat != kept?.stat { return true }
  last = kept else return false
  if last.contents is :unread {
    return was_left_open and last.stat.kind is :file and last.stat.size > 0
  }

  @just_read.add(close.path) and @read(top, close.path, last.stat) != last.contents
}
