// Sums up a file's bytes and permissions, to tell later whether it still has them.
import file_details
import io
import sha256 { Sha256 }

const max_bytes = 16 << 20

pub type Fingerprint { digest: [u8; 32], pub readonly mode: Int }

// Returns none for a file that's never taken as unchanged: one that's empty, is too large, can't be
// read or isn't a regular file.
pub fn of(top: io.Folder, path: Str, stat: io.Stat) -> Fingerprint? {
  claim if result is not none { stat.kind is :file and 1 <= stat.size <= 16_777_216 }

  // Even opening a pipe would disturb a writer that's waiting for a reader.
  if stat.kind is not :file or not is_compared(stat.size) { return none }
  read(top, path, max_bytes) catch _ { none }
}

fn is_compared(size: Int) -> Bool { 0 < size <= max_bytes }

// Returns none for a file that `of` has an answer for, or that a mapping can't change.
pub fn of_large(top: io.Folder, path: Str, stat: io.Stat) -> Fingerprint? {
  if stat.kind is not :file or stat.size <= max_bytes { return none }
  read(top, path, stat.size) catch _ { none }
}

fn read(top: io.Folder, path: Str, max_size: Int) -> Fingerprint? {
  file = top.open(path)
  var hash = Sha256.new()

  // Its size may have changed since it was looked at.
  file.read_with(max_bytes: max_size + 1, chunk => hash.add(chunk))
  if not (0 < hash.size() <= max_size) { return none }
  Fingerprint { digest: hash.digest(), mode: file_details.metadata_of(file).mode }
}
