// Sums up a file's bytes and permissions, to tell later whether it still has them.
import file_details
import io
import sha256 { Sha256 }

const max_bytes = 16 << 20

pub type Fingerprint { digest: [u8; 32], pub readonly mode: Int }

// Returns none for a file that's never taken as unchanged: one that's empty, is too large, can't be
// read or isn't a regular file.
pub fn of(top: io.Folder, path: Str, stat: io.Stat) -> Fingerprint? {
  claim if result is not none { stat.kind is :file and 1 <= stat.size <= 16_777_216 }

  // Even opening a pipe would disturb a writer that's waiting for a reader.
  if stat.kind is not :file or not is_compared(stat.size) { return none }
  read(top, path) catch _ { none }
}

fn is_compared(size: Int) -> Bool { 0 < size <= max_bytes }

fn read(top: io.Folder, path: Str) -> Fingerprint? {
  file = top.open(path)
  var hash = Sha256.new()

  // Its size may have changed since it was looked at.
  file.read_with(max_bytes: max_bytes + 1, chunk => hash.add(chunk))
  if not is_compared(hash.size()) { return none }
  Fingerprint { digest: hash.digest(), mode: file_details.metadata_of(file).mode }
}
