// What a watched file was like when it was last looked at.
import io
import ./fingerprint { Fingerprint }

pub type Contents =
  | compared(Fingerprint)  // It can turn out to be unchanged.
  | large(Fingerprint)     // It can't, and was only read to notice a write through a mapping.
  | unread

pub data Sighting { stat: io.Stat, at: Moment, contents: Contents }

pub fn read(top: io.Folder, path: Str, stat: io.Stat, even_if_large: Bool) -> Contents {
  if fingerprint.of(top, path, stat) is some(found) { return :compared(found) }
  if even_if_large and fingerprint.of_large(top, path, stat) is some(found) { return :large(found) }
  :unread
}

// Returns none for a file that's never taken as unchanged.
pub fn Sighting.fingerprint(self) -> Fingerprint? {
  if @contents is :compared(found) { found } else { none }
}
