// Finds the file systems on which a write through a memory mapping may leave a file's time as it
// was.
import io

// Returns their device numbers, as a Stat has them. Without /proc there are taken to be none.
pub fn devices() -> List<Int> {
  mounts = io.read("/proc/self/mountinfo") catch _ { return [] }
  mounts.split('\n').filter_map(line => {
    if not line.contains(" - tmpfs ") { return none }
    minor = try (try line.split(' ').get(2)).strip_prefix("0:")?.to_int()
    minor % 256 + ((minor / 256) << 20)
  })
}
