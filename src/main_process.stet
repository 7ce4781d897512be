// Tells whether a copy's main process has ended. Its end is only reported with that of all that it
// started, and until then it's kept as a zombie.
import io

// Returns none if there's no such process: it has been reaped, or is hidden from this user. One
// that can't be inspected is taken to be running.
pub fn has_ended(pid: Int) -> Bool? {
  stat = io.read("/proc/{pid}/stat") catch e {
    return if e.reason is :missing { none } else { false }
  }

  is_zombie(stat)
}

// The name, in parentheses, may have any bytes. The state follows it, and the count of threads is
// 17 fields later. A process whose first thread has left the others running looks like a zombie
// too.
fn is_zombie(stat: [u8]) -> Bool {
  (_, some(after_name)) = stat.cut_last(')') else return false
  fields = after_name.words().list()
  fields.first() == "Z" and fields.get(17) == "1"
}
