// Finds the files that the runner's output ends up in, by looking in /proc.
import file_details
import io

const owner_may_write = 0o200

// Returns the file that the output is redirected to. If it's a pipe, returns the files that are now
// open for writing in each process whose standard input is that pipe.
pub fn find() -> List<io.Stat> {
  output = opened("/proc/self/fd/1") else return []
  if output.kind is :file { return [output] }
  if output.kind is not :pipe { return [] }

  names_in("/proc")
    .filter(
      pid => pid.to_u64() is not none and opened("/proc/{pid}/fd/0")?.is_same_file(output) == true
    )
    .flat_map(pid => files_written_by(pid))
}

fn files_written_by(pid: Str) -> List<io.Stat> {
  names_in("/proc/{pid}/fd").filter_map(number => {
    // The mode of a descriptor's link says how it was opened.
    descriptor: Path = "/proc/{pid}/fd/{number}"
    link = try (file_details.metadata(descriptor, follow: false) catch _ { none })
    file = try opened(descriptor)
    if file.kind is :file and (link.mode & owner_may_write) != 0 { file } else { none }
  })
}

// A process may end at any moment, or be another user's. Either way it's taken to have no files.
fn names_in(folder: Path) -> List<Text> {
  io.list_names(folder) catch _ { [] }
}

fn opened(descriptor: Path) -> io.Stat? {
  io.stat(descriptor.any_links()) catch _ { none }
}
