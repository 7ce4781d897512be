// Keeps track of the files that the runner's output ends up in, by looking in /proc. If those were
// watched, each action would cause another.
import file_details
import io
import system
import unix

const owner_may_write = 0o200

// Finding a pipe's readers looks at every process, which is too slow to do for every event.
const search_interval = 200ms

pub type Logs {
  open: List<io.Stat> = [],
  names: Set<Text> = Set(),  // those that the open ones have been found under
  next_search: MonotonicTime = MonotonicTime.distant_past(),
}

pub fn Logs.new() -> Logs { Logs {} }

pub fn Logs.has(self, path: Str) -> Bool { @names.has(path) }

// Keeps the name if this file is one of the open logs, and returns whether it is.
pub fn Logs.recognize(edit self, path: Str, stat: io.Stat) -> Bool {
  if not @open.any(log => log.is_same_file(stat)) { return false }
  @names.add(path)
  true
}

// Finds the logs that are open now, and drops any name that's no longer one of theirs. Returns the
// names that are left.
pub fn Logs.search<E>(edit self, look_at: fn(Str) -> io.Stat? fails E) -> List<Text> {
  @open = find()
  for path in replace(edit @names, Set()) {
    if look_at(path) is some(stat) { _ = @recognize(path, stat) }
  }

  @names.keys()
}

// Searches again if these events call for it, and then returns the logs' names. A log that may have
// been closed or replaced is looked at right away, so that no save is lost. A new one can wait,
// since it only holds up a burst.
pub fn Logs.follow<E>(
  edit self,
  events: [unix.Change],
  is_wanted: fn(Str) -> Bool,
  look_at: fn(Str) -> io.Stat? fails E,
) -> List<Text> {
  may_have_gone = events.any(event => {
    event.kind is :events_lost
      or (event.kind is not :written and @has(system.decode_file_name(event.name)))
  })

  if events.is_empty() or not (may_have_gone or Clock.monotonic() >= @next_search) { return [] }
  _ = @search(look_at)
  @next_search = Clock.monotonic() + search_interval
  if @open.is_empty() { return [] }
  for path in Set.of(events.map(event => system.decode_file_name(event.name))) {
    if is_wanted(path) and not @has(path) and look_at(path) is some(stat) {
      _ = @recognize(path, stat)
    }
  }

  @names.keys()
}

// Returns the file that the output is redirected to. If it's a pipe, returns the files that are now
// open for writing in each process whose standard input is that pipe.
fn find() -> List<io.Stat> {
  output = opened("/proc/self/fd/1") else return []
  if output.kind is :file { return [output] }
  if output.kind is not :pipe { return [] }

  names_in("/proc")
    .filter(
      pid => pid.to_u64() is not none and opened("/proc/{pid}/fd/0")?.is_same_file(output) == true
    )
    .flat_map(pid => files_written_by(pid))
}

fn files_written_by(pid: Str) -> List<io.Stat> {
  names_in("/proc/{pid}/fd").filter_map(number => {
    // The mode of a descriptor's link says how it was opened.
    descriptor: Path = "/proc/{pid}/fd/{number}"
    link = try (file_details.metadata(descriptor, follow: false) catch _ { none })
    file = try opened(descriptor)
    if file.kind is :file and (link.mode & owner_may_write) != 0 { file } else { none }
  })
}

// A process may end at any moment, or be another user's. Either way it's taken to have no files.
fn names_in(folder: Path) -> List<Text> {
  io.list_names(folder) catch _ { [] }
}

fn opened(descriptor: Path) -> io.Stat? {
  io.stat(descriptor.any_links()) catch _ { none }
}
