// Times how long files are there during a burst, to tell one that came and went in an instant, as
// an editor's temporary file does, from one that may have been read, and so counts as put back.
import sorted { SortedMap }

pub type Visits {
  limit: Duration,  // how long a file may be there without counting as put back
  arrivals: SortedMap<Text, MonotonicTime> = SortedMap.new(),  // of those that haven't left
  put_back: Set<Text> = Set(),
}
  claim @arrivals.is_valid()

pub fn Visits.new(limit: Duration) -> Visits { Visits { limit } }

// A file that's already there keeps its time.
pub fn Visits.arrive(edit self, path: Str, at: MonotonicTime) {
  if not @arrivals.has(path) { _ = @arrivals.put(path, at) }
}

pub fn Visits.leave(edit self, path: Str, at: MonotonicTime) {
  if @arrivals.remove(path) is some(arrival) and at - arrival > @limit { @put_back.add(path) }
}

// The kernel doesn't say what was in a folder that has moved away.
pub fn Visits.leave_with(edit self, folder: Str, at: MonotonicTime) {
  for path in sorted.with_prefix(@arrivals.iter(), "{folder}/").map((file, _) => copy file) {
    @leave(path, at)
  }
}

// Ask this of a file that has gone. If it wasn't heard to leave, it may have stayed until now.
pub fn Visits.was_put_back(self, path: Str) -> Bool { @put_back.has(path) or @arrivals.has(path) }
