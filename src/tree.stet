// Watches the files below the current folder that some rule is about.
import file_details
import file_watch { TreeWatch }
import io
import sorted { SortedMap }
import system
import unix
import ./config { Config }

pub type WatchError = folder_gone | too_many_folders

pub WatchError is Shown {
  fn text(self) -> LogLine {
    match self {
      :folder_gone => "the folder was removed or moved"
      :too_many_folders =>
        "out of inotify watches: ignore some folders, or raise the system's limit"
    }
  }
}

type Sighting { stat: io.Stat, at: Moment }
type Listing { entries: List<io.Entry>, at: Moment }

pub type Tree {
  config: Config,
  top: io.Folder,
  watch: TreeWatch,
  // The watched files as of the last burst. The kernel doesn't say what was in a folder that has
  // moved away, nor what changed while its queue was full, so those are worked out from this.
  known: SortedMap<Text, Sighting> = SortedMap.new(),
  // Where the runner's own output goes. If that were watched, each action would cause another.
  own_logs: Set<Text> = Set(),
  // The links, as of the start, through which an edit would be missed. They're sorted.
  pub readonly links: List<Text> = [],
}

pub fn Tree.open(config: Config) -> Tree {
  // The watch begins before the listing, so that nothing can change unseen between the two.
  watch = file_watch.watch_tree_filtered(
    ".",
    [],
    (name, is_folder) => is_ignored(config, name, is_folder),
  ) catch io.Error { reason: :too_many, .. } {
    fail WatchError.too_many_folders
  }

  var tree = Tree { config, top: io.Folder.open_to_read("."), watch }
  listing = tree.list()
  tree.known = tree.watched_files(listing)
  tree.links = listing.entries
    .filter(entry => entry.stat.kind is :link and tree.hides_edits(entry.name))
    .map(entry => copy entry.name)
    .sorted()
  if io.stat("/proc/self/fd/1") is some(output) { tree.leave_out(output) }
  tree
}

fn Tree.leave_out(edit self, log: io.Stat) {
  for file in @known.iter() {
    if file.value.stat.is_same_file(log) { @own_logs.add(file.key) }
  }

  for path in @own_logs { _ = @known.remove(path) }
}

fn is_ignored(config: Config, name: [u8], is_folder: Bool) -> Bool {
  config.ignored.has(system.decode_file_name(name), is_folder)
}

fn Tree.has_rule(self, path: Str) -> Bool {
  @config.programs.any(program => program.action_for(path) is not none)
}

// A link to a folder is ignored just if that folder would be, as by `ignore = node_modules/`.
fn Tree.hides_edits(self, link: Str) -> Bool {
  is_folder = target_of(link)?.kind is some(:folder)
  (is_folder or @has_rule(link)) and not @config.ignored.has(link, is_folder)
}

// Returns none if the link leads nowhere, in a circle, or to something that's out of reach.
fn target_of(link: Str) -> io.Stat? {
  top: Path = "."
  io.stat((try top.inside(link)).any_links()) catch _ { none }
}

fn Tree.is_watched(self, path: Str) -> Bool {
  @has_rule(path) and not @config.ignored.has(path) and not @own_logs.has(path)
}

fn Tree.list(self) -> Listing {
  at = Clock.now()
  entries = @top.walk(
    enter: folder => not @config.ignored.has(folder, is_folder: true),
    on_failure: (folder, _) => warn_unreadable(folder),
  )
  Listing { entries, at }
}

fn Tree.watched_files(self, listing: Listing) -> SortedMap<Text, Sighting> {
  var files = SortedMap<Text, Sighting>.new()
  for entry in listing.entries {
    if entry.stat.kind is not :folder and @is_watched(entry.name) {
      _ = files.put(entry.name, Sighting { stat: entry.stat, at: listing.at })
    }
  }

  files
}

fn warn_unreadable(folder: Str) { Log.line("nudge: can't read {folder}, so it isn't watched") }

// Returns none if there's no file that can be reached by this path without following a link.
fn Tree.look_at(self, path: Str) -> io.Stat? {
  stat = try (@top.stat(path) catch io.Error { reason: :link | :denied, .. } { none })
  if stat.kind is :folder { none } else { stat }
}

pub fn Tree.file_count(self) -> Int { @known.size }

// Waits for events. A cancel or a time limit loses none.
pub fn Tree.wait(edit self) -> List<unix.Change> {
  events = @watch.next_skipping(
    (name, is_folder) => is_ignored(@config, name, is_folder)
  ) catch io.Error { reason: :too_many, .. } {
    fail WatchError.too_many_folders
  }

  events else []
}

// Returns the watched files that an event has changed.
pub fn Tree.touched_by(self, event: unix.Change) -> List<Text> {
  path = system.decode_file_name(event.name)
  match event.kind {
    :watch_ended => fail WatchError.folder_gone
    :events_lost => return @differences()
    :unreadable => warn_unreadable(path)
    :removed | :moved_away if event.is_folder => {
      return sorted.with_prefix(@known.iter(), "{path}/").map((file, _) => copy file)
    }
    // A write through a memory mapping shows only as a close. But so does opening a file to write
    // and writing nothing, which isn't a change.
    :closed_after_write => if @is_watched(path) and @look_at(path) != @known.get(path)?.stat {
      return [path]
    }
    :created | :written | :metadata_changed | :moved_here | :removed | :moved_away => {
      if not event.is_folder and @is_watched(path) { return [path] }
    }
  }

  []
}

fn Tree.differences(self) -> List<Text> {
  found = @watched_files(@list())
  var changed = List<Text>()
  for file in found.iter() {
    if @has_changed(file.key, file.value.stat) { changed.push(file.key) }
  }

  changed + @known.keys().filter(path => not found.has(path))
}

fn Tree.has_changed(self, path: Str, stat: io.Stat) -> Bool {
  last = @known.get(path) else return true
  if stat != last.stat { return true }

  // A Stat doesn't show a change of mode, or a write that puts the time back, as `cp -p` does.
  metadata = file_details.metadata_in(@top, path) catch io.Error { reason: :link | :denied, .. } {
    none
  }

  metadata is some(file) and file.changed.moment() > last.at
}

// Whether a file that this burst has touched wasn't there before it, and isn't there now.
pub fn Tree.has_come_and_gone(self, path: Str) -> Bool {
  not @known.has(path) and @look_at(path) is none
}

// Takes note of a file's state at the end of a burst that touched it. Returns false if it came and
// went within the burst, as an editor's temporary file does.
pub fn Tree.confirm(edit self, path: Str) -> Bool {
  stat = @look_at(path) else return @known.remove(path) is not none
  _ = @known.put(path, Sighting { stat, at: Clock.now() })
  true
}
